// A Session runs the view with no terminal.
import ./plan

type Sitting { state: App, session: ui.Session }

fn Sitting.new(size: (Int, Int) = (80, 24)) -> Sitting {
  Sitting { state: App.new(app.first_field()), session: ui.Session.new(size) }
}

fn Sitting.of(rows: Str) -> Sitting {
  Sitting { ..Sitting.new(), state: App.new(plan.parse("Knotwork plan\n{rows}")) }
}

// Returns the text on the screen after these keys.
fn Sitting.press(edit self, keys: Str) -> Text {
  @session.send_keys(keys, uses_alt: false)
  frame = @session.render((edit provider) => with ui.View = edit provider {
    show(edit @state, :no_color)
  })

  frame.text()
}

fn Sitting.rows(self) -> Text { plan.write(@state.field()).lines()[1..].join("\n") }

test "the first border is shown whole" {
  var sitting = Sitting.new()
  screen = sitting.press("")
  expect screen.contains("4 loops") and screen.contains("<>")
  expect screen.lines()[2].starts_with("     ██████▄") and screen.lines()[20].ends_with("▀██████")
}

test "Space places a wall, turns it and takes it away" {
  var sitting = Sitting.of("# #")
  expect sitting.press(" ").contains("2 loops") and sitting.rows() == "#|#"
  expect sitting.press(" ").contains("One endless strand") and sitting.rows() == "#-#"
  expect sitting.press(" ").contains("Space places a wall") and sitting.rows() == "# #"
}

test "Space paints a square or cuts it out" {
  var sitting = Sitting.of("#")
  expect sitting.press(" ").contains("Nothing is painted")
  expect sitting.press(" hh\x1b[A\x1b[A ").contains("2 loops") and sitting.rows() == "# .\n\n. #"
}

test "Space does nothing at a corner or an edge" {
  var sitting = Sitting.of("#")
  _ = sitting.press("l j ")
  expect sitting.rows() == "#"
}

test "the screen follows the cursor, whatever its size" {
  var sitting = Sitting.new(each((80, 24), (31, 9), (2, 4)))
  expect sitting.press(each("h", "j", "k", "l").repeat(30)).contains("[]")
}
