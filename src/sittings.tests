// Runs the view with no terminal, for tests. A place has the name that the guide would give it on
// the first border, such as C2.
import colors { ColorSupport }
import extra/term_ui as ui
import extra/tui
import ./app { App }
import ./field { Field }
import ./plan
import ./samples { field_of, rows_of }
import ./view

pub data Sitting { state: App, session: ui.Session }

pub fn Sitting.new(
  start: Field = app.first_field(),
  size: (Int, Int) = (80, 24),
  palette: ColorSupport = :no_color,
) -> Sitting {
  Sitting { state: App.new(start, palette), session: ui.Session.new(size) }
}

pub fn Sitting.of(rows: Str) -> Sitting { Sitting.new(field_of(rows)) }

// A new sitting that opens this one's plan, with its symmetry.
pub fn Sitting.reopened(self) -> Sitting {
  saved = plan.parse(@state.plan().text())
  Sitting { ..Sitting.new(), state: App.new(saved.field, @state.design.palette, saved.symmetry) }
}

pub fn Sitting.frame_after(edit self, keys: Str) -> tui.Frame {
  @session.send_keys(keys, uses_alt: false)
  @session.render((edit provider) => with ui.View = edit provider { view.show(edit @state) })
}

// Returns the text on the screen after these keys.
pub fn Sitting.press(edit self, keys: Str) -> Text { @frame_after(keys).text() }

// Moves to the place with this name, and presses these keys.
pub fn Sitting.press_at(edit self, name: Str, keys: Str) -> Text {
  row = name[1..].to_int() else panic("that isn't a place")
  (right, down) = (Int(name[0] - 'A') - @state.cursor.x, row - 1 - @state.cursor.y)
  across = (if right < 0 { "h" } else { "l" }).repeat(right.abs())
  @press(across + (if down < 0 { "k" } else { "j" }).repeat(down.abs()) + keys)
}

pub fn Sitting.join_all(edit self) {
  while @state.design.loop_count() > 1 { _ = @press("\r") }
}

pub fn Sitting.rows(self) -> Text { rows_of(@state.field()) }

// The walls in reading order, as in "C2| D3-".
pub fn Sitting.walls(self) -> Text {
  walls = @state.field().walls
  names = walls.keys().sorted_by(at => (at.y, at.x)).map(at => {
    "{Char(u8(at.x) + 'A')}{at.y + 1}{if walls[at] is :upright { "|" } else { "-" }}"
  })

  names.join(" ")
}

// The columns and rows of the smallest rectangle around the paint.
pub fn Sitting.size(self) -> (Int, Int) {
  (first, last) = @state.field().corners() else panic("nothing is painted")
  ((last.x - first.x) / 2, (last.y - first.y) / 2)
}
