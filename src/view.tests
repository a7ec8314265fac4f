// What the screen shows, and what the keys do with symmetry off. view_symmetry.tests and
// view_repeats.tests have the rest.
import colors { ColorSupport }
import ./design { Design }
import ./field { Field }
import ./grid { Point, Square }
import ./reading { cells_of }
import ./samples { field_of }
import ./sittings { Sitting }

type Columns = Int where 6 <= it <= 100
type Rows = Int where 8 <= it <= 30
type Offset = i32 where -40 <= it <= 40

// The first line below the title that has ribbon, counted from 1.
fn top_edge_line(screen: Str) -> Int {
  2 + (screen.lines()[1..].find_where(line => line.contains("█")) else panic("there's no ribbon"))
}

fn is_shadow(shown: Design, color: tui.Color) -> Bool {
  shown.inks.any(ink => inks.shadow(ink, shown.palette) == color)
}

// Opening a design.

test "the first border is shown whole" {
  var sitting = Sitting.new()
  screen = sitting.press("")
  expect screen.contains("4 loops") and screen.contains("<>") and screen.contains("Space places")
  expect screen.lines()[2].starts_with("     ██████▄") and screen.lines()[20].ends_with("▀██████")
}

test "the first border opens on B2 once it's one strand, and is shown whole" {
  var sitting = Sitting.new()
  sitting.join_all()
  var opened = sitting.reopened()
  lines = opened.press("").lines().map(line => copy line)
  expect opened.state.cursor == Point { x: 1, y: 1 }
  expect lines[2].starts_with("     ██████") and lines[20].ends_with("██████")
}

test "a finished frame opens on B2, with its top left corner in view" {
  var sitting = Sitting.new()
  _ = sitting.press_at("J6", "w".repeat(11) + "d".repeat(9))
  sitting.join_all()
  var opened = sitting.reopened()
  lines = opened.press("").lines().map(line => copy line)
  expect opened.state.cursor == Point { x: 1, y: 1 }
  expect lines[2].starts_with(" ██████") and lines[3].starts_with(" ██[]")
}

test "a design with no <> opens on its first square, with all of that in view" (
  first: (Offset, Offset),
  others: List<(Offset, Offset)>,
  size: (Columns, Rows),
  notice: Bool,
) {
  // These squares share no side, so each is a ring.
  var field = Field.new()
  for (column, row) in others + [first] { field.paint(Square { column: 2 * column, row: 2 * row }) }
  var sitting = Sitting.new(field, size)
  if notice { sitting.state.notice = "One\ntwo\nsix" }
  screen = sitting.press("")

  cursor = sitting.state.cursor
  expect cursor.is_center() and field.is_painted(cursor)
  expect field.squares.all(square => (square.center().y, square.center().x) >= (cursor.y, cursor.x))

  lines = screen.lines()
  row = lines.find_where(line => line.contains("██[]██")) else panic("the square isn't in view")
  column = lines[row].cut_text("██[]██").0.char_count()
  for line in [lines[row - 1], lines[row + 1]] {
    expect line.char_list()[column..column + 6].all(glyph => glyph == '█')
  }
}

// Moving and scrolling.

test "each arrow and its letter move by half a square" {
  (keys, right, down) =
    each(("\x1b[Dh", -2, 0), ("\x1b[Bj", 0, 2), ("\x1b[Ak", 0, -2), ("\x1b[Cl", 2, 0))
  var sitting = Sitting.of("#")
  _ = sitting.press(keys)
  expect (sitting.state.cursor.x, sitting.state.cursor.y) == (1 + right, 1 + down)
}

test "the screen follows the cursor, whatever its size" {
  var sitting = Sitting.new(size: each((80, 24), (31, 9), (2, 4)))
  expect sitting.press(each("h", "j", "k", "l").repeat(30)).contains("[]")
}

test "after the first key, the screen scrolls only to keep the cursor itself in view" {
  var strand = Sitting.new()
  strand.join_all()
  var sitting = strand.reopened()
  expect top_edge_line(sitting.press("")) == 3

  on_edge = sitting.press("k")
  expect top_edge_line(on_edge) == 3 and on_edge.lines()[1].contains("[]")
  expect on_edge.contains("Walls go where ribbons cross, and paint in a square's middle.")

  above = sitting.press("k")
  expect top_edge_line(above) == 5 and above.lines()[1].contains("[]")
  expect above.contains("Space paints this square.")
}

// Walls and paint.

test "Space places a wall, turns it and takes it away" {
  var sitting = Sitting.of("# #")
  expect sitting.press("l ").contains("2 loops") and sitting.rows() == "#|#"
  expect sitting.press(" ").contains("One endless strand") and sitting.rows() == "#-#"
  expect sitting.press(" ").contains("Space places a wall") and sitting.rows() == "# #"
}

test "Space paints a square or cuts it out" {
  var sitting = Sitting.of("#")
  expect sitting.press(" ").contains("Nothing is painted")
  expect sitting.press(" hh\x1b[A\x1b[A ").contains("2 loops") and sitting.rows() == "# .\n\n. #"
}

test "Space does nothing at a corner or an edge" {
  var sitting = Sitting.of("#")
  _ = sitting.press("l j ")
  expect sitting.rows() == "#"
}

test "the brush paints each square that it's moved to, until it's lifted" {
  var sitting = Sitting.of("#")
  expect sitting.press("pllhj").contains("You're painting")
  expect not sitting.press("{each("p", "\x1b", "\t")}jjjj").contains("You're painting")
  expect sitting.rows() == "# # #\n\n. # ."
}

test "a space is cut out for the words" {
  var sitting = Sitting.of("# # # #\n\n# # # #\n\n# # # #")
  _ = sitting.press("llljjxhlx")
  expect sitting.rows() == "# # # #\n\n# . . #\n\n# # # #"
}

// Joining loops.

test "Enter goes to the nearest hint, and then takes it" {
  var sitting = Sitting.new()
  expect sitting.press("\r").contains("3 loops")
  screen = sitting.press("\r")
  expect screen.contains("3 loops") and screen.contains("[<>]") and screen.contains("Enter joins")
  expect sitting.press("\r").contains("2 loops")
  expect sitting.press("\r\r").contains("One endless strand")
  expect not sitting.press("\r\t").contains("<>") and sitting.state.field().walls.size == 3
}

test "Tab and Shift-Tab go around the hints" {
  (keys, expected) = each(("\t", "#|# #|#"), ("\x1b[Z", "#|#|# #"), ("\t\t\t", "# #|#|#"))
  var sitting = Sitting.of("#|#|#|#")
  _ = sitting.press("{keys}\r")
  expect sitting.rows() == expected
}

test "the title asks for a bridge when no wall can join the loops" {
  var sitting = Sitting.of("# . #")
  expect sitting.press("\r").contains("Paint a bridge")
}

// Undo and redo.

test "changes are undone and redone, until a new one is made" {
  var sitting = Sitting.of("# #")
  for (keys, expected) in [("l  u", "#|#"), ("uu", "# #"), ("rrr", "#-#"), ("uu r", "#|#")] {
    _ = sitting.press(keys)
    expect sitting.rows() == expected
  }
}

test "after any keys, hints join loops and everything can be undone" (choices: List<u8>) {
  set_time_limit(120s)
  var sitting = Sitting.new(size: (40, 8))
  keys = "hjkl   \t\t\r\rpxurttcwd".char_list()
  for choice in choices {
    key = keys[choice % keys.size]
    count = sitting.state.design.loop_count()
    is_on_hint = sitting.press("").contains("[<>]")
    _ = sitting.press("{key}")
    if key == '\r' {
      expect sitting.state.design.loop_count() == count - (if is_on_hint { 1 } else { 0 })
    }
  }

  _ = sitting.press("u".repeat(choices.size))
  expect sitting.state.field() == app.first_field()
}

// The title, the status line and notices.

test "the title has the exact count, however many swatches fit" {
  count = each(2, 6, 7, 120)
  var sitting = Sitting.of("#{"|#".repeat(count - 1)}")
  heading = copy sitting.press("").lines()[0]
  expect heading.contains(" {count} loops") and heading.contains("…") == (count > 6)
}

test "while the hints are hidden, the title says that Tab finds them" {
  key = each("z", "m")
  var sitting = Sitting.new()
  expect sitting.press("").lines()[0].ends_with("Each <> would join two.")
  expect sitting.press(key).lines()[0].ends_with("Tab finds a place to join two.")
  expect sitting.press(key).lines()[0].ends_with("Each <> would join two.")
}

test "the status line says how Enter would join the loops, after any notice" {
  (rows, means) = each(("#|#", "by taking this wall away"), ("# #\n\n# #", "with a wall here"))
  var sitting = Sitting.of(rows)
  sitting.state.notice = "Saved"
  expect sitting.press("").contains("Saved")
  expect sitting.press("lh").contains("Enter joins two loops {means}.")
}

test "the reason for a failed save is shown, though the folder's name is long" {
  var sitting = Sitting.new()
  sitting.state.notice =
    "Couldn't save: \"guest-cards-for-the-easter-retreat-2027/knot-guide.txt\": the disk is full"
  expect sitting.press("").contains("full")
}

test "a notice is shown whole on a narrow screen too, until the next key" {
  var sitting = Sitting.new(size: (each(30, 80), 24))
  words = List.filled_by(40, number => "word{number}.")
  sitting.state.notice = words.join(" ")
  screen = sitting.press("")
  expect words.all(word => screen.contains(word)) and screen.contains("Arrows move")
  expect not sitting.press("m").contains("word")
}

// Zooming, the marks and the help.

test "z zooms out and back in" {
  var sitting = Sitting.new()
  close = sitting.press("")
  expect sitting.press("z").chars.any(char => char is '⠁'..='⣿')
  expect sitting.press("z") == close
}

test "m hides the walls and hints" {
  var sitting = Sitting.of("#|#")
  screen = sitting.press("lm")
  expect not screen.contains("<>") and not screen.contains("▕▏")
  expect sitting.press("m").contains("<>")
}

test "the help fits the screen, and holds back other keys" {
  var sitting = Sitting.new()
  screen = sitting.press("? ")
  expect help.lines().all(line => screen.contains(line)) and screen.contains("w, d ")
  expect not sitting.press("\x1b").contains("Esc closes")
    and not sitting.state.has_unsaved_changes()
}

// Colors.

test "a join's old color is still on the ribbon at first" {
  var sitting = Sitting.new(palette: :ansi16)
  shown = cells_of(sitting.frame_after("\r")).map((_, cell) => cell.style.color)
  expect Set.of(shown.filter(color => color is not :usual)).size == 4
}

test "the colors settle within a second of a join, and then nothing is redrawn" {
  var sitting = Sitting.new(size: (40, 8))
  _ = sitting.press("\r")
  expect sitting.state.flow.is_running()
  for _ in 0..25 {
    sitting.session.advance(frame_time)
    _ = sitting.press("")
  }

  expect not sitting.state.flow.is_running() and sitting.session.next_timeout() is none
}

test "once the colors settle, the title and the knot both show one for each loop" {
  var sitting = Sitting.new(palette: each(ColorSupport.ansi16, :true_color))
  (keys, count) = each(("", 4), ("\r", 3), ("\r\r\rz", 2), ("\r\r\ruz", 3), ("\rur", 3))
  _ = sitting.press(keys)
  while sitting.state.flow.is_running() { sitting.state.flow.advance() }

  var in_title = Set<tui.Color>(), in_knot = Set<tui.Color>()
  for at, cell in cells_of(sitting.frame_after("")) {
    if cell.style.color is :usual { continue }
    if at.y == 0 {
      in_title.add(cell.style.color)
    } else if not is_shadow(sitting.state.design.value, cell.style.color) {
      in_knot.add(cell.style.color)
    }
  }

  expect sitting.press("").contains("{count} loops")
  expect in_title.size == count and in_knot == in_title
}

test "colors stop repeating as soon as there are enough for the loops" {
  (palette, count) = each((ColorSupport.ansi16, 12), (:ansi256, 186))
  var state = App.new(field_of("#{"|#".repeat(count + 10)}"), palette)
  while state.design.loop_count() > count { state.join() }
  shown = state.design.inks.map(ink => {
    tui.format_runs([Run { text: "█", style: Style { color: inks.color(ink, palette) } }], palette)
  })

  expect Set.of(shown).size == count
}
