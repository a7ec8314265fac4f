// What w and d do, as the user sees it.
import ./app
import ./field { Field }
import ./grid { Point, Square, Stitch }
import ./sittings { Sitting }
import ./symmetry { Symmetry }

// With symmetry off.

test "w and d make room for the words" {
  var sitting = Sitting.new()
  expect sitting.press_at("J6", "w").contains(" 2 loops")
  expect sitting.state.field() == Field.border(10, 5, 2)
  expect sitting.press("d").contains(" 4 loops") and sitting.state.field() == Field.border(10, 6, 2)
  expect sitting.press("w".repeat(10) + "d".repeat(8)).contains(" 4 loops")
  expect sitting.state.field() == Field.border(20, 14, 2)
  expect sitting.state.cursor == Point { x: 9, y: 5 }
}

test "between two squares, w repeats the column on the right" {
  var sitting = Sitting.new()
  expect sitting.press("w").contains(" 2 loops") and sitting.state.cursor == Point { x: 2, y: 1 }
  full = "# # # # # # # # # #"
  expect sitting.rows() == [full, full, "# # # . . . . . # #", full, full].join("\n\n")
}

test "w copies a column's own walls, and moves the one on its right" {
  var sitting = Sitting.new()
  for (name, keys) in [("G2", " "), ("I2", " "), ("H3", "  ")] { _ = sitting.press_at(name, keys) }
  expect sitting.press_at("H2", "w").contains(" 4 loops")
  expect sitting.walls() == "G2| K2| H3- J3-"
}

test "beside the paint, w changes nothing and says why, but d repeats the row" {
  var sitting = Sitting.new()
  expect sitting.press_at("T2", "w").contains("this column has no paint")
  expect not sitting.state.has_unsaved_changes()
  expect sitting.press("d").contains(" 2 loops")
  full = "# # # # # # # # #"
  expect sitting.rows() == [full, full, full, "# # . . . . . # #", full, full].join("\n\n")
}

test "a brush stays down through w and d, and paints or cuts nothing" {
  // The undo leaves each brush on a square that it would change.
  (name, keys, status, after) = each(
    ("B2", "xuw", "You're cutting", "# # . #"),
    ("D2", "pud", "You're painting", "# . #\n\n# . #"),
  )

  var sitting = Sitting.of("# . #")
  expect sitting.press_at(name, keys).contains(status) and sitting.rows() == after
}

test "a loop that w or d only moves keeps its color, from the first frame" {
  (rows, key, right, down) = each(("# . #|#|#", "w", 1, 0), ("#\n\n.\n\n#\n-\n#\n-\n#", "d", 0, 1))
  var sitting = Sitting.of(rows)
  before = copy sitting.state.design
  _ = sitting.press_at("B2", "")
  for (keys, distance) in [(key, 1), ("u", 0), ("r", 1)] {
    _ = sitting.press(keys)
    expect not sitting.state.flow.is_running()
    for stitch in before.woven.field.stitches()[4..] {
      Square { column, row } = stitch.square
      square = Square.at(column + right * distance, row + down * distance) else panic("too far")
      expect sitting.state.design.ink_of(Stitch { ..stitch, square }) == before.ink_of(stitch)
    }
  }
}

// With symmetry on.

test "with mirror, w repeats the twin's column too, and the cursor stays on its square" {
  var sitting = Sitting.new()
  _ = sitting.press("t ")
  expect sitting.press_at("N2", "w").contains("mirror, 0 odd sets  2 loops")
  expect sitting.state.field().squares == Field.border(11, 5, 2).squares
  expect sitting.walls() == "C2| U2|" and sitting.state.cursor == Point { x: 15, y: 1 }
  _ = sitting.press_at("E2", " ")
  expect sitting.walls() == "C2| E2| S2| U2|"
}

test "on the mirror line, w adds one column, and then two" {
  var sitting = Sitting.new()
  expect sitting.press_at("J2", "tw").contains("mirror, 0 odd sets  2 loops")
  expect sitting.state.field() == Field.border(10, 5, 2)
  expect sitting.press("w").contains("mirror, 0 odd sets  2 loops")
  expect sitting.state.field() == Field.border(12, 5, 2)
}

test "four-way, d repeats the top row and the bottom one" {
  var sitting = Sitting.new()
  expect sitting.press("tt d").contains("four-way, 0 odd sets  2 loops")
    and sitting.size() == (9, 7)
  expect sitting.walls() == "C2| Q2| C4| Q4| C12| Q12| C14| Q14|"
}

test "an empty line isn't repeated though its twin has paint, and what was undone can be redone" {
  (rows, name, key, line) =
    each(("# # . # # #", "F2", "w", "column"), ("#\n\n#\n\n.\n\n#\n\n#\n\n#", "B6", "d", "row"))
  var sitting = Sitting.of(rows)
  expect sitting.press_at(name, "tt u{key}").contains("this {line} has no paint")
  expect sitting.rows() == rows and sitting.press("r").contains(" 0 odd sets")
}

// Undoing and redoing them.

test "one undo takes back the middle and the cursor too, in whichever symmetry is on by then" {
  (keys, symmetry) = each(
    ("", Symmetry.mirror(Point { x: 9, y: 5 })),
    ("t", :four_way(Point { x: 9, y: 5 })),
    ("ttt", :off),
    ("tttt", :mirror(Point { x: 9, y: 5 })),
  )

  var sitting = Sitting.new()
  _ = sitting.press_at("N2", "t{each("w", "d")}{keys}")
  (stretched, cursor) = (sitting.state.plan(), sitting.state.cursor)
  _ = sitting.press("u")
  expect sitting.state.field() == app.first_field() and sitting.state.symmetry() == symmetry
  expect sitting.state.cursor == Point { x: 13, y: 1 }
  _ = sitting.press("r")
  expect sitting.state.plan() == stretched and sitting.state.cursor == cursor
}

test "undoing a w or d from before symmetry was on takes the middle back too" {
  (keys, symmetry, walls) = each(
    ("wtu", Symmetry.mirror(Point { x: 9, y: 5 }), "C2| Q2|"),
    ("dttu", :four_way(Point { x: 9, y: 5 }), "C2| Q2| C10| Q10|"),
  )

  var sitting = Sitting.new()
  expect sitting.press(keys).contains("{symmetry.title()}, 0 odd sets")
  expect sitting.state.field() == app.first_field() and sitting.state.symmetry() == symmetry
  expect sitting.press(" ").contains(" 2 loops") and sitting.walls() == walls
}

test "redoing a w from before symmetry was on moves the middle too" {
  var sitting = Sitting.new()
  expect sitting.press("wutr").contains("mirror, 1 odd set ") and sitting.size() == (10, 5)
  expect sitting.state.symmetry() == :mirror(Point { x: 10, y: 5 })
  expect sitting.press(" ").contains(" 2 loops") and sitting.walls() == "C2| S2|"
}
