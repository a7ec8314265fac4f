// What t and c do, and the other keys while symmetry is on, as the user sees it.
import ./app
import ./grid { Point }
import ./sittings { Sitting }

// Choosing a symmetry.

test "t steps through the symmetries, which the title names near and far" {
  var sitting = Sitting.new()
  _ = sitting.press(each("", "z", "m"))
  for name in ["mirror, 0 odd sets", "four-way, 0 odd sets", "half turn, 0 odd sets", "off"] {
    heading = copy sitting.press("t").lines()[0]
    expect heading.contains(name) and heading.contains("4 loops") and heading.ends_with("two.")
    expect sitting.state.field() == app.first_field()
  }
}

test "with nothing painted, symmetry stays off and says why" {
  var sitting = Sitting.of("")
  expect sitting.press("t").contains("nothing is painted") and sitting.state.symmetry() is :off
}

test "the middle stays until symmetry is off again, and choosing one isn't a step" {
  var sitting = Sitting.new()
  expect sitting.press_at("T2", " tu").contains("mirror, 6 odd sets")
  expect sitting.state.field() == app.first_field()
  _ = sitting.press("tt")
  expect sitting.state.symmetry() == :half_turn(Point { x: 10, y: 5 })
  _ = sitting.press("ttr")
  expect sitting.state.symmetry() == :mirror(Point { x: 9, y: 5 })
  expect sitting.state.field().is_painted(sitting.state.cursor)
}

// Space and the brushes.

test "four-way, Space places four walls, turns them and takes them away" {
  var sitting = Sitting.new()
  expect sitting.press("tt ").contains("four-way, 0 odd sets  2 loops")
  expect sitting.walls() == "C2| Q2| C10| Q10|"
  expect sitting.press(" ").contains("2 loops") and sitting.walls() == "C2- Q2- C10- Q10-"
  expect sitting.press(" ").contains("4 loops") and sitting.walls() == ""
  expect sitting.press("u").contains("2 loops") and sitting.walls() == "C2- Q2- C10- Q10-"
}

test "on the mirror line, Space places fewer walls" {
  (keys, walls, count) = each(("t ", "J3|", 3), ("tt ", "J3| J9|", 4))
  var sitting = Sitting.new()
  expect sitting.press_at("J3", keys).contains(" 0 odd sets  {count} loops")
  expect sitting.walls() == walls
}

test "Space makes a twin the same, whatever it held" {
  (before, after) = each(("# # #-#", "#|# #|#"), ("#-# #|#", "# # # #"), ("#|# #-#", "#-# #-#"))
  var sitting = Sitting.of(before)
  _ = sitting.press_at("C2", "t ")
  expect sitting.rows() == after
}

test "where no wall can stand, Space leaves the twin's wall alone" {
  var sitting = Sitting.of("# . # #|#")
  _ = sitting.press_at("C2", "t ")
  expect sitting.rows() == "# . # #|#"
}

test "a brush reaches the twin of a square that needed no change, as one step" {
  (name, keys, after) = each(("H2", "tp", "# # # # #"), ("D2", "tx", "# . # . #"))
  var sitting = Sitting.of("# . # # #")
  _ = sitting.press_at(name, "{keys}\x1b")
  expect sitting.rows() == after
  _ = sitting.press("{keys[1..]}u")
  expect sitting.rows() == "# . # # #"
}

test "a step is undone whole, though symmetry is off by then" {
  var sitting = Sitting.new()
  _ = sitting.press("ttt ")
  expect sitting.walls() == "C2| Q10|"
  _ = sitting.press_at("B2", " ")
  expect sitting.rows().starts_with(". #") and sitting.rows().ends_with("# .")
  expect sitting.state.field().squares.size == 38 and sitting.walls() == ""
  expect sitting.press("tu").contains("symmetry off")
  expect sitting.state.field().squares.size == 40 and sitting.walls() == "C2| Q10|"
}

// Making a design symmetric.

test "c copies the first place of each set, as one step" {
  var sitting = Sitting.new()
  for (name, keys) in [("C2", " "), ("D3", "  "), ("O10", "  ")] {
    _ = sitting.press_at(name, keys)
  }

  expect sitting.press("tt").contains("four-way, 3 odd sets")
  expect sitting.press("c").contains("four-way, 0 odd sets  2 loops")
  expect sitting.walls() == "C2| Q2| D3- P3- D9- P9- C10| Q10|"
  expect sitting.press("cu").contains("3 odd sets") and sitting.walls() == "C2| D3- O10-"
}

test "a twin that can't hold a wall is skipped, until c paints its square" {
  var sitting = Sitting.new()
  _ = sitting.press_at("R2", " t")
  expect sitting.press_at("C2", " ").contains("mirror, 2 odd sets") and sitting.walls() == "C2|"
  expect sitting.press("c").contains("mirror, 0 odd sets  2 loops") and sitting.walls() == "C2| Q2|"
  expect sitting.state.field().squares == app.first_field().squares
}

test "with symmetry off, c changes nothing and says why" {
  var sitting = Sitting.new()
  expect sitting.press(" c").contains("while symmetry is off") and sitting.walls() == "C2|"
  _ = sitting.press("u")
  expect sitting.walls() == ""
}

// Joining loops.

test "Enter joins at the cursor alone, and then goes to its twin" {
  var sitting = Sitting.new()
  expect sitting.press("t\r").contains("mirror, 1 odd set  3 loops") and sitting.walls() == "C2|"
  expect sitting.state.cursor == Point { x: 16, y: 1 }
  expect sitting.press("\r").contains("0 odd sets  2 loops") and sitting.walls() == "C2| Q2|"
  expect sitting.state.cursor == Point { x: 16, y: 1 }
  expect sitting.press("\r\r").contains("mirror, 1 odd set  One endless strand")
}

test "after a join, the cursor passes over a twin that has a hint but is the same" {
  var sitting = Sitting.of("# # #|#\n\n# # . .\n\n. . . .\n\n#|# #|#")
  _ = sitting.press_at("G8", "tt\r")
  expect sitting.state.design.hint_at(Point { x: 2, y: 1 }) is not none
  expect sitting.walls() == "G2| C8|" and sitting.state.cursor == Point { x: 6, y: 1 }
}

// The title and the marks.

test "the symmetry and both counts fit the title, however many loops there are" {
  var sitting = Sitting.of("#{"|#".repeat(1199)}\n\n. . #")
  heading = copy sitting.press("ttt{each("", "z")}").lines()[0]
  expect heading.contains("half turn, 2,398 odd sets") and heading.contains(" 1200 loops")
}

test "twins and odd sets are marked just while walls and hints are" {
  var sitting = Sitting.new()
  (keys, is_marked) = each(("t", true), ("tm", false), ("tz", false), ("tttt", false))
  screen = sitting.press(" {keys}")
  for mark in ["(", ")", "┏", "┛"] { expect screen.contains(mark) == is_marked }
}

test "a level wall with a hint can be read at a twin that's odd, between squares that are odd" {
  var sitting = Sitting.of("#-# . .\n\n#-# . #")
  expect sitting.press_at("G2", "t").contains("━(<>)━")
}
