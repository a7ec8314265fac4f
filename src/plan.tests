import ./picture
import ./reading { top_left }
import ./samples { Change, card, field_after }
import ./twins { SampleSymmetry, sheet_of }

const sample = "Knotwork plan\n#|#-#\n-   |\n# . #\n"

test "a plan gives the squares and the walls" {
  field = parse(each(sample, sample.replace("\n", "\r\n"))).field
  expect field.squares.size == 5 and field.walls.size == 4
  expect field.walls.get(Point { x: 4, y: 1 }) == :level
  expect write(field, :off) == sample
}

test "an empty field's plan opens as an empty field" {
  expect parse(write(Field.new(), :off)).field == Field.new()
}

test "a mistake is reported with its place" {
  expect parse("") fails :no_heading
  expect parse("# #\n") fails :no_heading
  expect parse("Knotwork plan\n##\n") fails :misplaced(2, 2)
  expect parse("Knotwork plan\n#|.\n") fails :misplaced(2, 2)
  expect parse("Knotwork plan\n# #\n -\n# #\n") fails :misplaced(3, 2)
  expect parse("Knotwork plan\n# é\n") fails :misplaced(2, 3)
}

test "a plan opens as the same knot" (changes: List<Change>) {
  field = field_after(changes)
  opened = parse(write(field, :off)).field
  expect picture.drawing(opened) == picture.drawing(field)
  expect opened.squares.size == field.squares.size and opened.walls.size == field.walls.size
}

fn expect_exact_round_trip(field: Field) {
  origin = top_left(field) else return
  opened = parse(write(field, :off)).field
  expect Set.of(opened.squares.map(square => square.center().moved(origin.x, origin.y)))
    == Set.of(field.squares.map(square => square.center()))
  expect Map.of_pairs(opened.walls.map((at, wall) => (at.moved(origin.x, origin.y), wall)))
    == field.walls
}

test "each square and wall comes back in its place" (changes: List<Change>) {
  expect_exact_round_trip(field_after(changes))
}

test "each square and wall of a whole card comes back in its place" {
  expect_exact_round_trip(card(140, 90))
}

test "a plan with one wrong mark is refused at that mark, or read as it's written" {
  (line, column, mark) = (each(1..=3), each(0..5), each("#", "|", "-", "?"))
  var lines: List<Text> = [heading, "# # .", "     ", "# . ."]
  lines[line] = lines[line][..column] + mark + lines[line][column + 1..]
  field = parse(lines.join("\n")).field catch e {
    expect e == :misplaced(line + 1, column + 1)
    return
  }

  expect mark_at(field, Point { x: column + 1, y: line }) == mark
}

test "any text is either refused or read in full" (text: Text) {
  field = parse("{heading}\n{text}").field catch _ { return }
  expect field.squares.size == text.count("#")
}

const mirrored = "Knotwork plan\nSymmetry: mirror about line 3, column 2\n#|# #\n"

test "a plan gives its symmetry, and one that names none has it off" {
  opened = parse(each(mirrored, mirrored.replace("\n", "\r\n"), mirrored.replace("2", " 2 ")))
  expect opened.symmetry == :mirror(Point { x: 2, y: 1 }) and opened.text() == mirrored
  expect parse(sample).symmetry is :off
}

test "a plan is widened to hold a middle that's outside the paint" {
  expected = "Knotwork plan\nSymmetry: half turn about line 4, column 1\n. . #\n\n. . .\n"
  expect write(Field.border(1, 1, 1), :half_turn(Point { x: -3, y: 2 })) == expected
}

test "a symmetry comes back with its middle in the same place among the squares" (
  changes: List<Change>,
  choice: SampleSymmetry,
) {
  field = each(field_after(changes), card(3, 2), Field.new())
  symmetry = choice.symmetry()
  text = write(field, symmetry)
  opened = parse(text)
  expect opened.symmetry.title() == symmetry.title() and opened.text() == text

  (from, to) = (symmetry.middle() else return, opened.symmetry.middle() else panic("it's off"))
  moved = sheet_of(field).map((at, mark) => (at.moved(to.x - from.x, to.y - from.y), mark))
  expect Map.of_pairs(moved) == sheet_of(opened.field)
}

test "a symmetry that can't be read is refused" {
  (right, wrong) = each(
    ("mirror", "mirrored"),
    ("mirror", "off"),
    (": mirror about line 3, column 2", ""),
    (", column 2", ""),
    ("column 2", "column two"),
    ("column 2", "column 2 #"),
    ("column 2", "column 0"),
    ("column 2", "column 6"),
    ("column 2", "column 99999999999999999999"),
    ("line 3", "line 2"),
    ("line 3", "line 4"),
    ("line 3", "line -9223372036854775808"),
    ("#|# #\n", ""),
  )

  expect parse(mirrored.replace(right, wrong)) fails :bad_symmetry
}

test "a mistake below the symmetry is reported with its place" {
  expect parse(mirrored.replace("|", "?")) fails :misplaced(3, 2)
  expect parse("{mirrored}-\n") fails :misplaced(4, 1)
  expect parse(mirrored + mirrored.lines()[1]) fails :misplaced(4, 1)
}
