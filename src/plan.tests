import ./picture
import ./reading { top_left }
import ./samples { Change, card, field_after }

const sample = "Knotwork plan\n#|#-#\n-   |\n# . #\n"

test "a plan gives the squares and the walls" {
  field = parse(each(sample, sample.replace("\n", "\r\n")))
  expect field.squares.size == 5 and field.walls.size == 4
  expect field.walls.get(Point { x: 4, y: 1 }) == :level
  expect write(field) == sample
}

test "an empty field has a plan too" { expect parse(write(Field.new())) == Field.new() }

test "a mistake is reported with its place" {
  expect parse("") fails :no_heading
  expect parse("# #\n") fails :no_heading
  expect parse("Knotwork plan\n##\n") fails :misplaced(2, 2)
  expect parse("Knotwork plan\n#|.\n") fails :misplaced(2, 2)
  expect parse("Knotwork plan\n# #\n -\n# #\n") fails :misplaced(3, 2)
  expect parse("Knotwork plan\n# é\n") fails :misplaced(2, 3)
}

test "a plan opens as the same knot" (changes: List<Change>) {
  field = field_after(changes)
  opened = parse(write(field))
  expect picture.drawing(opened) == picture.drawing(field)
  expect opened.squares.size == field.squares.size and opened.walls.size == field.walls.size
}

fn expect_exact_round_trip(field: Field) {
  origin = top_left(field) else return
  opened = parse(write(field))
  expect Set.of(opened.squares.map(square => square.center().moved(origin.x, origin.y)))
    == Set.of(field.squares.map(square => square.center()))
  expect Map.of_pairs(opened.walls.map((at, wall) => (at.moved(origin.x, origin.y), wall)))
    == field.walls
}

test "each square and wall comes back in its place" (changes: List<Change>) {
  expect_exact_round_trip(field_after(changes))
}

test "so do those of a whole card" { expect_exact_round_trip(card(140, 90)) }

test "a plan with one wrong mark is refused at that mark, or read as it's written" {
  (line, column, mark) = (each(1..=3), each(0..5), each("#", "|", "-", "?"))
  var lines: List<Text> = [heading, "# # .", "     ", "# . ."]
  lines[line] = lines[line][..column] + mark + lines[line][column + 1..]
  field = parse(lines.join("\n")) catch e {
    expect e == :misplaced(line + 1, column + 1)
    return
  }

  expect mark_at(field, Point { x: column + 1, y: line }) == mark
}

test "any text is either refused or read in full" (text: Text) {
  field = parse("{heading}\n{text}") catch _ { return }
  expect field.squares.size == text.count("#")
}
