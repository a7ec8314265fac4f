import ./picture
import ./samples { Change, field_after }

const sample = "Knotwork plan\n#|#-#\n-   |\n# . #\n"

test "a plan gives the squares and the walls" {
  field = parse(each(sample, sample.replace("\n", "\r\n")))
  expect field.squares.size == 5 and field.walls.size == 4
  expect field.walls.get(Point { x: 4, y: 1 }) == :level
  expect write(field) == sample
}

test "an empty field has a plan too" { expect parse(write(Field.new())) == Field.new() }

test "a mistake is reported with its place" {
  expect parse("") fails :no_heading
  expect parse("# #\n") fails :no_heading
  expect parse("Knotwork plan\n##\n") fails :misplaced(2, 2)
  expect parse("Knotwork plan\n#|.\n") fails :misplaced(2, 2)
  expect parse("Knotwork plan\n# #\n -\n# #\n") fails :misplaced(3, 2)
  expect parse("Knotwork plan\n# é\n") fails :misplaced(2, 3)
}

test "a plan opens as the same knot" (changes: List<Change>) {
  field = field_after(changes)
  opened = parse(write(field))
  expect picture.drawing(opened) == picture.drawing(field)
  expect opened.squares.size == field.squares.size and opened.walls.size == field.walls.size
}

test "any text is either refused or read in full" (text: Text) {
  field = parse("{heading}\n{text}") catch _ { return }
  expect field.squares.size == text.count("#")
}
