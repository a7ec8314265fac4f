// Reads back what the program draws, for tests.
import ./field { Field }
import ./grid { Point }

// The corner of the sheet at which a saved file begins. This doesn't rely on `Field.corners`.
pub fn top_left(field: Field) -> Point? {
  column = try field.squares.map(square => Int(square.column)).min()
  row = try field.squares.map(square => Int(square.row)).min()
  Point { x: 2 * column, y: 2 * row }
}

pub fn inked_pixels(text: Str) -> Set<Point> {
  var inked = Set<Point>()
  for row, line in text.lines() {
    for x, char in line.char_list() {
      if char is '█' | '▀' { inked.add(Point { x, y: 2 * row }) }
      if char is '█' | '▄' { inked.add(Point { x, y: 2 * row + 1 }) }
    }
  }

  inked
}
