// Reads back what the program draws, for tests.
import extra/tui { Frame, Style }
import ./field { Field }
import ./grid { Point }

// The corner of the sheet at which a saved file begins. This doesn't rely on `Field.corners`.
pub fn top_left(field: Field) -> Point? {
  column = try field.squares.map(square => Int(square.column)).min()
  row = try field.squares.map(square => Int(square.row)).min()
  Point { x: 2 * column, y: 2 * row }
}

pub fn inked_pixels(text: Str) -> Set<Point> {
  var inked = Set<Point>()
  for row, line in text.lines() {
    for x, char in line.char_list() {
      if char is '█' | '▀' { inked.add(Point { x, y: 2 * row }) }
      if char is '█' | '▄' { inked.add(Point { x, y: 2 * row + 1 }) }
    }
  }

  inked
}

pub data Cell { glyph: Char = ' ', style: Style = Style {} }

// Every cell of a frame, by its column and row.
pub fn cells_of(frame: Frame) -> Map<Point, Cell> {
  var cells = Map<Point, Cell>()
  for y, runs in frame.runs() {
    line = runs.flat_map(run => run.text.char_list().map(glyph => Cell { glyph, style: run.style }))
    for x in 0..frame.columns { cells[Point { x, y }] = line.get(x) else Cell {} }
  }

  cells
}
