// A plain model of w and d, for tests. It shares no code with stretch.stet.
import ./grid { Point }
import ./symmetry { Symmetry }
import ./twins { Sheet, plain_set }

// `lines` has the centers of the columns or rows to repeat, from the last to the first.
pub data Repeat { is_wider: Bool, lines: List<Int> }

pub fn Repeat.new(is_wider: Bool, center: Point, symmetry: Symmetry) -> Repeat {
  lines = Set.of(plain_set(symmetry, center).map(at => if is_wider { at.x } else { at.y }))
  Repeat { is_wider, lines: lines.keys().sorted().reversed() }
}

pub fn Repeat.line_of(self, at: Point) -> Int {
  if @is_wider { at.x } else { at.y }
}

fn Repeat.shifted(self, at: Point, distance: Int) -> Point {
  if @is_wider { Point { ..at, x: at.x + distance } } else { Point { ..at, y: at.y + distance } }
}

pub fn Repeat.sheet_after(self, start: Sheet) -> Sheet {
  var sheet = copy start
  for line in @lines {
    for at, mark in replace(edit sheet, Map()) {
      if @line_of(at) <= line { sheet[at] = mark }
      if @line_of(at) >= line { sheet[@shifted(at, 2)] = mark }
    }
  }

  sheet
}

// In these, `sign` is 1 to make or redo the repeat, and -1 to undo it.
pub fn Repeat.cursor_after(self, start: Point, sign: Int) -> Point {
  var cursor = start
  for line in if sign > 0 { @lines } else { @lines.reversed() } {
    if @line_of(cursor) > line { cursor = @shifted(cursor, 2 * sign) }
  }

  cursor
}

pub fn Repeat.symmetry_after(self, symmetry: Symmetry, sign: Int) -> Symmetry {
  distance = sign * @lines.size
  match symmetry {
    :off => :off
    :mirror(middle) => :mirror(@shifted(middle, distance))
    :four_way(middle) => :four_way(@shifted(middle, distance))
    :half_turn(middle) => :half_turn(@shifted(middle, distance))
  }
}
