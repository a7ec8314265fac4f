// Makes room in a design by repeating one or two of its columns or rows, and takes that back.
//
//     # #|#             # # #|#      The second column is repeated. The wall between its own
//       -       →         - -        squares is copied, and the one on its right side moves over.
//     . # #             . # # #      Between it and its copy is a seam, where no wall stands.
import ./field { Field }
import ./grid { Point, Square, Stitch }
import ./symmetry { Symmetry }

// A line is a column of squares if the design gets wider, or a row if it gets deeper.
pub table Axis | line_name: Str {
  wider        | "column"
  deeper       | "row"
}

// The part of a Point that says which line it's on.
fn Axis.of(self, at: Point) -> Int {
  if self is :wider { at.x } else { at.y }
}

fn Axis.moved(self, at: Point, distance: Int) -> Point {
  if self is :wider { at.moved(distance, 0) } else { at.moved(0, distance) }
}

pub fn Axis.has_paint_in_line(self, field: Field, square: Square) -> Bool {
  field.squares.any(other => @of(other.center()) == @of(square.center()))
}

pub type Stretch {
  axis: Axis,
  // Where the repeated lines' centers are without the copies. They're the same if there's just one.
  first: Int,
  last: Int,
  moves_middle: Bool,
  // It takes the copies away again.
  is_reversed: Bool = false,
}

// Repeats the line of this square, and any other that holds a twin of it.
pub fn Stretch.new(axis: Axis, square: Square, symmetry: Symmetry) -> Stretch {
  set = symmetry.set_of(square.center())

  // A set's first and last places are at its opposite corners.
  (a, b) = (axis.of(set[0]), axis.of(set[set.size - 1]))
  Stretch { axis, first: min(a, b), last: max(a, b), moves_middle: symmetry is not :off }
}

pub fn Stretch.reversed(self) -> Stretch { Stretch { ..self, is_reversed: not @is_reversed } }

// Where a place in the pattern goes. One on a repeated line stays with the old squares, and one on
// a copy that's taken away goes back to them.
pub fn Stretch.carried(self, at: Point) -> Point {
  (stride, last) = if @is_reversed { (-2, @last + 2) } else { (2, @last) }
  for_first = if @axis.of(at) > @first { stride } else { 0 }
  for_last = if @first != @last and @axis.of(at) > last { stride } else { 0 }
  @axis.moved(at, for_first + for_last)
}

// The place whose paint or wall comes to this one, or none on a seam.
fn Stretch.source(self, at: Point) -> Point? {
  is_seam = @axis.of(at) == @first + 1 or (@first != @last and @axis.of(at) == @last + 3)
  if is_seam and not @is_reversed { none } else { @reversed().carried(at) }
}

// The places that get this one's paint or wall.
fn Stretch.targets(self, at: Point) -> List<Point> {
  carried = @carried(at)
  [carried, @axis.moved(carried, 2)].filter(target => @source(target) == at)
}

pub fn Stretch.applied_to(self, from: Field) -> Field {
  var field = Field.new()
  for square in from.squares {
    for center in @targets(square.center()) { field.paint(square_around(center)) }
  }

  for at, wall in from.walls {
    for target in @targets(at) { field.set_wall(target, wall) }
  }

  field
}

// The middle moves half a square for each line, unless symmetry was off when they were chosen.
pub fn Stretch.symmetry_after(self, symmetry: Symmetry) -> Symmetry {
  if not @moves_middle { return symmetry }
  line_count = if @first == @last { 1 } else { 2 }
  distance = if @is_reversed { -line_count } else { line_count }
  match symmetry {
    :off => :off
    :mirror(middle) => :mirror(@axis.moved(middle, distance))
    :four_way(middle) => :four_way(@axis.moved(middle, distance))
    :half_turn(middle) => :half_turn(@axis.moved(middle, distance))
  }
}

// Where a stitch was before a change, which moved it only if that was a stretch.
pub fn stitch_before(stitch: Stitch, stretch: Stretch?) -> Stitch {
  back = stretch?.reversed() else return stitch
  Stitch { ..stitch, square: square_around(back.carried(stitch.square.center())) }
}

fn square_around(center: Point) -> Square {
  center.square() else panic("nothing can move past the end of the sheet")
}
