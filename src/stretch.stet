// Makes room in a design by repeating one or two of its columns or rows, and takes that back.
//
//     # #|#             # # #|#      The second column is repeated. The wall between its own
//       -       →         - -        squares is copied, and the one on its right side moves over.
//     . # #             . # # #      Between it and its copy is a seam, where no wall stands.
part proofs/stretch

import ./field { Field, Wall, has_center }
import ./grid { Point, Square, Stitch }
import ./symmetry { Symmetry, has_paint, is_symmetric }

// Points count half squares. So a line's far side is one past its center, and the center of the
// next line is two past it.
const half_line = 1
const whole_line = 2

// A line is a column of squares if the design gets wider, or a row if it gets deeper.
pub table Axis | line_name: Str {
  wider        | "column"
  deeper       | "row"
}

// The part of a Point that says which line it's on.
fn Axis.of(self, at: Point) -> Int {
  if self is :wider { at.x } else { at.y }
}

fn Axis.moved(self, at: Point, distance: Int) -> Point {
  if self is :wider { at.moved(distance, 0) } else { at.moved(0, distance) }
}

pub fn Axis.has_paint_in_line(self, field: Field, square: Square) -> Bool {
  claim result == any other in field.squares {
    if self is :wider { other.column == square.column } else { other.row == square.row }
  }

  field.squares.any(other => @of(other.center()) == @of(square.center()))
}

pub type Stretch {
  pub readonly axis: Axis,
  // Where the repeated lines' centers are without the copies. They're the same if there's just one.
  first: Int,
  last: Int,
  // It takes the copies away again.
  is_reversed: Bool = false,
}
  claim @first <= @last and @first.floor_mod(2) == 1 and @last.floor_mod(2) == 1

// Each place of `to` has the paint and wall of the place in `from` that it comes from, and a seam
// has neither.
pub spec fn is_stretched(stretch: Stretch, from: Field, to: Field) -> Bool {
  (every at: Point {
    has_paint(to.squares, at) == gets_paint(stretch, from.squares, at.x, at.y)
  })
    and every at: Point {
      to.walls.get(at) == wall_for(stretch, from.walls, at.x, at.y)
    }
}

// The stretch repeats just the lines that hold this square or a twin of it.
pub spec fn repeats_set(stretch: Stretch, axis: Axis, square: Square, symmetry: Symmetry) -> Bool {
  line = axis.of(square.center())
  other = match symmetry {
    :off => line
    :mirror(_) if axis is :deeper => line
    :mirror(middle) | :four_way(middle) | :half_turn(middle) => 2 * axis.of(middle) - line
  }

  stretch.axis == axis
    and not stretch.is_reversed
    and stretch.first == min(line, other)
    and stretch.last == max(line, other)
}

// Repeats the line of this square, and any other that holds a twin of it.
pub fn Stretch.new(axis: Axis, square: Square, symmetry: Symmetry) -> Stretch {
  claim repeats_set(result, axis, square, symmetry)

  set = symmetry.set_of(square.center())

  // A set's first and last places are at its opposite corners.
  (a, b) = (axis.of(set[0]), axis.of(set[set.size - 1]))
  Stretch { axis, first: min(a, b), last: max(a, b) }
}

pub fn Stretch.reversed(self) -> Stretch { Stretch { ..self, is_reversed: not @is_reversed } }

fn Stretch.has_two_lines(self) -> Bool { @first != @last }

// Where the second of two lines is with the copies, since the first one's copy pushes it along.
fn Stretch.last_with_copies(self) -> Int { @last + whole_line }

// Where a place in the pattern goes. One on a repeated line stays with the old squares, and one on
// a copy that's taken away goes back to them.
pub fn Stretch.carried(self, at: Point) -> Point {
  claim is_carried(self, at, result)

  // It moves by a line for each repeated line that it's past.
  stride = if @is_reversed { -whole_line } else { whole_line }
  last = if @is_reversed { @last_with_copies() } else { @last }
  for_first = if @axis.of(at) > @first { stride } else { 0 }
  for_last = if @has_two_lines() and @axis.of(at) > last { stride } else { 0 }
  @axis.moved(at, for_first + for_last)
}

// The place whose paint or wall comes to this one, or none on a seam.
fn Stretch.source(self, at: Point) -> Point? {
  claim every origin: Point { (result == origin) == comes_from(self, at, origin) }

  // A seam is on the far side of each repeated line.
  is_seam = @axis.of(at) == @first + half_line
    or (@has_two_lines() and @axis.of(at) == @last_with_copies() + half_line)
  if is_seam and not @is_reversed { none } else { @reversed().carried(at) }
}

// The places that get this one's paint or wall.
fn Stretch.targets(self, at: Point) -> List<Point> {
  claim every target: Point { result.has(target) == comes_from(self, target, at) }

  carried = @carried(at)
  [carried, @axis.moved(carried, whole_line)].filter(target => @source(target) == at)
}

pub fn Stretch.applied_to(self, from: Field) -> Field {
  claim is_stretched(self, from, result)
  claim every to: Field {
    if is_stretched(self, from, to) { result == to }
  } by {
    has_one_outcome(self, from, result, to)
  }

  var field = Field.new()
  for square in from.squares {
    invariant field.walls.is_empty()
    invariant every at: Point {
      has_paint(field.squares, at)
        == (gets_paint(self, from.squares, at.x, at.y)
          and not (origin_square(self, at) is some(origin) and _rest.has(origin)))
    }

    spec before = field
    centers = @targets(square.center())
    for index, center in centers {
      invariant field.walls.is_empty()
      invariant every at: Point {
        has_paint(field.squares, at) == (has_paint(before.squares, at) or centers[..index].has(at))
      }

      field.paint(square_around(center))
    }
  }

  spec painted = field
  for at, wall in from.walls {
    invariant identical(field.squares, painted.squares)
    invariant every place: Point {
      field.walls.get(place)
        == if origin_of(self, place.x, place.y) is some(origin) and not _rest.has(origin) {
          from.walls.get(origin)
        } else {
          none
        }
    }

    spec before = field
    targets = @targets(at)
    for index, target in targets {
      invariant identical(field.squares, painted.squares)
      invariant every place: Point {
        field.walls.get(place)
          == if targets[..index].has(place) { wall } else { before.walls.get(place) }
      }

      field.set_wall(target, wall)
    }
  }

  field
}

// The middle moves half a square for each line, whichever symmetry was on when they were chosen.
pub fn Stretch.symmetry_after(self, symmetry: Symmetry) -> Symmetry {
  claim is_recentered(self, symmetry, result)
  claim every to: Symmetry {
    if is_recentered(self, symmetry, to) { result == to }
  }

  line_count = if @has_two_lines() { 2 } else { 1 }
  distance = half_line * (if @is_reversed { -line_count } else { line_count })
  match symmetry {
    :off => :off
    :mirror(middle) => :mirror(@axis.moved(middle, distance))
    :four_way(middle) => :four_way(@axis.moved(middle, distance))
    :half_turn(middle) => :half_turn(@axis.moved(middle, distance))
  }
}

// A stitch of a copy comes from the old square.
pub fn Stretch.stitch_before(self, stitch: Stitch) -> Stitch {
  Stitch { ..stitch, square: square_around(@reversed().carried(stitch.square.center())) }
}

fn square_around(center: Point) -> Square {
  claim if center.is_center() { result.center() == center }

  center.square() else panic("nothing can move past the end of the sheet")
}
