// What the user designs, which is the painted squares and the walls, and where a ribbon goes next
// among them.
import ./grid { Point, Square, Step, Stitch }

pub type Wall = upright | level

pub type Field {
  pub readonly squares: Set<Square> = Set(),
  pub readonly walls: Map<Point, Wall> = Map(),
}
  // A plan with a stray wall would be saved, and then refuse to open.
  claim every at: Point {
    if @walls.has(at) { is_between(@squares, at) }
  }

// The Point is the middle of a side that two of these squares share.
pub spec fn is_between(squares: Set<Square>, at: Point) -> Bool {
  (has_center(squares, at.x - 1, at.y) and has_center(squares, at.x + 1, at.y))
    or (has_center(squares, at.x, at.y - 1) and has_center(squares, at.x, at.y + 1))
}

pub spec fn has_center(squares: Set<Square>, x: Int, y: Int) -> Bool {
  x.floor_mod(2) == 1
    and y.floor_mod(2) == 1
    and i32.of(x.floor_div(2)) is some(column)
    and i32.of(y.floor_div(2)) is some(row)
    and squares.has(Square { column, row })
}

pub fn Field.new() -> Field { Field {} }

// A rectangle that's painted this many squares in from its edge.
pub fn Field.border(columns: i32, rows: i32, thickness: Int) -> Field {
  var field = Field.new()
  for row in 0..rows {
    for column in 0..columns {
      depth = min(min(column, columns - 1 - column), min(row, rows - 1 - row))
      if depth < thickness { field.paint(Square { column, row }) }
    }
  }

  field
}

pub fn Field.paint(edit self, square: Square) {
  claim every other: Square {
    @squares.has(other) == (other == square or (old @squares).has(other))
  }

  claim identical(@walls, old @walls)

  @squares.add(square)
}

pub fn Field.cut(edit self, square: Square) {
  claim every other: Square {
    @squares.has(other) == (other != square and (old @squares).has(other))
  }

  // The walls on the square's sides go with it, and the others stay as they are.
  claim every at: Point {
    @walls.get(at) == if is_beside(at, square.center()) { none } else { (old @walls).get(at) }
  }

  _ = @squares.swap_remove(square)
  for side in square.sides() { _ = @walls.swap_remove(side) }
}

spec fn is_beside(a: Point, b: Point) -> Bool { (a.x - b.x).abs() + (a.y - b.y).abs() == 1 }

// The top left and bottom right corners of the painted area, or none if nothing is painted.
pub fn Field.corners(self) -> (Point, Point)? {
  centers = @squares.map(square => square.center())
  (xs, ys) = (centers.map(center => center.x), centers.map(center => center.y))
  first = Point { x: try xs.min(), y: try ys.min() }
  last = Point { x: try xs.max(), y: try ys.max() }
  (first.moved(-1, -1), last.moved(1, 1))
}

// The center of the smallest rectangle around the paint.
pub fn Field.center_of_paint(self) -> Point? {
  (first, last) = try @corners()
  Point { x: (first.x + last.x) / 2, y: (first.y + last.y) / 2 }
}

// The first painted square in reading order.
pub fn Field.first_square(self) -> Square? {
  @squares.keys().min_by(square => (square.row, square.column))
}

pub fn Field.is_painted(self, at: Point) -> Bool {
  at.square() is some(square) and @squares.has(square)
}

// Whether two centers have the same paint, or two junctions the same wall.
pub fn Field.are_alike(self, a: Point, b: Point) -> Bool {
  if a.is_center() { @is_painted(a) == @is_painted(b) } else { @walls.get(a) == @walls.get(b) }
}

// A wall can stand wherever two painted squares meet.
pub fn Field.can_hold_wall(self, at: Point) -> Bool {
  claim result == is_between(@squares, at)

  at.is_junction() and @is_painted(at) and @is_painted(at.moved(-1, -1))
}

pub fn Field.set_wall(edit self, at: Point, wall: Wall?) {
  require @can_hold_wall(at)
  claim is_rewalled(old self, self, at) and @walls.get(at) == wall

  if wall is some(placed) { @walls[at] = placed } else { _ = @walls.swap_remove(at) }
}

// The fields are the same, apart from what stands at one junction.
pub spec fn is_rewalled(before: Field, after: Field, at: Point) -> Bool {
  identical(after.squares, before.squares) and every other: Point {
    other == at or after.walls.get(other) == before.walls.get(other)
  }
}

// Every stitch of the painted area, square by square in reading order.
pub fn Field.stitches(self) -> List<Stitch> {
  claim every stitch: Stitch { result.has(stitch) == @squares.has(stitch.square) }
  claim terminates

  squares = @squares.keys().sorted_by(square => (square.row, square.column))
  var stitches = List<Stitch>()
  for at, square in squares {
    invariant every stitch: Stitch { stitches.has(stitch) == squares[..at].has(stitch.square) }

    stitches.extend(square.stitches())
  }

  stitches
}

pub fn Field.has_ribbon(self, step: Step) -> Bool { @squares.has(step.stitch.square) }

// What turns the ribbon at the end of this step, or none at a crossing. The edge of the painted
// area acts as a wall.
pub fn Field.wall_ahead(self, step: Step) -> Wall? {
  claim if is_between(@squares, step.end()) { result == @walls.get(step.end()) }
  claim if @has_ribbon(step) and result is none { is_between(@squares, step.end()) }

  if step.square_ahead() is some(ahead) and @squares.has(ahead) { return @walls.get(step.end()) }
  if step.is_sideways { :upright } else { :level }
}

// The step that the ribbon takes after this one.
pub fn Field.next(self, step: Step) -> Step {
  // It carries on from the same junction by another stitch, and stays in the painted area.
  claim result.reversed().end() == step.end() and result.stitch != step.stitch
  claim if @has_ribbon(step) { @has_ribbon(result) }

  // It goes straight through a crossing, and bounces off a wall.
  claim (result.end().x == step.reversed().end().x) == (@wall_ahead(step) == :upright)
  claim (result.end().y == step.reversed().end().y) == (@wall_ahead(step) == :level)

  wall = @wall_ahead(step)
  passes_across = wall != :upright
  passes_up_or_down = wall != :level
  leaves_square = if step.is_sideways { passes_across } else { passes_up_or_down }
  stitch = Stitch {
    square: if leaves_square and step.square_ahead() is some(ahead) {
      ahead
    } else {
      step.stitch.square
    },
    is_right: step.stitch.is_right != passes_across,
    is_lower: step.stitch.is_lower != passes_up_or_down,
  }

  Step { stitch, is_sideways: not step.is_sideways }
}

// Each step of the path is the one that the ribbon takes after the last.
pub spec fn is_path(field: Field, path: [Step]) -> Bool {
  every i in 1..path.size { path[i] == field.next(path[i - 1]) }
}

// A ribbon that's followed backward retraces its steps.
pub proof fn runs_both_ways(field: Field, step: Step) {
  require field.has_ribbon(step)
  claim field.next(field.next(step).reversed()) == step.reversed()
}

// From one crossing to the next, past any number of walls, over and under change places.
pub proof fn crossings_alternate(field: Field, path: [Step], last: Int) {
  require is_path(field, path), 0 < last < path.size
  require field.wall_ahead(path[0]) is none
  require every i in 1..last { field.wall_ahead(path[i]) is not none }
  claim path[last].passes_over() != path[0].passes_over()

  if last > 1 { crossings_alternate(field, path, last - 1) }
}

// Of the two ribbons at a crossing, exactly one is on top, whichever way each is followed.
pub proof fn one_ribbon_is_on_top(field: Field, a: Step, b: Step) {
  require a.end() == b.end(), field.wall_ahead(a) is none
  claim (a.passes_over() == b.passes_over()) == (b == a or b == field.next(a).reversed())
}
