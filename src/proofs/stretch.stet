// Where each place of a stretched field comes from, and why nothing is lost or made odd.
part of stretch

// Where a position across the lines was before the stretch.
spec fn position_before(stretch: Stretch, position: Int) -> Int {
  if position <= stretch.first { return position }
  has_two = stretch.first != stretch.last
  if stretch.is_reversed {
    if has_two and position > stretch.last { position + 4 } else { position + 2 }
  } else {
    if has_two and position > stretch.last + 2 { position - 4 } else { position - 2 }
  }
}

spec fn x_before(stretch: Stretch, x: Int) -> Int {
  if stretch.axis is :wider { position_before(stretch, x) } else { x }
}

spec fn y_before(stretch: Stretch, y: Int) -> Int {
  if stretch.axis is :deeper { position_before(stretch, y) } else { y }
}

spec fn is_on_seam(stretch: Stretch, x: Int, y: Int) -> Bool {
  position = if stretch.axis is :wider { x } else { y }
  not stretch.is_reversed
    and (position == stretch.first + 1
      or (stretch.first != stretch.last and position == stretch.last + 3))
}

spec fn comes_from(stretch: Stretch, at: Point, origin: Point) -> Bool {
  not is_on_seam(stretch, at.x, at.y)
    and origin.x == x_before(stretch, at.x)
    and origin.y == y_before(stretch, at.y)
}

spec fn origin_of(stretch: Stretch, x: Int, y: Int) -> Point? {
  (from_x, from_y) = (x_before(stretch, x), y_before(stretch, y))
  if is_on_seam(stretch, x, y) or not (fits_int(from_x) and fits_int(from_y)) { return none }
  Point { x: from_x, y: from_y }
}

spec fn fits_int(n: Int) -> Bool { Int.min_value() <= n <= Int.max_value() }

spec fn origin_square(stretch: Stretch, at: Point) -> Square? {
  Square {
    column: try i32.of(x_before(stretch, at.x).floor_div(2)),
    row: try i32.of(y_before(stretch, at.y).floor_div(2)),
  }
}

spec fn gets_paint(stretch: Stretch, squares: Set<Square>, x: Int, y: Int) -> Bool {
  has_center(squares, x_before(stretch, x), y_before(stretch, y))
}

spec fn wall_for(stretch: Stretch, walls: Map<Point, Wall>, x: Int, y: Int) -> Wall? {
  walls.get(try origin_of(stretch, x, y))
}

// `to` is where the place `from` goes.
pub spec fn is_carried(stretch: Stretch, from: Point, to: Point) -> Bool {
  back = stretch.reversed()
  to.x == x_before(back, from.x) and to.y == y_before(back, from.y)
}

// It's the same kind of symmetry, and its middle has moved half a square for each line.
pub spec fn is_recentered(stretch: Stretch, from: Symmetry, to: Symmetry) -> Bool {
  line_count = if stretch.first == stretch.last { 1 } else { 2 }
  distance = if stretch.is_reversed { -line_count } else { line_count }
  (right, down) = if stretch.axis is :wider { (distance, 0) } else { (0, distance) }
  match (from, to) {
    (:off, :off) => true
    (:mirror(a), :mirror(b)) | (:four_way(a), :four_way(b)) | (:half_turn(a), :half_turn(b)) =>
      b.x == a.x + right and b.y == a.y + down
    else => false
  }
}

// Each square and wall is carried to a place of its own.
pub spec fn loses_nothing(stretch: Stretch, from: Field, to: Field) -> Bool {
  (every at: Point {
    if has_paint(from.squares, at) or from.walls.has(at) {
      origin_of(stretch.reversed(), at.x, at.y) is some(place)
        and is_carried(stretch, at, place)
        and has_paint(to.squares, place) == has_paint(from.squares, at)
        and to.walls.get(place) == from.walls.get(at)
    }
  })
    and every a: Point, b: Point, place: Point {
      if is_carried(stretch, a, place) and is_carried(stretch, b, place) { a == b }
    }
}

proof fn has_one_outcome(stretch: Stretch, from: Field, a: Field, b: Field) {
  claim if is_stretched(stretch, from, a) and is_stretched(stretch, from, b) { a == b }

  prove every square: Square {
    a.squares.has(square) == has_paint(a.squares, square.center())
      and b.squares.has(square) == has_paint(b.squares, square.center())
  }
}

pub proof fn reverse_leads_back(stretch: Stretch, from: Field, to: Field) {
  require is_stretched(stretch, from, to), not stretch.is_reversed
  claim is_stretched(stretch.reversed(), to, from)
}

pub proof fn field_grows(
  stretch: Stretch,
  square: Square,
  symmetry: Symmetry,
  from: Field,
  to: Field,
) {
  require repeats_set(stretch, stretch.axis, square, symmetry), is_stretched(stretch, from, to)
  require stretch.axis.has_paint_in_line(from, square)
  claim to != from

  // The last line with paint is moved or copied to where there was none.
  axis = stretch.axis
  furthest = from.squares.keys().max_by(other => axis.of(other.center())) else return
  passes_two = stretch.first != stretch.last and axis.of(furthest.center()) >= stretch.last
  beyond = axis.moved(furthest.center(), if passes_two { 4 } else { 2 })
  prove has_paint(to.squares, beyond) and not has_paint(from.squares, beyond)
}

pub proof fn no_set_turns_odd(
  stretch: Stretch,
  square: Square,
  before: Symmetry,
  after: Symmetry,
  from: Field,
  to: Field,
) {
  require repeats_set(stretch, stretch.axis, square, before), is_recentered(stretch, before, after)
  require is_stretched(stretch, from, to)
  claim if is_symmetric(before, from) { is_symmetric(after, to) }
}
