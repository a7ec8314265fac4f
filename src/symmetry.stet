// A symmetry carries each place to its twins, and together they are a set. A set is odd if its
// places differ in paint or wall.
import ./field { Field, Wall }
import ./grid { Point, Square }

// Each Point is the middle. Any Point will do, since a reflection in it carries centers to centers
// and junctions to junctions.
pub type Symmetry = off | mirror(Point) | four_way(Point) | half_turn(Point)

pub table Symmetry.title(self) -> Str {
  :off          => "off"
  :mirror(_)    => "mirror"
  :four_way(_)  => "four-way"
  :half_turn(_) => "half turn"
}

pub fn Symmetry.middle(self) -> Point? {
  match self {
    :off => none
    :mirror(middle) | :four_way(middle) | :half_turn(middle) => middle
  }
}

// The middle is chosen on leaving off, so this returns none then if nothing is painted.
pub fn Symmetry.next(self, field: Field) -> Symmetry? {
  match self {
    :off => :mirror(try field.middle())
    :mirror(middle) => :four_way(middle)
    :four_way(middle) => :half_turn(middle)
    :half_turn(_) => :off
  }
}

// The place and its twins, in reading order.
pub fn Symmetry.set_of(self, at: Point) -> List<Point> {
  var set: List<Point> = match self {
    :off => [at]
    :mirror(middle) => [at, at.flipped_across(middle)]
    :four_way(middle) => [at, at.flipped_across(middle), at.flipped_down(middle), at.turned(middle)]
    :half_turn(middle) => [at, at.turned(middle)]
  }

  set.sort_by(place => (place.y, place.x))
  set.dedup()
  set
}

pub fn Symmetry.twins_of(self, at: Point) -> List<Point> {
  @set_of(at).filter(place => place != at)
}

// They come in reading order of their first places.
pub fn Symmetry.odd_sets(self, field: Field) -> List<List<Point>> {
  if self is :off { return [] }

  // An odd set has paint or a wall at one of its places, at least.
  var firsts = Set<Point>()
  for at in field.squares.map(square => square.center()) + field.walls.keys() {
    set = @set_of(at)
    if not set.all(place => field.are_alike(at, place)) { firsts.add(set[0]) }
  }

  firsts.keys().sorted_by(first => (first.y, first.x)).map(first => @set_of(first))
}

// Paints a square and its twins, or cuts them out.
pub fn Symmetry.set_paint(self, edit field: Field, square: Square, is_painted: Bool) {
  for center in @set_of(square.center()) {
    twin = center.square() else panic("nothing can change past the end of the sheet")
    if is_painted { field.paint(twin) } else { field.cut(twin) }
  }
}

// Gives a junction and its twins the same wall, or none, skipping any that can't hold one.
pub fn Symmetry.set_wall(self, edit field: Field, at: Point, wall: Wall?) {
  for place in @set_of(at) {
    if field.can_hold_wall(place) { field.set_wall(place, wall) }
  }
}

// Each set takes after its first place: squares first, and then walls wherever they can stand.
pub fn Symmetry.copied(self, field: Field) -> Field {
  var whole = Field.new()
  for square in field.squares {
    if @is_first(square.center()) { @set_paint(edit whole, square, true) }
  }

  for at, wall in field.walls {
    if @is_first(at) { @set_wall(edit whole, at, wall) }
  }

  whole
}

fn Symmetry.is_first(self, at: Point) -> Bool { @set_of(at)[0] == at }
