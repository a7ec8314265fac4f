// A symmetry carries each place to its twins, and together they are a set. A set is odd if its
// places differ in paint or wall.
part proofs/symmetry

import ./field { Field, Wall, has_center, is_between }
import ./grid { Point, Square }

// Each Point is the middle. Any Point will do, since a reflection in it carries centers to centers
// and junctions to junctions.
pub type Symmetry = off | mirror(Point) | four_way(Point) | half_turn(Point)

pub table Symmetry.title(self) -> Str {
  :off          => "off"
  :mirror(_)    => "mirror"
  :four_way(_)  => "four-way"
  :half_turn(_) => "half turn"
}

pub fn Symmetry.middle(self) -> Point? {
  match self {
    :off => none
    :mirror(middle) | :four_way(middle) | :half_turn(middle) => middle
  }
}

// On leaving off, the middle is put at the center of the paint, so this returns none then if
// nothing is painted.
pub fn Symmetry.next(self, field: Field) -> Symmetry? {
  match self {
    :off => :mirror(try field.center_of_paint())
    :mirror(middle) => :four_way(middle)
    :four_way(middle) => :half_turn(middle)
    :half_turn(_) => :off
  }
}

// They're the same place, or twins.
spec fn share_set(symmetry: Symmetry, a: Point, b: Point) -> Bool {
  a == b or match symmetry {
    :off => false
    :mirror(middle) => a.x + b.x == 2 * middle.x and a.y == b.y
    :four_way(middle) =>
      (a.x == b.x or a.x + b.x == 2 * middle.x) and (a.y == b.y or a.y + b.y == 2 * middle.y)
    :half_turn(middle) => a.x + b.x == 2 * middle.x and a.y + b.y == 2 * middle.y
  }
}

// No set is odd.
pub spec fn is_symmetric(symmetry: Symmetry, field: Field) -> Bool {
  has_symmetric_paint(symmetry, field.squares) and has_symmetric_walls(symmetry, field.walls)
}

pub spec fn has_paint(squares: Set<Square>, at: Point) -> Bool { has_center(squares, at.x, at.y) }

spec fn has_symmetric_paint(symmetry: Symmetry, squares: Set<Square>) -> Bool {
  every a: Point, b: Point {
    if share_set(symmetry, a, b) { has_paint(squares, a) == has_paint(squares, b) }
  }
}

spec fn has_symmetric_walls(symmetry: Symmetry, walls: Map<Point, Wall>) -> Bool {
  every a: Point, b: Point {
    if share_set(symmetry, a, b) { walls.get(a) == walls.get(b) }
  }
}

// The place and its twins, in reading order.
pub fn Symmetry.set_of(self, at: Point) -> List<Point> {
  claim every other: Point { result.has(other) == share_set(self, at, other) }
  claim comes_first(self, result[0])

  var set: List<Point> = match self {
    :off => [at]
    :mirror(middle) => [at, at.flipped_across(middle)]
    :four_way(middle) => [at, at.flipped_across(middle), at.flipped_down(middle), at.turned(middle)]
    :half_turn(middle) => [at, at.turned(middle)]
  }

  set.sort_by(place => (place.y, place.x))
  set.dedup()
  set
}

pub fn Symmetry.twins_of(self, at: Point) -> List<Point> {
  @set_of(at).filter(place => place != at)
}

// They come in reading order of their first places.
pub fn Symmetry.odd_sets(self, field: Field) -> List<List<Point>> {
  claim result.is_empty() == is_symmetric(self, field)

  if self is :off { return [] }

  // An odd set has paint or a wall at one of its places, at least.
  marked = marked_places(field)
  var firsts = Set<Point>()
  for index, at in marked {
    invariant firsts.is_empty() == every place in marked[..index] { is_matched(self, field, place) }

    set = @set_of(at)
    proof alike_is_matched(self, field, at, set)
    if not set.all(place => field.are_alike(at, place)) { firsts.add(set[0]) }
  }

  firsts.keys().sorted_by(first => (first.y, first.x)).map(first => @set_of(first))
}

fn marked_places(field: Field) -> List<Point> {
  claim every at: Point {
    result.has(at) == (has_paint(field.squares, at) or field.walls.has(at))
  }

  field.squares.map(square => square.center()) + field.walls.keys()
}

// Paints a square and its twins, or cuts them out.
pub fn Symmetry.set_paint(self, edit field: Field, square: Square, is_painted: Bool) {
  claim if is_symmetric(self, old field) { is_symmetric(self, field) }
  claim every at: Point {
    has_paint(field.squares, at)
      == if share_set(self, square.center(), at) {
        is_painted
      } else {
        has_paint((old field).squares, at)
      }
  }

  // Each wall stays, unless it has lost a square.
  claim every at: Point {
    field.walls.get(at)
      == if is_between(field.squares, at) { (old field).walls.get(at) } else { none }
  }

  set = @set_of(square.center())
  for index, center in set {
    invariant every at: Point {
      has_paint(field.squares, at)
        == if set[..index].has(at) { is_painted } else { has_paint((old field).squares, at) }
    }

    invariant every at: Point {
      field.walls.get(at)
        == if is_painted or is_between(field.squares, at) {
          (old field).walls.get(at)
        } else {
          none
        }
    }

    twin = center.square() else panic("nothing can change past the end of the sheet")
    prove twin.center() == center
    if is_painted { field.paint(twin) } else { field.cut(twin) }
  }

  prove if is_symmetric(self, old field) { has_symmetric_paint(self, field.squares) }
  proof twins_hold_walls_alike(self, field.squares)
}

// Gives a junction and its twins the same wall, or none, skipping any that can't hold one.
pub fn Symmetry.set_wall(self, edit field: Field, at: Point, wall: Wall?) {
  claim if is_symmetric(self, old field) { is_symmetric(self, field) }
  claim identical(field.squares, (old field).squares)
  claim every place: Point {
    field.walls.get(place)
      == if share_set(self, at, place) and is_between(field.squares, place) {
        wall
      } else {
        (old field).walls.get(place)
      }
  }

  set = @set_of(at)
  for index, twin in set {
    invariant every place: Point {
      field.walls.get(place)
        == if set[..index].has(place) and is_between(field.squares, place) {
          wall
        } else {
          (old field).walls.get(place)
        }
    }

    if field.can_hold_wall(twin) { field.set_wall(twin, wall) }
  }

  proof twins_hold_walls_alike(self, field.squares)
}

// Each set takes after its first place: squares first, and then walls wherever they can stand.
pub fn Symmetry.copied(self, field: Field) -> Field {
  claim is_symmetric(self, result)
  claim every at: Point {
    if comes_first(self, at) {
      has_paint(result.squares, at) == has_paint(field.squares, at)
        and result.walls.get(at)
          == if is_between(result.squares, at) { field.walls.get(at) } else { none }
    }
  }

  var whole = Field.new()
  for square in field.squares {
    invariant is_symmetric(self, whole) and whole.walls.is_empty()
    invariant every other: Square {
      if comes_first(self, other.center()) {
        whole.squares.has(other) == (field.squares.has(other) and not _rest.has(other))
      }
    }

    if @is_first(square.center()) { @set_paint(edit whole, square, true) }
  }

  for at, wall in field.walls {
    invariant every place: Point {
      if comes_first(self, place) {
        whole.walls.get(place)
          == if is_between(whole.squares, place) and not _rest.has(place) {
            field.walls.get(place)
          } else {
            none
          }
      }
    }

    if @is_first(at) { @set_wall(edit whole, at, wall) }
  }

  whole
}

spec fn comes_first(symmetry: Symmetry, at: Point) -> Bool {
  every twin: Point {
    if share_set(symmetry, at, twin) { at.y < twin.y or (at.y == twin.y and at.x <= twin.x) }
  }
}

fn Symmetry.is_first(self, at: Point) -> Bool {
  claim result == comes_first(self, at)

  @set_of(at)[0] == at
}
