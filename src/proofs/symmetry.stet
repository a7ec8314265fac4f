// Why symmetric paint and walls stay symmetric.
part of symmetry

// All of its twins have the same paint and wall as it does.
spec fn is_matched(symmetry: Symmetry, field: Field, at: Point) -> Bool {
  every twin: Point {
    if share_set(symmetry, at, twin) {
      has_paint(field.squares, at) == has_paint(field.squares, twin)
        and field.walls.get(at) == field.walls.get(twin)
    }
  }
}

proof fn alike_is_matched(symmetry: Symmetry, field: Field, at: Point, set: [Point]) {
  require every other: Point { set.has(other) == share_set(symmetry, at, other) }
  claim is_matched(symmetry, field, at) == every place in set { field.are_alike(at, place) }
}

// If the paint is symmetric, a wall can stand at all the places of a set, or at none.
proof fn twins_hold_walls_alike(symmetry: Symmetry, squares: Set<Square>) {
  claim every a: Point, b: Point {
    if has_symmetric_paint(symmetry, squares) and share_set(symmetry, a, b) {
      is_between(squares, a) == is_between(squares, b)
    }
  } by {
    pair_holds_walls_alike(symmetry, squares, a, b)
  }
}

proof fn pair_holds_walls_alike(symmetry: Symmetry, squares: Set<Square>, a: Point, b: Point) {
  claim if has_symmetric_paint(symmetry, squares) and share_set(symmetry, a, b) {
    is_between(squares, a) == is_between(squares, b)
  }
}
