import ./samples { Change, field_after }
import ./twins { SampleSymmetry, plain_odd_sets, plain_set, sheet_of }

// The middle of the first border, which its guide calls J6.
const middle = Point { x: 9, y: 5 }

fn twins_at(symmetry: Symmetry, x: Int, y: Int) -> List<(Int, Int)> {
  symmetry.twins_of(Point { x, y }).map(twin => (twin.x, twin.y))
}

test "each symmetry carries a place to its twins" {
  expect twins_at(:off, 2, 1).is_empty()
  expect twins_at(:mirror(middle), 2, 1) == [(16, 1)]
  expect twins_at(:four_way(middle), 16, 9) == [(2, 1), (16, 1), (2, 9)]
  expect twins_at(:half_turn(middle), 2, 1) == [(16, 9)]
}

test "a place on a mirror line has fewer twins, or none" {
  expect twins_at(:mirror(middle), 9, 2).is_empty()
  expect twins_at(:four_way(middle), 9, 2) == [(9, 8)]
  expect twins_at(:four_way(middle), 2, 5) == [(16, 5)]
  expect twins_at(each(Symmetry.four_way(middle), :half_turn(middle)), 9, 5).is_empty()
}

test "the odd sets agree with a plain model" (changes: List<Change>, sample: SampleSymmetry) {
  (field, symmetry) = (field_after(changes), sample.symmetry())
  expect symmetry.odd_sets(field) == plain_odd_sets(symmetry, sheet_of(field))
}

test "a field that is made symmetric has no odd set, and keeps the first places' paint" (
  changes: List<Change>,
  sample: SampleSymmetry,
) {
  (field, symmetry) = (field_after(changes), sample.symmetry())
  whole = symmetry.copied(field)
  expect plain_odd_sets(symmetry, sheet_of(whole)).is_empty() and symmetry.copied(whole) == whole
  for square in field.squares.union(whole.squares) {
    expect whole.squares.has(square) == field.is_painted(plain_set(symmetry, square.center())[0])
  }
}
