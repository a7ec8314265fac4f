const between = Point { x: 2, y: 1 }

// Heads down and to the right, to the junction between the first two squares.
const arriving = Step {
  stitch: Stitch { square: Square { column: 0, row: 0 }, is_right: true, is_lower: false },
  is_sideways: true,
}

fn end_after(wall: Wall?) -> Point {
  var field = Field.border(2, 1, 1)
  field.set_wall(between, wall)
  field.next(arriving).end()
}

test "a ribbon goes straight on, unless a wall turns it" {
  expect arriving.end() == between
  expect end_after(none) == Point { x: 3, y: 2 }
  expect end_after(:upright) == Point { x: 1, y: 2 }
  expect end_after(:level) == Point { x: 3, y: 0 }
}

test "the edge of the paint turns a ribbon back" {
  expect Field.border(1, 1, 1).next(arriving).end() == Point { x: 1, y: 2 }
}

test "a border leaves its middle free" {
  field = Field.border(9, 5, 2)
  expect field.squares.size == 40 and not field.squares.has(Square { column: 2, row: 2 })
}

test "a wall can stand only between two painted squares" {
  at = Point { x: each(-2..7), y: each(-2..5) }
  expect Field.border(2, 1, 1).can_hold_wall(at) == (at == between)
}

test "cutting a square takes its walls away" {
  var field = Field.border(2, 1, 1)
  field.set_wall(between, :level)
  field.cut(Square { column: each(0, 1), row: 0 })
  expect field.squares.size == 1 and field.walls.is_empty()
}
