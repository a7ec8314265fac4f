import ./grid { Square }
import ./samples { Change, field_after }

// The number of patches of paint that share no side.
fn patch_count(field: Field) -> Int {
  var seen = Set<Point>(), count = 0
  for square in field.squares {
    if not seen.has(square.center()) { count += 1 }
    var pending: List<Point> = [square.center()]
    while pending.pop() is some(at) {
      if seen.has(at) or not field.is_painted(at) { continue }
      seen.add(at)
      pending.extend([at.moved(2, 0), at.moved(-2, 0), at.moved(0, 2), at.moved(0, -2)])
    }
  }

  count
}

test "two linked rings can be joined at each of their four crossings" {
  woven = Weave.of(Field.border(2, 2, 1))
  expect suggestions(woven).map(join => (join.at().x, join.at().y, join.wall))
    == [(2, 1, :upright), (1, 2, :level), (3, 2, :level), (2, 3, :upright)]
  expect suggestions(woven).all(join => join.applied_to(woven).loops.size == 1)
}

test "loops that a wall keeps apart are joined by taking it away" {
  var field = Field.border(2, 1, 1)
  field.set_wall(Point { x: 2, y: 1 }, :upright)
  expect suggestions(Weave.of(field)).map(join => join.wall) == [none]
}

test "squares that touch only at a corner can't be joined" {
  var field = Field.border(1, 1, 1)
  field.paint(Square { column: 1, row: 1 })
  expect suggestions(Weave.of(field)).is_empty()
}

test "suggestions lead to one strand for each patch" (changes: List<Change>, choice: u8) {
  var woven = Weave.of(field_after(changes))
  loop {
    found = suggestions(woven)
    if found.is_empty() { break }
    joined = found[choice % found.size].applied_to(woven)
    expect joined.loops.size == woven.loops.size - 1
    woven = joined
  }

  expect woven.loops.size == patch_count(woven.field)
}
