// The difference between two fields, which is all that the history keeps of a step.
import ./field { Field, Wall, is_between }
import ./grid { Point, Square }

pub type Patch {
  cut: Set<Square>,
  painted: Set<Square>,
  // A wall that's turned is in both of these.
  cleared: Map<Point, Wall>,
  placed: Map<Point, Wall>,
}

// The patch holds just what differs between these two.
pub spec fn leads(patch: Patch, from: Field, to: Field) -> Bool {
  (every square: Square {
    patch.cut.has(square) == (from.squares.has(square) and not to.squares.has(square))
      and patch.painted.has(square) == (to.squares.has(square) and not from.squares.has(square))
  })
    and every at: Point {
      is_same = from.walls.get(at) == to.walls.get(at)
      patch.cleared.get(at) == (if is_same { none } else { from.walls.get(at) })
        and patch.placed.get(at) == (if is_same { none } else { to.walls.get(at) })
    }
}

pub fn Patch.between(from: Field, to: Field) -> Patch {
  claim leads(result, from, to)

  Patch {
    cut: from.squares.filter(square => not to.squares.has(square)),
    painted: to.squares.filter(square => not from.squares.has(square)),
    cleared: from.walls.filter((at, wall) => to.walls.get(at) != wall),
    placed: to.walls.filter((at, wall) => from.walls.get(at) != wall),
  }
}

pub fn Patch.reversed(self) -> Patch {
  Patch { cut: @painted, painted: @cut, cleared: @placed, placed: @cleared }
}

// `from` is the field that this patch starts from.
pub fn Patch.applied_to(self, from: Field) -> Field {
  claim every to: Field {
    if leads(self, from, to) { result == to }
  }

  var field = copy from

  // In this order, each wall has its squares when it's cleared or placed.
  for at, _ in @cleared {
    invariant identical(field.squares, from.squares)
    invariant every other: Point {
      field.walls.get(other)
        == if @cleared.has(other) and not _rest.has(other) { none } else { from.walls.get(other) }
    }

    field.set_wall(at, none)
  }

  spec bare = field
  for square in @cut {
    invariant every other: Square {
      field.squares.has(other)
        == (from.squares.has(other) and (_rest.has(other) or not @cut.has(other)))
    }

    invariant every at: Point {
      field.walls.get(at) == if is_between(field.squares, at) { bare.walls.get(at) } else { none }
    }

    field.cut(square)
  }

  spec smaller = field
  for square in @painted {
    invariant identical(field.walls, smaller.walls)
    invariant every other: Square {
      field.squares.has(other)
        == (smaller.squares.has(other) or (@painted.has(other) and not _rest.has(other)))
    }

    field.paint(square)
  }

  spec larger = field
  for at, wall in @placed {
    invariant identical(field.squares, larger.squares)
    invariant every other: Point {
      field.walls.get(other)
        == if @placed.has(other) and not _rest.has(other) {
          @placed.get(other)
        } else {
          larger.walls.get(other)
        }
    }

    field.set_wall(at, wall)
  }

  field
}
