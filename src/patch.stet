// The difference between two fields, which is all that the history keeps of a step.
import ./field { Field, Wall }
import ./grid { Point, Square }

pub type Patch {
  cut: Set<Square>,
  painted: Set<Square>,
  cleared: Map<Point, Wall>,
  placed: Map<Point, Wall>,
}

pub fn Patch.between(from: Field, to: Field) -> Patch {
  Patch {
    cut: from.squares.filter(square => not to.squares.has(square)),
    painted: to.squares.filter(square => not from.squares.has(square)),
    cleared: from.walls.filter((at, _) => not to.walls.has(at)),
    placed: to.walls.filter((at, wall) => from.walls.get(at) != wall),
  }
}

// `from` is the field that this patch starts from.
pub fn Patch.applied_to(self, from: Field) -> Field {
  var field = copy from

  // In this order, each wall has its squares when it's cleared or placed.
  for at, _ in @cleared { field.set_wall(at, none) }
  for square in @cut { field.cut(square) }
  for square in @painted { field.paint(square) }
  for at, wall in @placed { field.set_wall(at, wall) }
  field
}
