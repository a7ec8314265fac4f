// Fields for tests, with holes, islands and walls.
import ./field { Field, Wall }
import ./grid { Square }

type Coordinate = i32 where -2 <= it <= 5

pub type Change =
  | paint(Coordinate, Coordinate)
  | cut(Coordinate, Coordinate)
  | wall_on_right(Coordinate, Coordinate, Wall)
  | wall_below(Coordinate, Coordinate, Wall)

pub fn field_after(changes: [Change]) -> Field {
  var field = Field.border(5, 5, 3)
  for change in changes {
    match change {
      :paint(column, row) => field.paint(Square { column, row })
      :cut(column, row) => field.cut(Square { column, row })
      :wall_on_right(column, row, wall) => add_wall(edit field, Square { column, row }, 1, 0, wall)
      :wall_below(column, row, wall) => add_wall(edit field, Square { column, row }, 0, 1, wall)
    }
  }

  field
}

fn add_wall(edit field: Field, square: Square, right: Int, down: Int, wall: Wall) {
  at = square.center().moved(right, down)
  if field.can_hold_wall(at) { field.set_wall(at, wall) }
}
