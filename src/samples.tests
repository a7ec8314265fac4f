// Fields for tests, with holes, islands and walls.
import random
import ./field { Field, Wall }
import ./grid { Square }
import ./plan

// The plan of a new design after Space, which has an upright wall at C2.
pub const first_plan_with_wall = """
  Knotwork plan
  #|# # # # # # # #

  # # # # # # # # #

  # # . . . . . # #

  # # # # # # # # #

  # # # # # # # # #

  """

// The field with these rows of a plan, such as "#|#\n\n# .".
pub fn field_of(rows: Str) -> Field { plan.parse("Knotwork plan\n{rows}").field }

pub fn rows_of(field: Field) -> Text { plan.write(field, :off).lines()[1..].join("\n") }

type Coordinate = i32 where -2 <= it <= 5

pub type Change =
  | paint(Coordinate, Coordinate)
  | cut(Coordinate, Coordinate)
  | wall_on_right(Coordinate, Coordinate, Wall)
  | wall_below(Coordinate, Coordinate, Wall)

pub fn field_after(changes: [Change]) -> Field {
  var field = Field.border(5, 5, 3)
  for change in changes {
    match change {
      :paint(column, row) => field.paint(Square { column, row })
      :cut(column, row) => field.cut(Square { column, row })
      :wall_on_right(column, row, wall) => add_wall(edit field, Square { column, row }, 1, 0, wall)
      :wall_below(column, row, wall) => add_wall(edit field, Square { column, row }, 0, 1, wall)
    }
  }

  field
}

// A border of any size with scattered walls, which doesn't begin at the sheet's origin.
pub fn card(columns: i32, rows: i32) -> Field {
  var field = Field.new(), rng = random.new(1)
  for square in Field.border(columns, rows, 2).squares {
    field.paint(Square { column: square.column - 7, row: square.row + 3 })
  }

  for square in field.squares.keys() {
    for (right, down) in [(1, 0), (0, 1)] {
      if Wall.all.get(rng.below(8)) is some(wall) {
        add_wall(edit field, square, right, down, wall)
      }
    }
  }

  field
}

fn add_wall(edit field: Field, square: Square, right: Int, down: Int, wall: Wall) {
  at = square.center().moved(right, down)
  if field.can_hold_wall(at) { field.set_wall(at, wall) }
}
