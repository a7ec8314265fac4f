// A field as text, which is how a design is kept from one sitting to the next. After a heading,
// each character is a Point: # or . at a square's center, and | or - at a junction with a wall.
import ./field { Field, Wall }
import ./grid { Point }

const heading = "Knotwork plan"

// Lines and columns are counted from 1.
pub type PlanError = no_heading | misplaced(Int, Int)

pub PlanError is Shown {
  fn text(self) -> LogLine {
    match self {
      :no_heading => "its first line isn't \"Knotwork plan\""
      :misplaced(line, column) => "the mark at line {line}, column {column} doesn't belong there"
    }
  }
}

// The plan begins at the first painted row and column, wherever those are on the sheet.
pub fn write(field: Field) -> Text {
  var text = "{heading}\n"
  (first, last) = field.corners() else return text
  for y in first.y + 1..last.y {
    var line = ""
    for x in first.x + 1..last.x { line.add(mark_at(field, Point { x, y })) }
    text.add("{line.trim_end()}\n")
  }

  text
}

fn mark_at(field: Field, at: Point) -> Str {
  if at.is_center() {
    return if field.is_painted(at) { "#" } else { "." }
  }

  match field.walls.get(at) {
    some(:upright) => "|"
    some(:level) => "-"
    none => " "
  }
}

pub fn parse(text: Str) -> Field {
  lines = text.lines()
  if lines.first() != heading { fail PlanError.no_heading }

  var field = Field.new(), walls = Map<Point, Wall>()
  for y in 1..lines.size {
    for index, mark in lines[y].bytes {
      at = Point { x: index + 1, y }
      match mark {
        ' ' => {}
        '.' if at.is_center() => {}
        '#' if at.is_center() => field.paint(at.square() else fail misplaced(at))
        '|' => walls[at] = :upright
        '-' => walls[at] = :level
        else => fail misplaced(at)
      }
    }
  }

  for at, wall in walls {
    if not field.can_hold_wall(at) { fail misplaced(at) }
    field.set_wall(at, wall)
  }

  field
}

fn misplaced(at: Point) -> PlanError { :misplaced(at.y + 1, at.x) }
