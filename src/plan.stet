// A field as text, which is how a design is kept from one sitting to the next. After a heading,
// each character is a Point: # or . at a square's center, and | or - at a junction with a wall.
//
// While symmetry is on, the second line is like "Symmetry: mirror about line 7, column 9".
import ./field { Field, Wall }
import ./grid { Point }
import ./symmetry { Symmetry }

const heading = "Knotwork plan"
const symmetry_label = "Symmetry"

pub data Plan { field: Field, symmetry: Symmetry }

// Lines and columns are counted from 1.
pub type PlanError = no_heading | bad_symmetry | misplaced(Int, Int)

pub PlanError is Shown {
  fn text(self) -> LogLine {
    match self {
      :no_heading => "its first line isn't \"Knotwork plan\""
      :bad_symmetry => "line 2 doesn't give a symmetry about a line and column of the plan"
      :misplaced(line, column) => "the mark at line {line}, column {column} doesn't belong there"
    }
  }
}

pub fn Plan.text(self) -> Text { write(@field, @symmetry) }

pub fn write(field: Field, symmetry: Symmetry) -> Text {
  var text = "{heading}\n"
  (first, last) = extent(field, symmetry) else return text
  if symmetry.middle() is some(middle) {
    text.add("{symmetry_line(symmetry, middle.moved(-first.x, -first.y))}\n")
  }

  for y in first.y + 1..last.y {
    var line = ""
    for x in first.x + 1..last.x { line.add(mark_at(field, Point { x, y })) }
    text.add("{line.trim_end()}\n")
  }

  text
}

// The corners of the smallest rectangle of squares around the paint and the middle, wherever those
// are on the sheet. Since the middle is always inside, a mistyped one far away can be refused.
fn extent(field: Field, symmetry: Symmetry) -> (Point, Point)? {
  middle = symmetry.middle() else return field.corners()
  (right, down) = (2 - middle.x.floor_mod(2), 2 - middle.y.floor_mod(2))
  (before, after) = (middle.moved(-right, -down), middle.moved(right, down))
  (first, last) = field.corners() else (before, after)
  (
    Point { x: min(first.x, before.x), y: min(first.y, before.y) },
    Point { x: max(last.x, after.x), y: max(last.y, after.y) },
  )
}

// `middle` is counted from the plan's top left corner, and its first row is on line 3.
fn symmetry_line(symmetry: Symmetry, middle: Point) -> Text {
  "{symmetry_label}: {symmetry.title()} about line {middle.y + 2}, column {middle.x}"
}

fn mark_at(field: Field, at: Point) -> Str {
  if at.is_center() {
    return if field.is_painted(at) { "#" } else { "." }
  }

  match field.walls.get(at) {
    some(:upright) => "|"
    some(:level) => "-"
    none => " "
  }
}

pub fn parse(text: Str) -> Plan {
  lines = text.lines()
  if lines.first() != heading { fail PlanError.no_heading }
  if lines.size == 1 or not lines[1].starts_with(symmetry_label) {
    return Plan { field: parse_rows(lines[1..], 1), symmetry: :off }
  }

  symmetry = parse_symmetry(lines[1], lines[2..]) else fail PlanError.bad_symmetry
  Plan { field: parse_rows(lines[2..], 2), symmetry }
}

fn parse_symmetry(line: Str, rows: [Str]) -> Symmetry? {
  words = line.words().list()
  [.., line_word, _, column_word] = words else return none
  (x, line_number) = (try column_word.to_int(), try line_word.trim_suffix(",").to_int())
  if not (3 <= line_number <= rows.size + 2 and x >= 1 and rows.any(row => x <= row.size)) {
    return none
  }

  middle = Point { x, y: line_number - 2 }
  choices: [Symmetry; 3] = [:mirror(middle), :four_way(middle), :half_turn(middle)]
  choices.first_where(choice => symmetry_line(choice, middle) == words.join(" "))
}

fn parse_rows(rows: [Str], lines_above: Int) -> Field {
  var field = Field.new(), walls = Map<Point, Wall>()
  for y in 1..=rows.size {
    for index, mark in rows[y - 1].bytes {
      at = Point { x: index + 1, y }
      match mark {
        ' ' => {}
        '.' if at.is_center() => {}
        '#' if at.is_center() => field.paint(at.square() else fail misplaced(at, lines_above))
        '|' => walls[at] = :upright
        '-' => walls[at] = :level
        else => fail misplaced(at, lines_above)
      }
    }
  }

  for at, wall in walls {
    if not field.can_hold_wall(at) { fail misplaced(at, lines_above) }
    field.set_wall(at, wall)
  }

  field
}

fn misplaced(at: Point, lines_above: Int) -> PlanError { :misplaced(at.y + lines_above, at.x) }
