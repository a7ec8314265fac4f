import ./picture
import ./reading { inked_pixels, top_left }
import ./samples { Change, card, field_after, field_of }
import ./twins { SampleSymmetry, plain_odd_sets, sheet_of }

expect [0, 25, 26, 701, 702].map(index => column_name(index)) == ["A", "Z", "AA", "ZZ", "AAA"]

test "an empty field has nothing to ink" {
  expect write(Weave.of(Field.new()), :off).contains("nothing to ink")
}

test "the chart shows dots, walls, edges and crossings" {
  expected = """
       A  B  C  D  E  F  G
    1  o --- o --- o --- o
    2  |  o  \\  o --- o  |
    3  o  /  o --- o --- o
    4  |  o  |
    5  o --- o
    """
  expect write(Weave.of(field_of("# #-#\n\n#")), :off).contains(expected)
}

test "the route of a figure of eight" {
  expected = """
    Loop 1. Start at A2, heading up and to the right.
      turn B1   over C2   turn D3   turn E2   turn D1   under C2
      turn B3   turn A2
    """
  text = write(Weave.of(Field.border(2, 1, 1)), :off)
  expect text.contains("2 by 1 squares, 1 loop, 1 crossing.") and text.contains(expected)
}

test "the written routes close, alternate, and pass each crossing both ways" (
  changes: List<Change>,
) {
  woven = Weave.of(field_after(changes))
  text = write(woven, :off)
  routes = text.split_text("\n\n").filter(section => section.starts_with("Loop "))
  expect routes.size == woven.loops.size

  var passes = Map<Text, List<Text>>()
  for route in routes {
    (opening, some(rest)) = route.cut('\n') else panic("a route has no moves")
    words = rest.words().list()
    expect opening.contains("Start at {words[words.size - 1]},")
    verbs = words.filter(word => word == "over" or word == "under")
    for i, word in verbs { expect word != verbs[(i + 1) % verbs.size] }
    for move in words.chunks(2) {
      if move[0] != "turn" { passes.get_or_insert(move[1], []).push(move[0]) }
    }
  }

  for _, verbs in passes { expect verbs.sorted() == ["over", "under"] }
}

// The chart as the brother reads it. A mark is named by the letters above it and the number beside
// it. Points are counted from A1.
type Chart { marks: Map<Point, Char> = Map(), points: Map<Text, Point> = Map() }

fn Chart.parse(text: Str) -> Chart {
  var parsed = Chart {}
  lines = text.lines()
  letters = lines[0].words().list()
  expect Set.of(letters).size == letters.size

  var end = 0
  for x, letter in letters {
    end = lines[0].skip(end, " ") + letter.size
    for y, line in lines[1..] {
      if end > line.size or line[end - 1] == ' ' { continue }
      (number, _) = line.trim_start().cut(' ')
      parsed.marks[Point { x, y }] = Char(line[end - 1])
      parsed.points["{letter}{number}"] = Point { x, y }
    }
  }

  parsed
}

// The marks that a chart should have, with x for a crossing of either slant.
fn expected_marks(field: Field, origin: Point) -> Map<Point, Char> {
  var marks = Map<Point, Char>()
  for square in field.squares {
    for i, mark in "o-o|o|o-o".char_list() {
      at = square.center().moved(i % 3 - 1 - origin.x, i / 3 - 1 - origin.y)
      is_shared_side = mark != 'o' and marks.has(at)
      marks[at] = if is_shared_side { 'x' } else { mark }
    }
  }

  for at, wall in field.walls {
    marks[at.moved(-origin.x, -origin.y)] = if wall is :upright { '|' } else { '-' }
  }

  marks
}

// A pen that has come to a mark along a diagonal.
data Pen { at: Point, right: Int, down: Int }

// What a ribbon does at a mark, and how that changes its heading.
table Passage | word: Str | right_factor: Int | down_factor: Int {
  over        | "over"    | 1                 | 1
  under       | "under"   | 1                 | 1
  upright     | "turn"    | -1                | 1
  level       | "turn"    | 1                 | -1
}

fn Pen.passage_on_chart(self, pencil: Chart) -> Passage {
  match pencil.marks[@at] {
    '|' => :upright
    '-' => :level
    '\\' => if @right == @down { :over } else { :under }
    '/' => if @right == @down { :under } else { :over }
    else => panic("the route runs into a dot")
  }
}

// The two edges of the ribbon, just before the junction, tell the four shapes apart.
fn Pen.passage_in_drawing(self, inked: Set<Point>) -> Passage {
  nearest = Point { x: 4 * @at.x - (3 + @right) / 2, y: 4 * @at.y - (3 + @down) / 2 }
  match (inked.has(nearest.moved(-@right, 0)), inked.has(nearest.moved(0, -@down))) {
    (true, true) => :over
    (false, false) => :under
    (true, false) => :upright
    (false, true) => :level
  }
}

// Follows a written route, and returns the top left of each quarter square that it crosses.
fn follow_route(route: Str, pencil: Chart, inked: Set<Point>) -> List<Point> {
  words = route.words().list()
  [
    "Loop",
    _,
    "Start",
    "at",
    name,
    "heading",
    vertical,
    "and",
    "to",
    "the",
    horizontal,
  ] = words[..11] else { panic("the route has no opening") }

  start = Pen {
    at: pencil.points[name.trim_suffix(",")],
    right: if horizontal == "right." { 1 } else { -1 },
    down: if vertical == "up" { -1 } else { 1 },
  }

  var pen = copy start, quarters = List<Point>()
  for move in words[11..].chunks(2) {
    quarters.push(pen.at.moved(min(pen.right, 0), min(pen.down, 0)))
    pen.at = pen.at.moved(pen.right, pen.down)
    expect pencil.points.get(move[1]) == pen.at

    passage = pen.passage_on_chart(pencil)
    expect move[0] == passage.word and pen.passage_in_drawing(inked) == passage
    pen.right *= passage.right_factor
    pen.down *= passage.down_factor
  }

  expect pen == start
  quarters
}

fn expect_guide_fits(field: Field) {
  origin = top_left(field) else return
  text = write(Weave.of(field), :off)
  sections = text.split_text("\n\n")
  pencil = Chart.parse(
    sections.first_where(section => section.trim_start().starts_with("A ")) else panic("no chart")
  )
  marks = expected_marks(field, origin)
  expect pencil.marks.size == marks.size
  for at, mark in pencil.marks {
    expect marks.get(at) == if mark is '/' | '\\' { 'x' } else { mark }
  }

  inked = inked_pixels(picture.drawing(field))
  routes = sections.filter(section => section.starts_with("Loop "))
  var quarters = List<Point>(), first_squares = List<(Int, Int)>()
  for index, route in routes {
    expect route.starts_with("Loop {index + 1}. ")
    crossed = follow_route(route, pencil, inked)
    quarters.extend(crossed)
    first_squares.push(crossed.map(at => (at.y / 2, at.x / 2)).sorted()[0])
  }

  // The routes come in reading order, and cross each quarter of the paint once.
  expect first_squares.is_sorted()
  expect quarters.size == 4 * field.squares.size and Set.of(quarters).size == quarters.size
  expect quarters.all(at => field.is_painted(at.moved(origin.x, origin.y)))

  crossings = marks.count((_, mark) => mark == 'x')
  expect sections[1].contains(", {routes.size} loop")
    and sections[1].contains(", {crossings} crossing")
}

test "the routes, the chart and the drawing agree at every junction" (changes: List<Change>) {
  expect_guide_fits(field_after(changes))
}

test "the routes, the chart and the drawing agree on cards that need longer letters and numbers" {
  (columns, rows) = each((30, 20), (360, 2), (3, 60))
  field = card(i32(columns), i32(rows))
  expect_guide_fits(field)
  expect write(Weave.of(field), :off).contains("\n{columns} by {rows} squares, ")
}

test "the guide names a symmetry that's on, even with no odd set or no paint" {
  woven = Weave.of(each(Field.border(9, 5, 2), Field.new()))
  text = write(woven, :four_way(Point { x: 9, y: 5 }))
  expect text.contains("\nSymmetry: four-way, with 0 odd sets.\n") and not text.contains("broken")
  expect not write(woven, :off).lower_ascii().contains("symmetry")
}

test "each odd set is listed by its places on the grid, and the rest of the guide is the same" (
  changes: List<Change>,
  sample: SampleSymmetry,
) {
  (field, symmetry) = (each(field_after(changes), card(8, 3)), sample.symmetry())
  origin = top_left(field) else return
  odd_sets = plain_odd_sets(symmetry, sheet_of(field))
  if odd_sets.is_empty() { return }

  var sections = write(Weave.of(field), symmetry).split_text("\n\n").list()
  at = sections.find_where(section => section.starts_with("Symmetry: ")) else panic("no symmetry")
  grid = sections[at - 1].lines()
  letters = grid[0].words().list()
  expected = odd_sets.map(set => set.filter_map(place => {
    (column, row) = (place.x - origin.x, place.y - origin.y + 1)
    if 1 <= row < grid.size { some("{try letters.get(column)}{row}") } else { none }
  }))

  expect sections[at].contains("{symmetry.title()}, with {odd_sets.size} odd set")
  expect sections[at + 1] == expected.map(names => "  {names.join(" ")}").join("\n")
  expect expected.all(names => not names.is_empty())
  sections.remove_range(at, at + 2)
  expect sections.join("\n\n") == write(Weave.of(field), :off)
}
