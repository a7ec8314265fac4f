import ./grid { Point }
import ./samples { Change, field_after }

// Counts loops without following them. Each stitch is named by its quarter of the sheet, and starts
// in a group of its own. Each junction then ties the four quarters around it in pairs.
fn model_count(field: Field) -> Int {
  var groups = Map<Point, Int>()
  for square in field.squares {
    for (right, down) in [(-1, -1), (0, -1), (-1, 0), (0, 0)] {
      groups[square.center().moved(right, down)] = groups.size
    }
  }

  for y in -4..=12 {
    for x in -4..=12 {
      if (x + y) % 2 == 0 { continue }
      se = Point { x, y }
      (nw, ne, sw) = (se.moved(-1, -1), se.moved(0, -1), se.moved(-1, 0))
      var wall = field.walls.get(se)
      if groups.has(nw) != groups.has(se) {
        wall = if x % 2 == 0 { :upright } else { :level }
      }

      pairs = match wall {
        none => [(nw, se), (ne, sw)]
        some(:upright) => [(nw, sw), (ne, se)]
        some(:level) => [(nw, ne), (sw, se)]
      }

      for (a, b) in pairs { tie(edit groups, a, b) }
    }
  }

  Set.of(groups.values()).size
}

fn tie(edit groups: Map<Point, Int>, a: Point, b: Point) {
  kept = groups.get(a) else return
  merged = groups.get(b) else panic("a loose end")
  for quarter in groups.keys() {
    if groups[quarter] == merged { groups[quarter] = kept }
  }
}

test "an empty field has no loops" { expect Weave.of(Field.new()).loops.is_empty() }

test "a plain panel has as many loops as the greatest common divisor of its sides" {
  (columns, rows) = (each(1..=8), each(1..=8))
  expect Weave.of(Field.border(i32(columns), i32(rows), 8)).loops.size == columns.gcd(rows)
}

test "the loop count matches a model" (changes: List<Change>) {
  field = field_after(changes)
  expect Weave.of(field).loops.size == model_count(field)
}

test "crossings alternate all the way around each loop" (changes: List<Change>) {
  field = field_after(changes)
  for route in Weave.of(field).loops {
    overs = route.filter(step => field.wall_ahead(step) is none).map(step => step.passes_over())
    for i, is_over in overs { expect is_over != overs[(i + 1) % overs.size] }
  }
}
