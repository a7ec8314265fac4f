// The guide for inking: a grid to pencil in, and then each loop's route across it.
import ./field { Field }
import ./grid { Point, Step }
import ./symmetry { Symmetry }
import ./weave { Weave }

const moves_per_line = 6

const pencil_instructions = """
  1. IN PENCIL

  Rule a grid with the same spacing across and down, and copy these marks onto it.

    o      a dot, which the ribbon goes around
    | ---  a wall or an edge, which turns the ribbon back
    \\ /    a crossing, slanted like the ribbon that lies on top
  """

const ink_instructions = """
  2. IN INK

  Follow each loop diagonally from mark to mark, reading across the lines below.

    over   go straight on, with the pen down
    under  go straight on, but lift the pen to leave room for the other ribbon
    turn   curve away just short of the wall, as a ball would bounce off it
  """

const odd_set_instructions = """
  Each line below is a set of places where the pattern is broken. Ink each
  place as the grid has it, and not like its twins.
  """

pub fn write(woven: Weave, symmetry: Symmetry) -> Text {
  (first, last) = woven.field.corners() else {
    note = if symmetry is :off { "" } else { "\n{symmetry_note(symmetry, [])}\n" }
    return "Nothing is painted, so there's nothing to ink.\n{note}"
  }

  size = "{(last.x - first.x) / 2} by {(last.y - first.y) / 2} squares"
  crossings = woven.loops.sum(route => route.count(step => verb(woven.field, step) is :over))
  var sections: List<Text> = [
    "GUIDE FOR INKING",
    "{size}, {woven.loops.size.with_noun("loop", "loops")}, {crossings.with_noun("crossing", "crossings")}.",
    pencil_instructions,
    chart(woven.field, first, last),
  ]

  if symmetry is not :off {
    odd_sets = symmetry.odd_sets(woven.field).map(set => names_on_grid(set, first, last))
    sections.push(symmetry_note(symmetry, odd_sets))
  }

  sections.push(ink_instructions)
  for index, route in woven.loops {
    sections.push("Loop {index + 1}. {directions(woven.field, route, first)}")
  }

  sections.push("When the ink is dry, rub out the pencil.\n")
  sections.join("\n\n")
}

fn symmetry_note(symmetry: Symmetry, odd_sets: [Text]) -> Text {
  var text = "Symmetry: {symmetry.title()}, with {odd_sets.size.with_noun("odd set")}."
  if not odd_sets.is_empty() { text.add("\n{odd_set_instructions}\n") }
  for names in odd_sets { text.add("\n  {names}") }
  text
}

// The grid covers just the paint, so a twin may lie outside it.
fn names_on_grid(places: [Point], first: Point, last: Point) -> Text {
  on_grid = places.filter(at => first.x <= at.x <= last.x and first.y <= at.y <= last.y)
  on_grid.map(at => point_name(at, first)).join(" ")
}

// A, B, and so on to Z, and then AA, AB.
fn column_name(index: Int) -> Text {
  letter = Char(u8(index % 26) + 'A')
  if index < 26 { "{letter}" } else { "{column_name(index / 26 - 1)}{letter}" }
}

fn point_name(at: Point, origin: Point) -> Text {
  "{column_name(at.x - origin.x)}{at.y - origin.y + 1}"
}

fn chart(field: Field, first: Point, last: Point) -> Text {
  (columns, rows) = (last.x - first.x + 1, last.y - first.y + 1)
  margin = "{rows}".size
  spacing = max(3, column_name(columns - 1).size + 1)
  letters = List.filled_by(columns, column => "{column_name(column)} ".pad_start(spacing)).join("")
  var lines: List<Text> = ["{" ".repeat(margin)} {letters.trim_end()}"]
  for row in 0..rows {
    marks =
      List.filled_by(columns, column => mark_at(field, first.moved(column, row)).pad_start(spacing))
    lines.push("{"{row + 1}".pad_start(margin)} {marks.join("")}".trim_end())
  }

  lines.join("\n")
}

fn mark_at(field: Field, at: Point) -> Str {
  arrivals = at.arrivals() else {
    quarters = [at, at.moved(-1, 0), at.moved(0, -1), at.moved(-1, -1)]
    return if quarters.any(quarter => field.is_painted(quarter)) { " o " } else { "" }
  }

  step = arrivals.first_where(arrival => field.has_ribbon(arrival)) else return ""
  match field.wall_ahead(step) {
    some(:upright) => " | "
    some(:level) => "---"
    none => if step.passes_over() == step.stitch.is_falling() { " \\ " } else { " / " }
  }
}

type Verb = over | under | turn

fn verb(field: Field, step: Step) -> Verb {
  if field.wall_ahead(step) is not none { return :turn }
  if step.passes_over() { :over } else { :under }
}

fn directions(field: Field, route: [Step], origin: Point) -> Text {
  (start, next) = (route[0].reversed().end(), route[0].end())
  vertical = if next.y < start.y { "up" } else { "down" }
  horizontal = if next.x < start.x { "left" } else { "right" }
  var text = "Start at {point_name(start, origin)}, heading {vertical} and to the {horizontal}."

  moves = route.map(step => "{verb(field, step).name} {point_name(step.end(), origin)}")
  width = moves.map(move => move.size).max() else panic("a loop has no steps")
  for line in moves.chunks(moves_per_line) {
    text.add("\n  {line.map(move => move.pad_end(width)).join("  ").trim_end()}")
  }

  text
}
