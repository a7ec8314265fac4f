import ./plan
import ./samples { Change, field_after }

fn woven(row: Str) -> Weave { Weave.of(plan.parse("Knotwork plan\n{row}")) }

test "no two inks share a color" {
  expect Set.of(List.filled_by(100_000, ink => rgb(ink))).size == 100_000
}

test "a loop that a change leaves alone keeps its ink" {
  expect carried_over(woven("#|#|#"), [0, 1, 2], woven("# #|#"), :true_color) == [0, 2]
}

test "when a loop is split, its longer part keeps the ink" {
  expect carried_over(woven("# # #"), [0], woven("#|# #"), :true_color) == [1, 0]
}

test "a loop keeps its color when the colors stop repeating" {
  expect carried_over(woven("#|# #|#"), [1, 13, 17], woven("#|# #|#"), :ansi16) == [0, 1, 5]
  expect carried_over(woven("#|# #|#"), [1, 13, 17], woven("#|# #|#"), :ansi256) == [1, 13, 17]
}

test "no two loops share an ink" (first: List<Change>, second: List<Change>) {
  (before, after) = (Weave.of(field_after(first)), Weave.of(field_after(first + second)))
  chosen = carried_over(before, List.filled_by(before.loops.size, ink => ink), after, :true_color)
  expect Set.of(chosen).size == after.loops.size
}
