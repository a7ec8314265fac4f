import ./plan
import ./samples { Change, field_after }

expect [0, 25, 26, 701, 702].map(index => column_name(index)) == ["A", "Z", "AA", "ZZ", "AAA"]

test "an empty field has nothing to ink" {
  expect write(Weave.of(Field.new())).contains("nothing to ink")
}

test "the chart shows dots, walls, edges and crossings" {
  expected = """
       A  B  C  D  E  F  G
    1  o --- o --- o --- o
    2  |  o  \\  o --- o  |
    3  o  /  o --- o --- o
    4  |  o  |
    5  o --- o
    """
  expect write(Weave.of(plan.parse("Knotwork plan\n# #-#\n\n#\n"))).contains(expected)
}

test "the route of a figure of eight" {
  expected = """
    Loop 1. Start at A2, heading up and to the right.
      turn B1   over C2   turn D3   turn E2   turn D1   under C2
      turn B3   turn A2
    """
  text = write(Weave.of(Field.border(2, 1, 1)))
  expect text.contains("2 by 1 squares, 1 loop, 1 crossing.") and text.contains(expected)
}

test "the written routes close, alternate, and pass each crossing both ways" (
  changes: List<Change>,
) {
  woven = Weave.of(field_after(changes))
  text = write(woven)
  routes = text.split_text("\n\n").filter(section => section.starts_with("Loop "))
  expect routes.size == woven.loops.size

  var passes = Map<Text, List<Text>>()
  for route in routes {
    (opening, some(rest)) = route.cut('\n') else panic("a route has no moves")
    words = rest.words().list()
    expect opening.contains("Start at {words[words.size - 1]},")
    verbs = words.filter(word => word == "over" or word == "under")
    for i, word in verbs { expect word != verbs[(i + 1) % verbs.size] }
    for move in words.chunks(2) {
      if move[0] != "turn" { passes.get_or_insert(move[1], []).push(move[0]) }
    }
  }

  for _, verbs in passes { expect verbs.sorted() == ["over", "under"] }
}
