import ./reading { inked_pixels, top_left }
import ./samples { Change, field_after }
import ./weave { Weave }

// This holds any sample field, with a margin.
const whole = Window { left: -18, top: -18, width: 68, height: 68 }

// Counts the separate strokes of a character drawing. Pixels that touch at a corner are joined.
fn stroke_count(text: Str) -> Int {
  var inked = inked_pixels(text), count = 0
  for start in inked.keys() {
    if inked.has(start) { count += 1 }
    var pending: List<Point> = [start]
    while pending.pop() is some(at) {
      if not inked.has(at) { continue }
      _ = inked.swap_remove(at)
      for i in 0..9 { pending.push(at.moved(i % 3 - 1, i / 3 - 1)) }
    }
  }

  count
}

test "nothing is drawn for an empty field" { expect drawing(Field.new()) == "" }

test "four squares make Solomon's knot" {
  knot = """
    ██████▄ ▀█████
    ██   ▀██▄   ██
    █▀ ▄█▄ ▀█▀ ▄██
     ▄██▀    ▄██▀
    ██▀ ▄█▄ ▀█▀ ▄█
    ██   ▀██▄   ██
    █████▄ ▀██████
    """
  expect drawing(Field.border(2, 2, 1)) == "{knot}\n"
}

test "the drawing breaks a ribbon just where it passes under" (changes: List<Change>) {
  field = field_after(changes)
  dives = Weave.of(field).loops.map(route => {
    route.count(step => field.wall_ahead(step) is none and not step.passes_over())
  })

  expect stroke_count(drawing(field)) == dives.sum(count => max(count, 1))
}

test "the drawing has ink in every painted square, and in no other" (changes: List<Change>) {
  field = field_after(changes)
  origin = top_left(field) else return
  squares = inked_pixels(drawing(field))
    .map(pixel => origin.moved((pixel.x + 1) / 4, (pixel.y + 1) / 4).square())
  expect Set.of(squares) == Set.of(field.squares.map(square => some(square)))
}

test "a window shows its part of the whole picture" (
  changes: List<Change>,
  right: u8,
  down: u8,
  size: u8,
) {
  field = field_after(changes)
  (left, top, side) = (Int(right) % 50, Int(down) % 50, Int(size) % 16)
  all = Picture.of(field, whole)
  piece = Picture.of(field, Window {
    left: whole.left + left,
    top: whole.top + top,
    width: side,
    height: side,
  })

  for y in 0..side {
    for x in 0..side { expect piece.at(x, y) == all.at(left + x, top + y) }
  }
}
