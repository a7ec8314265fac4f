import colors { ColorSupport }
import ./reading { Cell, cells_of }
import ./samples { Change, field_after, field_of }
import ./twins { SampleSymmetry, plain_odd_sets, plain_set, sheet_of }

fn trimmed(text: Str) -> List<Text> { text.trim_end().lines().map(line => copy line.trim_end()) }

test "without color, the screen is the saved drawing" {
  knot = Design.new(field_of("# #\n\n#-#"), :no_color)
  var frame = Frame.new((14, 7))
  Board { design: knot, scroll: Point { x: 2, y: 2 } }.draw_ribbon(edit frame)
  expect trimmed(frame.text()) == trimmed(picture.drawing(knot.woven.field))
}

test "walls, hints and the cursor are drawn between the ribbons" {
  knot = Design.new(field_of("#|#-# ."), :no_color)
  board = Board { design: knot, scroll: Point { x: 4, y: 1 } }
  var frame = Frame.new((30, 3))
  board.draw_ribbon(edit frame)
  board.draw_marks(edit frame)
  board.draw_cursor(edit frame, Point { x: 1, y: 1 })
  expected = """
    ██████▕▏██████████████
    ██[]██<>██  ━━━━━━  ██    ··
    ██████▕▏██████████████
    """
  expect trimmed(frame.text()) == trimmed(expected)
}

test "every pixel is shown in its own loop's color" (changes: List<Change>) {
  knot = Design.new(field_after(changes), :true_color)
  board = Board { design: knot, scroll: Point { x: 0, y: 0 } }
  pixels = Picture.of(knot.woven.field, Window { left: 0, top: -1, width: 40, height: 40 })
  for y in 0..40 {
    for x in 0..40 {
      pixel = pixels.at(x, y) else continue
      (glyph, style) = board.block_cell(pixels.at(x, y / 2 * 2), pixels.at(x, y / 2 * 2 + 1))
      is_covered = glyph == "█" or glyph == if y % 2 == 0 { "▀" } else { "▄" }
      ink = knot.ink_of(pixel.stitch)
      expected = if pixel.is_shadow {
        inks.shadow(ink, :true_color)
      } else {
        inks.color(ink, :true_color)
      }

      expect expected == if is_covered { style.color } else { style.background }
    }
  }
}

test "from afar, a ring is drawn in dots" {
  knot = Design.new(field_of("#"), :no_color)
  var frame = Frame.new((4, 3))
  Board { design: knot, scroll: Point { x: 1, y: 1 }, zoom: :far }.draw_ribbon(edit frame)
  expect trimmed(frame.text()) == ["⢀⣀⣀⡀", "⢸⣏⣹⡇", "⠈⠉⠉⠁"]
}

type Scroll = Int where -3 <= it <= 3

// A frame of this size is a little smaller than a sample field, so its edges cut through the knot.
const cramped = (37, 18)

test "every hint, wall and empty square in view has its mark, and nothing else does" (
  changes: List<Change>,
  right: Scroll,
  down: Scroll,
) {
  field = field_after(changes)
  knot = Design.new(field, :true_color)
  board = Board { design: knot, scroll: Point { x: 5 + right, y: 5 + down } }
  var frame = Frame.new(cramped)
  board.draw_ribbon(edit frame)
  ribbon = cells_of(frame)

  var expected = copy frame
  for y in -5..=15 {
    for x in -5..=15 {
      at = Point { x, y }
      (column, row) = (4 * (x - right) - 3, 2 * (y - down) - 1)
      if x % 2 != 0 and y % 2 != 0 and not field.is_painted(at) {
        expected.put(column, row, "··", Style {})
      }

      if field.walls.get(at) == :level { expected.put(column - 2, row, "━━━━━━", Style {}) }
      if field.walls.get(at) == :upright {
        for line in row - 1..=row + 1 { expected.put(column, line, "▕▏", Style {}) }
      }

      if knot.hints.any(hint => hint.at() == at) { expected.put(column, row, "<>", Style {}) }
    }
  }

  board.draw_marks(edit frame)
  expect frame.text() == expected.text()

  // A hint at a crossing has the color of the ribbon that it covers.
  for at, cell in cells_of(frame) {
    junction = Point { x: (at.x + 3) / 4 + right, y: (at.y + 1) / 2 + down }
    if cell.glyph == '<' and not field.walls.has(junction) {
      expect cell.style.reverse and cell.style.color == ribbon[at].style.color
    }
  }
}

// The pixels that a character lights, counted from its top left.
fn lit_by(glyph: Char) -> List<(Int, Int)> {
  match glyph {
    ' ' => []
    '▀' => [(0, 0)]
    '▄' => [(0, 1)]
    '█' => [(0, 0), (0, 1)]
    else => {
      // Unicode's bit for each Braille dot, in reading order.
      bits = [0x01, 0x08, 0x02, 0x10, 0x04, 0x20, 0x40, 0x80]
      List.filled_by(8, i => i).filter(i => (Int(glyph) & bits[i]) != 0).map(i => (i % 2, i / 2))
    }
  }
}

test "near or far, each character shows its pixels, in the color of the loop that has most" (
  changes: List<Change>,
  zoom: Zoom,
  palette: ColorSupport,
  right: Scroll,
  down: Scroll,
) {
  knot = Design.new(field_after(changes), palette)
  var frame = Frame.new(cramped)
  Board { design: knot, scroll: Point { x: 5 + right, y: 5 + down }, zoom }.draw_ribbon(edit frame)

  (width, height, left, top) = if zoom is :close { (1, 2, 2, 1) } else { (2, 4, -16, -18) }
  pixels = Picture.of(knot.woven.field, Window {
    left: left + 4 * right,
    top: top + 4 * down,
    width: 74,
    height: 72,
  })

  for at, cell in cells_of(frame) {
    var lit = List<(Int, Int)>(), shades = List<Color>(), shadow: Color? = none
    for i in 0..width * height {
      pixel = pixels.at(at.x * width + i % width, at.y * height + i / width) else continue
      ink = knot.inks[knot.woven.places[pixel.stitch].loop_index]
      if pixel.is_shadow {
        shadow = inks.shadow(ink, palette)
      } else {
        lit.push((i % width, i / width))
        shades.push(inks.color(ink, palette))
      }
    }

    if zoom is :close and lit.is_empty() and shadow is not none {
      expect cell.style.color == shadow
      continue
    }

    expect lit_by(cell.glyph) == lit
    share = shades.count(shade => shade == cell.style.color)
    expect shades.all(other => shades.count(shade => shade == other) <= share)
  }
}

test "each twin and odd place in view has its mark, and the walls and hints can still be read" (
  changes: List<Change>,
  sample: SampleSymmetry,
  right: Scroll,
  down: Scroll,
) {
  (field, symmetry) = (field_after(changes), sample.symmetry())
  knot = Design.new(field, :no_color, symmetry)
  cursor = Point { x: 5 + right, y: 5 + down }
  board = Board { design: knot, scroll: cursor }
  var frame = Frame.new(cramped)
  board.draw_ribbon(edit frame)
  board.draw_marks(edit frame)
  before = cells_of(frame)
  board.draw_symmetry(edit frame, cursor)

  twins = plain_set(symmetry, cursor).filter(at => at != cursor)
  odd_places = plain_odd_sets(symmetry, sheet_of(field)).flat_map(set => set)
  for at, cell in cells_of(frame) {
    // Each Point has four columns, from the one before its own two to the one after them.
    place = Point { x: at.x / 4 + 1 + right, y: (at.y + 1) / 2 + down }
    expected = match (at.x % 4, at.y % 2) {
      (0, 1) if twins.has(place) => '('
      (3, 1) if twins.has(place) => ')'
      (0, 0) if odd_places.has(place.moved(0, 1)) => '┏'
      (3, 0) if odd_places.has(place) => '┛'
      else => before[at].glyph
    }

    expect cell.glyph == expected
    if before[at].glyph is '<' | '>' | '▕' | '▏' { expect cell == before[at] }
  }
}
