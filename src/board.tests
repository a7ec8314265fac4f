import ./plan
import ./samples { Change, field_after }

fn design_of(rows: Str) -> Design { Design.new(plan.parse("Knotwork plan\n{rows}"), :no_color) }

fn trimmed(text: Str) -> List<Text> { text.trim_end().lines().map(line => copy line.trim_end()) }

test "without color, the screen is the saved drawing" {
  knot = design_of("# #\n\n#-#")
  var frame = Frame.new((14, 7))
  Board { design: knot, middle: Point { x: 2, y: 2 } }.draw_ribbon(edit frame)
  expect trimmed(frame.text()) == trimmed(picture.drawing(knot.woven.field))
}

test "walls, hints and the cursor are drawn between the ribbons" {
  knot = design_of("#|#-# .")
  board = Board { design: knot, middle: Point { x: 4, y: 1 } }
  var frame = Frame.new((30, 3))
  board.draw_ribbon(edit frame)
  board.draw_marks(edit frame)
  board.draw_cursor(edit frame, Point { x: 1, y: 1 })
  expected = """
    ██████▕▏██████████████
    ██[]██<>██  ━━━━━━  ██    ··
    ██████▕▏██████████████
    """
  expect trimmed(frame.text()) == trimmed(expected)
}

test "every pixel is shown in its own loop's color" (changes: List<Change>) {
  knot = Design.new(field_after(changes), :true_color)
  board = Board { design: knot, middle: Point { x: 0, y: 0 } }
  pixels = Picture.of(knot.woven.field, Window { left: 0, top: -1, width: 40, height: 40 })
  for y in 0..40 {
    for x in 0..40 {
      pixel = pixels.at(x, y) else continue
      (glyph, style) = board.block_cell(pixels.at(x, y / 2 * 2), pixels.at(x, y / 2 * 2 + 1))
      is_covered = glyph == "█" or glyph == if y % 2 == 0 { "▀" } else { "▄" }
      ink = knot.ink_of(pixel.stitch)
      expected = if pixel.is_shadow {
        inks.shadow(ink, :true_color)
      } else {
        inks.color(ink, :true_color)
      }

      expect expected == if is_covered { style.color } else { style.background }
    }
  }
}

test "from afar, a ring is drawn in dots" {
  knot = design_of("#")
  var frame = Frame.new((4, 3))
  Board { design: knot, middle: Point { x: 1, y: 1 }, zoom: :far }.draw_ribbon(edit frame)
  expect trimmed(frame.text()) == ["⢀⣀⣀⡀", "⢸⣏⣹⡇", "⠈⠉⠉⠁"]
}
