// Paints the knot on the screen, with its walls, its hints, its odd sets and the cursor.
import extra/tui { Color, Frame, Style }
import ./design { Design }
import ./flow { Flow }
import ./grid { Point, Stitch }
import ./inks
import ./joins { Join }
import ./picture { Picture, Pixel, Window, is_lit, point_pixels }

// The characters from one Point to the next. Up close they're blocks, and from afar Braille dots.
pub table Zoom | point_columns: Int | point_rows: Int {
  close        | point_pixels       | point_pixels / 2
  far          | point_pixels / 2   | point_pixels / 4
}

// Where the dot is for each bit of a Braille character, from the lowest bit up.
const braille_dots = [(0, 0), (0, 1), (0, 2), (1, 0), (1, 1), (1, 2), (0, 3), (1, 3)]
const blank_braille = 0x2800

// `scroll` is the Point that's drawn halfway across the frame and halfway down.
pub data Board {
  design: read Design,
  scroll: Point,
  zoom: Zoom = :close,
  flow: Flow = Flow.still(),
}

// How many Points a frame of this size shows on each side of `scroll`, across and down.
pub fn Zoom.reach(self, columns: Size, rows: Size) -> (Size, Size) {
  (max(columns / 2 - 1, 0) / @point_columns, max(rows - 1, 0) / 2 / @point_rows)
}

pub fn Board.draw_ribbon(self, edit frame: Frame) {
  (cell_width, cell_height) = (point_pixels / @zoom.point_columns, point_pixels / @zoom.point_rows)
  window = Window {
    left: @scroll.x * point_pixels - frame.columns / 2 * cell_width,
    top: @scroll.y * point_pixels - frame.rows / 2 * cell_height - cell_height / 2,
    width: frame.columns * cell_width,
    height: frame.rows * cell_height,
  }

  pixels = Picture.of(@design.woven.field, window)
  for row in 0..frame.rows {
    for column in 0..frame.columns {
      (x, y) = (column * cell_width, row * cell_height)
      (glyph, style) = match @zoom {
        :close => @block_cell(pixels.at(x, y), pixels.at(x, y + 1))
        :far => @braille_cell(pixels, x, y)
      }

      frame.put(column, row, glyph, style)
    }
  }
}

fn Board.ink_of(self, stitch: Stitch) -> inks.Ink {
  @flow.old_ink(stitch) else @design.ink_of(stitch)
}

// The glyph is the lit ribbon and the background is the shadow, so the weave shows without color
// too. No character holds the lit pixels of two ribbons, or the shadows of two.
fn Board.block_cell(self, top: Pixel?, bottom: Pixel?) -> (Text, Style) {
  var style = Style {}
  for half in [top, bottom] {
    pixel = half else continue
    ink = @ink_of(pixel.stitch)
    if pixel.is_shadow {
      style.background = inks.shadow(ink, @design.palette) else :usual
    } else {
      style.color = inks.color(ink, @design.palette)
    }
  }

  if style.color is :usual and style.background is not :usual {
    return (picture.block(top is not none, bottom is not none), Style { color: style.background })
  }

  (picture.block(is_lit(top), is_lit(bottom)), style)
}

// A character has one color, so where two ribbons share it, the one with more dots decides.
fn Board.braille_cell(self, pixels: Picture, left: Int, top: Int) -> (Text, Style) {
  var code: u32 = blank_braille, dot_inks = List<inks.Ink>()
  for bit, (x, y) in braille_dots {
    if pixels.at(left + x, top + y) is some(pixel) and not pixel.is_shadow {
      code |= 1 << bit
      dot_inks.push(@ink_of(pixel.stitch))
    }
  }

  ink = dot_inks.max_by(one => dot_inks.count(other => other == one)) else return (" ", Style {})
  glyph = Char.of(code) else panic("every Braille pattern is a character")
  ("{glyph}", Style { color: inks.color(ink, @design.palette) })
}

// Draws the walls, the hints and a dot in each square that isn't painted.
pub fn Board.draw_marks(self, edit frame: Frame) {
  field = @design.woven.field
  (across, down) = @zoom.reach(frame.columns, frame.rows)
  for y in -down - 1..=down + 1 {
    for x in -across - 1..=across + 1 {
      at = @scroll.moved(x, y)
      (column, row) = @position(frame, at)
      if at.is_center() and not field.is_painted(at) {
        frame.put(column, row, "··", Style { dim: true })
      }

      match field.walls.get(at) {
        some(:upright) => for offset in -1..=1 { frame.put(column, row + offset, "▕▏", Style {}) }
        some(:level) => frame.put(column - 2, row, "━━━━━━", Style {})
        none => {}
      }
    }
  }

  for hint in @design.hints {
    (column, row) = @position(frame, hint.at())
    frame.put(column, row, "<>", @hint_style(hint))
  }
}

// At a crossing, the mark is written on the upper ribbon, so that it leaves no hole in the weave.
fn Board.hint_style(self, hint: Join) -> Style {
  if hint.wall is none { return Style { bold: true } }
  upper = if hint.first.passes_over() { hint.first } else { hint.second }
  Style { color: inks.color(@ink_of(upper.stitch), @design.palette), reverse: true }
}

// Puts ( ) around each of the cursor's twins, and ┏ ┛ at the corners of each place of an odd set.
// No two of these share a character, and none covers a hint or the center of a wall.
pub fn Board.draw_symmetry(self, edit frame: Frame, cursor: Point) {
  style = Style { bold: true }
  for twin in @design.symmetry.twins_of(cursor) {
    (column, row) = @position(frame, twin)
    frame.put(column - 1, row, "(", style)
    frame.put(column + 2, row, ")", style)
  }

  for set in @design.odd_sets {
    for at in set {
      (column, row) = @position(frame, at)
      frame.put(column - 1, row - 1, "┏", style)
      frame.put(column + 2, row + 1, "┛", style)
    }
  }
}

pub fn Board.draw_cursor(self, edit frame: Frame, at: Point) {
  (column, row) = @position(frame, at)
  (left, glyph) = if @design.hint_at(at) is none { (column, "[]") } else { (column - 1, "[<>]") }
  frame.put(left, row, glyph, Style { bold: true, reverse: true })
}

// A Point covers two characters side by side. This is the column and row of the left one.
fn Board.position(self, frame: Frame, at: Point) -> (Int, Int) {
  column = frame.columns / 2 - 1 + (at.x - @scroll.x) * @zoom.point_columns
  (column, frame.rows / 2 + (at.y - @scroll.y) * @zoom.point_rows)
}
