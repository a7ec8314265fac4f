// Draws the ribbon in pixels, and the pixels in block characters, two to a character. The screen
// and the saved drawing both come from here.
import ./field { Field }
import ./grid { Point, Step, Stitch }

// The pixels from one Point to the next.
pub const point_pixels = 4

// A shadow is where the ribbon dives under another. Without color it's left blank.
pub data Pixel { stitch: Stitch, is_shadow: Bool }

// A rectangle of the sheet, in pixels.
pub data Window { left: Int, top: Int, width: Size, height: Size }

pub type Picture { window: Window, pixels: List<Pixel?> }

// The half of a stitch that's nearest a junction, as it leaves downward and to the right. The
// junction is the lower right corner of the first pixel. # is ribbon, and + is ribbon in shadow.
table Shape | rows: [Str; 4] {
  over      | [".#..", "###.", ".###", "..#."]
  under     | ["....", "..+.", ".++#", "..#."]
  level     | ["....", "....", ".###", ".##."]
  upright   | ["....", "..##", "..##", "..#."]
}

fn shape_at_end(field: Field, step: Step) -> Shape {
  match field.wall_ahead(step) {
    none => if step.passes_over() { :over } else { :under }
    some(:level) => :level
    some(:upright) => :upright
  }
}

pub fn Picture.of(field: Field, window: Window) -> Picture {
  var picture = Picture { window, pixels: List.filled(window.width * window.height, none) }
  first = Point { x: window.left.floor_div(point_pixels), y: window.top.floor_div(point_pixels) }

  // A ribbon that passes over spills a pixel out of its square, so this looks beyond the window.
  for down in -2..=window.height / point_pixels + 2 {
    for right in -2..=window.width / point_pixels + 2 {
      at = first.moved(right, down)
      if at.is_center() and at.square() is some(square) and field.squares.has(square) {
        for stitch in square.stitches() { picture.add_stitch(field, stitch) }
      }
    }
  }

  picture
}

fn Picture.add_stitch(edit self, field: Field, stitch: Stitch) {
  for is_sideways in [true, false] {
    step = Step { stitch, is_sideways }
    (near, far) = (step.end(), step.reversed().end())
    for down, row in shape_at_end(field, step).rows {
      for right, mark in row.bytes {
        x = pixel_toward(near.x, far.x, right - 1) - @window.left
        y = pixel_toward(near.y, far.y, down - 1) - @window.top
        if mark != '.' and 0 <= x < @window.width and 0 <= y < @window.height {
          @pixels[y * @window.width + x] = Pixel { stitch, is_shadow: mark == '+' }
        }
      }
    }
  }
}

// Along one axis, the pixel that has `distance` others between it and `near`.
fn pixel_toward(near: Int, far: Int, distance: Int) -> Int {
  near * point_pixels + if far > near { distance } else { -1 - distance }
}

// x and y are counted from the window's top left.
pub fn Picture.at(self, x: Int, y: Int) -> Pixel? {
  require 0 <= x < @window.width and 0 <= y < @window.height

  @pixels[y * @window.width + x]
}

pub fn is_lit(pixel: Pixel?) -> Bool { pixel is some(ribbon) and not ribbon.is_shadow }

pub table block(has_top: Bool, has_bottom: Bool) -> Str {
  true  | true  => "█"
  true  | false => "▀"
  false | true  => "▄"
  false | false => " "
}

// The whole knot as a character drawing.
pub fn drawing(field: Field) -> Text {
  (first, last) = field.corners() else return ""
  width = (last.x - first.x) * point_pixels - 2
  var text = ""

  // The ribbon keeps a pixel away from the edge of the paint.
  for top in first.y * point_pixels + 1..last.y * point_pixels - 1 by 2 {
    strip = Picture.of(field, Window { left: first.x * point_pixels + 1, top, width, height: 2 })
    var line = ""
    for x in 0..width {
      line.add(block(is_lit(strip.at(x, 0)), is_lit(strip.at(x, 1))))
    }

    text.add("{line.trim_end()}\n")
  }

  text
}
