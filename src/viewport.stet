// Which part of the sheet is on the screen, and how that follows the cursor.
import ./board { Zoom }
import ./grid { Point }

// The room that's kept around the cursor, in characters on each side. Up close, a square's ribbon
// reaches two columns and one row past a cursor that's on its center.
pub table Margin | columns: Size | rows: Size {
  cursor_only    | 0             | 0
  whole_square   | 2             | 1
}

// `scroll` is the Point that's drawn halfway across the screen and halfway down.
pub data Viewport { scroll: Point, margin: Margin }

// Scrolls just enough to show the cursor and its margin in a frame of this size.
pub fn Viewport.follow(edit self, cursor: Point, zoom: Zoom, columns: Size, rows: Size) {
  (across, down) =
    zoom.reach(max(columns - 2 * @margin.columns, 0), max(rows - 2 * @margin.rows, 0))
  @scroll = Point {
    x: @scroll.x.clamp(cursor.x - across, cursor.x + across),
    y: @scroll.y.clamp(cursor.y - down, cursor.y + down),
  }
}
