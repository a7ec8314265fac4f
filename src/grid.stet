// The squared sheet that a knot is laid out on.
//
// A painted square holds four stitches of ribbon, which make a diamond. They end at the middles of
// the square's sides, which are the junctions. There they meet the stitches of the next square.
//
//     +   j   +   j   +
//       /   \   /   \
//     j   o   j   o   j      o is a square's center, + a corner and j a junction
//       \   /   \   /
//     +   j   +   j   +

pub data Square { column: i32, row: i32 }

// A center, a corner or a junction, in half squares. y grows downward.
pub data Point { x: Int, y: Int }

// The piece of ribbon in one quarter of a square.
pub data Stitch { square: Square, is_right: Bool, is_lower: Bool }

// A stitch and a way along it: toward the square's left or right side, or else its top or bottom.
pub data Step { stitch: Stitch, is_sideways: Bool }

pub fn Square.center(self) -> Point { Point { x: 2 * Int(@column) + 1, y: 2 * Int(@row) + 1 } }

// The junctions in the middles of its sides.
pub fn Square.sides(self) -> [Point; 4] {
  center = @center()
  [center.moved(-1, 0), center.moved(1, 0), center.moved(0, -1), center.moved(0, 1)]
}

pub fn Square.stitches(self) -> [Stitch; 4] {
  [
    Stitch { square: self, is_right: false, is_lower: false },
    Stitch { square: self, is_right: true, is_lower: false },
    Stitch { square: self, is_right: false, is_lower: true },
    Stitch { square: self, is_right: true, is_lower: true },
  ]
}

// Returns none past the end of the sheet.
pub fn Square.at(column: Int, row: Int) -> Square? {
  Square { column: try i32.of(column), row: try i32.of(row) }
}

pub fn Point.moved(self, right: Int, down: Int) -> Point { Point { x: @x + right, y: @y + down } }

// Its reflections in the upright line through `middle`, in the level one, and in both.
pub fn Point.flipped_across(self, middle: Point) -> Point { Point { x: 2 * middle.x - @x, y: @y } }
pub fn Point.flipped_down(self, middle: Point) -> Point { Point { x: @x, y: 2 * middle.y - @y } }
pub fn Point.turned(self, middle: Point) -> Point { @flipped_across(middle).flipped_down(middle) }

pub fn Point.distance_to(self, other: Point) -> Int { (@x - other.x).abs() + (@y - other.y).abs() }

pub fn Point.is_center(self) -> Bool { @x.floor_mod(2) == 1 and @y.floor_mod(2) == 1 }

pub fn Point.is_junction(self) -> Bool { @x.floor_mod(2) != @y.floor_mod(2) }

// A point between squares belongs to the one that's below it or on its right.
pub fn Point.square(self) -> Square? { Square.at(@x.floor_div(2), @y.floor_div(2)) }

// The four steps that end at a junction, whether or not their squares are painted.
pub fn Point.arrivals(self) -> [Step; 4]? {
  claim if result is some(steps) {
    every step: Step { steps.has(step) == (step.end() == self) }
  }

  if not @is_junction() { return none }
  (before, after) = (try @moved(-1, -1).square(), try @square())
  is_sideways = @x.floor_mod(2) == 0
  [
    Step { stitch: Stitch { square: before, is_right: true, is_lower: true }, is_sideways },
    Step {
      stitch: Stitch { square: before, is_right: is_sideways, is_lower: not is_sideways },
      is_sideways,
    },
    Step { stitch: Stitch { square: after, is_right: false, is_lower: false }, is_sideways },
    Step {
      stitch: Stitch { square: after, is_right: not is_sideways, is_lower: is_sideways },
      is_sideways,
    },
  ]
}

// Which way this quarter lies from its square's center, as -1 or 1 for each of x and y.
pub fn Stitch.outward(self) -> (Int, Int) {
  (if @is_right { 1 } else { -1 }, if @is_lower { 1 } else { -1 })
}

// Whether it slopes like a backslash.
pub fn Stitch.is_falling(self) -> Bool { @is_right != @is_lower }

pub fn Step.reversed(self) -> Step { Step { stitch: @stitch, is_sideways: not @is_sideways } }

// The junction that this step arrives at.
pub fn Step.end(self) -> Point {
  (right, down) = @stitch.outward()
  center = @stitch.square.center()
  if @is_sideways { center.moved(right, 0) } else { center.moved(0, down) }
}

// The square on the far side of that junction.
pub fn Step.square_ahead(self) -> Square? {
  (right, down) = @stitch.outward()
  Square { column, row } = @stitch.square
  if @is_sideways { Square.at(column + right, row) } else { Square.at(column, row + down) }
}

// Whether the ribbon is on top, if this step ends at a crossing.
pub fn Step.passes_over(self) -> Bool { @is_sideways == @stitch.is_falling() }
