// A plain model of twins and odd sets, for tests. It shares no code with symmetry.stet.
import ./field { Field }
import ./grid { Point }
import ./symmetry { Symmetry }

type Nearby = Int where 2 <= it <= 8

// A symmetry whose middle is near that of a sample field, on a center, a corner or a junction.
pub type SampleSymmetry =
  | off
  | mirror(Nearby, Nearby)
  | four_way(Nearby, Nearby)
  | half_turn(Nearby, Nearby)

pub fn SampleSymmetry.symmetry(self) -> Symmetry {
  match self {
    :off => :off
    :mirror(x, y) => :mirror(Point { x, y })
    :four_way(x, y) => :four_way(Point { x, y })
    :half_turn(x, y) => :half_turn(Point { x, y })
  }
}

// The place and its twins, in reading order.
pub fn plain_set(symmetry: Symmetry, at: Point) -> List<Point> {
  (middle, signs): (Point, List<(Int, Int)>) = match symmetry {
    :off => (at, [(1, 1)])
    :mirror(point) => (point, [(1, 1), (-1, 1)])
    :four_way(point) => (point, [(1, 1), (-1, 1), (1, -1), (-1, -1)])
    :half_turn(point) => (point, [(1, 1), (-1, -1)])
  }

  (right, down) = (at.x - middle.x, at.y - middle.y)
  places = Set.of(signs.map(sign => (middle.y + sign.1 * down, middle.x + sign.0 * right)))
  places.keys().sorted().map(((y, x)) => Point { x, y })
}

// A sheet has # at the center of each painted square, and | or - for each wall.
pub type Sheet = Map<Point, Char>

pub fn sheet_of(field: Field) -> Sheet {
  var sheet = Map<Point, Char>()
  for square in field.squares { sheet[square.center()] = '#' }
  for at, wall in field.walls {
    sheet[at] = if wall is :upright { '|' } else { '-' }
  }

  sheet
}

// Every set that has a mark at any of its places, in reading order.
pub fn marked_sets(symmetry: Symmetry, sheet: Sheet) -> List<List<Point>> {
  Set.of(sheet.keys().map(at => plain_set(symmetry, at)))
    .keys()
    .sorted_by(set => (set[0].y, set[0].x))
}

pub fn plain_odd_sets(symmetry: Symmetry, sheet: Sheet) -> List<List<Point>> {
  marked_sets(symmetry, sheet).filter(set => Set.of(set.map(at => sheet.get(at) else ' ')).size > 1)
}
