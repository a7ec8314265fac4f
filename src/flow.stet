// After a change, each loop's new color runs along its ribbon, both ways from where the change was
// made. That lets the eye follow what was joined or split.
import ./design { Design }
import ./grid { Point, Stitch }
import ./inks { Ink }

const frame_count = 20

// A stitch keeps its old ink until this frame.
type Lingering { ink: Ink, until: Int }

pub type Flow { stitches: Frozen<Map<Stitch, Lingering>>, frame: Int = 0 }

pub fn Flow.still() -> Flow { Flow { stitches: Frozen.of(Map<Stitch, Lingering>()) } }

pub fn Flow.toward(after: Design, source: Point, ink_before: fn(Stitch) -> Ink?) -> Flow {
  var stitches = Map<Stitch, Lingering>()
  for index, route in after.woven.loops {
    distances = route.map(step => step.end().distance_to(source))
    nearest = distances.min()

    // A loop that has just been joined passes the junction twice.
    starts = List.filled_by(route.size, at => at).filter(at => distances[at] == nearest)
    (first, last) = (starts[0], starts[starts.size - 1])
    for position, step in route {
      ink = ink_before(step.stitch) else continue
      if ink == after.inks[index] { continue }
      gap = min(gap_around(route.size, position, first), gap_around(route.size, position, last))
      until = gap * 2 * frame_count / route.size
      stitches[step.stitch] = Lingering { ink, until }
    }
  }

  Flow { stitches: Frozen.of(stitches) }
}

// The steps between two positions in a loop, by the shorter way around.
fn gap_around(size: Size, a: Int, b: Int) -> Int { min((a - b).abs(), size - (a - b).abs()) }

pub fn Flow.is_running(self) -> Bool { @frame < frame_count and not @stitches.value.is_empty() }

pub fn Flow.advance(edit self) { @frame += 1 }

// The ink that a stitch had, if the new one hasn't reached it yet.
pub fn Flow.old_ink(self, stitch: Stitch) -> Ink? {
  lingering = try @stitches.value.get(stitch)
  if @frame < lingering.until { lingering.ink } else { none }
}
