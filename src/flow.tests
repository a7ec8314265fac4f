import ./patch { Patch }
import ./revision { Revision }
import ./samples { field_of }

test "a color spreads from the join until it fills the loop" {
  wall = Point { x: 8, y: 1 }
  before = Design.new(field_of("# # # #|# # #"), :true_color)
  joined = before.joined_at(wall) else panic("no hint")
  revision: Revision = :patch(Patch.between(before.woven.field, joined.field))
  after = before.revised(revision, joined)
  stitches = after.woven.field.stitches()
  var flow = Flow.toward(after, wall, stitch => before.ink_before(revision, stitch))
  var fronts = List<Int>()
  while flow.is_running() {
    waiting = stitches.filter(stitch => flow.old_ink(stitch) is not none)
    if waiting.first() is some(nearest) { fronts.push_unique(nearest.square.column) }
    flow.advance()
  }

  expect fronts == [4, 5, 6]
  expect stitches.all(stitch => flow.old_ink(stitch) is none)
}
