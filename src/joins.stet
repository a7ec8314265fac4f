// Finds the moves that join two loops.
//
// The four stitches at a junction can be paired in three ways: by a crossing, or by either wall. If
// two different loops meet there, each of the other two ways splices them into one.
part proofs/hints, proofs/joins

import ./field { Field, Wall, is_rewalled, runs_both_ways }
import ./grid { Point, Step, Stitch }
import ./weave { Weave, is_loop, stays_in_loop }

// Two steps that arrive at one junction, and the wall to put there, or none to take its wall away.
pub data Join { first: Step, second: Step, wall: Wall? }

pub fn Join.at(self) -> Point { @first.end() }

// Whether this changes a junction at which two different loops meet.
pub fn Join.fits(self, woven: Weave) -> Bool {
  woven.field.can_hold_wall(@at())
    and @second.end() == @at()
    and woven.loop_of(@first.stitch) != woven.loop_of(@second.stitch)
    and @wall != woven.field.walls.get(@at())
}

pub fn Join.applied_to(self, woven: Weave) -> Weave {
  proved require @fits(woven)
  claim result.loops.size == woven.loops.size - 1
  claim is_rewalled(woven.field, result.field, @at()) and result.field.walls.get(@at()) == @wall

  var changed = woven.field
  changed.set_wall(@at(), @wall)
  joined = Weave.of(changed)
  proof count_falls_by_one(Splice { before: woven, after: joined, a: @first, b: @second })
  joined
}

pub fn suggestion_at(woven: Weave, at: Point) -> Join? {
  claim if result is some(join) { join.fits(woven) and join.at() == at }
  claim every join: Join {
    if join.fits(woven) and join.at() == at { result is not none }
  }

  if not woven.field.can_hold_wall(at) { return none }
  arrivals = try at.arrivals()
  first = arrivals[0]
  second =
    try arrivals.first_where(step => woven.loop_of(step.stitch) != woven.loop_of(first.stitch))
  along_side: Wall = if first.is_sideways { :upright } else { :level }
  Join { first, second, wall: if woven.field.walls.has(at) { none } else { along_side } }
}

spec fn has_hint(hints: [Join], at: Point) -> Bool {
  any hint in hints { hint.at() == at }
}

// Wherever two different loops meet, one of the hints is for that junction.
pub spec fn is_complete(hints: [Join], woven: Weave) -> Bool {
  every join: Join {
    if join.fits(woven) { has_hint(hints, join.at()) }
  }
}

// One move for each junction at which two loops meet, square by square in reading order.
pub fn suggestions(woven: Weave) -> List<Join> {
  claim every join in result { join.fits(woven) }
  claim is_complete(result, woven)

  var found = List<Join>()
  stitches = woven.field.stitches()
  for at, stitch in stitches {
    invariant every join: Join {
      if join.fits(woven) and stitches[..at].has(leading_step(join.first).stitch) {
        has_hint(found, join.at())
      }
    }

    // The lower right stitch ends at its square's right and bottom, so no junction comes twice.
    if not (stitch.is_right and stitch.is_lower) { continue }
    for is_sideways in [true, false] {
      if suggestion_at(woven, Step { stitch, is_sideways }.end()) is some(join) { found.push(join) }
    }
  }

  found
}
