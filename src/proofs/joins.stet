// Why a join lowers the count by exactly one. No old loop comes apart, the two that met become one,
// and no others do. That pairs the new loops with all the old ones but one.
part of joins

// The weaves on either side of a change to the junction where steps `a` and `b` arrive.
spec data Splice { before: Weave, after: Weave, a: Step, b: Step }

spec fn label(woven: Weave, stitch: Stitch) -> Int {
  if woven.places.get(stitch) is some(place) { place.loop_index } else { -1 }
}

spec fn Splice.is_valid(self) -> Bool {
  is_rewalled(@before.field, @after.field, @a.end())
    and @before.field.walls.get(@a.end()) != @after.field.walls.get(@a.end())
    and @a.end() == @b.end()
    and @before.field.has_ribbon(@a)
    and @before.field.has_ribbon(@b)
    and label(@before, @a.stitch) != label(@before, @b.stitch)
}

// Renumbers the old loops without a gap, giving b's loop the same number as a's.
spec fn Splice.merged(self, old_index: Int) -> Int {
  lost = label(@before, @b.stitch)
  kept = if old_index == lost { label(@before, @a.stitch) } else { old_index }
  if kept > lost { kept - 1 } else { kept }
}

// The first stitch of one weave's loop is in this loop of the other.
spec fn carried(from: Weave, to: Weave, index: Int) -> Int {
  if from.loops.get(index) is some(route) and route.first() is some(step) {
    label(to, step.stitch)
  } else {
    -1
  }
}

spec fn Splice.to_old(self, new_index: Int) -> Int { @merged(carried(@after, @before, new_index)) }

spec fn Splice.to_new(self, merged_index: Int) -> Int {
  lost = label(@before, @b.stitch)
  carried(@before, @after, if merged_index >= lost { merged_index + 1 } else { merged_index })
}

proof fn count_falls_by_one(splice: Splice) {
  require splice.is_valid()
  claim splice.after.loops.size == splice.before.loops.size - 1

  spec expected = splice.before.loops.size - 1
  spec count = splice.after.loops.size
  prove every i in 0..expected {
    0 <= splice.to_new(i) < count and splice.to_old(splice.to_new(i)) == i
  } by {
    old_loop_has_partner(splice, i)
  }

  prove every i in 0..count {
    0 <= splice.to_old(i) < expected and splice.to_new(splice.to_old(i)) == i
  } by {
    new_loop_has_partner(splice, i)
  }

  pigeonhole_in_range(range_list(0, expected), i => splice.to_new(i), 0, count)
  pigeonhole_in_range(range_list(0, count), i => splice.to_old(i), 0, expected)
}

proof fn old_loop_has_partner(splice: Splice, i: Int) {
  require splice.is_valid(), 0 <= i < splice.before.loops.size - 1
  claim 0 <= splice.to_new(i) < splice.after.loops.size and splice.to_old(splice.to_new(i)) == i

  route = splice.before.loops[if i >= label(splice.before, splice.b.stitch) { i + 1 } else { i }]
  if splice.after.places.get(route[0].stitch) is some(place) {
    nothing_else_joins(splice, place.loop_index, place.position)
  }
}

proof fn new_loop_has_partner(splice: Splice, i: Int) {
  require splice.is_valid(), 0 <= i < splice.after.loops.size
  claim 0 <= splice.to_old(i) < splice.before.loops.size - 1
    and splice.to_new(splice.to_old(i)) == i

  route = splice.after.loops[i]
  old_loop_stays_whole(splice, route[0].stitch)
  the_two_join(splice)
}

// Only two ribbons pass a junction, and each can be followed in two ways.
proof fn four_steps_arrive(field: Field, a: Step, b: Step, step: Step) {
  require a.end() == b.end(), step.end() == a.end(), field.has_ribbon(a), field.has_ribbon(b)
  require b != a, b != field.next(a).reversed()
  claim step == a
    or step == b
    or step == field.next(a).reversed()
    or step == field.next(b).reversed()
}

// Each step that arrives at the junction is one of a's two or one of b's two.
proof fn arrives_by_either(splice: Splice, step: Step) {
  require splice.is_valid(), step.end() == splice.a.end()
  claim is_same_pass(splice.before, step, splice.a) or is_same_pass(splice.before, step, splice.b)

  keeps_label(splice.before, splice.a)
  four_steps_arrive(splice.before.field, splice.a, splice.b, step)
}

spec fn is_same_pass(woven: Weave, step: Step, other: Step) -> Bool {
  label(woven, step.stitch) == label(woven, other.stitch)
    and (step == other or step == woven.field.next(other).reversed())
}

proof fn keeps_label(woven: Weave, step: Step) {
  require woven.field.has_ribbon(step)
  claim label(woven, woven.field.next(step).stitch) == label(woven, step.stitch)

  stays_in_loop(woven.field, woven.loops, woven.places, step)
}

proof fn the_two_join(splice: Splice) {
  require splice.is_valid()
  claim label(splice.after, splice.a.stitch) == label(splice.after, splice.b.stitch)

  onward = splice.after.field.next(splice.a)

  // a now leads to a different stitch, which can only be one of b's two.
  keeps_label(splice.after, splice.a)
  prove onward != splice.before.field.next(splice.a)
  arrives_by_either(splice, onward.reversed())

  // Each of the two loops that meet here ends up whole in the joined one.
  old_loop_stays_whole(splice, onward.stitch)
  old_loop_stays_whole(splice, splice.b.stitch)
}

// Along a new loop, the old loops change only between a's and b's.
proof fn nothing_else_joins(splice: Splice, i: Int, k: Int) {
  require splice.is_valid(), 0 <= i < splice.after.loops.size, 0 <= k < splice.after.loops[i].size
  claim splice.merged(label(splice.before, splice.after.loops[i][k].stitch)) == splice.to_old(i)

  if k > 0 {
    route = splice.after.loops[i]
    nothing_else_joins(splice, i, k - 1)
    if route[k - 1].end() == splice.a.end() {
      arrives_by_either(splice, route[k - 1])
      arrives_by_either(splice, route[k].reversed())
    } else {
      is_unchanged_elsewhere(splice, route[k - 1])
      keeps_label(splice.before, route[k - 1])
    }
  }
}

proof fn is_unchanged_elsewhere(splice: Splice, step: Step) {
  require splice.is_valid(), step.end() != splice.a.end()
  claim splice.after.field.next(step) == splice.before.field.next(step)
}

// An old loop is cut in one place at most, and a ring that's cut once is still in one piece.
proof fn old_loop_stays_whole(splice: Splice, stitch: Stitch) {
  require splice.is_valid(), splice.before.field.squares.has(stitch.square)
  claim label(splice.after, stitch)
    == carried(splice.before, splice.after, label(splice.before, stitch))

  if splice.before.places.get(stitch) is some(place) {
    i = place.loop_index
    route = splice.before.loops[i]
    if route[..place.position].find_where(step => step.end() == splice.a.end()) is some(cut) {
      prove every k in place.position..route.size { route[k].end() != splice.a.end() } by {
        passes_once(splice, i, cut, k)
      }

      stretch_stays_whole(splice, route, place.position, route.size)
    } else {
      stretch_stays_whole(splice, route, 0, place.position)
    }
  }
}

proof fn passes_once(splice: Splice, i: Int, cut: Int, k: Int) {
  require splice.is_valid(), 0 <= i < splice.before.loops.size
  require 0 <= cut < k < splice.before.loops[i].size
  require splice.before.loops[i][cut].end() == splice.a.end()
  claim splice.before.loops[i][k].end() != splice.a.end()

  route = splice.before.loops[i]
  if route[k].end() == splice.a.end() {
    arrives_by_either(splice, route[cut])
    arrives_by_either(splice, route[k])
    prove route[k] == route[cut] or route[k] == route[cut + 1].reversed()
  }
}

// `to` may be the route's size, which stands for its start.
proof fn stretch_stays_whole(splice: Splice, route: [Step], from: Int, to: Int) {
  require splice.is_valid(), is_loop(splice.before.field, route)
  require 0 <= from < route.size, from <= to <= route.size
  require every k in from..to { route[k].end() != splice.a.end() }
  claim label(splice.after, route[from].stitch)
    == label(splice.after, route[if to == route.size { 0 } else { to }].stitch)

  if from < to {
    stretch_stays_whole(splice, route, from, to - 1)
    is_unchanged_elsewhere(splice, route[to - 1])
    keeps_label(splice.after, route[to - 1])
  }
}
