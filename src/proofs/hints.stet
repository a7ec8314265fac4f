// Why no joining move is missed. At a junction with no hint, all the ribbon is of one loop, so no
// change there can lead it into another.
part of joins

// If any change to one junction lowers the count, there's a hint there.
pub proof fn no_join_is_missed(before: Weave, hints: [Join], at: Point, after: Weave) {
  require is_complete(hints, before), is_rewalled(before.field, after.field, at)
  require not has_hint(hints, at)
  claim after.loops.size >= before.loops.size

  prove every step: Step {
    if before.field.has_ribbon(step) {
      label(before, after.field.next(step).stitch) == label(before, step.stitch)
    }
  } by {
    keeps_label(before, step)
    if step.end() == at {
      meets_itself(before, hints, step, after.field.next(step).reversed())
    }
  }

  prove every i in 0..before.loops.size {
    0 <= carried(before, after, i) < after.loops.size
      and carried(after, before, carried(before, after, i)) == i
  } by {
    if after.places.get(before.loops[i][0].stitch) is some(place) {
      stays_in_old_loop(before, after, place.loop_index, place.position)
    }
  }

  pigeonhole_in_range(
    range_list(0, before.loops.size),
    i => carried(before, after, i),
    0,
    after.loops.size,
  )
}

// Once the hints run out, all the ribbon in a square is one loop, and so is that of two squares
// that share a side.
pub proof fn patch_is_one_strand(woven: Weave, a: Stitch, b: Stitch) {
  require is_complete([], woven),
    woven.field.squares.has(a.square),
    woven.field.squares.has(b.square)
  require (a.square.column - b.square.column).abs() + (a.square.row - b.square.row).abs() <= 1
  claim woven.loop_of(a) == woven.loop_of(b)

  spec is_sideways = a.square.row == b.square.row
  spec is_forward = a.square.column + a.square.row < b.square.column + b.square.row
  spec near = Stitch { square: a.square, is_right: is_forward, is_lower: is_forward }
  spec far = Stitch { square: b.square, is_right: not is_forward, is_lower: not is_forward }
  if a.square == b.square {
    square_is_one_strand(woven, a, b)
  } else {
    square_is_one_strand(woven, a, near)
    meets_itself(woven, [], Step { stitch: near, is_sideways }, Step { stitch: far, is_sideways })
    square_is_one_strand(woven, far, b)
  }
}

proof fn square_is_one_strand(woven: Weave, a: Stitch, b: Stitch) {
  require is_complete([], woven), woven.field.squares.has(a.square), a.square == b.square
  claim label(woven, a) == label(woven, b)

  spec between = Stitch { ..a, is_lower: b.is_lower }
  meets_itself(
    woven,
    [],
    Step { stitch: a, is_sideways: true },
    Step { stitch: between, is_sideways: true },
  )
  meets_itself(
    woven,
    [],
    Step { stitch: between, is_sideways: false },
    Step { stitch: b, is_sideways: false },
  )
}

proof fn meets_itself(woven: Weave, hints: [Join], a: Step, b: Step) {
  require is_complete(hints, woven), not has_hint(hints, a.end())
  require a.end() == b.end(), woven.field.has_ribbon(a), woven.field.has_ribbon(b)
  claim label(woven, a.stitch) == label(woven, b.stitch)

  spec wall: Wall? = if woven.field.walls.has(a.end()) { none } else { :upright }
  prove not Join { first: a, second: b, wall }.fits(woven)

  // At the edge of the paint, only one ribbon arrives.
  keeps_label(woven, a)
}

proof fn stays_in_old_loop(before: Weave, after: Weave, i: Int, k: Int) {
  require 0 <= i < after.loops.size, 0 <= k < after.loops[i].size
  require every step: Step {
    if after.field.has_ribbon(step) {
      label(before, after.field.next(step).stitch) == label(before, step.stitch)
    }
  }

  claim label(before, after.loops[i][k].stitch) == carried(after, before, i)

  if k > 0 { stays_in_old_loop(before, after, i, k - 1) }
}

// The step that arrives at the same junction by a lower right stitch.
spec fn leading_step(step: Step) -> Step {
  is_leading = if step.is_sideways { step.stitch.is_right } else { step.stitch.is_lower }
  square = if not is_leading and step.square_ahead() is some(ahead) {
    ahead
  } else {
    step.stitch.square
  }

  Step { stitch: Stitch { square, is_right: true, is_lower: true }, is_sideways: step.is_sideways }
}
