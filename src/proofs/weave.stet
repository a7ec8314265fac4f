// Why following a ribbon never meets a stitch that has been followed already.
part of weave

spec fn has_no_repeats(route: [Step]) -> Bool {
  every j in 0..route.size {
    every i in 0..j { route[i].stitch != route[j].stitch }
  }
}

// A ribbon can run into itself only at its start, since no two steps lead to the same one.
proof fn next_stitch_is_new(field: Field, route: [Step], k: Int) {
  require is_path(field, route), has_no_repeats(route), 0 <= k < route.size
  require every step in route { field.has_ribbon(step) }
  require field.next(route[route.size - 1]) != route[0]
  claim route[k].stitch != field.next(route[route.size - 1]).stitch

  runs_both_ways(field, route[route.size - 1])
}

// A ribbon that starts outside the loops that are known stays outside them.
proof fn loop_is_new(
  field: Field,
  loops: [List<Step>],
  places: Map<Stitch, Place>,
  route: [Step],
  last: Int,
) {
  require is_index(loops, places), every known in loops { is_loop(field, known) }
  require is_loop(field, route), not places.has(route[0].stitch), 0 <= last < route.size
  claim every k in 0..=last { not places.has(route[k].stitch) }

  if last > 0 {
    loop_is_new(field, loops, places, route, last - 1)
    runs_both_ways(field, route[last - 1])
    if places.has(route[last].stitch) {
      stays_in_loop(field, loops, places, route[last].reversed())
    }
  }
}

// Whichever way a stitch is followed, the next one is in the same loop.
pub proof fn stays_in_loop(
  field: Field,
  loops: [List<Step>],
  places: Map<Stitch, Place>,
  step: Step,
) {
  require is_index(loops, places), every known in loops { is_loop(field, known) }
  require places.has(step.stitch)
  claim places.get(field.next(step).stitch)?.loop_index == places.get(step.stitch)?.loop_index

  if places.get(step.stitch) is some(place) {
    route = loops[place.loop_index]
    if route[place.position] != step {
      // Against the loop's direction, the ribbon leads back to the stitch before.
      before = if place.position > 0 { place.position - 1 } else { route.size - 1 }
      runs_both_ways(field, route[before])  // This turns that step around.
    }
  }
}
