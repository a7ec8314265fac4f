// Follows the ribbons through a field, and sorts them into loops.
part proofs/weave

import ./field { Field, is_path, runs_both_ways }
import ./grid { Step, Stitch }

// Where a stitch is found: at `loops[loop_index][position]`.
pub data Place { loop_index: Size, position: Size }

pub type Weave {
  pub readonly field: Field,
  pub readonly loops: List<List<Step>>,
  pub readonly places: Map<Stitch, Place>,
}
  // The count is exact: each loop is one closed ribbon, and each stitch of the painted area comes
  // once in one of them.
  claim every route in @loops { is_loop(@field, route) }
  claim is_index(@loops, @places)
  claim every stitch: Stitch { @places.has(stitch) == @field.squares.has(stitch.square) }

// The route follows a ribbon through the painted area, and ends where it began.
pub spec fn is_loop(field: Field, route: [Step]) -> Bool {
  route.size > 0
    and is_path(field, route)
    and field.next(route[route.size - 1]) == route[0]
    and every step in route { field.has_ribbon(step) }
}

// `places` says where each stitch of the loops is, and has nothing else.
pub spec fn is_index(loops: [List<Step>], places: Map<Stitch, Place>) -> Bool {
  (every i in 0..loops.size {
    every k in 0..loops[i].size {
      places.get(loops[i][k].stitch) is some(place)
        and place.loop_index == i
        and place.position == k
    }
  })
    and every stitch: Stitch {
      if places.get(stitch) is some(place) {
        place.loop_index < loops.size
          and place.position < loops[place.loop_index].size
          and loops[place.loop_index][place.position].stitch == stitch
      }
    }
}

// The loops are numbered in reading order, so the order of painting makes no difference.
pub fn Weave.of(take field: Field) -> Weave {
  claim identical(result.field, old field)
  claim terminates

  var loops = List<List<Step>>(), places = Map<Stitch, Place>()
  stitches = field.stitches()
  for at, stitch in stitches {
    invariant every route in loops { is_loop(field, route) }
    invariant is_index(loops, places)
    invariant every i in 0..at { places.has(stitches[i]) }

    if places.has(stitch) { continue }
    route = follow(field, Step { stitch, is_sideways: stitch.is_right })
    proof loop_is_new(field, loops, places, route, route.size - 1)
    add_loop(edit loops, edit places, route)
  }

  Weave { field, loops, places }
}

pub fn Weave.loop_of(self, stitch: Stitch) -> Size? { @places.get(stitch)?.loop_index }

// Follows a ribbon until it's back at the start, which it always reaches.
fn follow(field: Field, start: Step) -> List<Step> {
  proved require field.has_ribbon(start)
  claim is_loop(field, result) and result[0] == start and has_no_repeats(result)
  claim terminates

  spec stitches = field.stitches()
  var route: List<Step> = [start]
  loop {
    // Each step uses up one of the painted stitches, so this can't go on forever.
    invariant every step in route { field.has_ribbon(step) }
    invariant has_no_repeats(route)  // so no stitch is used up twice
    decreases stitches.size - route.size

    proof pigeonhole(route, step => step.stitch, stitches)
    next = field.next(route[route.size - 1])
    if next == start { return route }
    prove every k in 0..route.size { route[k].stitch != next.stitch } by {
      next_stitch_is_new(field, route, k)
    }

    route.push(next)
  }
}

fn add_loop(edit loops: List<List<Step>>, edit places: Map<Stitch, Place>, take route: List<Step>) {
  proved require is_index(loops, places), has_no_repeats(route)
  proved require every step in route { not places.has(step.stitch) }
  claim loops == old loops + [old route] and is_index(loops, places)
  claim every stitch: Stitch {
    if (old places).has(stitch) { places.has(stitch) }
  }

  for position, step in route {
    invariant every k in 0..position {
      places.get(route[k].stitch) is some(place)
        and place.loop_index == loops.size
        and place.position == k
    }

    places[step.stitch] = Place { loop_index: loops.size, position }
  }

  loops.push(route)
}
