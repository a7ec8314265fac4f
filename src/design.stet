// A field and its symmetry, with all that's worked out from them.
import colors { ColorSupport }
import ./field { Field, is_rewalled }
import ./grid { Point, Stitch }
import ./inks { Ink, are_distinct, carried_over }
import ./joins { Join, is_complete, suggestions }
import ./revision { Revision }
import ./symmetry { Symmetry, is_symmetric }
import ./weave { Weave }

pub type Design {
  pub readonly woven: Weave,
  pub readonly palette: ColorSupport,
  pub readonly inks: List<Ink>,
  pub readonly hints: List<Join>,
  pub readonly symmetry: Symmetry,
  pub readonly odd_sets: List<List<Point>>,
}
  claim @inks.size == @woven.loops.size and are_distinct(@inks, @palette)
  // No hint is ever left over from an earlier weave, and none is missing.
  claim every hint in @hints { hint.fits(@woven) }
  claim is_complete(@hints, @woven)
  claim @odd_sets.is_empty() == is_symmetric(@symmetry, @woven.field)

pub fn Design.new(take start: Field, palette: ColorSupport, symmetry: Symmetry = :off) -> Design {
  woven = Weave.of(start)
  inks: List<Ink> = List.filled_by(woven.loops.size, ink => ink)
  Design.of(woven, inks, palette, symmetry)
}

// `woven` is the weave of the field that the revision leads to.
pub fn Design.revised(self, revision: Revision, take woven: Weave) -> Design {
  inks = carried_over(woven, @palette, stitch => @ink_before(revision, stitch))
  Design.of(woven, inks, @palette, revision.symmetry_after(@symmetry))
}

fn Design.of(
  take woven: Weave,
  take inks: List<Ink>,
  palette: ColorSupport,
  symmetry: Symmetry,
) -> Design {
  proved require inks.size == woven.loops.size and are_distinct(inks, palette)

  odd_sets = symmetry.odd_sets(woven.field)
  Design { inks, hints: suggestions(woven), woven, palette, symmetry, odd_sets }
}

pub fn Design.loop_count(self) -> Size { @woven.loops.size }

pub fn Design.set_symmetry(edit self, symmetry: Symmetry) {
  @symmetry = symmetry
  @odd_sets = symmetry.odd_sets(@woven.field)
}

pub fn Design.hint_at(self, at: Point) -> Join? { @hints.first_where(hint => hint.at() == at) }

// The weave after the joining move that's suggested at this junction.
pub fn Design.joined_at(self, at: Point) -> Weave? {
  // Every hint can be taken, lowers the count by one, and changes just its own junction.
  claim (result is not none) == @hints.any(hint => hint.at() == at)
  claim if result is some(joined) { joined.loops.size == @loop_count() - 1 }
  claim if result is some(joined) { is_rewalled(@woven.field, joined.field, at) }

  hint = try @hint_at(at)
  hint.applied_to(@woven)
}

// The first twin that has a hint and differs from this junction.
pub fn Design.twin_to_join(self, at: Point) -> Point? {
  twins = @symmetry.twins_of(at)
  twins.first_where(twin => not @woven.field.are_alike(at, twin) and @hint_at(twin) is not none)
}

pub fn Design.ink_of(self, stitch: Stitch) -> Ink {
  @inks[@woven.loop_of(stitch) else panic("that stitch isn't painted")]
}

// The ink that a stitch of the revised design has in this one, or none if it's newly painted.
pub fn Design.ink_before(self, revision: Revision, stitch: Stitch) -> Ink? {
  @inks[try @woven.loop_of(revision.stitch_before(stitch))]
}
