// One step's change to a design, which can be made in either direction.
import ./field { Field }
import ./grid { Point, Stitch }
import ./patch { Patch, leads }
import ./stretch { Stretch, is_recentered, is_stretched }
import ./symmetry { Symmetry }

// A patch changes some places, and moves nothing. A stretch may move every wall, so as a patch it
// could be as large as the field.
pub type Revision = patch(Patch) | stretch(Stretch)

pub spec fn revises(revision: Revision, from: Field, to: Field) -> Bool {
  match revision {
    :patch(patch) => leads(patch, from, to)
    :stretch(stretch) => is_stretched(stretch, from, to)
  }
}

pub spec fn recenters(revision: Revision, from: Symmetry, to: Symmetry) -> Bool {
  match revision {
    :patch(_) => to == from
    :stretch(stretch) => is_recentered(stretch, from, to)
  }
}

pub fn Revision.reversed(self) -> Revision {
  match self {
    :patch(patch) => :patch(patch.reversed())
    :stretch(stretch) => :stretch(stretch.reversed())
  }
}

pub fn Revision.applied_to(self, from: Field) -> Field {
  claim every to: Field {
    if revises(self, from, to) { result == to }
  }

  match self {
    :patch(patch) => patch.applied_to(from)
    :stretch(stretch) => stretch.applied_to(from)
  }
}

pub fn Revision.symmetry_after(self, from: Symmetry) -> Symmetry {
  // Exactly one symmetry fits, so a claim that `recenters` holds says just where the middle is.
  claim every to: Symmetry { recenters(self, from, to) == (to == result) }

  match self {
    :patch(_) => from
    :stretch(stretch) => stretch.symmetry_after(from)
  }
}

// Where a place in the pattern goes.
pub fn Revision.carried(self, at: Point) -> Point {
  match self {
    :patch(_) => at
    :stretch(stretch) => stretch.carried(at)
  }
}

// Where a stitch of the revised field was before.
pub fn Revision.stitch_before(self, stitch: Stitch) -> Stitch {
  match self {
    :patch(_) => stitch
    :stretch(stretch) => stretch.stitch_before(stitch)
  }
}
