// Saves designs for tests, and says what their files should hold. That doesn't rely on the table of
// pages in storage.stet.
import ./guide
import ./picture
import ./plan { Plan }
import ./storage { Kept }
import ./weave { Weave }

// What the plan, the drawing and the guide should hold for this knot, by their names.
pub fn files_for(knot: Plan) -> Map<Text, Text> {
  Map.of_pairs([
    ("knot-plan.txt", plan.write(knot.field, knot.symmetry)),
    ("knot-drawing.txt", picture.drawing(knot.field)),
    ("knot-guide.txt", guide.write(Weave.of(knot.field), knot.symmetry)),
  ])
}

// Returns the names of the copies that the save made.
pub fn save_in(folder: Path, knot: Plan, known: Plan?) -> List<Text> {
  var kept = List<Kept>()
  storage.save(folder, Weave.of(knot.field), knot.symmetry, known, edit kept)
  kept.map(file => file.name)
}
