// A design's files, which share a folder.
import io
import ./field { Field }
import ./guide
import ./picture
import ./plan
import ./weave { Weave }

// Returns none if nothing has been saved there yet.
pub fn load(folder: Path) -> Field? {
  text = io.read_text("{folder}/knot-plan.txt") catch io.Error { reason: :missing, .. } {
    return none
  }

  plan.parse(text)
}

// The plan goes first, since the other two can be made again from it.
pub fn save(folder: Path, woven: Weave) {
  io.make_folders(folder)
  io.save("{folder}/knot-plan.txt", plan.write(woven.field))
  io.save("{folder}/knot-drawing.txt", picture.drawing(woven.field))
  io.save("{folder}/knot-guide.txt", guide.write(woven))
}

// Keeps changes that the user had no chance to save, and leaves alone what they did save.
pub fn rescue(folder: Path, unsaved: Field) {
  io.make_folders(folder)
  io.save("{folder}/knot-unsaved.txt", plan.write(unsaved))
}

pub fn has_rescued_plan(folder: Path) -> Bool { io.exists("{folder}/knot-unsaved.txt") }
