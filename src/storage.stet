// A design's files, which share a folder.
import io
import ./field { Field }
import ./guide
import ./picture
import ./plan
import ./weave { Weave }

fn plan_file(folder: Path) -> Path { "{folder}/knot-plan.txt" }
fn drawing_file(folder: Path) -> Path { "{folder}/knot-drawing.txt" }
fn guide_file(folder: Path) -> Path { "{folder}/knot-guide.txt" }

const unsaved_stem = "knot-unsaved"

// Returns none if nothing has been saved there yet.
pub fn load(folder: Path) -> Field? {
  text = io.read_text(plan_file(folder)) catch io.Error { reason: :missing, .. } { return none }

  plan.parse(text)
}

// The plan goes first, since the other two can be made again from it.
pub fn save(folder: Path, woven: Weave) {
  // A save that succeeds has written all three files for this knot, to outlast a power cut.
  claim if succeeds {
    any io.save(path, text, durable) returned _ {
      path == plan_file(folder) and text == plan.write(woven.field).bytes and durable
    }
  }

  claim if succeeds {
    any io.save(path, text, durable) returned _ {
      path == drawing_file(folder) and text == picture.drawing(woven.field).bytes and durable
    }
  }

  claim if succeeds {
    any io.save(path, text, durable) returned _ {
      path == guide_file(folder) and text == guide.write(woven).bytes and durable
    }
  }

  // It replaces no other file.
  claim never uses files except [io.make_folders, io.save]
  claim before io.save(path, _, _) {
    path == plan_file(folder) or path == drawing_file(folder) or path == guide_file(folder)
  }

  io.make_folders(folder)
  io.save(plan_file(folder), plan.write(woven.field))
  io.save(drawing_file(folder), picture.drawing(woven.field))
  io.save(guide_file(folder), guide.write(woven))
}

// Keeps changes that the user had no chance to save, and returns their file's name.
pub fn rescue(folder: Path, unsaved: Field) -> Text {
  io.make_folders(folder)
  set_aside(folder, unsaved_stem, plan.write(unsaved))
}

// Writes a file under the first free name of STEM.txt, STEM-2.txt and so on, and returns that name.
fn set_aside(folder: Path, stem: Str, contents: [u8]) -> Text {
  var number = 0
  loop {
    number += 1
    name = if number == 1 { "{stem}.txt" } else { "{stem}-{number}.txt" }
    io.save_new("{folder}/{name}", contents) catch io.Error { reason: :exists, .. } { continue }
    return name
  }
}

pub fn names_set_aside(folder: Path) -> List<Text> {
  names = io.list_names(folder) catch io.Error { reason: :missing, .. } { return [] }
  names.filter(name => name.starts_with(unsaved_stem))
}
