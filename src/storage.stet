// A design's files, which share a folder.
import io
import ./guide
import ./picture
import ./plan { Plan }
import ./symmetry { Symmetry }
import ./weave { Weave }

fn plan_file(folder: Path) -> Path { "{folder}/knot-plan.txt" }
fn drawing_file(folder: Path) -> Path { "{folder}/knot-drawing.txt" }
fn guide_file(folder: Path) -> Path { "{folder}/knot-guide.txt" }

// The files that are made from a plan, and what a copy of each is called.
table Page | old_stem: Str {
  drawing  | "knot-drawing-old"
  guide    | "knot-guide-old"
}

// Where a save has copied the plan, the drawing or the guide that it found.
pub data Kept { kind: Text, name: Text }

const unsaved_stem = "knot-unsaved"
const replaced_stem = "knot-replaced"

// How long a save waits for another sitting's to finish.
const time_to_wait = 10s

// Returns none if nothing has been saved there yet.
pub fn load(folder: Path) -> Plan? {
  text = io.read_text(plan_file(folder)) catch io.Error { reason: :missing, .. } { return none }

  plan.parse(text)
}

// `known` is the knot that this sitting last opened or saved. Any other that's there now is someone
// else's work, so its plan is set aside first. Each copy is added to `kept`, even if the save
// fails.
pub fn save(folder: Path, woven: Weave, symmetry: Symmetry, known: Plan?, edit kept: List<Kept>) {
  // A save that succeeds has written all three files for this knot, to outlast a power cut.
  claim if succeeds {
    any io.save(path, text, durable) returned _ {
      path == plan_file(folder) and text == plan.write(woven.field, symmetry).bytes and durable
    }
  }

  claim if succeeds {
    any io.save(path, text, durable) returned _ {
      path == drawing_file(folder) and text == picture.drawing(woven.field).bytes and durable
    }
  }

  claim if succeeds {
    any io.save(path, text, durable) returned _ {
      path == guide_file(folder) and text == guide.write(woven, symmetry).bytes and durable
    }
  }

  // It replaces no other file.
  claim never uses files except [files.read, io.make_folders, io.lock, io.save_new, io.save]
  claim before io.save(path, _, _) {
    path == plan_file(folder) or path == drawing_file(folder) or path == guide_file(folder)
  }

  // A drawing or a guide is replaced only if it's missing, can be made again, or has been copied.
  claim before io.save(path, text, _) {
    path == plan_file(folder)
      or any io.read(from, _) failed io.Error { reason: :missing, .. } { from == path }
      or any io.read(from, _) returned had {
        from == path
          and (had == text
            or any load(place) returned found { place == folder and is_page_of(found, had) }
            or any io.save_new(_, copied, _) returned _ { copied == had })
      }
  }

  plan_text = plan.write(woven.field, symmetry)
  io.make_folders(folder)
  _lock = io.lock("{folder}/", time_to_wait)
  if has_other_plan(folder, plan_text, known) {
    name = set_aside(folder, replaced_stem, io.read(plan_file(folder)))
    kept.push(Kept { kind: "plan", name })
  }

  found = load(folder) catch _ { none }

  // The plan goes first, since the other two can be made again from it.
  io.save(plan_file(folder), plan_text)
  replace_page(folder, :drawing, picture.drawing(woven.field), found, edit kept)
  replace_page(folder, :guide, guide.write(woven, symmetry), found, edit kept)
}

// What's there is copied first, unless it's this text already or was written for the plan `found`.
fn replace_page(folder: Path, page: Page, text: Str, found: Plan?, edit kept: List<Kept>) {
  file = if page is :drawing { drawing_file(folder) } else { guide_file(folder) }
  had = io.read(file) catch io.Error { reason: :missing, .. } { return io.save(file, text) }
  if had != text.bytes and not (found is some(knot) and had == page.text_for(knot).bytes) {
    kept.push(Kept { kind: page.name, name: set_aside(folder, page.old_stem, had) })
  }

  io.save(file, text)
}

fn Page.text_for(self, knot: Plan) -> Text {
  match self {
    :drawing => picture.drawing(knot.field)
    :guide => guide.write(Weave.of(knot.field), knot.symmetry)
  }
}

spec fn is_page_of(found: Plan?, contents: [u8]) -> Bool {
  found is some(knot)
    and (contents == picture.drawing(knot.field).bytes
      or contents == guide.write(Weave.of(knot.field), knot.symmetry).bytes)
}

// A plan that can't be opened counts too, since it may have just one mistake.
fn has_other_plan(folder: Path, current: Str, known: Plan?) -> Bool {
  loaded = load(folder) catch _ { return true }
  found = loaded?.text() else return false
  found != current and found != known?.text()
}

// Whether the saved drawing and guide are those of this knot.
pub fn has_pages_for(folder: Path, woven: Weave, symmetry: Symmetry) -> Bool {
  is_holding(drawing_file(folder), picture.drawing(woven.field))
    and is_holding(guide_file(folder), guide.write(woven, symmetry))
}

pub fn has_any_page(folder: Path) -> Bool {
  io.exists(drawing_file(folder)) or io.exists(guide_file(folder))
}

// A file that can't be read is no use for inking either.
fn is_holding(file: Path, text: Str) -> Bool {
  contents = io.read_text(file) catch _ { return false }
  contents == text
}

// Keeps changes that the user had no chance to save, and returns their file's name.
pub fn rescue(folder: Path, unsaved: Plan) -> Text {
  io.make_folders(folder)
  set_aside(folder, unsaved_stem, unsaved.text())
}

// Writes a file under the first free name of STEM.txt, STEM-2.txt and so on, and returns that name.
fn set_aside(folder: Path, stem: Str, contents: [u8]) -> Text {
  var number = 0
  loop {
    number += 1
    name = if number == 1 { "{stem}.txt" } else { "{stem}-{number}.txt" }
    io.save_new("{folder}/{name}", contents) catch io.Error { reason: :exists, .. } { continue }
    return name
  }
}

pub fn names_set_aside(folder: Path) -> List<Text> {
  names = io.list_names(folder) catch io.Error { reason: :missing, .. } { return [] }
  names.filter(name => name.starts_with(unsaved_stem) or name.starts_with(replaced_stem))
}
