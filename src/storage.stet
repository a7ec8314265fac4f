// A design's files, which share a folder.
import io
import ./field { Field }
import ./guide
import ./picture
import ./plan { Plan }
import ./symmetry { Symmetry }
import ./weave { Weave }

fn plan_file(folder: Path) -> Path { "{folder}/knot-plan.txt" }

// The files that are made from a plan, and what a copy of each is set aside as.
table Page | file_name: Str     | aside: Aside {
  drawing  | "knot-drawing.txt" | :old_drawing
  guide    | "knot-guide.txt"   | :old_guide
}

fn Page.file(self, folder: Path) -> Path { "{folder}/{@file_name}" }

// Only the guide needs the field's weave, which is slow to make, so pass that if you have it.
fn Page.text_for(self, field: Field, symmetry: Symmetry, woven: read Weave? = none) -> Text {
  match (self, woven) {
    (:drawing, _) => picture.drawing(field)
    (:guide, some(given)) => guide.write(given, symmetry)
    (:guide, none) => guide.write(Weave.of(field), symmetry)
  }
}

// The files that are written under a new name, and never replaced.
table Aside     | stem: Str          | is_plan: Bool {
  unsaved_plan  | "knot-unsaved"     | true
  replaced_plan | "knot-replaced"    | true
  old_drawing   | "knot-drawing-old" | false
  old_guide     | "knot-guide-old"   | false
}

// Where a save has copied the plan, the drawing or the guide that it found.
pub data Kept { kind: Text, name: Text }

// How long a save waits for another sitting's to finish.
const time_to_wait = 10s

// Returns none if nothing has been saved there yet.
pub fn load(folder: Path) -> Plan? {
  text = io.read_text(plan_file(folder)) catch io.Error { reason: :missing, .. } { return none }

  plan.parse(text)
}

// `known` is the knot that this sitting last opened or saved. Any other that's there now is someone
// else's work, so its plan is set aside first. Each copy is added to `kept`, even if the save
// fails.
pub fn save(folder: Path, woven: Weave, symmetry: Symmetry, known: Plan?, edit kept: List<Kept>) {
  // A save that succeeds has written all three files for this knot, to outlast a power cut.
  claim if succeeds {
    any io.save(path, text, durable) returned _ {
      path == plan_file(folder) and text == plan.write(woven.field, symmetry).bytes and durable
    }
  }

  claim if succeeds {
    any io.save(path, text, durable) returned _ {
      path == Page.drawing.file(folder) and text == picture.drawing(woven.field).bytes and durable
    }
  }

  claim if succeeds {
    any io.save(path, text, durable) returned _ {
      path == Page.guide.file(folder) and text == guide.write(woven, symmetry).bytes and durable
    }
  }

  // It replaces no other file.
  claim never uses files except [files.read, io.make_folders, io.lock, io.save_new, io.save]
  claim before io.save(path, _, _) {
    path == plan_file(folder)
      or path == Page.drawing.file(folder)
      or path == Page.guide.file(folder)
  }

  // A drawing or a guide is replaced only if it's missing, can be made again, or has been copied.
  claim before io.save(path, text, _) {
    path == plan_file(folder)
      or any io.read(from, _) failed io.Error { reason: :missing, .. } { from == path }
      or any io.read(from, _) returned had {
        from == path
          and (had == text
            or any load(place) returned found { place == folder and is_page_of(found, had) }
            or any io.save_new(_, copied, _) returned _ { copied == had })
      }
  }

  plan_text = plan.write(woven.field, symmetry)
  io.make_folders(folder)
  _lock = io.lock("{folder}/", time_to_wait)
  found = load_and_keep_other_plan(folder, plan_text, known, edit kept)

  // The plan goes first, since the pages can be made again from it.
  io.save(plan_file(folder), plan_text)
  for page in Page.all {
    replace_page(folder, page, page.text_for(woven.field, symmetry, woven), found, edit kept)
  }
}

// Returns the plan that's there, if it can be opened. Unless it's `current` or `known`, it's set
// aside. So is one that can't be opened, since it may have just one mistake.
fn load_and_keep_other_plan(
  folder: Path,
  current: Str,
  known: Plan?,
  edit kept: List<Kept>,
) -> Plan? {
  found = load(folder) catch _ {
    keep_plan(folder, edit kept)
    return none
  }

  if found?.text() is some(text) and text != current and text != known?.text() {
    keep_plan(folder, edit kept)
  }

  found
}

fn keep_plan(folder: Path, edit kept: List<Kept>) {
  name = set_aside(folder, :replaced_plan, io.read(plan_file(folder)))
  kept.push(Kept { kind: "plan", name })
}

// What's there is copied first, unless it's this text already or was written for the plan `found`.
fn replace_page(folder: Path, page: Page, text: Str, found: Plan?, edit kept: List<Kept>) {
  file = page.file(folder)
  had = io.read(file) catch io.Error { reason: :missing, .. } { return io.save(file, text) }
  can_be_made_again = had == text.bytes
    or (found is some(knot) and had == page.text_for(knot.field, knot.symmetry).bytes)
  if not can_be_made_again {
    kept.push(Kept { kind: page.name, name: set_aside(folder, page.aside, had) })
  }

  io.save(file, text)
}

spec fn is_page_of(found: Plan?, contents: [u8]) -> Bool {
  found is some(knot)
    and (contents == picture.drawing(knot.field).bytes
      or contents == guide.write(Weave.of(knot.field), knot.symmetry).bytes)
}

// Whether the saved drawing and guide are those of this knot.
pub fn has_pages_for(folder: Path, woven: Weave, symmetry: Symmetry) -> Bool {
  Page.all.all(page => is_holding(page.file(folder), page.text_for(woven.field, symmetry, woven)))
}

pub fn has_any_page(folder: Path) -> Bool { Page.all.any(page => io.exists(page.file(folder))) }

// A file that can't be read is no use for inking either.
fn is_holding(file: Path, text: Str) -> Bool {
  contents = io.read_text(file) catch _ { return false }
  contents == text
}

// Keeps changes that the user had no chance to save, and returns their file's name.
pub fn rescue(folder: Path, unsaved: Plan) -> Text {
  io.make_folders(folder)
  set_aside(folder, :unsaved_plan, unsaved.text())
}

// Writes a file under the first free name of STEM.txt, STEM-2.txt and so on, and returns that name.
fn set_aside(folder: Path, aside: Aside, contents: [u8]) -> Text {
  var number = 0
  loop {
    number += 1
    name = if number == 1 { "{aside.stem}.txt" } else { "{aside.stem}-{number}.txt" }
    io.save_new("{folder}/{name}", contents) catch io.Error { reason: :exists, .. } { continue }
    return name
  }
}

// The names of the files that could be renamed and opened. A copy of a drawing or a guide can't be,
// so it isn't among them.
pub fn plans_set_aside(folder: Path) -> List<Text> {
  names = io.list_names(folder) catch io.Error { reason: :missing, .. } { return [] }
  names.filter(name => Aside.all.any(aside => aside.is_plan and name.starts_with(aside.stem)))
}
