import io
import sim
import system { FakeDisk }
import tasks
import ./field { Field }
import ./folders { files_for }
import ./samples { Change, field_after }
import ./twins { SampleSymmetry }

with Fs, Disk, FileInfo, FileControl = FakeDisk.new()

fn new_sitting() -> App {
  loaded = storage.load("card") else return App.new(app.first_field(), :no_color)
  App.new(loaded.field, :no_color, loaded.symmetry)
}

// Returns whether it worked.
fn try_save(edit state: App) -> Bool { save(edit state, "card") is not none }

fn plan_of(state: App) -> Text { state.plan().text() }

test "a save from a forgotten window doesn't destroy what another has saved" {
  var forgotten = new_sitting(), busy = new_sitting()
  for _ in 0..5 { busy.join() }
  expect try_save(edit busy) and try_save(edit forgotten)
  expect io.read_text("card/knot-plan.txt") == plan_of(forgotten)
  expect io.read_text("card/knot-replaced.txt") == plan_of(busy)
  expect forgotten.notice.contains("knot-replaced.txt")
  expect not io.list_names("card").any(name => name.contains("-old"))
}

fn has_file_with(text: Str) -> Bool {
  io.list_names("card").any(name => io.read_text("card/{name}") == text)
}

fn expect_files_for(state: App) {
  for name, text in files_for(state.plan()) { expect io.read_text("card/{name}") == text }
}

type Window = Int where 0 <= it <= 2
type Deed = paint | undo | step_symmetry | restart

// Each deed is followed by a save.
test "each sitting's last save is kept, whatever the others do" (deeds: List<(Window, Deed)>) {
  set_time_limit(120s)
  io.make_folders("card")
  io.save("card/knot-plan.txt", "Knotwork plan\n#\n")
  var sittings = List.filled_by(3, _ => new_sitting())

  // A sitting may save over the plan that it last opened or saved, and over no other.
  var seen = sittings.map(state => plan_of(state)), owed = Set<Text>()
  for (window, deed) in deeds {
    edit state = sittings[window]
    match deed {
      :paint => {
        state.move(2 * window + 2, 0)
        state.act()
      }
      :undo => state.undo()
      :step_symmetry => state.step_symmetry()
      :restart => {
        state = new_sitting()
        seen[window] = plan_of(state)
      }
    }

    expect try_save(edit state)
    _ = owed.swap_remove(seen[window])
    seen[window] = plan_of(state)
    owed.add(seen[window])
    expect owed.all(text => has_file_with(text))
    expect not io.list_names("card").any(name => name.contains("-old"))
  }
}

test "sittings that save at once leave one knot's three files, and lose no plan" {
  var sittings = List.filled_by(3, _ => new_sitting())
  for index, edit state in sittings {
    for _ in 0..=2 * index { state.join() }
  }

  outcomes = simulate(only: [], () => tasks.map(sittings, sitting => {
    var state = copy sitting
    try_save(edit state)
  }))

  expect outcomes.all(is_saved => is_saved)
  expect_files_for(new_sitting())
  expect sittings.all(state => has_file_with(plan_of(state)))
}

test "a sitting that's alone sets nothing aside" {
  var state = new_sitting()
  for _ in 0..5 {
    state.join()
    expect try_save(edit state) and storage.plans_set_aside("card").is_empty()
  }
}

// What a save may find in a file's place. It was written for the knot that's being saved, or for an
// earlier one, and may have been changed since.
type Leftover = missing | current | earlier | added_to | cut_short | not_text

fn Leftover.contents(self, current: Str, earlier: Str) -> List<u8>? {
  match self {
    :missing => none
    :current => copy current.bytes
    :earlier => copy earlier.bytes
    :added_to => concat([earlier, "Brother Anselm\n"])
    :cut_short => copy earlier.bytes[..earlier.size / 2]
    :not_text => concat([earlier.bytes, [0xff]])
  }
}

const stems = ["knot-plan", "knot-drawing", "knot-guide"]

// Fills the folder, and returns the drawing and the guide by their stems, unless they can be made
// again from the plan that's there or from the current knot.
fn leave_files(leftovers: [Leftover; 3], current: App, earlier: App) -> Map<Text, List<u8>> {
  (current_files, earlier_files) = (files_for(current.plan()), files_for(earlier.plan()))
  for index, stem in stems {
    name = "{stem}.txt"
    contents = leftovers[index].contents(current_files[name], earlier_files[name]) else continue
    Fs.write_file("card/{name}", contents)
  }

  found_files = files_for(new_sitting().plan()) catch _ { current_files }
  var irreplaceable = Map<Text, List<u8>>()
  for stem in stems[1..] {
    name = "{stem}.txt"
    contents = Fs.files.get("card/{name}") else continue
    is_found = Fs.files.has("card/knot-plan.txt") and contents == found_files[name].bytes
    if not is_found and contents != current_files[name].bytes { irreplaceable[stem] = contents }
  }

  irreplaceable
}

test "a save copies just the drawing or guide that can't be made again, and names the copy" (
  changes: List<Change>,
  sample: SampleSymmetry,
  leftovers: [Leftover; 3],
  has_copies: Bool,
) {
  set_time_limit(120s)
  var state = App.new(Field.border(3, 2, 1), :no_color)
  earlier = App.new(field_after(changes), :no_color, sample.symmetry())
  var expected = Map<Text, List<u8>>()
  if has_copies {
    for stem in stems[1..] { expected["card/{stem}-old.txt"] = copy "from before".bytes }
    for path, contents in expected { Fs.write_file(path, contents) }
  }

  irreplaceable = leave_files(leftovers, state, earlier)
  expect try_save(edit state)
  for stem in stems[1..] {
    name = "{stem}-old{if has_copies { "-2" } else { "" }}.txt"
    if irreplaceable.get(stem) is some(contents) { expected["card/{name}"] = contents }
    expect state.notice.contains(name) == irreplaceable.has(stem)
  }

  expect Fs.files.filter((path, _) => path.contains("-old")) == expected
  expect_files_for(state)
}

test "whatever fails in a save, it erases no drawing or guide that can't be made again" {
  set_time_limit(120s)
  opened = App.new(Field.border(2, 1, 1), :no_color)
  leftovers: [Leftover; 3] = each([:earlier, :added_to, :added_to], [:missing, :earlier, :earlier])
  irreplaceable = leave_files(leftovers, opened, App.new(Field.border(2, 2, 1), :no_color))
  Disk.restart(0)
  simulate(() => sim.with_crashes(() => {
    var state = copy opened
    _ = try_save(edit state)
  }))

  Disk.restart(Sim.below(9))
  for stem, contents in irreplaceable {
    expect io.read("card/{stem}.txt") == contents or io.read("card/{stem}-old.txt") == contents
  }
}

test "sittings that save at once keep one copy of a drawing with a name in it" {
  sittings = List.filled_by(3, size => App.new(Field.border(i32(size) + 1, 1, 1), :no_color))
  irreplaceable = leave_files([:earlier, :added_to, :earlier], sittings[0], sittings[1])
  outcomes = simulate(only: [], () => tasks.map(sittings, sitting => {
    var state = copy sitting
    try_save(edit state)
  }))

  expect outcomes.all(is_saved => is_saved)
  expect io.list_names("card").filter(name => name.contains("-old")) == ["knot-drawing-old.txt"]
  expect io.read("card/knot-drawing-old.txt") == irreplaceable["knot-drawing"]
}

test "a file that can't be copied stays as it is, and the save says why and names any other copy" {
  var state = App.new(Field.border(2, 1, 1), :no_color)
  irreplaceable = leave_files([:missing, :added_to, :added_to], state, state)
  (denied, is_drawing_kept) = each(
    ("card/knot-drawing.txt", false),
    ("card/knot-drawing-old.txt", false),
    ("card/knot-guide.txt", true),
    ("card/knot-guide-old.txt", true),
  )

  Fs.denied.push(denied)
  expect not try_save(edit state)
  expect state.notice.contains(denied) and state.notice.contains("denied")
  expect state.notice.contains("is now in knot-drawing-old.txt") == is_drawing_kept
  drawing = if is_drawing_kept { "card/knot-drawing-old.txt" } else { "card/knot-drawing.txt" }
  expect Fs.files[drawing] == irreplaceable["knot-drawing"]
  expect Fs.files["card/knot-guide.txt"] == irreplaceable["knot-guide"]
}
