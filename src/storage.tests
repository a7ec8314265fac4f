import sim
import system { FakeDisk }
import tasks
import ./field { Field }

with Fs, Disk, FileInfo, FileControl = FakeDisk.new()

fn plain(field: Field) -> Plan { Plan { field, symmetry: :off } }

// Returns the names of the copies that the save made.
fn save_card(field: Field, known: Plan?) -> List<Text> {
  var kept = List<Kept>()
  save("card", Weave.of(field), :off, known, edit kept)
  kept.map(file => file.name)
}

test "whatever fails in a save, the old design or the new one opens" {
  (earlier, later) = (Field.border(2, 2, 1), Field.border(3, 3, 1))
  _ = save_card(earlier, none)
  simulate(() => sim.with_crashes(() => {
    _ = save_card(later, plain(earlier)) catch _ { [] }
  }))

  Disk.restart(Sim.below(9))
  opened = load("card")
  expect opened == plain(earlier) or opened == plain(later)
}

// What each file should hold for this knot.
fn files_for(field: Field) -> Map<Text, Text> {
  var files = Map<Text, Text>()
  files["knot-plan.txt"] = plan.write(field, :off)
  files["knot-drawing.txt"] = picture.drawing(field)
  files["knot-guide.txt"] = guide.write(Weave.of(field), :off)
  files
}

fn names_saved_for(field: Field) -> List<Text> {
  files = files_for(field)
  files.keys().filter(name => io.read_text("card/{name}") == files[name])
}

test "a save that succeeds has replaced all three files, and one that fails tears none" {
  (earlier, later) = (Field.border(2, 2, 1), Field.border(3, 3, 1))
  _ = save_card(earlier, none)
  has_succeeded = simulate(() => sim.with_crashes(() => {
    _ = save_card(later, plain(earlier)) catch _ { return false }
    true
  }))

  Disk.restart(Sim.below(9))
  replaced = names_saved_for(later)
  expect replaced.size + names_saved_for(earlier).size == 3
  expect replaced.size == 3 or not has_succeeded
  expect replaced.is_empty() or replaced.has("knot-plan.txt")
}

test "a save fails if any one file can't be written" {
  io.make_folders("card/knot-{each("plan", "drawing", "guide")}.txt")
  expect save_card(Field.border(2, 2, 1), none) fails io.Error { .. }
}

test "a plan that can't be read isn't taken for a missing one" {
  expect load("card") is none
  Fs.write_file("card/knot-plan.txt", [0xff])
  expect load("card") fails io.Error { reason: :not_utf8, .. }
}

test "two sittings that save at once tear no file" {
  fields = [Field.border(2, 2, 1), Field.border(3, 3, 1)]
  _ = simulate(only: [], () => tasks.map(fields, field => save_card(field, none)))
  expect fields.sum(field => names_saved_for(field).size) == 3
}

test "whatever fails in a save, another sitting's plan is still there" {
  (theirs, mine) = (Field.border(2, 2, 1), Field.border(3, 3, 1))
  _ = save_card(theirs, none)
  simulate(() => sim.with_crashes(() => {
    _ = save_card(mine, plain(Field.new())) catch _ { [] }
  }))

  Disk.restart(Sim.below(9))
  expect load("card") == plain(theirs)
    or io.read_text("card/knot-replaced.txt") == plan.write(theirs, :off)
}

test "a plan that was damaged during the sitting is set aside as it is" {
  field = Field.border(2, 2, 1)
  damaged: List<u8> = each(copy "Knotwork plan\n#?#\n".bytes, [0xff])
  Fs.write_file("card/knot-plan.txt", damaged)
  expect save_card(field, plain(field)) == ["knot-replaced.txt"]
  expect io.read("card/knot-replaced.txt") == damaged
  expect plans_set_aside("card") == ["knot-replaced.txt"]
}

test "nothing is set aside for the plan that was opened or is being saved, however it's spaced" {
  Fs.write_file("card/knot-plan.txt", "Knotwork plan\r\n. # #  \r\n\r\n")
  (pair, other) = (Field.border(2, 1, 1), Field.border(3, 3, 1))
  (current, known) = each((other, pair), (pair, other))
  expect save_card(current, plain(known)).is_empty() and plans_set_aside("card").is_empty()
}

test "a save gives up if another never finishes, and changes nothing" {
  io.make_folders("card")
  _lock = io.lock("card/")
  expect save_card(Field.new(), none) fails io.Error { reason: :busy, .. }
  expect io.list_names("card").is_empty()
}
