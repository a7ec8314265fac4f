import sim
import system { FakeDisk }
import tasks
import ./folders { files_for, save_in }

with Fs, Disk, FileInfo, FileControl = FakeDisk.new()

fn border(columns: i32, rows: i32) -> Plan {
  Plan { field: Field.border(columns, rows, 1), symmetry: :off }
}

// The names of the files that hold what they should for this knot.
fn names_saved_for(knot: Plan) -> List<Text> {
  files = files_for(knot)
  files.keys().filter(name => io.read_text("card/{name}") == files[name])
}

test "whatever fails in a save, the old design or the new one opens" {
  (earlier, later) = (border(2, 2), border(3, 3))
  _ = save_in("card", earlier, none)
  simulate(() => sim.with_crashes(() => {
    _ = save_in("card", later, earlier) catch _ { [] }
  }))

  Disk.restart(Sim.below(9))
  opened = load("card")
  expect opened == earlier or opened == later
}

test "a save that succeeds has replaced all three files, and one that fails tears none" {
  (earlier, later) = (border(2, 2), border(3, 3))
  _ = save_in("card", earlier, none)
  has_succeeded = simulate(() => sim.with_crashes(() => {
    _ = save_in("card", later, earlier) catch _ { return false }
    true
  }))

  Disk.restart(Sim.below(9))
  replaced = names_saved_for(later)
  expect replaced.size + names_saved_for(earlier).size == 3
  expect replaced.size == 3 or not has_succeeded
  expect replaced.is_empty() or replaced.has("knot-plan.txt")
}

test "a save fails if any one file can't be written" {
  io.make_folders("card/knot-{each("plan", "drawing", "guide")}.txt")
  expect save_in("card", border(2, 2), none) fails io.Error { .. }
}

test "a plan that can't be read isn't taken for a missing one" {
  expect load("card") is none
  Fs.write_file("card/knot-plan.txt", [0xff])
  expect load("card") fails io.Error { reason: :not_utf8, .. }
}

test "two sittings that save at once tear no file" {
  knots = [border(2, 2), border(3, 3)]
  _ = simulate(only: [], () => tasks.map(knots, knot => save_in("card", knot, none)))
  expect knots.sum(knot => names_saved_for(knot).size) == 3
}

test "whatever fails in a save, another sitting's plan is still there" {
  (theirs, mine) = (border(2, 2), border(3, 3))
  _ = save_in("card", theirs, none)
  simulate(() => sim.with_crashes(() => {
    _ = save_in("card", mine, border(0, 0)) catch _ { [] }
  }))

  Disk.restart(Sim.below(9))
  expect load("card") == theirs or io.read_text("card/knot-replaced.txt") == theirs.text()
}

test "a plan that was damaged during the sitting is set aside as it is" {
  knot = border(2, 2)
  damaged: List<u8> = each(copy "Knotwork plan\n#?#\n".bytes, [0xff])
  Fs.write_file("card/knot-plan.txt", damaged)
  expect save_in("card", knot, knot) == ["knot-replaced.txt"]
  expect io.read("card/knot-replaced.txt") == damaged
  expect plans_set_aside("card") == ["knot-replaced.txt"]
}

test "nothing is set aside for the plan that was opened or is being saved, however it's spaced" {
  Fs.write_file("card/knot-plan.txt", "Knotwork plan\r\n. # #  \r\n\r\n")
  (pair, other) = (border(2, 1), border(3, 3))
  (current, known) = each((other, pair), (pair, other))
  expect save_in("card", current, known).is_empty() and plans_set_aside("card").is_empty()
}

test "a save gives up if another never finishes, and changes nothing" {
  io.make_folders("card")
  _lock = io.lock("card/")
  expect save_in("card", border(0, 0), none) fails io.Error { reason: :busy, .. }
  expect io.list_names("card").is_empty()
}
