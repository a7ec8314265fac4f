import io
import system { FakeDisk }
import tasks
import ./guide
import ./picture

with Fs, Disk, FileInfo, FileControl = FakeDisk.new()

fn new_sitting() -> App {
  loaded = storage.load("card") else return App.new(app.first_field(), :no_color)
  App.new(loaded.field, :no_color, loaded.symmetry)
}

fn plan_of(state: App) -> Text { state.plan().text() }

test "a save from a forgotten window doesn't destroy what another has saved" {
  var forgotten = new_sitting(), busy = new_sitting()
  for _ in 0..5 { busy.join() }
  expect save(edit busy, "card") and save(edit forgotten, "card")
  expect io.read_text("card/knot-plan.txt") == plan_of(forgotten)
  expect io.read_text("card/knot-replaced.txt") == plan_of(busy)
  expect forgotten.notice.contains("knot-replaced.txt")
}

fn has_file_with(text: Str) -> Bool {
  io.list_names("card").any(name => io.read_text("card/{name}") == text)
}

type Window = Int where 0 <= it <= 2
type Deed = paint | undo | step_symmetry | restart

// Each deed is followed by a save.
test "each sitting's last save is kept, whatever the others do" (deeds: List<(Window, Deed)>) {
  set_time_limit(120s)
  io.make_folders("card")
  io.save("card/knot-plan.txt", "Knotwork plan\n#\n")
  var sittings = List.filled_by(3, _ => new_sitting())

  // A sitting may save over the plan that it last opened or saved, and over no other.
  var seen = sittings.map(state => plan_of(state)), owed = Set<Text>()
  for (window, deed) in deeds {
    edit state = sittings[window]
    match deed {
      :paint => {
        state.move(2 * window + 2, 0)
        state.act()
      }
      :undo => state.undo()
      :step_symmetry => state.step_symmetry()
      :restart => {
        state = new_sitting()
        seen[window] = plan_of(state)
      }
    }

    expect save(edit state, "card")
    _ = owed.swap_remove(seen[window])
    seen[window] = plan_of(state)
    owed.add(seen[window])
    expect owed.all(text => has_file_with(text))
  }
}

test "sittings that save at once leave one knot's three files, and lose no plan" {
  var sittings = List.filled_by(3, _ => new_sitting())
  for index, edit state in sittings {
    for _ in 0..=2 * index { state.join() }
  }

  outcomes = simulate(only: [], () => tasks.map(sittings, sitting => {
    var state = copy sitting
    save(edit state, "card")
  }))

  expect outcomes.all(is_saved => is_saved)
  opened = new_sitting()
  expect io.read_text("card/knot-drawing.txt") == picture.drawing(opened.field())
  expect io.read_text("card/knot-guide.txt") == guide.write(opened.design.woven, opened.symmetry())
  expect sittings.all(state => has_file_with(plan_of(state)))
}

test "a sitting that's alone sets nothing aside" {
  var state = new_sitting()
  for _ in 0..5 {
    state.join()
    expect save(edit state, "card") and storage.names_set_aside("card").is_empty()
  }
}
