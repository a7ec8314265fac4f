import io
import system { FakeDisk }
import ./plan

with Fs, Disk, FileInfo, FileControl = FakeDisk.new()

fn new_sitting() -> App {
  App.new(storage.load("card") else app.first_field(), :no_color)
}

fn plan_of(state: App) -> Text { plan.write(state.field()) }

test "a save from a forgotten window doesn't destroy what another has saved" {
  var forgotten = new_sitting(), busy = new_sitting()
  for _ in 0..5 { busy.join() }
  expect save(edit busy, "card") and save(edit forgotten, "card")
  expect io.read_text("card/knot-plan.txt") == plan_of(forgotten)
  expect io.read_text("card/knot-replaced.txt") == plan_of(busy)
  expect forgotten.notice.contains("knot-replaced.txt")
}
