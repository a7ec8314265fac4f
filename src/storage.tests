import sim
import system { FakeDisk }

with Fs, Disk, FileInfo, FileControl = FakeDisk.new()

test "whatever fails in a save, the old design or the new one opens" {
  (earlier, later) = (Field.border(2, 2, 1), Field.border(3, 3, 1))
  save("card", Weave.of(earlier))
  simulate(() => sim.with_crashes(() => {
    save("card", Weave.of(later)) catch _ {}
  }))

  Disk.restart(Sim.below(9))
  opened = load("card")
  expect opened == earlier or opened == later
}
