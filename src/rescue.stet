// Keeps unsaved changes when the program is stopped.
//
// The screen's thread may be weaving a large design, or be stuck on a terminal that takes no
// output. So another thread waits for the signal, and rescues the last state that the screen has
// shared.
import sockets { SignalQueue }
import tasks
import ./app { App }
import ./storage

pub locked port Latest = Slot { get, share, close }

// It's empty once it has been closed.
pub data Slot { state: App? }

fn Slot.get(self) -> App? { @state }

// Returns false if it's too late for this state to be rescued, and so it mustn't be shown.
fn Slot.share(edit self, take state: App) -> Bool {
  if @state is none { return false }
  @state = state
  true
}

// Only the first caller gets the state.
fn Slot.close(edit self) -> App? { @state.take() }

// Waits for a signal, or to be canceled because the screen's loop has ended.
pub fn stand_by(signals: SignalQueue, folder: Path) {
  _ = signals.next()
  state = Latest.close() else return

  // After Ctrl-C there's no time limit, which as_cleanup would set.
  tasks.uncanceled(forever, () => keep_unsaved_changes(state, folder))
}

fn keep_unsaved_changes(state: App, folder: Path) {
  if not state.has_unsaved_changes() { return }
  name = storage.rescue(folder, state.plan()) catch e {
    return Log.line("knotwork: your unsaved changes couldn't be kept: {e}")
  }

  Log.line("knotwork: your unsaved changes are in {name}, in {folder.display()}")
}

// Standard output that leaves nothing in its buffer. Any thread that waits for the disk first
// writes out what's there, so on a stalled terminal the rescue would be stuck too.
pub data Unbuffered {}

pub Unbuffered is Stdout {
  forward flush, write_unbuffered

  fn write(self, data: [u8]) {
    Stdout.write(data)
    _ = Stdout.flush()
  }
}
