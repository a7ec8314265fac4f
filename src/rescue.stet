// Runs the editor on the terminal, and keeps its unsaved changes if the program is stopped.
//
// The view's thread may be weaving a large design, or be stuck on a terminal that takes no output,
// so the rescue has a thread of its own. The two meet only in `Latest`, where the view puts each
// state before it shows it. Whichever of them closes `Latest` first decides how the sitting ends:
//
// - The user quits, having saved the changes or chosen to drop them. The view closes `Latest` and
//   returns, which wakes the rescue. That finds nothing to keep.
// - Ctrl-C is pressed, or the input ends. The view returns with `Latest` still open, which wakes
//   the rescue. That closes it, and writes any unsaved changes.
// - A signal comes, or the terminal is closed. The rescue wakes at once, closes `Latest` and writes
//   any unsaved changes. When the view next looks, it drops the keys that are waiting and returns.
//
// Only when both have finished is the terminal put back, since from then on a second Ctrl-C would
// kill the program.
import cores
import screen_io { ScreenIo }
import sockets { SignalQueue }
import tasks
import terminal
import extra/term_ui as ui
import ./app { App }
import ./saving
import ./storage
import ./view

// How long the program has to finish after a signal such as SIGTERM.
const time_to_stop = 5s

locked port Latest = Slot { share, close }

// It's empty once it has been closed.
data Slot { state: App? }

// Returns false if it's too late for this state to be rescued, and so it mustn't be shown.
fn Slot.share(edit self, take state: App) -> Bool {
  if @state is none { return false }
  @state = state
  true
}

// Only the first caller gets the state.
fn Slot.close(edit self) -> App? { @state.take() }

data Editor { state: App, has_quit: Bool = false }

// Returns whether the user quit. If not, the program was stopped.
pub fn run_editor(take start: App, folder: Path) -> Bool {
  var editor = Editor { state: start }
  (_, received) = with Latest = Slot { state: editor.state } {
    terminal.full_screen(time_to_stop, screen => {
      sockets.receive_signals([:term, :int, :hup, :quit], signals => {
        // `cores.each` starts the rescue's thread as core 1, and has no work for core 0, which is
        // this thread. But it waits for them both, and only main's own task may call it. So the
        // view runs beside it in another task, and whichever ends first cancels the other.
        tasks.cancel_when_with(
          edit editor,
          () => cores.each(2, core => if core == 1 { stand_by(signals, folder) }),
          (edit running) => running.run_view(screen, folder),
        )
      })
    })
  }

  // If a signal stopped the program, it exits by that signal once main has returned.
  if received is some(signal) { Signals.exit_with_signal(signal) }
  editor.has_quit
}

fn Editor.run_view(edit self, screen: terminal.Screen, folder: Path) {
  options = ui.Options { uses_mouse: false, uses_alt: false }
  ending = with Stdout = Unbuffered {}, ScreenIo = screen.io() {
    ui.run(edit @state, options, (edit draft, edit provider) => with ui.View = edit provider {
      if not Latest.share(draft.without_history()) { return ui.quit() }
      view.show(edit draft)
      saving.handle_keys(edit draft, folder)
    })
  }

  if ending is :interrupted { return }

  // Closing this is what stops a rescue after q and n. If the rescue had closed it already, it was
  // a signal that ended the view, and not the user.
  last_state = Latest.close()
  @has_quit = last_state is not none
}

fn stand_by(signals: SignalQueue, folder: Path) {
  // This wait ends at a signal, or is canceled because the view has returned.
  _ = signals.next()
  state = Latest.close() else return

  // A task that's canceled can't write, and `as_cleanup` would allow it only five seconds. After
  // Ctrl-C, the rescue may take as long as it needs.
  tasks.uncanceled(forever, () => keep_unsaved_changes(state, folder))
}

fn keep_unsaved_changes(state: App, folder: Path) {
  if not state.has_unsaved_changes() { return }
  name = storage.rescue(folder, state.plan()) catch e {
    return Log.line("knotwork: your unsaved changes couldn't be kept: {e}")
  }

  Log.line("knotwork: your unsaved changes are in {name}, in {folder.display()}")
}

// Standard output that leaves nothing in its buffer. Any thread that waits for the disk first
// writes out what's there, so on a stalled terminal the rescue would be stuck too.
data Unbuffered {}

Unbuffered is Stdout {
  forward flush, write_unbuffered

  fn write(self, data: [u8]) {
    Stdout.write(data)
    _ = Stdout.flush()
  }
}
