// knotwork [FOLDER]
//
// Designs a border of interlaced ribbon on the terminal.
import cli
import cores
import io
import screen_io { ScreenIo }
import sockets
import tasks
import terminal
import extra/term_ui as ui
import ./app { App }
import ./plan { Plan }
import ./rescue { Latest }
import ./saving
import ./storage
import ./view

// Designs a border of interlaced ribbon. It's kept in FOLDER, or else in ./knot.
data Options { folder: cli.File? }

Options is cli.Cli { folder as "FOLDER" }

// Only a save, which the user asks for, can replace or remove a file.
claim never uses files except [files.read, io.make_folders, io.save_new, storage.save]

// How long the program has to finish after a signal such as SIGTERM.
const time_to_stop = 5s

fn open(folder: Path) -> App {
  loaded = storage.load(folder)
  start = loaded else Plan { field: app.first_field(), symmetry: :off }
  var state = App.new(start.field, terminal.palette(:output), start.symmetry)
  var notices = List<Text>()
  if loaded is not none
      and not storage.has_pages_for(folder, state.design.woven, state.symmetry()) {
    notices.push("The saved drawing or guide doesn't match this knot. s saves them again.")
  }

  if loaded is none and storage.has_any_page(folder) {
    notices.push("The plan for the saved drawing or guide is missing, so this is a new design.")
  }

  names = storage.names_set_aside(folder)
  if not names.is_empty() {
    notices.push("To open other work, rename {names.join(" or ")} to knot-plan.txt and restart.")
  }

  state.notice = notices.join("\n")
  state
}

// Takes over the terminal, runs the view until it ends, and then puts the terminal back.
fn run_on_screen(take start: App, folder: Path) -> ui.Ending {
  (ending, received) = with Latest = rescue.Slot { state: start } {
    terminal.full_screen(time_to_stop, screen => run_with_rescue(screen, folder))
  }

  // If a signal stopped the program, it exits by that signal once main has returned.
  if received is some(signal) { Signals.exit_with_signal(signal) }
  ending
}

// The rescue can't wait until the terminal is put back, when a second Ctrl-C would kill it.
fn run_with_rescue(screen: terminal.Screen, folder: Path) -> ui.Ending {
  sockets.receive_signals([:term, :int, :hup, :quit], signals => {
    // Core 0 is this thread, which is left to the view.
    (_, ending) = tasks.race(
      () => cores.each(2, core => if core == 1 { rescue.stand_by(signals, folder) }),
      () => run_view(screen, folder),
    )

    ending
  })
}

fn run_view(screen: terminal.Screen, folder: Path) -> ui.Ending {
  var state = Latest.get() else return :interrupted
  options = ui.Options { uses_mouse: false, uses_alt: false }
  ending = with Stdout = rescue.Unbuffered {}, ScreenIo = screen.io() {
    ui.run(edit state, options, (edit draft, edit provider) => with ui.View = edit provider {
      // Nothing is shown until it can be rescued. Once it can't, any keys that wait are dropped.
      if not Latest.share(draft.without_history()) { return ui.quit() }
      view.show(edit draft)
      saving.handle_keys(edit draft, folder)
    })
  }

  // A user who quits has saved the changes, or chosen to drop them.
  if ending is :quit and Latest.close() is not none { :quit } else { :interrupted }
}

fn main() -> u8 {
  options = cli.read<Options>("knotwork") catch e { return cli.report(e) }
  folder: Path = if options.folder is some(named) { named.path() } else { "knot" }
  state = open(folder) catch e { return io.report(1, "knotwork: can't open the plan: {e}") }
  ending = run_on_screen(state, folder) catch e {
    return io.report(1, "knotwork: can't use the terminal: {e}")
  }

  if ending is :quit { 0 } else { 130 }  // as a shell reports Ctrl-C
}
