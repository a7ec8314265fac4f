// knotwork [FOLDER]
//
// Designs a border of interlaced ribbon on the terminal.
import cli
import io
import screen_io { ScreenIo }
import terminal
import extra/term_ui as ui
import ./app { App }
import ./plan { Plan }
import ./saving
import ./storage
import ./view

// Designs a border of interlaced ribbon. It's kept in FOLDER, or else in ./knot.
data Options { folder: cli.File? }

Options is cli.Cli { folder as "FOLDER" }

// Only a save, which the user asks for, can replace or remove a file.
claim never uses files except [files.read, io.make_folders, io.save_new, storage.save]

// How long the program has to finish after a signal such as SIGTERM.
const time_to_stop = 5s

fn open(folder: Path) -> App {
  loaded = storage.load(folder)
  start = loaded else Plan { field: app.first_field(), symmetry: :off }
  var state = App.new(start.field, terminal.palette(:output), start.symmetry)
  var notices = List<Text>()
  if loaded is not none
      and not storage.has_pages_for(folder, state.design.woven, state.symmetry()) {
    notices.push("The saved drawing or guide doesn't match this knot. s saves them again.")
  }

  if loaded is none and storage.has_any_page(folder) {
    notices.push("The plan for the saved drawing or guide is missing, so this is a new design.")
  }

  names = storage.names_set_aside(folder)
  if not names.is_empty() {
    notices.push("To open other work, rename {names.join(" or ")} to knot-plan.txt and restart.")
  }

  state.notice = notices.join("\n")
  state
}

// Takes over the terminal, runs the view until it ends, and then puts the terminal back.
fn run_on_screen(edit state: App, folder: Path) -> ui.Ending {
  options = ui.Options { uses_mouse: false, uses_alt: false }
  (ending, received) = terminal.full_screen(time_to_stop, screen => with ScreenIo = screen.io() {
    end = ui.run(edit state, options, (edit draft, edit provider) => with ui.View = edit provider {
      view.show(edit draft)
      saving.handle_keys(edit draft, folder)
    })

    // This can't wait until the terminal is put back, when a second Ctrl-C would kill the program.
    if end is :interrupted { as_cleanup(() => keep_unsaved_changes(state, folder)) }
    end
  })

  // If a signal stopped the program, it exits by that signal once main has returned.
  if received is some(signal) { Signals.exit_with_signal(signal) }
  ending
}

fn keep_unsaved_changes(state: App, folder: Path) {
  if not state.has_unsaved_changes() { return }
  name = storage.rescue(folder, state.plan()) catch e {
    return Log.line("knotwork: your unsaved changes couldn't be kept: {e}")
  }

  Log.line("knotwork: your unsaved changes are in {name}, in {folder.display()}")
}

fn main() -> u8 {
  options = cli.read<Options>("knotwork") catch e { return cli.report(e) }
  folder: Path = if options.folder is some(named) { named.path() } else { "knot" }
  var state = open(folder) catch e { return io.report(1, "knotwork: can't open the plan: {e}") }
  ending = run_on_screen(edit state, folder) catch e {
    return io.report(1, "knotwork: can't use the terminal: {e}")
  }

  if ending is :quit { 0 } else { 130 }  // as a shell reports Ctrl-C
}
