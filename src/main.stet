// knotwork [FOLDER]
//
// Designs a border of interlaced ribbon on the terminal.
import cli
import io
import terminal
import ./app { App }
import ./plan { Plan }
import ./rescue
import ./storage

// Designs a border of interlaced ribbon. It's kept in FOLDER, or else in ./knot.
data Options { folder: cli.File? }

Options is cli.Cli { folder as "FOLDER" }

// Only a save, which the user asks for, can replace or remove a file.
claim never uses files except [files.read, io.make_folders, io.save_new, storage.save]

fn open(folder: Path) -> App {
  loaded = storage.load(folder)
  start = loaded else Plan { field: app.first_field(), symmetry: :off }
  var state = App.new(start.field, terminal.palette(:output), start.symmetry)
  var notices = List<Text>()
  if loaded is not none
      and not storage.has_pages_for(folder, state.design.woven, state.symmetry()) {
    notices.push("The saved drawing or guide doesn't match this knot. s saves them again.")
  }

  if loaded is none and storage.has_any_page(folder) {
    notices.push("The plan for the saved drawing or guide is missing, so this is a new design.")
  }

  names = storage.plans_set_aside(folder)
  if not names.is_empty() {
    notices.push("To open other work, rename {names.join(" or ")} to knot-plan.txt and restart.")
  }

  state.notice = notices.join("\n")
  state
}

fn main() -> u8 {
  options = cli.read<Options>("knotwork") catch e { return cli.report(e) }
  folder: Path = if options.folder is some(named) { named.path() } else { "knot" }
  state = open(folder) catch e { return io.report(1, "knotwork: can't open the plan: {e}") }
  has_quit = rescue.run_editor(state, folder) catch e {
    return io.report(1, "knotwork: can't use the terminal: {e}")
  }

  if has_quit { 0 } else { 130 }  // as a shell reports Ctrl-C
}
