// The keys that save and quit, and the question in between.
import system
import extra/term_ui as ui
import ./app { App }
import ./storage { Kept }

pub fn handle_keys(edit state: App, folder: Path) {
  // It quits with unsaved changes only if it has just saved them, or was told not to.
  claim before ui.quit() {
    not (old state).has_unsaved_changes()
      or save returned some(_)
      or any ui.is_pressed(key, _, _) returned true { key == :char('n') }
  }

  if ui.is_pressed(:char('s')) { _ = save(edit state, folder) }
  if ui.is_pressed(:char('q')) {
    if state.has_unsaved_changes() { state.is_confirming_quit = true } else { ui.quit() }
  }

  if state.is_confirming_quit { quit_dialog(edit state, folder) }
}

fn quit_dialog(edit state: App, folder: Path) {
  ui.dialog("quit", "Save your changes?", () => {
    if ui.is_pressed(:char('y'), help: "save and quit") {
      state.is_confirming_quit = false
      if save(edit state, folder) is some(kept) {
        print_after_screen(kept, folder)
        ui.quit()
      }
    }

    if ui.is_pressed(:char('n'), help: "just quit") { ui.quit() }
    if ui.is_pressed(:escape, help: "go back") { state.is_confirming_quit = false }
    ui.key_help()
  })
}

// Returns the copies that it made, or none if it failed. Either way, a notice tells the user.
fn save(edit state: App, folder: Path) -> List<Kept>? {
  claim if result is not none {
    any storage.save(into, saved, symmetry, _, _) returned _ {
      into == folder and identical(saved, state.design.woven) and symmetry == state.symmetry()
    }
  }

  // Changes never count as saved after a save that failed.
  claim if result is none and (old state).has_unsaved_changes() { state.has_unsaved_changes() }

  var kept = List<Kept>()
  storage.save(
    folder,
    state.design.woven,
    state.symmetry(),
    state.saved?.value,
    edit kept,
  ) catch e {
    state.mark_save_failed()
    state.notice = "Couldn't save: {e}{lines_on(kept)}"
    return none
  }

  state.mark_saved()
  state.notice =
    "Saved the drawing, the inking guide and the plan in {folder.display()}{lines_on(kept)}"

  kept
}

fn lines_on(kept: [Kept]) -> Text { kept.map(file => "\nThe {whereabouts(file)}.").join("") }

// A notice goes with the screen, and no later start mentions a copy of the drawing or the guide.
fn print_after_screen(kept: [Kept], folder: Path) {
  for file in kept {
    Log.line("knotwork: the {system.unquoted_line(whereabouts(file))}, in {folder.display()}")
  }
}

fn whereabouts(file: Kept) -> Text { "{file.kind} that was there is now in {file.name}" }
