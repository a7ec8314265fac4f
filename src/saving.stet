// The keys that save and quit, and the question in between.
import extra/term_ui as ui
import ./app { App }
import ./storage

pub fn handle_keys(edit state: App, folder: Path) {
  // It quits with unsaved changes only if it has just saved them, or was told not to.
  claim before ui.quit() {
    not (old state).has_unsaved_changes()
      or save returned true
      or any ui.is_pressed(key, _, _) returned true { key == :char('n') }
  }

  if ui.is_pressed(:char('s')) { _ = save(edit state, folder) }
  if ui.is_pressed(:char('q')) {
    if state.has_unsaved_changes() { state.is_confirming_quit = true } else { ui.quit() }
  }

  if state.is_confirming_quit { quit_dialog(edit state, folder) }
}

fn quit_dialog(edit state: App, folder: Path) {
  ui.dialog("quit", "Save your changes?", () => {
    if ui.is_pressed(:char('y'), help: "save and quit") {
      state.is_confirming_quit = false
      if save(edit state, folder) { ui.quit() }
    }

    if ui.is_pressed(:char('n'), help: "just quit") { ui.quit() }
    if ui.is_pressed(:escape, help: "go back") { state.is_confirming_quit = false }
    ui.key_help()
  })
}

// Returns whether it worked, and tells the user too.
fn save(edit state: App, folder: Path) -> Bool {
  claim if result {
    any storage.save(into, saved, symmetry, _) returned _ {
      into == folder and identical(saved, state.design.woven) and symmetry == state.symmetry()
    }
  }

  // Changes never count as saved after a save that failed.
  claim if not result and (old state).has_unsaved_changes() { state.has_unsaved_changes() }

  kept = storage.save(folder, state.design.woven, state.symmetry(), state.saved?.value) catch e {
    state.mark_save_failed()
    state.notice = "Couldn't save: {e}"
    return false
  }

  state.mark_saved()
  state.notice = "Saved the drawing, the inking guide and the plan in {folder.display()}"
  if kept is some(name) {
    state.notice.add("\nThe plan that was there is now in {name}.")
  }

  true
}
