// What the screen shows, and what each key does.
import colors { ColorSupport }
import extra/term_ui as ui
import extra/tui { Key, Run, Style }
import ./app { App }
import ./board { Board }
import ./inks

const max_swatches = 6

table Direction | arrow: Key | letter: Char | across: Int | downward: Int {
  left          | :left      | 'h'          | -1          | 0
  down          | :down      | 'j'          | 0           | 1
  up            | :up        | 'k'          | 0           | -1
  right         | :right     | 'l'          | 1           | 0
}

pub fn show(edit state: App, palette: ColorSupport) {
  ui.styled_text(title(state, palette), wraps: false)
  knot(edit state, palette)
  ui.label(" {status(state)}")
  ui.label(
    " Arrows move  Tab hint  Enter join  p paint  x cut  u undo  s save  q quit",
    style: Style { dim: true },
  )

  handle_keys(edit state)
}

fn handle_keys(edit state: App) {
  ui.intercept_keys(_ => {
    state.notice.clear()
    false
  })

  for direction in Direction.all {
    for key in [direction.arrow, :char(direction.letter)] {
      if ui.is_pressed(key) { state.move(direction.across, direction.downward) }
    }
  }

  if ui.is_pressed(:char(' ')) { state.act() }
  if ui.is_pressed(:enter) { state.join() }
  if ui.is_pressed(:tab) { state.visit_hint(1) }
  if ui.is_pressed(:tab, mods: :shift) { state.visit_hint(-1) }
  if ui.is_pressed(:char('p')) { state.toggle_brush(:painting) }
  if ui.is_pressed(:char('x')) { state.toggle_brush(:cutting) }
  if ui.is_pressed(:escape) { state.lift_brush() }
  if ui.is_pressed(:char('u')) { state.undo() }
  if ui.is_pressed(:char('r')) { state.redo() }
}

fn title(state: App, palette: ColorSupport) -> List<Run> {
  count = state.design.loop_count()
  summary = match count {
    0 => "Nothing is painted"
    1 => "One endless strand!"
    else => "{count} loops"
  }

  var runs: List<Run> = [
    Run { text: " Knotwork   ", style: Style { dim: true } },
    Run { text: summary, style: Style { bold: true } },
  ]

  for ink in state.design.inks.sorted().first_items(max_swatches) {
    runs.push(Run { text: " ██", style: Style { color: inks.color(ink, palette) } })
  }

  if count > max_swatches { runs.push(Run { text: " …" }) }
  if count > 1 {
    advice = if state.design.hints.is_empty() {
      "Paint a bridge between the patches."
    } else {
      "Each <> would join two."
    }

    runs.push(Run { text: "   {advice}", style: Style { dim: true } })
  }

  runs
}

fn knot(edit state: App, palette: ColorSupport) {
  ui.with_size((columns, rows) => {
    // The size is zero until the screen has been laid out.
    if columns > 0 and rows > 0 {
      (across, down) = board.reach(columns, rows)
      state.keep_cursor_in_view(across, down)
    }

    ui.canvas((edit frame) => {
      shown = Board { design: state.design.value, middle: state.middle, palette }
      shown.draw_ribbon(edit frame)
      shown.draw_marks(edit frame)
      shown.draw_cursor(edit frame, state.cursor)
    })
  })
}

fn status(state: App) -> Text {
  if not state.notice.is_empty() { return state.notice }
  if state.brush is some(brush) {
    return "You're {brush.name} each square that you move to. Esc stops."
  }

  if state.design.hint_at(state.cursor) is some(hint) {
    means = if hint.wall is none { "by taking this wall away" } else { "with a wall here" }
    return "Enter joins two loops {means}."
  }

  action =
    state.action() else return "Walls go where ribbons cross, and paint in a square's middle."
  "Space {action.description}."
}
