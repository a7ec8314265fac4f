// What the screen shows, and what each key does.
import colors { ColorSupport }
import extra/term_ui as ui
import extra/tui { Key, Run, Style }
import ./app { App }
import ./board { Board }
import ./inks

const max_swatches = 12

table Direction | arrow: Key | letter: Char | across: Int | downward: Int {
  left          | :left      | 'h'          | -1          | 0
  down          | :down      | 'j'          | 0           | 1
  up            | :up        | 'k'          | 0           | -1
  right         | :right     | 'l'          | 1           | 0
}

pub fn show(edit state: App, palette: ColorSupport) {
  ui.styled_text(title(state, palette), wraps: false)
  knot(edit state, palette)
  ui.label(" {status(state)}")
  ui.label(" Arrows move  q quit", style: Style { dim: true })
  handle_keys(edit state)
}

fn handle_keys(edit state: App) {
  for direction in Direction.all {
    for key in [direction.arrow, :char(direction.letter)] {
      if ui.is_pressed(key) { state.move(direction.across, direction.downward) }
    }
  }

  if ui.is_pressed(:char(' ')) { state.act() }
  if ui.is_pressed(:char('q')) { ui.quit() }
}

fn title(state: App, palette: ColorSupport) -> List<Run> {
  count = state.design.loop_count()
  summary = match count {
    0 => "Nothing is painted"
    1 => "One endless strand!"
    else => "{count} loops"
  }

  var runs: List<Run> = [
    Run { text: " Knotwork   ", style: Style { dim: true } },
    Run { text: summary, style: Style { bold: true } },
  ]

  for ink in state.design.inks.sorted().first_items(max_swatches) {
    runs.push(Run { text: " ██", style: Style { color: inks.color(ink, palette) } })
  }

  if count > max_swatches { runs.push(Run { text: " …" }) }
  runs
}

fn knot(edit state: App, palette: ColorSupport) {
  ui.with_size((columns, rows) => {
    // The size is zero until the screen has been laid out.
    if columns > 0 and rows > 0 {
      (across, down) = board.reach(columns, rows)
      state.keep_cursor_in_view(across, down)
    }

    ui.canvas((edit frame) => {
      shown = Board { design: state.design.value, middle: state.middle, palette }
      shown.draw_ribbon(edit frame)
      shown.draw_marks(edit frame)
      shown.draw_cursor(edit frame, state.cursor)
    })
  })
}

fn status(state: App) -> Text {
  action =
    state.action() else return "Walls go where ribbons cross, and paint in a square's middle."
  "Space {action.description}."
}
