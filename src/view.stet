// What the screen shows, and what each key does.
import extra/term_ui as ui
import extra/tui { Key, Run, Style }
import ./app { App }
import ./board { Board, Zoom }
import ./inks

const frame_time = 40ms
const max_swatches = 6

const help = """
  Walls turn the ribbon back. Each loop has its own color, and
  the aim is a design made of one endless strand.

  Arrows, hjkl  move by half a square
  Space         on a crossing: place, turn or remove a wall
                in a square's middle: paint it or cut it out
  p, x          start or stop painting, or cutting, as you move
  w, d          wider or deeper: repeat this column or row
  Tab           go to the next <>, where two loops can be joined
  Enter         join them
  t             symmetry: off, mirror, four-way or half turn
                (  ) marks the cursor's twins
                ┏  ┛ marks twins that differ, which are odd sets
  c             make it symmetric, from the top and the left
  u, r          undo, redo
  z             zoom out or in
  m             hide or show the walls, hints and marks
  s             save the drawing and the guide for inking
  q             quit

  Esc closes this.
  """

table Direction | arrow: Key | letter: Char | across: Int | downward: Int {
  left          | :left      | 'h'          | -1          | 0
  down          | :down      | 'j'          | 0           | 1
  up            | :up        | 'k'          | 0           | -1
  right         | :right     | 'l'          | 1           | 0
}

pub fn show(edit state: App) {
  ui.styled_text(title(state), wraps: false)
  knot(edit state)
  if state.notice.is_empty() { ui.label(" {status(state)}") } else { notice(state) }
  ui.label(
    " Arrows move  Tab hint  Enter join  p paint  x cut  s save  q quit  ? more",
    style: Style { dim: true },
  )

  handle_keys(edit state)
  if state.flow.is_running() and ui.every("flow", frame_time) { state.flow.advance() }
  if state.shows_help { help_dialog(edit state) }
}

fn handle_keys(edit state: App) {
  ui.intercept_keys(_ => {
    state.begin_key()
    false
  })

  for direction in Direction.all {
    for key in [direction.arrow, :char(direction.letter)] {
      if ui.is_pressed(key) { state.move(direction.across, direction.downward) }
    }
  }

  if ui.is_pressed(:char(' ')) { state.act() }
  if ui.is_pressed(:enter) { state.join() }
  if ui.is_pressed(:tab) { state.visit_hint(1) }
  if ui.is_pressed(:tab, mods: :shift) { state.visit_hint(-1) }
  if ui.is_pressed(:char('p')) { state.toggle_brush(:painting) }
  if ui.is_pressed(:char('x')) { state.toggle_brush(:cutting) }
  if ui.is_pressed(:escape) { state.lift_brush() }
  if ui.is_pressed(:char('w')) { state.repeat_line(:wider) }
  if ui.is_pressed(:char('d')) { state.repeat_line(:deeper) }
  if ui.is_pressed(:char('t')) { state.step_symmetry() }
  if ui.is_pressed(:char('c')) { state.make_symmetric() }
  if ui.is_pressed(:char('u')) { state.undo() }
  if ui.is_pressed(:char('r')) { state.redo() }
  if ui.is_pressed(:char('z')) { state.is_zoomed_out = not state.is_zoomed_out }
  if ui.is_pressed(:char('m')) { state.shows_marks = not state.shows_marks }
  if ui.is_pressed(:char('?')) { state.shows_help = true }
}

fn help_dialog(edit state: App) {
  ui.dialog("help", "Knotwork", width: :fixed(66), () => {
    ui.text(help)
    if ui.is_pressed(:escape) or ui.is_pressed(:char('?')) or ui.is_pressed(:char('q')) {
      state.shows_help = false
    }
  })
}

fn title(state: App) -> List<Run> {
  count = state.design.loop_count()
  summary = match count {
    0 => "Nothing is painted"
    1 => "One endless strand!"
    else => "{count} loops"
  }

  var runs: List<Run> = [symmetry_label(state), Run { text: summary, style: Style { bold: true } }]

  for ink in state.design.inks.sorted().first_items(max_swatches) {
    runs.push(Run { text: " ██", style: Style { color: inks.color(ink, state.design.palette) } })
  }

  if count > max_swatches { runs.push(Run { text: " …" }) }
  if count > 1 {
    advice = if state.design.hints.is_empty() {
      "Paint a bridge between the patches."
    } else if are_marks_visible(state) {
      "Each <> would join two."
    } else {
      "Tab finds a place to join two."
    }

    runs.push(Run { text: "   {advice}", style: Style { dim: true } })
  }

  runs
}

fn symmetry_label(state: App) -> Run {
  title = state.symmetry().title()
  if state.symmetry() is :off {
    return Run { text: " symmetry {title}  ", style: Style { dim: true } }
  }

  Run { text: " {title}, {state.design.odd_sets.size.with_noun("odd set")}  " }
}

// From afar there's no room for marks between the ribbons.
fn are_marks_visible(state: App) -> Bool { state.shows_marks and not state.is_zoomed_out }

fn knot(edit state: App) {
  zoom: Zoom = if state.is_zoomed_out { :far } else { :close }
  ui.with_size((columns, rows) => {
    // The size is zero until the screen has been laid out.
    if columns > 0 and rows > 0 { state.viewport.follow(state.cursor, zoom, columns, rows) }

    ui.canvas((edit frame) => {
      shown = Board {
        design: state.design.value,
        scroll: state.viewport.scroll,
        zoom,
        flow: state.flow,
      }

      shown.draw_ribbon(edit frame)
      if are_marks_visible(state) {
        shown.draw_marks(edit frame)
        shown.draw_symmetry(edit frame, state.cursor)
      }

      shown.draw_cursor(edit frame, state.cursor)
    })
  })
}

// It takes as many rows as it needs.
fn notice(state: App) {
  ui.row(() => {
    ui.label(" ")
    ui.text(state.notice, width: :fill)
  })
}

fn status(state: App) -> Text {
  if state.brush is some(brush) {
    return "You're {brush.name} each square that you move to. Esc stops."
  }

  action =
    state.action() else return "Walls go where ribbons cross, and paint in a square's middle."
  if state.design.hint_at(state.cursor) is some(hint) {
    means = if hint.wall is none { "by taking this wall away" } else { "with a wall here" }
    return "Enter joins two loops {means}. Space {action.description}."
  }

  "Space {action.description}."
}
