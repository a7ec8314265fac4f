import tasks
import ./joins { suggestions }
import ./repeats { Repeat }
import ./samples { Change, card, field_after }
import ./twins { SampleSymmetry, Sheet, marked_sets, plain_odd_sets, plain_set, sheet_of }

// The editor as README.md describes it. `sheets` is the whole history, in which undo and redo move
// `current`. `repeats` has the sheets that w or d made, by their positions.
type Model {
  sheets: List<Sheet>,
  repeats: Map<Int, Repeat> = Map(),
  current: Int = 0,
  saved: (Sheet, Symmetry)?,
  cursor: Point,
  brush: Brush? = none,
  symmetry: Symmetry = :off,
}

table Side | across: Int | downward: Int {
  left     | -1          | 0
  right    | 1           | 0
  above    | 0           | -1
  below    | 0           | 1
}

type Command =
  | move(Side)
  | act
  | move_and_act(Side)
  | brush(Brush)
  | step_symmetry
  | make_symmetric
  | repeat(Axis)
  | undo
  | redo
  | save
  | fail_to_save

fn Model.sheet(self) -> Sheet { @sheets[@current] }

fn neighbors(at: Point) -> List<Point> {
  Side.all.map(side => at.moved(side.across, side.downward))
}

fn is_center(at: Point) -> Bool { at.x % 2 != 0 and at.y % 2 != 0 }

fn can_hold(sheet: Sheet, at: Point) -> Bool {
  is_center(at) or neighbors(at).count(other => sheet.get(other) == '#') == 2
}

// A space takes away what's there, with any walls that stood on it.
fn put(edit sheet: Sheet, at: Point, mark: Char) {
  if mark == ' ' {
    sheet.retain((other, _) => other != at and not (is_center(at) and neighbors(at).has(other)))
  } else if can_hold(sheet, at) {
    sheet[at] = mark
  }
}

fn Model.add_step(edit self, sheet: Sheet) {
  if sheet == @sheet() { return }
  @current += 1
  @sheets.truncate(@current)
  @sheets.push(sheet)
  @repeats.retain((position, _) => position < @current)
}

fn Model.put_with_twins(edit self, mark: Char) {
  var sheet = @sheet()
  for at in plain_set(@symmetry, @cursor) { put(edit sheet, at, mark) }
  @add_step(sheet)
}

fn Model.act(edit self) {
  if not can_hold(@sheet(), @cursor) { return }
  @put_with_twins(match @sheet().get(@cursor) else ' ' {
    '#' | '-' => ' '
    '|' => '-'
    else => if is_center(@cursor) { '#' } else { '|' }
  })
}

fn Model.apply_brush(edit self) {
  if @brush is some(brush) {
    @put_with_twins(if brush is :painting { '#' } else { ' ' })
  }
}

fn Model.step_symmetry(edit self) {
  centers = @sheet().keys().filter(at => is_center(at))
  (xs, ys) = (centers.map(at => at.x).sorted(), centers.map(at => at.y).sorted())
  @symmetry = match @symmetry {
    :off if centers.is_empty() => :off
    :off => :mirror(Point { x: (xs[0] + xs[xs.size - 1]) / 2, y: (ys[0] + ys[ys.size - 1]) / 2 })
    :mirror(middle) => :four_way(middle)
    :four_way(middle) => :half_turn(middle)
    :half_turn(_) => :off
  }
}

fn Model.make_symmetric(edit self) {
  var sheet = @sheet()
  for is_for_squares in [true, false] {
    for set in marked_sets(@symmetry, sheet).filter(set => is_center(set[0]) == is_for_squares) {
      mark = sheet.get(set[0]) else ' '
      for at in set { put(edit sheet, at, mark) }
    }
  }

  @add_step(sheet)
}

fn Model.repeat_line(edit self, axis: Axis) {
  center = Point { x: @cursor.x | 1, y: @cursor.y | 1 }
  repeat = Repeat(axis is :wider, center, @symmetry)
  if not @sheet().any((at, mark) => mark == '#' and repeat.line_of(at) == repeat.line_of(center)) {
    return
  }

  @add_step(repeat.sheet_after(@sheet()))
  @repeats[@current] = repeat
  @follow_repeat(1)
}

// Moves the cursor and the middle forward or back, if w or d made the current sheet.
fn Model.follow_repeat(edit self, sign: Int) {
  repeat = @repeats.get(@current) else return
  @cursor = repeat.cursor_after(@cursor, sign)
  @symmetry = repeat.symmetry_after(@symmetry, sign)
}

fn Model.perform(edit self, command: Command) {
  match command {
    :move(side) => {
      @cursor = @cursor.moved(side.across, side.downward)
      if @brush is not none { @cursor = @cursor.moved(side.across, side.downward) }
      @apply_brush()
    }
    :act => @act()
    :move_and_act(side) => for part in [Command.move(side), :act] { @perform(part) }
    :brush(brush) if @brush == brush => @brush = none
    :brush(brush) => {
      (@brush, @cursor) = (brush, Point { x: @cursor.x | 1, y: @cursor.y | 1 })
      @apply_brush()
    }
    :step_symmetry => @step_symmetry()
    :make_symmetric => @make_symmetric()
    :repeat(axis) => @repeat_line(axis)
    :undo => if @current > 0 {
      @follow_repeat(-1)
      @current -= 1
    }
    :redo => if @current < @sheets.size - 1 {
      @current += 1
      @follow_repeat(1)
    }
    :save => @saved = (@sheet(), @symmetry)
    :fail_to_save => if @saved != (@sheet(), @symmetry) { @saved = none }
  }
}

fn App.perform(edit self, command: Command) {
  match command {
    :move(side) => @move(side.across, side.downward)
    :act => @act()
    :move_and_act(side) => for part in [Command.move(side), :act] { @perform(part) }
    :brush(brush) => @toggle_brush(brush)
    :step_symmetry => @step_symmetry()
    :make_symmetric => @make_symmetric()
    :repeat(axis) => @repeat_line(axis)
    :undo => @undo()
    :redo => @redo()
    :save => @mark_saved()
    :fail_to_save => @mark_save_failed()
  }
}

test "the editor agrees with a plain model" (changes: List<Change>, commands: List<Command>) {
  var state = App.new(field_after(changes), :no_color)
  start = sheet_of(field_after(changes))
  var model = Model { sheets: [start], saved: (start, :off), cursor: state.cursor }
  for command in commands {
    state.perform(command)
    model.perform(command)
    expect sheet_of(state.field()) == model.sheet()
    expect state.cursor == model.cursor and state.brush == model.brush
    expect state.symmetry() == model.symmetry and state.past.size == model.current
    expect state.design.odd_sets == plain_odd_sets(model.symmetry, model.sheet())
    expect state.has_unsaved_changes() == (model.saved != (model.sheet(), model.symmetry))
  }
}

// Whether the middle is as far from each side of the paint as from the opposite one.
fn App.is_centered(self) -> Bool {
  middle = @symmetry().middle() else return false
  offsets = @field().squares.map(square => square.center().moved(-middle.x, -middle.y))
  [offsets.map(at => at.x).sorted(), offsets.map(at => at.y).sorted()].all(
    line => line[0] == -line[line.size - 1]
  )
}

type PressCount = Int where 1 <= it <= 3
type Repeats = List<(Side, Axis)> where it.size <= 5

test "undoing or redoing a w or d from before t leaves a centered middle centered" (
  changes: List<Change>,
  repeats: Repeats,
  undo_count: u8,
  t_count: PressCount,
) {
  set_time_limit(120s)
  var state = App.new(field_after(changes), :no_color)
  if state.field().squares.is_empty() { return }
  for (side, axis) in repeats {
    for command in [Command.move(side), :repeat(axis)] { state.perform(command) }
  }

  step_count = state.past.size
  for _ in 0..undo_count % (step_count + 1) { state.undo() }
  for _ in 0..t_count { state.step_symmetry() }
  for command in [Command.undo, :redo] {
    for _ in 0..step_count {
      state.perform(command)
      expect state.is_centered()
    }
  }
}

test "a square that's moved is an unsaved change, though the counts are the same" {
  var state = App.new(Field.border(1, 1, 1), :no_color)
  for command in [Command.act, :move(:right), :move_and_act(:right)] { state.perform(command) }
  expect state.field().squares.size == 1 and state.has_unsaved_changes()
}

test "away from a hint, a join only goes to the nearest one" {
  var state = App.new(first_field(), :no_color)
  state.move(each(-3, 4, 9, 20), each(-2, 5, 12))
  from = state.cursor
  spots = suggestions(Weave.of(first_field())).map(hint => hint.at())
  if spots.has(from) { return }
  state.join()
  expect spots.has(state.cursor) and not state.has_unsaved_changes()
  expect spots.all(spot => spot.distance_to(from) >= state.cursor.distance_to(from))
}

test "an empty plan opens with the cursor on a square to paint" {
  expect App.new(Field.new(), :no_color).action() == :paint
}

test "the history of a large panel doesn't hold the whole panel for every step" {
  set_time_limit(120s)
  is_restored = tasks.isolated(limits: tasks.Limits { memory: 4 << 20 }, () => {
    var state = App.new(Field.border(30, 30, 15), :no_color)
    for _ in 0..400 { state.act() }
    for _ in 0..400 { state.undo() }
    not state.has_unsaved_changes()
  })

  expect is_restored
}

test "the history doesn't hold all the walls that w or d moves" {
  set_time_limit(120s)
  axis = each(Axis.all)
  is_restored = tasks.isolated(limits: tasks.Limits { memory: 4 << 20 }, () => {
    // Every square of this card is painted, and about a quarter of its junctions have walls.
    start = if axis is :wider { card(200, 4) } else { card(4, 200) }
    var state = App.new(start, :no_color)
    state.cursor = Point { x: -13, y: 7 }
    for _ in 0..100 { state.repeat_line(axis) }
    step_count = state.past.size
    for _ in 0..100 { state.undo() }
    step_count == 100 and not state.has_unsaved_changes()
  })

  expect is_restored
}

type StepKind = square | brush | join

fn App.take_step(edit self, kind: StepKind) {
  match kind {
    :square => {
      @cursor = Point { x: 1, y: 1 }
      @act()
    }
    :brush => {
      @brush = :painting
      @cursor = Point { x: @cursor.x | 1, y: -1 }
      @move(1, 0)
    }
    :join => {
      @visit_hint(0)
      @join()
      @act()
      @act()
    }
  }
}

test "whatever the steps, their history stays small, whether they're done or undone" {
  set_time_limit(120s)
  kind = each(StepKind.all)
  step_count = tasks.isolated(limits: tasks.Limits { memory: 4 << 20 }, () => {
    var state = App.new(Field.border(30, 30, 15), :no_color)
    while state.past.size < 300 { state.take_step(kind) }
    while not state.past.is_empty() { state.undo() }
    state.undone.size
  })

  expect step_count >= 300
}

test "every join is undone and redone exactly" (changes: List<Change>) {
  var state = App.new(field_after(changes), :no_color)
  var fields: List<Field> = [state.field()]
  while not state.design.hints.is_empty() {
    state.visit_hint(-1)
    state.join()
    fields.push(state.field())
  }

  for field in reverse fields {
    expect state.field() == field
    state.undo()
  }

  for field in fields {
    expect state.field() == field
    state.redo()
  }
}

test "a join changes one place, and the cursor goes to the first twin that differs and has a hint" (
  changes: List<Change>,
  sample: SampleSymmetry,
) {
  symmetry = sample.symmetry()
  opened = App.new(field_after(changes), :no_color, symmetry)
  for hint in opened.design.hints {
    var state = copy opened
    state.cursor = hint.at()
    state.join()
    expect state.design.loop_count() == opened.design.loop_count() - 1
    expect is_same_elsewhere(sheet_of(opened.field()), sheet_of(state.field()), hint.at())

    sheet = sheet_of(state.field())
    spots = state.design.hints.map(other => other.at())
    differing = plain_set(symmetry, hint.at()).filter(at => sheet.get(at) != sheet.get(hint.at()))
    expect state.cursor == (differing.first_where(at => spots.has(at)) else hint.at())
  }
}

fn is_same_elsewhere(a: Sheet, b: Sheet, changed: Point) -> Bool {
  a.filter((at, _) => at != changed) == b.filter((at, _) => at != changed)
}
