// The state of the editor, and what the user can do to it. It knows nothing of keys or files.
import colors { ColorSupport }
import ./design { Design }
import ./field { Field, Wall, is_rewalled }
import ./flow { Flow }
import ./grid { Point, Square }
import ./patch { Patch }
import ./plan { Plan }
import ./revision { Revision, recenters, revises }
import ./stretch {
  Axis, Stretch, field_grows, is_carried, is_recentered, is_stretched, loses_nothing,
  no_set_turns_odd, reverse_leads_back,
}
import ./symmetry { Symmetry, is_symmetric }
import ./viewport { Margin, Viewport }
import ./weave { Weave }

pub type App {
  pub readonly design: Frozen<Design>,
  pub readonly cursor: Point,
  pub viewport: Viewport,
  // A brush that's down acts on each square that the cursor comes to, and on its twins.
  pub readonly brush: Brush? = none,
  pub flow: Flow = Flow.still(),
  pub is_zoomed_out: Bool = false,
  pub shows_marks: Bool = true,
  pub shows_help: Bool = false,
  // A message that stays until the next key.
  pub notice: Text = "",
  pub is_confirming_quit: Bool = false,
  // What was last opened or saved, or none if a failed save has left the plan in doubt.
  pub readonly saved: Frozen<Plan>?,
  // The last of these undoes the latest step, and the last of `undone` redoes the latest undo.
  past: List<Revision> = [],
  undone: List<Revision> = [],
}

pub type Brush = painting | cutting

// What Space does, which depends on what's under the cursor.
pub table Action | description: Str {
  paint          | "paints this square"
  cut            | "cuts this square out"
  place_wall     | "places a wall"
  turn_wall      | "turns this wall"
  remove_wall    | "takes this wall away"
}

// A border that just fits a terminal of 80 by 24.
pub fn first_field() -> Field { Field.border(9, 5, 2) }

pub fn App.new(take start: Field, palette: ColorSupport, symmetry: Symmetry = :off) -> App {
  // With paint but no hint, the cursor is on the first square in reading order.
  claim if result.design.hints.is_empty() and not result.field().squares.is_empty() {
    (any square in result.field().squares { square.center() == result.cursor })
      and every square in result.field().squares {
        square.center().y > result.cursor.y
          or (square.center().y == result.cursor.y and square.center().x >= result.cursor.x)
      }
  }

  opened = Design.new(start, palette, symmetry)
  (cursor, margin) = opening_place(opened)
  App {
    cursor,
    viewport: Viewport { scroll: start.center_of_paint() else cursor, margin },
    design: Frozen.of(opened),
    saved: Frozen.of(Plan { field: start, symmetry }),
  }
}

// Where the cursor starts, and the room that's kept around it until the first key.
fn opening_place(design: Design) -> (Point, Margin) {
  if design.hints.first() is some(hint) { return (hint.at(), :cursor_only) }

  // An empty sheet is the same everywhere, so any square will do, for Space to paint.
  square = design.woven.field.first_square() else Square { column: 0, row: 0 }

  // All of the square is shown, so that a large finished frame opens with some ribbon in view.
  (square.center(), :whole_square)
}

// A notice, and the margin that a design opens with, last only until a key is pressed.
pub fn App.begin_key(edit self) {
  @notice.clear()
  @viewport.margin = :cursor_only
}

pub fn App.field(self) -> read Field { @design.woven.field }

pub fn App.symmetry(self) -> Symmetry { @design.symmetry }

pub fn App.plan(self) -> Plan { Plan { field: @field(), symmetry: @symmetry() } }

// This is quick to make, however large the design or long its history.
pub fn App.without_history(self) -> App { App { ..self, past: [], undone: [] } }

pub fn App.has_unsaved_changes(self) -> Bool {
  not (@saved is some(saved) and saved.field == @field() and saved.symmetry == @symmetry())
}

pub fn App.mark_saved(edit self) { @saved = Frozen.of(@plan()) }

// A save that fails may have replaced the plan, so an undo no longer leads back to what's saved.
pub fn App.mark_save_failed(edit self) {
  if @has_unsaved_changes() { @saved = none }
}

// The symmetry is the same, and if no set was odd, none is now.
spec fn keeps_symmetry(before: App, after: App) -> Bool {
  after.symmetry() == before.symmetry()
    and (is_symmetric(after.symmetry(), after.field())
      or not is_symmetric(before.symmetry(), before.field()))
}

// A change adds one step to the history, which leads back to just what was there. If nothing has
// changed, neither has the history.
spec fn is_one_step(before: App, after: App) -> Bool {
  if after.field() == before.field() {
    identical(after.past, before.past) and identical(after.undone, before.undone)
  } else {
    after.past.last() is some(step)
      and identical(after.past, before.past + [step])
      and revises(step, after.field(), before.field())
      and recenters(step, after.symmetry(), before.symmetry())
  }
}

// The cursor goes half a square at a time, or a whole one while a brush is down.
pub fn App.move(edit self, right: Int, down: Int) {
  claim keeps_symmetry(old self, self) and is_one_step(old self, self)

  stride = if @brush is none { 1 } else { 2 }
  @cursor = @cursor.moved(right * stride, down * stride)
  @apply_brush()
}

// Puts this brush down on the cursor's square, or lifts it if it's down already.
pub fn App.toggle_brush(edit self, brush: Brush) {
  claim keeps_symmetry(old self, self) and is_one_step(old self, self)

  if @brush == brush { return @lift_brush() }
  square = @cursor.square() else return
  @cursor = square.center()
  @brush = brush
  @apply_brush()
}

pub fn App.lift_brush(edit self) { @brush = none }

fn App.apply_brush(edit self) {
  claim keeps_symmetry(old self, self) and is_one_step(old self, self)

  brush = @brush else return
  square = @cursor.square() else return
  is_painting = brush is :painting
  set = @symmetry().set_of(square.center())
  wrong = set.first_where(at => @field().is_painted(at) != is_painting) else return

  var changed = copy @field()
  @symmetry().set_paint(edit changed, square, is_painting)
  prove wrong.square() is some(twin) and changed.squares.has(twin) != @field().squares.has(twin)
  @commit_patch(Weave.of(changed))
}

pub fn App.action(self) -> Action? {
  if @cursor.is_center() {
    return if @field().is_painted(@cursor) { :cut } else { :paint }
  }

  if not @field().can_hold_wall(@cursor) { return none }
  match @field().walls.get(@cursor) {
    none => :place_wall
    some(:upright) => :turn_wall
    some(:level) => :remove_wall
  }
}

pub fn App.act(edit self) {
  claim keeps_symmetry(old self, self) and is_one_step(old self, self)

  action = @action() else return
  square = @cursor.square() else return
  symmetry = @symmetry()
  var changed = copy @field()
  match action {
    :paint => symmetry.set_paint(edit changed, square, true)
    :cut => symmetry.set_paint(edit changed, square, false)
    :place_wall => symmetry.set_wall(edit changed, @cursor, :upright)
    :turn_wall => symmetry.set_wall(edit changed, @cursor, :level)
    :remove_wall => symmetry.set_wall(edit changed, @cursor, none)
  }

  @commit_patch(Weave.of(changed))
}

pub fn App.step_symmetry(edit self) {
  claim identical(@field(), (old self).field()) and is_one_step(old self, self)

  next = @symmetry().next(@field()) else {
    @notice = "Symmetry stays off, since nothing is painted to give it a middle."
    return
  }

  @design.edit_value(design => design.set_symmetry(next))
}

pub fn App.make_symmetric(edit self) {
  claim is_symmetric(@symmetry(), @field())
  claim keeps_symmetry(old self, self) and is_one_step(old self, self)

  if @symmetry() is :off {
    @notice = "There's nothing to copy while symmetry is off. t chooses one."
    return
  }

  if @design.odd_sets.is_empty() { return }
  @commit_patch(Weave.of(@symmetry().copied(@field())))
}

// Repeats the column or row of the cursor's square, and those of its twins.
pub fn App.repeat_line(edit self, axis: Axis) {
  claim if (old @cursor).square() is some(square)
      and axis.has_paint_in_line((old self).field(), square) {
    stretch = Stretch(axis, square, (old self).symmetry())
    is_stretched(stretch, (old self).field(), @field())
      and loses_nothing(stretch, (old self).field(), @field())
      and is_recentered(stretch, (old self).symmetry(), @symmetry())
      and is_carried(stretch, old @cursor, @cursor)
  } else {
    identical(@design, old @design) and @cursor == old @cursor
  }

  claim if is_symmetric((old self).symmetry(), (old self).field()) {
    is_symmetric(@symmetry(), @field())
  }

  claim is_one_step(old self, self) and @brush == old @brush

  square = @cursor.square() else return
  if not axis.has_paint_in_line(@field(), square) {
    @notice = "There's nothing to repeat, since this {axis.line_name} has no paint."
    return
  }

  symmetry = @symmetry()
  stretch = Stretch(axis, square, symmetry)
  changed = stretch.applied_to(@field())
  proof reverse_leads_back(stretch, @field(), changed)
  proof field_grows(stretch, square, symmetry, @field(), changed)
  proof no_set_turns_odd(
    stretch,
    square,
    symmetry,
    stretch.symmetry_after(symmetry),
    @field(),
    changed,
  )
  @commit(:stretch(stretch), Weave.of(changed))
}

// Takes the joining move under the cursor, and leaves its twins as they are. If there's none, it
// only moves to the nearest, so that the user sees a move before it's made.
pub fn App.join(edit self) {
  claim if (old self).design.hints.any(hint => hint.at() == old @cursor) {
    @design.loop_count() == (old self).design.loop_count() - 1
      and is_rewalled((old self).field(), @field(), old @cursor)
  } else {
    identical(@design, old @design)
  }

  claim is_one_step(old self, self)

  joined = @design.joined_at(@cursor) else return @visit_hint(0)
  @commit_patch(joined)
  if @design.twin_to_join(@cursor) is some(twin) { @cursor = twin }
}

// Moves this many hints on from the one under the cursor, or else to the nearest.
pub fn App.visit_hint(edit self, offset: Int) {
  @lift_brush()
  spots = @design.hints.map(hint => hint.at())
  if spots.find(@cursor) is some(index) {
    @cursor = spots[(index + offset).floor_mod(spots.size)]
  } else if spots.min_by(spot => spot.distance_to(@cursor)) is some(nearest) {
    @cursor = nearest
  }
}

pub fn App.undo(edit self) {
  claim if (old @past).last() is some(step) {
    identical(old @past, @past + [step]) and every before: Field {
      if revises(step, (old self).field(), before) { @field() == before }
    }
  }

  claim if (old @past).last() is some(step) { recenters(step, (old self).symmetry(), @symmetry()) }

  back = @past.pop() else return
  @revise(back, Weave.of(back.applied_to(@field())))
  @undone.push(back.reversed())
}

pub fn App.redo(edit self) {
  claim if (old @undone).last() is some(step) {
    recenters(step, (old self).symmetry(), @symmetry())
  }

  forward = @undone.pop() else return
  @revise(forward, Weave.of(forward.applied_to(@field())))
  @past.push(forward.reversed())
}

// Makes a change that moves nothing, as one step.
fn App.commit_patch(edit self, take woven: Weave) {
  proved require woven.field != @field()
  claim identical(@design.woven, old woven) and @symmetry() == (old self).symmetry()
  claim is_one_step(old self, self)

  @commit(:patch(Patch.between(@field(), woven.field)), woven)
}

// Makes a change that can be undone as one step.
fn App.commit(edit self, revision: Revision, take woven: Weave) {
  proved require woven.field != @field() and revises(revision.reversed(), woven.field, @field())
  claim identical(@design.woven, old woven) and is_one_step(old self, self)
  claim recenters(revision, (old self).symmetry(), @symmetry())
  claim @cursor == revision.carried(old @cursor)

  @revise(revision, woven)
  @past.push(revision.reversed())
  @undone.clear()
}

// Every change to the field comes through here. `woven` is the weave that the revision leads to.
fn App.revise(edit self, revision: Revision, take woven: Weave) {
  changed = @design.revised(revision, woven)
  @cursor = revision.carried(@cursor)
  @flow = Flow.toward(changed, @cursor, stitch => @design.ink_before(revision, stitch))
  @design = Frozen.of(changed)
}
