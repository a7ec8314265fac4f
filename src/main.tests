// These tests run the real main on a fake terminal. Time is simulated, so waiting takes no time.
import colors { ColorSupport }
import sim
import sockets { FakeSignals }
import system { FakeDisk, FakeEnv, FakeLog, FakeStdin, FakeStdout }
import unix { FakeTerminal }
import extra/tui
import ./folders { files_for, save_in }
import ./grid { Point }
import ./samples { first_plan_with_wall }

with Env = FakeEnv.new(),
  Fs, Disk, FileInfo, FileControl = FakeDisk.new(),
  Log = FakeLog.new(),
  Signals = FakeSignals.new(),
  Stdin = FakeStdin { input: [], stays_open: true },
  Stdout, Console = FakeStdout.new(),
  Terminal = FakeTerminal.new()

const figure_of_eight = "Knotwork plan\n# #\n"
const two_rings = "Knotwork plan\n#|#\n"

const drawing_file: Path = "knot/knot-drawing.txt"
const guide_file: Path = "knot/knot-guide.txt"

// Keys that change the figure of eight in each way from its crossing, and the plan that they leave.
const edits: List<(Text, Text)> = [
  (" ", "Knotwork plan\n#|#\n"),
  ("l ", "Knotwork plan\n#\n"),
  ("lll ", "Knotwork plan\n# # #\n"),
  ("pj", "Knotwork plan\n# #\n\n. #\n"),
  ("xh", "Knotwork plan\n"),
  ("w", "Knotwork plan\n# # #\n"),
  ("d", "Knotwork plan\n# #\n\n# #\n"),
  ("t", "Knotwork plan\nSymmetry: mirror about line 3, column 2\n# #\n"),
  ("ttx", "Knotwork plan\nSymmetry: four-way about line 3, column 2\n. .\n"),
]

fn write_plan(text: Str) {
  io.make_folders("knot")
  io.save("knot/knot-plan.txt", text)
}

fn run_with(keys: Str) -> u8 {
  Stdin.after(1s, keys)
  main()
}

// What's on the screen after these keys, in a sitting that then quits.
fn screen_after(keys: Str) -> Text {
  Stdout.out.clear()
  Stdin.after(1s, keys)
  Stdin.after(5s, "q")
  expect main() == 0
  last_screen()
}

// What's on the screen after these keys, which mustn't quit.
fn screen_at_ctrl_c(keys: Str) -> Text {
  Stdout.out.clear()
  Stdin.after(1s, keys)
  Stdin.after(5s, "\x03")
  expect main() == 130
  last_screen()
}

// The output is played only as far as the code that leaves the full screen.
fn last_screen() -> Text {
  var pane = tui.Pane.new(80, 24, 0)
  _ = pane.push(Stdout.out.cut_bytes("\x1b[?1049l").0)
  pane.frame(0).text()
}

// Saves a new design as one strand.
fn save_strand() { expect run_with("\r\r\r\r\rsq") == 0 }

// Types a name into the saved drawing, and returns what that holds now.
fn add_name(name: Str) -> Text {
  named = "{io.read_text(drawing_file)}{name}\n"
  io.save(drawing_file, named)
  named
}

fn copy_names() -> List<Text> { io.list_names("knot").filter(name => name.contains("-old")) }

fn expect_warning_unless_files_agree() {
  opened = open("knot")
  pages = files_for(opened.plan()).filter((name, _) => name != "knot-plan.txt")
  do_agree = pages.all((name, text) => Fs.files.get("knot/{name}")?.utf8() == text)
  expect opened.notice.contains("s saves") == not do_agree
}

// Once the terminal is put back, nothing keeps Ctrl-C or a signal from killing the program.
fn is_shielded_or_rescued() -> Bool {
  not Terminal.has_set_mode or Terminal.mode is not :normal or Fs.files.has("knot/knot-unsaved.txt")
}

// Starting, and opening a plan.

test "a start with no terminal is refused" {
  Terminal.attached = false
  expect main() == 1 and Log.lines.any(line => line.contains("can't use the terminal"))
}

test "the colors are chosen for the terminal" {
  (name, palette) = each(("xterm", ColorSupport.ansi16), ("xterm-256color", :ansi256))
  Env.vars["TERM"] = name
  expect open("knot").design.palette == palette
}

test "a damaged plan is refused" {
  run_as_written()
  write_plan("Knotwork plan\n#?#\n")
  expect run_with("sq") == 1 and Log.lines.any(line => line.contains("line 2, column 2"))
  expect io.read_text("knot/knot-plan.txt") == "Knotwork plan\n#?#\n"
}

test "a symmetry that can't be read is refused, and its plan is left as it is" {
  run_as_written()
  damaged = "Knotwork plan\nSymmetry: spiral about line 3, column 2\n# #\n"
  write_plan(damaged)
  expect run_with("sq") == 1 and Log.lines.any(line => line.contains("line 2 "))
  expect io.read_text("knot/knot-plan.txt") == damaged
}

test "a knot that was saved before there was symmetry opens with it off, and can be given one" {
  run_as_written()
  (full, sides) = ("# # # # # # # # # #", "# # . . . . . . # #")
  old_plan = "Knotwork plan\n{[full, full, sides, sides, full, full].join("\n\n")}\n"
  write_plan(old_plan)
  expect run_with("sq") == 0 and io.read_text("knot/knot-plan.txt") == old_plan
  opened = open("knot")
  expect opened.symmetry() is :off and opened.notice == ""

  // If q didn't ask, the keys after it would be lost.
  expect run_with("tq\x1bll llllll sq") == 0
  saved = open("knot")
  expect saved.field().walls.keys().map(at => (at.x, at.y)) == [(4, 1), (10, 1), (16, 1)]
  expect saved.field().walls.all((_, wall) => wall is :upright)
  expect saved.design.loop_count() == 1 and saved.design.odd_sets.is_empty()
  expect saved.symmetry() is :mirror(_) and saved.notice == ""
}

// What a start says about the files.

test "a new design starts with no warning" { expect open("knot").notice == "" }

test "a start that finds a drawing or a guide but no plan says so" {
  Fs.write_file("knot/knot-{each("drawing", "guide")}.txt", "")
  opened = open("knot")
  expect opened.notice.contains("missing") and opened.field() == app.first_field()
}

test "wherever a save is cut off, the next start warns unless the three files agree" {
  earlier = plan.parse(figure_of_eight)
  _ = save_in("knot", earlier, none)
  simulate(() => sim.with_crashes(() => {
    _ = save_in("knot", plan.parse(two_rings), earlier) catch _ { [] }
  }))

  Disk.restart(Sim.below(9))
  expect_warning_unless_files_agree()
}

test "a start warns if a file was changed or removed, and still mentions a rescue" {
  _ = save_in("knot", plan.parse(figure_of_eight), none)
  _ = storage.rescue("knot", plan.parse(two_rings))
  (name, contents) = each(
    ("plan", some(two_rings)),
    ("plan", some(figure_of_eight)),
    ("drawing", some("")),
    ("drawing", none),
    ("guide", some("")),
    ("guide", none),
  )

  file: Path = "knot/knot-{name}.txt"
  if contents is some(text) { io.save(file, text) } else { io.remove(file) }
  expect_warning_unless_files_agree()
  expect open("knot").notice.contains("knot-unsaved.txt")
}

test "once a rescue is renamed into place, a start says that the guide is for another knot" {
  run_as_written()
  write_plan(figure_of_eight)
  expect run_with("sl \x03") == 130
  io.rename("knot/knot-unsaved.txt", "knot/knot-plan.txt")
  expect io.read_text("knot/knot-guide.txt").contains("1 loop,")
  expect open("knot").notice.contains("s saves")
  expect run_with("sq") == 0 and open("knot").notice == ""
}

// Saving, and opening again.

test "a knot is saved, and opens again" {
  run_as_written()
  write_plan(figure_of_eight)
  expect run_with(each("l sq", "l qy")) == 0
  expect io.read_text("knot/knot-plan.txt") == two_rings
  expect io.read_text("knot/knot-drawing.txt") == "██████  ██████\n██  ██  ██  ██\n██████  ██████\n"
  expect io.read_text("knot/knot-guide.txt").contains("2 loops, 0 crossings")

  expect run_with("\rsq") == 0
  expect io.read_text("knot/knot-plan.txt") == figure_of_eight
}

test "README.md's first card is one strand, with room for a name" {
  run_as_written()
  Env.arguments = ["easter"]
  (down, right) = ("\x1b[B", "\x1b[C")
  expect run_with("{down.repeat(4)}{right.repeat(3)}wd{"\r".repeat(6)}sq") == 0
  expect io.read_text("easter/knot-plan.txt").count("# # . . . . . . # #") == 2
  text = io.read_text("easter/knot-guide.txt")
  expect text.contains("10 by 6 squares, 1 loop, 69 crossings.")
  expect text.contains("turn B1    turn C2    over B3")
}

test "a design in a named folder is opened and saved there" {
  run_as_written()
  Env.arguments = ["easter"]
  Fs.write_file("easter/knot-plan.txt", figure_of_eight)
  expect run_with("l sq") == 0 and not io.exists("knot")
  expect io.read_text("easter/knot-plan.txt") == two_rings
}

test "the symmetry comes back with its middle, though the paint has moved from it" {
  run_as_written()
  expect run_with("{"l".repeat(17)} tusq") == 0
  listed = "\n\n  B2\n  B4\n  B6\n  F6 P6\n  B8\n  B10\n\n"
  expect io.read_text("knot/knot-guide.txt").contains(listed)

  var opened = open("knot")
  expect opened.symmetry() is :mirror(_) and opened.design.odd_sets.size == 6
  expect opened.notice == "" and not opened.has_unsaved_changes()

  opened.move(4 - opened.cursor.x, 1 - opened.cursor.y)
  opened.act()
  expect opened.field().walls.map((at, _) => (at.x, at.y)) == [(4, 1), (16, 1)]
}

test "the guide says where the pattern was broken to make one strand" {
  run_as_written()
  expect run_with("t\r\r\r\rsq") == 0
  text = io.read_text("knot/knot-guide.txt")
  expect text.contains(" 1 loop,") and text.contains("Symmetry: mirror, with 1 odd set.")
  expect text.contains("\n\n  E2 O2\n\n")
}

test "a frame that was made wider opens with its middle where w left it" {
  run_as_written()
  expect run_with("t {"l".repeat(11)}w{"h".repeat(11)} sq") == 0
  opened = open("knot")
  expect opened.symmetry() == :mirror(Point { x: 11, y: 5 }) and opened.design.odd_sets.is_empty()
  expect opened.field().walls.keys().map(at => (at.x, at.y)) == [(2, 1), (4, 1), (18, 1), (20, 1)]
  expect opened.field().walls.all((_, wall) => wall is :upright) and opened.notice == ""
}

test "with mirror, d moves the middle down too, which shows once it's four-way" {
  run_as_written()
  expect run_with("t llllllljjjjdsq") == 0
  mirrored = io.read_text("knot/knot-guide.txt")
  expect mirrored.contains("9 by 6 squares, 2 loops") and mirrored.contains("mirror, with 0 odd")

  io.remove_tree("knot")
  expect run_with("t llllllljjjjdtsq") == 0
  text = io.read_text("knot/knot-guide.txt")
  expect text.contains("four-way, with 1 odd set.") and text.contains("\n\n  C2 Q2 C12 Q12\n\n")
}

test "a save that fails is reported, and doesn't quit" {
  run_as_written()
  Fs.free_bytes = 0
  Stdin.after(1s, " qy")
  Stdin.after(2s, "\x03")
  expect main() == 130 and Stdout.out.contains("Couldn't save")
  expect Log.lines.any(line => line.contains("couldn't be kept"))
}

test "undoing a change that was half saved doesn't make the knot count as saved" {
  run_as_written()
  write_plan(figure_of_eight)
  io.make_folders("knot/knot-guide.txt")

  // The save replaces the plan and then fails, so q has to ask, and Ctrl-C has to rescue.
  expect run_with("l suq\x03") == 130
  expect io.read_text("knot/knot-plan.txt") == two_rings
  expect io.read_text("knot/knot-unsaved.txt") == figure_of_eight
}

// Copies of the drawing and the guide.

test "a save keeps a copy of a drawing with a guest's name in it, and says where" {
  run_as_written()
  save_strand()
  first = add_name("Brother Anselm")
  expect screen_after("s").contains(" The drawing that was there is now in knot-drawing-old.txt.")
  expect io.read_text("knot/knot-drawing-old.txt") == first
  expect not io.read_text(drawing_file).contains("Anselm")
  expect not screen_after("sl s").contains("-old") and copy_names() == ["knot-drawing-old.txt"]

  second = add_name("Sister Hild")
  expect screen_after("s").contains("knot-drawing-old-2.txt")
  expect io.read_text("knot/knot-drawing-old-2.txt") == second
  expect io.read_text("knot/knot-drawing-old.txt") == first
  expect copy_names().size == 2 and open("knot").notice == ""
}

test "a save keeps the drawing and the guide of a plan that's cut short or missing" {
  run_as_written()
  save_strand()
  (drawing, inking) = (io.read(drawing_file), io.read(guide_file))
  if each(true, false) {
    write_plan("{io.read_text("knot/knot-plan.txt").lines()[..6].join("\n")}\n")
  } else {
    io.remove("knot/knot-plan.txt")
  }

  expect run_with("sq") == 0
  expect io.read("knot/knot-drawing-old.txt") == drawing
  expect io.read("knot/knot-guide-old.txt") == inking
}

test "a save on quitting names its copy once the screen has gone" {
  run_as_written()
  save_strand()
  _ = add_name("Brother Anselm")
  expect run_with("tqy") == 0 and Log.lines.any(line => line.contains("knot-drawing-old.txt"))
}

// Quitting.

test "q quits, and the terminal is put back" {
  // If the q were lost, the program would rightly keep running.
  run_as_written()
  Stdin.after(1s, "l")
  Stdin.after(2s, "q")
  expect main() == 0 and Terminal.mode is :normal
  expect Stdout.out.contains("loops")
}

test "quitting without saving writes nothing" {
  run_as_written()
  expect run_with(each("q", " uq", " qn", " q\x1bqn")) == 0 and not io.exists("knot")
}

test "q asks about every kind of change" {
  run_as_written()
  (keys, expected) = each(edits)
  write_plan(figure_of_eight)
  expect run_with("l{keys}qy") == 0 and io.read_text("knot/knot-plan.txt") == expected
}

test "q closes the help, and only another q asks about the changes" {
  run_as_written()
  expect not screen_at_ctrl_c(" ?q").contains("Esc closes")
  expect not Stdout.out.contains("Save your changes?")
  expect screen_at_ctrl_c(" ?qq").contains("Save your changes?")
}

test "Esc goes back from the question on quitting, and the changes are still rescued" {
  run_as_written()
  expect run_with("\rq\x1b\r\r\x03") == 130
  expect plan.parse(io.read_text("knot/knot-unsaved.txt")).field.walls.size == 2
}

// Being stopped, and the rescue.

test "Ctrl-C isn't a success" {
  run_as_written()
  Stdin.after(1s, "\x03")
  expect main() == 130
}

test "the terminal is put back after SIGTERM" {
  run_as_written()  // If the signal were lost, the program would rightly keep running.
  Signals.after(1s, :term)
  _ = main()
  expect Terminal.mode is :normal and Signals.exit_signal == :term
}

test "every kind of change outlives Ctrl-C, even in a dialog" {
  run_as_written()
  (keys, expected) = each(edits)
  write_plan(figure_of_eight)
  expect run_with("l{keys}{each("", "q", "?")}\x03") == 130
  expect io.read_text("knot/knot-unsaved.txt") == expected
  expect io.read_text("knot/knot-plan.txt") == figure_of_eight
}

test "changes outlive a hangup, and the saved plan is left alone" {
  run_as_written()
  write_plan(figure_of_eight)
  Signals.after(2s, :hup)
  _ = run_with("l ")
  expect io.read_text("knot/knot-unsaved.txt") == two_rings
  expect io.read_text("knot/knot-plan.txt") == figure_of_eight
  expect open("knot").notice.contains("knot-unsaved.txt")
}

test "SIGTERM during the question on quitting rescues the changes, and writes nothing else" {
  run_as_written()
  Signals.after(2s, :term)
  _ = run_with(" q")
  expect Stdout.out.contains("Save your changes?") and io.list_names("knot") == ["knot-unsaved.txt"]
  expect io.read_text("knot/knot-unsaved.txt") == first_plan_with_wall
}

test "however the program is stopped, changes are on the disk before the terminal is put back" {
  run_as_written()
  write_plan(figure_of_eight)
  match each("Ctrl-C", "the input ends", "a signal") {
    "Ctrl-C" => Stdin.after(2s, "\x03")
    "the input ends" => Stdin.stays_open = false
    else => Signals.after(2s, each(unix.SignalKind.term, :int, :hup, :quit))
  }

  _ = always(is_shielded_or_rescued, () => run_with("l "))
  expect io.read_text("knot/knot-unsaved.txt") == two_rings
}

test "however a signal falls among the keys, there's one rescue, with all that was shown" {
  set_time_limit(120s)
  Terminal.rows = 6
  write_plan("Knotwork plan\n#\n")

  // Each of these paints one more ring.
  for index in 0..4 { Stdin.after(1s + 10ms * index, "llll ") }
  Signals.after(1s + 10ms * each(0..5), :term)
  _ = simulate(only: [], main)

  names = storage.plans_set_aside("knot")
  rescued_count = if names.is_empty() { 1 } else { io.read_text("knot/{names[0]}").count("#") }
  expect names.size <= 1
  for count in rescued_count + 1..=5 { expect not Stdout.out.contains("{count} loops") }
}

test "a second interruption leaves the first one's work alone" {
  run_as_written()
  write_plan(figure_of_eight)
  expect run_with("lpj\x03") == 130 and run_with("l \x03") == 130
  expect io.read_text("knot/knot-unsaved.txt") == "Knotwork plan\n# #\n\n. #\n"
  expect io.read_text("knot/knot-unsaved-2.txt") == two_rings
  expect Log.lines.any(line => line.contains("knot-unsaved-2.txt"))

  io.remove("knot/knot-unsaved.txt")
  expect open("knot").notice.contains("knot-unsaved-2.txt")
}

test "nothing is rescued once the changes are saved" {
  run_as_written()
  expect run_with(" s\x03") == 130 and not io.exists("knot/knot-unsaved.txt")
  expect open("knot").notice == ""
}

test "SIGTERM after a change was undone makes no folder, and says nothing of a rescue" {
  run_as_written()
  Signals.after(2s, :term)
  _ = run_with(" u")
  expect Signals.exit_signal == :term and not io.exists("knot") and Log.lines.is_empty()
}
