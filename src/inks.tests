import ./field { Field }
import ./samples { Change, field_after, field_of }

fn inks_after(before: Field, old_inks: [Ink], after: Field, palette: ColorSupport) -> List<Ink> {
  woven = Weave.of(before)
  carried_over(Weave.of(after), palette, stitch => woven.loop_of(stitch).map(at => old_inks[at]))
}

test "no two inks share a color" {
  expect color_count(:true_color) == 512_000
  expect Set.of(List.filled_by(512_000, ink => color(ink, :true_color))).size == 512_000
}

// What a terminal is sent to show this color.
fn as_sent(shown: Color, palette: ColorSupport) -> Text {
  tui.format_runs([tui.Run { text: "█", style: tui.Style { color: shown } }], palette)
}

test "all of a terminal's inks still differ once they're fitted to it" {
  (palette, count) = each((ColorSupport.ansi16, 12), (:ansi256, 186))
  expect color_count(palette) == count
  expect Set.of(List.filled_by(count, ink => as_sent(color(ink, palette), palette))).size == count
}

test "a shadow is its own ribbon's color at half the brightness" (ink: Ink) {
  palette = each(ColorSupport.ansi256, :true_color)
  :rgb(red, green, blue) = color(ink, palette) else panic("it has no channels")
  expect shadow(ink, palette) == :rgb(red / 2, green / 2, blue / 2)
}

test "with 256 colors, no shadow looks like any lit ribbon" {
  all = List.filled_by(color_count(:ansi256), ink => ink)
  lit = Set.of(all.map(ink => as_sent(color(ink, :ansi256), :ansi256)))
  expect all.all(
    ink => shadow(ink, :ansi256) is some(dark) and not lit.has(as_sent(dark, :ansi256))
  )
}

test "a loop that a change leaves alone keeps its ink" {
  expect inks_after(field_of("#|#|#"), [0, 1, 2], field_of("# #|#"), :true_color) == [0, 2]
}

test "when a loop is split, its longer part keeps the ink" {
  expect inks_after(field_of("# # #"), [0], field_of("#|# #"), :true_color) == [1, 0]
}

test "a loop keeps its color when the colors stop repeating" {
  expect inks_after(field_of("#|# #|#"), [1, 13, 17], field_of("#|# #|#"), :ansi16) == [0, 1, 5]
  expect inks_after(field_of("#|# #|#"), [1, 13, 17], field_of("#|# #|#"), :ansi256) == [1, 13, 17]
}

test "no two loops share an ink" (first: List<Change>, second: List<Change>) {
  (before, after) = (field_after(first), field_after(first + second))
  old_inks: List<Ink> = List.filled_by(Weave.of(before).loops.size, ink => ink)
  expect Set.of(inks_after(before, old_inks, after, :true_color)).size == Weave.of(after).loops.size
}
