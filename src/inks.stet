// Gives each loop its own ink, and each ink its own color.
import colors { ColorSupport }
import extra/tui { Color }
import ./grid { Stitch }
import ./weave { Weave }

pub type Ink = Size

type Rgb = (u8, u8, u8)

// Gold, sky, vermilion, verdigris and so on, in the order that keeps them easiest to tell apart.
const favorites: List<Rgb> = [
  (255, 175, 0),
  (0, 175, 255),
  (255, 95, 95),
  (0, 215, 135),
  (175, 135, 255),
  (215, 215, 175),
  (255, 135, 215),
  (175, 215, 0),
  (95, 255, 255),
  (215, 95, 0),
  (95, 95, 255),
  (95, 175, 95),
]

const indexed_colors = bright_indexed_colors()
const basic_colors: List<u8> = [11, 14, 9, 10, 13, 12, 3, 6, 1, 2, 5, 4]

// The 80 even levels from 96 up make this many more colors, of which none is an indexed one.
const even_color_count = 512_000

// The favorites, and then every other bright color that a 256-color terminal has.
fn bright_indexed_colors() -> List<Rgb> {
  levels: [u8; 6] = [0, 95, 135, 175, 215, 255]
  var found = favorites
  for i in 0..216 {
    shuffled = i * 97 % 216
    (red, green, blue) = (levels[shuffled / 36], levels[shuffled / 6 % 6], levels[shuffled % 6])
    is_gray = red == green and green == blue
    if max(red, max(green, blue)) >= 175 and not is_gray { found.push_unique((red, green, blue)) }
  }

  found
}

fn rgb(ink: Ink) -> Rgb {
  if indexed_colors.get(ink) is some(indexed) { return indexed }

  shuffled = ink % even_color_count * 195_571
  (even_level(shuffled / 6400), even_level(shuffled / 80), even_level(shuffled))
}

fn even_level(digits: Int) -> u8 { u8(96 + digits % 80 * 2) }

// The inks below this all look different. After that, the colors start again.
pub table color_count(palette: ColorSupport) -> Size {
  :ansi16                            => basic_colors.size
  :ansi256                           => indexed_colors.size
  :true_color or :no_color or :plain => even_color_count
}

pub fn color(ink: Ink, palette: ColorSupport) -> Color {
  shown = ink % color_count(palette)
  if palette is :ansi16 { return :numbered(basic_colors[shown]) }
  (red, green, blue) = rgb(shown)
  :rgb(red, green, blue)
}

// Returns none if the terminal has too few colors to show a shadow.
pub fn shadow(ink: Ink, palette: ColorSupport) -> Color? {
  if not palette is :ansi256 | :true_color { return none }
  (red, green, blue) = rgb(ink % color_count(palette))
  :rgb(red / 2, green / 2, blue / 2)
}

// No two inks are the same, and if the terminal has a color for each, they look different too.
pub spec fn are_distinct(inks: [Ink], palette: ColorSupport) -> Bool {
  inks.all_distinct(ink => ink)
    and (inks.size > color_count(palette) or every ink in inks { ink < color_count(palette) })
}

// Chooses an ink for each loop after a change, so that colors change as little as they can. Longer
// loops choose first, and each asks for an ink that some part of it had before.
pub fn carried_over(
  after: Weave,
  palette: ColorSupport,
  ink_before: fn(Stitch) -> Ink?,
) -> List<Ink> {
  claim result.size == after.loops.size and are_distinct(result, palette)

  has_enough_colors = after.loops.size <= color_count(palette)
  var kept = Map<Size, Ink>(), taken = Set<Ink>()
  indexes = List.filled_by(after.loops.size, index => index)
  for index in indexes.sorted_by(index => -after.loops[index].size) {
    invariant is_one_to_one(kept)
    invariant every i, ink in kept {
      i < after.loops.size
        and taken.has(ink)
        and (ink < color_count(palette) or not has_enough_colors)
    }

    // An ink that's left from when the colors had run out may look just like a lower one.
    had = after.loops[index]
      .filter_map(step => ink_before(step.stitch))
      .map(ink => if has_enough_colors { ink % color_count(palette) } else { ink })
    if had.first_where(ink => not taken.has(ink)) is some(ink) {
      kept[index] = ink
      taken.add(ink)
    }
  }

  filled_in(kept, after.loops.size)
}

spec fn is_one_to_one(inks: Map<Size, Ink>) -> Bool {
  every i, a in inks {
    every j, b in inks { i == j or a != b }
  }
}

// Gives the lowest free ink to each loop that hasn't kept one.
fn filled_in(kept: Map<Size, Ink>, loop_count: Size) -> List<Ink> {
  proved require is_one_to_one(kept), every i, _ in kept { i < loop_count }
  claim result.size == loop_count and result.all_distinct(ink => ink)
  claim every i, ink in result {
    if kept.has(i) { ink == kept[i] } else { ink < loop_count }
  }

  var chosen = List<Ink>(), taken = Set.of(kept.values()), unused: Ink = 0
  spec var served = kept.keys()
  for index in 0..loop_count {
    invariant chosen.size == index and chosen.all_distinct(ink => ink)
    invariant every ink in chosen { taken.has(ink) }
    invariant every i, ink in kept { taken.has(ink) and (i < index or not chosen.has(ink)) }
    invariant every ink in 0..unused { taken.has(ink) }
    invariant taken.size <= served.size and served.all_distinct(i => i)
    invariant every i in served { i < index or kept.has(i) }

    while taken.has(unused) {
      invariant every ink in 0..unused { taken.has(ink) }

      unused += 1
    }

    ink = kept.get(index) else unused
    taken.add(ink)
    chosen.push(ink)

    // Each lower ink belongs to another loop, so a new ink is less than the number of loops.
    if not kept.has(index) {
      spec served += [index]
      proof pigeonhole_in_range(served, i => i, 0, loop_count)
      proof pigeonhole(range_list(0, ink + 1), i => i, taken.keys().map(i => Int(i)))
    }
  }

  chosen
}
