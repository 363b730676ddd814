import random
import ./fluency { Reading, ReadingMs }
import ./look { Colors, Spacing }
import ./samples { ada_reads, dark, e_reader, inky, light, loose, Outcome, run_search, tight }

const airy = SpacingEntry { label: "Airy", spacing: :extra_wide }
const sepia = SchemeEntry { label: "Sepia", colors: :brown_on_cream }

fn told(search: Search, menu: Menu, distance_mm: Millimeters = 350) -> Text {
  if search.recommended is none { return "no size" }
  match choose(search, menu, Screen { ..e_reader, distance_mm }) {
    :choice(it) => "{it.size.label} {it.spacing.label} {it.scheme.label} {it.characters_per_line}"
    :no_fluent_look => "no fluent look"
    :sizes_too_small(some(mm)) => "within {mm}"
    :sizes_too_small(none) => "too small"
  }
}

fn ada() -> Search { run_search((look, _) => ada_reads(look)) }

// Ada's search, but with other numbers for her second reading in this spacing at her size.
fn ada_with_second_reading(spacing: Spacing, second: Outcome) -> Search {
  var times_read = 0
  run_search((look, _) => {
    if look != Look { font_px: 37, spacing, colors: :black_on_white } { return ada_reads(look) }
    times_read += 1
    if times_read == 2 { second } else { ada_reads(look) }
  })
}

test "the size is the smallest that's large enough, or else she's told how close to hold it" {
  expect told(ada(), inky, 353) == "M Loose Dark 22"
  for mm in [354, 458] { expect told(ada(), inky, mm) == "L Loose Dark 17" }
  for mm in [459, 500] { expect told(ada(), inky, mm) == "within 458" }
}

// Each pixel of the menu's size gives her 4.6 mm.
test "a distance under 10 mm isn't offered" {
  (font_px, verdict) = each((2, "too small"), (3, "within 13"))
  expect told(ada(), Menu { ..inky, sizes: [SizeEntry { label: "S", font_px }] }) == verdict
}

test "she's only given a spacing and a scheme that she read together, fluently" {
  expect told(ada(), Menu { ..inky, spacings: [tight] }) == "M Tight Light 25"
  expect told(ada(), Menu { ..inky, spacings: [loose], schemes: [sepia] }) == "no fluent look"
  for mm in [350, 500] {
    expect told(ada(), Menu { ..inky, spacings: [tight], schemes: [dark] }, mm) == "no fluent look"
  }
}

test "a tie goes to the pair that she read first, whatever the menu's order" {
  menu = Menu { ..inky, spacings: [airy, tight], schemes: [light] }
  expect told(ada(), menu) == "M Tight Light 25"
}

test "her recommended pair is kept, though another was a little faster" {
  search = run_search((look, _) => {
    if look.font_px < 37 {
      (14_000, 3)
    } else if look.spacing is :wide {
      (3_900, 0)
    } else {
      (4_000, 0)
    }
  })

  expect told(search, inky) == "M Tight Light 25"
}

// She reads `normal` four times at 150 words a minute. 3,970 ms is 151, and 3,990 is still 150.
test "half a word a minute on average decides it, however often she read each" {
  (second_ms, verdict): (ReadingMs, Text) =
    each((3_970, "M Airy Light 19"), (3_990, "M Tight Light 25"))
  search = ada_with_second_reading(:extra_wide, (second_ms, 0))
  expect told(search, Menu { ..inky, spacings: [tight, airy] }) == verdict
}

test "a reading that wasn't fluent counts in the average, and one fluent reading isn't enough" {
  slip = each(Spacing.normal, Spacing.extra_wide)
  search = ada_with_second_reading(slip, (4_000, 2))
  if slip is :normal {
    expect told(search, Menu { ..inky, spacings: [tight, airy] }) == "M Airy Light 19"
    expect told(search, Menu { ..inky, spacings: [tight] }) == "M Tight Light 25"
  } else {
    expect told(search, Menu { ..inky, spacings: [airy] }) == "no fluent look"
  }
}

// A plain model of what she should pick from a menu, as README.md and NOTES.md describe it. It's
// worked out the slow way, and is kept apart from `choose` on purpose.

fn words_a_minute(reading: Reading) -> Int { (10 - reading.missed_words) * 60_000 / reading.ms }

fn plain_pair(search: Search, hers: Look, menu: Menu) -> (SpacingEntry, SchemeEntry)? {
  var ranked = List<((F64, Int), SpacingEntry, SchemeEntry)>()
  for spacing in menu.spacings {
    for scheme in menu.schemes {
      look = Look { ..hers, spacing: spacing.spacing, colors: scheme.colors }
      if look == hers { return (spacing, scheme) }
      first = search.readings.find_where(it => it.look == look) else continue
      readings = search.readings.filter(it => it.look == look)
      if readings.count(it => it.is_fluent(search.best_speed)) < 2 { continue }
      average = F64(readings.sum(words_a_minute)) / F64(readings.size)
      ranked.push(((-average, first), spacing, scheme))
    }
  }

  (_, spacing, scheme) = try ranked.min_by(it => it.0)
  (spacing, scheme)
}

// The e-reader has 1,072 pixels in 91 mm, and the tablet has 5 in each, at 400 mm.
fn plain_verdict(search: Search, menu: Menu, distance_mm: Int) -> Text {
  hers = search.recommended else return "no size"
  (spacing, scheme) = plain_pair(search, hers, menu) else return "no fluent look"
  for mm in reverse 10..=distance_mm {
    for size in menu.sizes.sorted_by(it => it.font_px) {
      if size.font_px * 91 * 5 * 400 < hers.font_px * 1_072 * mm { continue }
      if mm < distance_mm { return "within {mm}" }
      letter_gap = (size.font_px * spacing.spacing.letter_gap).ceil_div(100)
      word_gap = (size.font_px * spacing.spacing.word_gap).ceil_div(100)
      characters = 107_200 / (size.font_px * 55 + letter_gap * 100 + word_gap * 20)
      return "{size.label} {spacing.label} {scheme.label} {characters}"
    }
  }

  "too small"
}

// From one to all of `items`, in any order.
fn some_of<T: Copy>(edit rng: random.Rng, take items: List<T>) -> List<T> {
  rng.shuffle(edit items)
  items.truncate(1 + rng.below(items.size))
  items
}

// She has only a few speeds, so that there are ties.
test "an uneven reader is told just what a plain model tells her, for any menu" (seed: u32) {
  var rng = random.new(seed)
  needed_px = rng.below(90)
  search = run_search((look, _) => {
    if look.font_px < needed_px { return (14_000, 3) }
    ([3_300, 3_970, 4_000, 4_000][rng.below(4)], [0, 0, 0, 0, 1, 2][rng.below(6)])
  })

  sizes = [1, 2, 40, 77, 100, 160].map(font_px => SizeEntry { label: "{font_px}", font_px })
  schemes = Colors.all.map(colors => SchemeEntry { label: colors.name, colors })
  for _ in 0..20 {
    menu = Menu {
      name: "Any",
      sizes: some_of(edit rng, sizes),
      spacings: some_of(edit rng, [tight, loose, airy]),
      schemes: some_of(edit rng, schemes),
    }

    distance_mm = 10 + rng.below(600)
    expect told(search, menu, distance_mm) == plain_verdict(search, menu, distance_mm)
  }
}

test "a distance that she's told is just enough, on any screen" (screen: Screen, size: SizeEntry) {
  (search, menu) = (ada(), Menu { ..inky, sizes: [size] })
  if search.recommended is none { panic("Ada has a size") }
  :sizes_too_small(within) = choose(search, menu, screen) else return
  if within is some(distance_mm) {
    expect choose(search, menu, Screen { ..screen, distance_mm }) is :choice(_)
  }

  too_far = Screen { ..screen, distance_mm: (within else 9) + 1 }
  expect choose(search, menu, too_far) is :sizes_too_small(_)
}
