import ./phrases
import ./samples { phone, tablet }

test "a screen gets the chart's sizes that it has room for" {
  // The next would be 117, at which a sentence can take 6 lines of 141 pixels.
  expect font_sizes(tablet) == [10, 12, 15, 19, 24, 30, 37, 47, 59, 74, 93]
  expect font_sizes(phone) == [9, 11, 14, 17, 21, 27, 34, 42, 53, 66]
}

test "the chart runs from 0.2 to 1.6 logMAR, in tenths" {
  expect chart_sizes.size == 15
  for step, size in chart_sizes {
    exact = 1e6 * 2.0 * (5.0 / 60.0).to_radians() * 10.0.pow(F64(step + 2) / 10.0)
    expect (F64(size) - exact).abs() <= 1.0
  }
}

// At 100 pixels a character takes 55, so ten take 550. Nine lines of 120 pixels take 1,080.
test "a look fits a screen that has just the room for it, and not one with a pixel less" {
  look = Look { font_px: 100, spacing: :normal, colors: :black_on_white }
  snug = Screen { ..tablet, width_px: 550, height_px: 1_080 }
  expect look.fits(snug)
  expect not look.fits(Screen { ..snug, width_px: 549 })
  expect not look.fits(Screen { ..snug, height_px: 1_079 })
}

test "a coarse screen gets each size once, and a distant one gets none" {
  expect font_sizes(Screen { ..tablet, width_px: 100 })[..6] == [1, 2, 3, 4, 5, 6]
  expect font_sizes(Screen { ..phone, distance_mm: 10_000 }).is_empty()
}

test "sizes rise, and none is under the chart's smallest" (screen: Screen) {
  sizes = font_sizes(screen)
  for i in 1..sizes.size { expect sizes[i - 1] < sizes[i] }
  expect sizes.all(size => logmar(size, screen) >= 0.20)
}

test "logMAR is 1.0 where an x fills 50 minutes of arc" {
  // At 400 mm that's an x of 5.82 mm, and so a font of 11.64 mm.
  expect logmar(1164, Screen { ..tablet, width_px: 20_000 }) == 1.00
  expect logmar(20, tablet) == 0.54
}

test "spacing rounds up to a whole pixel" {
  look = Look { font_px: 21, spacing: :wide, colors: :black_on_white }
  expect (look.line_height_px(), look.letter_gap_px(), look.word_gap_px()) == (32, 2, 2)
}

// Saved readings depend on what each name stands for.
test "the spacings and the schemes keep their meanings" {
  expect Spacing.all.map(it => "{it.name} {it.line_height} {it.letter_gap} {it.word_gap}")
    == ["normal 120 0 0", "wide 150 5 8", "extra_wide 180 12 16"]
  expect Colors.all.map(it => "{it.name} {it.text} {it.background}") == [
    "black_on_white #000000 #ffffff",
    "brown_on_cream #3b2f20 #f5ecd7",
    "white_on_black #ffffff #000000",
    "yellow_on_black #ffff00 #000000",
  ]
}

// A place in wrapped text is a count of lines, and how many characters of the last one are used.
const start_of_text = (1, -1)

fn after_words(at: (Int, Int), text: Str, characters: Int) -> (Int, Int) {
  var lines = at.0, used = at.1
  for word in text.words() {
    used += 1 + word.size
    if used > characters {
      lines += 1
      used = word.size
    }
  }

  (lines, used)
}

test "no sentence takes more lines than are allowed for" (number: sentences.SentenceNumber) {
  text = sentences.text_of(number)
  for characters in 10..60 {
    expect after_words(start_of_text, text, characters).0 <= most_lines(characters)
  }
}

// Few sentences take the most lines, so drawing some isn't enough. This follows every place at
// which a phrase can end.
test "the lines that are allowed for are just what the worst sentence takes" {
  characters = each(10..58)
  var places = Set.of([start_of_text])
  for list in [
    phrases.people.map(it => "{it}"),
    phrases.deeds.map(it => "{it}"),
    phrases.endings.map(it => "{it}."),
  ] {
    places =
      Set.of(places.keys().flat_map(at => list.map(text => after_words(at, text, characters))))
  }

  expect places.keys().map(at => at.0).max() == most_lines(characters)
}

fn luminance(color: Str) -> F64 {
  [(1, 0.2126), (3, 0.7152), (5, 0.0722)].sum(((at, weight)) => {
    level = F64(color[at..at + 2].parse_digits(16) else panic("not a color")) / 255.0
    weight * if level <= 0.04045 { level / 12.92 } else { ((level + 0.055) / 1.055).pow(2.4) }
  })
}

test "each scheme has the contrast that it states" {
  colors = each(Colors.all)
  (text, background) = (luminance(colors.text) + 0.05, luminance(colors.background) + 0.05)
  expect max(text / background, background / text).round() == F64(colors.contrast)
}
