// How print looks: its size, spacing and colors, and which looks a screen has room for.
import json { Json }
import ./screen { Pixels, Screen }
import ./sentences

// A saved reading has only the names of its spacing and colors. So don't edit a row of these two
// tables, or a reader could be told to set print that she never saw. Add a row instead.

// The columns are percentages of the font's size. The gaps are added to the font's own.
pub table Spacing | line_height: Int | letter_gap: Int | word_gap: Int {
  normal          | 120              | 0               | 0
  wide            | 150              | 5               | 8
  extra_wide      | 180              | 12              | 16
}

// `contrast` is WCAG's ratio, to the nearest whole number.
pub table Colors  | text: Str | background: Str | contrast: Int {
  black_on_white  | "#000000" | "#ffffff"       | 21
  brown_on_cream  | "#3b2f20" | "#f5ecd7"       | 11
  white_on_black  | "#ffffff" | "#000000"       | 21
  yellow_on_black | "#ffff00" | "#000000"       | 20
}

pub Spacing is Json
pub Colors is Json

pub type FontSize = Int where 1 <= it <= 20_000

// The size is in the pixels of one screen, so it's what a reader really saw there.
pub data Look { font_px: FontSize, spacing: Spacing, colors: Colors }

pub fn Look.line_height_px(self) -> Pixels {
  claim (result - 1) * 100 < @font_px * @spacing.line_height <= result * 100

  @percent_of_font(@spacing.line_height)
}

pub fn Look.letter_gap_px(self) -> Pixels {
  claim (result - 1) * 100 < @font_px * @spacing.letter_gap <= result * 100

  @percent_of_font(@spacing.letter_gap)
}

pub fn Look.word_gap_px(self) -> Pixels {
  claim (result - 1) * 100 < @font_px * @spacing.word_gap <= result * 100

  @percent_of_font(@spacing.word_gap)
}

fn Look.percent_of_font(self, percent: Int) -> Int { (@font_px * percent).ceil_div(100) }

// An estimate, for a font whose average character is 0.55 of its size wide, and text in which every
// fifth character is a space.
pub fn characters_per_line(
  width_px: Int,
  font_px: Int,
  letter_gap_px: Int,
  word_gap_px: Int,
) -> Int {
  require font_px > 0, letter_gap_px >= 0, word_gap_px >= 0

  width_px * 100 / (font_px * 55 + letter_gap_px * 100 + word_gap_px * 20)
}

// The most lines that any test sentence takes, if each holds this many characters.
table most_lines(characters: Int) -> Int {
  10      => 9
  11..=12 => 7
  13..=15 => 6
  16      => 5
  17..=20 => 4
  21..=31 => 3
  else    => 2
}

// Whether the screen can show any test sentence whole. Scrolling would be timed as slow reading.
pub fn Look.fits(self, screen: Screen) -> Bool {
  characters = characters_per_line(screen.width_px, @font_px, @letter_gap_px(), @word_gap_px())
  characters >= sentences.longest_word
    and most_lines(characters) * @line_height_px() <= screen.height_px
}

// A font's size in millionths of its distance, at 0 logMAR. That's where a small "x", taken as half
// of the font's size, fills five minutes of arc.
const size_at_zero_logmar = 2909.0

// The steps of a reading chart, from 0.2 to 1.6 logMAR, in millionths of the distance. Each is
// about a quarter larger than the last.
const chart_sizes = [
  4610, 5804, 7307, 9199, 11_580, 14_579, 18_354, 23_106, 29_089, 36_621, 46_103, 58_040, 73_068,
  91_987, 115_805,
]

// The chart's sizes that this screen has room for, in whole pixels, from the smallest up.
pub fn font_sizes(screen: Screen) -> List<FontSize> {
  var sizes = List<FontSize>()
  for size in chart_sizes {
    pixels = (size * screen.distance_mm * screen.width_px).ceil_div(screen.width_mm * 1_000_000)
    font_px = FontSize.of(pixels) else break
    if not Look { font_px, spacing: :normal, colors: :black_on_white }.fits(screen) { break }
    sizes.push_unique(font_px)
  }

  sizes
}

pub type LogMar = Decimal(2)

// A size as eye clinics give it, whatever the screen. It's for showing, and decides nothing.
pub fn logmar(font_px: FontSize, screen: Screen) -> LogMar {
  size = 1e6 * F64(font_px * screen.width_mm) / F64(screen.width_px * screen.distance_mm)
  LogMar.from_float((size / size_at_zero_logmar).log10(), :half_even)
    else panic("a font's size is above zero")
}
