// A look as the settings that one screen needs.
import json { Json }
import ./look { characters_per_line, Colors, Look, Spacing }
import ./screen { convert, looks_as_large, Screen }

// The two gaps are added to the font's own. `characters_per_line` is an estimate, which shows when
// a screen is too small to be pleasant at this size.
pub data Print {
  font_px: Int,
  line_height_px: Int,
  letter_gap_px: Int,
  word_gap_px: Int,
  spacing: Spacing,
  colors: Colors,
  text_color: Text,
  background_color: Text,
  contrast_ratio: Int,
  characters_per_line: Int,
}

pub Print is Json

spec fn Print.has_style_of(self, look: Look) -> Bool {
  @spacing == look.spacing
    and @colors == look.colors
    and @text_color == look.colors.text
    and @background_color == look.colors.background
    and @contrast_ratio == look.colors.contrast
}

// Whether this is just `look`, to the pixel, as a trial has to show it.
pub spec fn Print.is_exactly(self, look: Look) -> Bool {
  @has_style_of(look)
    and @font_px == look.font_px
    and @line_height_px == look.line_height_px()
    and @letter_gap_px == look.letter_gap_px()
    and @word_gap_px == look.word_gap_px()
}

// Whether this, on `to`, is `look` as it was on `from`, with each length rounded up to a pixel.
pub spec fn Print.reproduces(self, look: Look, from: Screen, to: Screen) -> Bool {
  @has_style_of(look)
    and is_rounded_up(@font_px, to, look.font_px, from)
    and is_rounded_up(@line_height_px, to, look.line_height_px(), from)
    and is_rounded_up(@letter_gap_px, to, look.letter_gap_px(), from)
    and is_rounded_up(@word_gap_px, to, look.word_gap_px(), from)
}

spec fn is_rounded_up(pixels: Int, to: Screen, original: Int, from: Screen) -> Bool {
  looks_as_large(pixels, to, original, from) and not looks_as_large(pixels - 1, to, original, from)
}

// The settings that make `to` look as `look` did on `from`. Print is never shrunk to fit.
pub fn print_for(look: Look, from: Screen, to: Screen) -> Print {
  claim result.reproduces(look, from, to)
  claim if from == to { result.is_exactly(look) }

  font_px = convert(look.font_px, from, to)
  letter_gap_px = convert(look.letter_gap_px(), from, to)
  word_gap_px = convert(look.word_gap_px(), from, to)
  Print {
    font_px,
    line_height_px: convert(look.line_height_px(), from, to),
    letter_gap_px,
    word_gap_px,
    spacing: look.spacing,
    colors: look.colors,
    text_color: look.colors.text,
    background_color: look.colors.background,
    contrast_ratio: look.colors.contrast,
    characters_per_line: characters_per_line(to.width_px, font_px, letter_gap_px, word_gap_px),
  }
}
