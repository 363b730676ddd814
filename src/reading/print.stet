// A look as the settings that one screen needs.
import json { Json }
import ./look { characters_per_line, Colors, Look, Spacing }
import ./screen { convert, looks_as_large, Screen }

// The two gaps are added to the font's own. `characters_per_line` is an estimate, which shows when
// a screen is too small to be pleasant at this size.
pub data Print {
  font_px: Int,
  line_height_px: Int,
  letter_gap_px: Int,
  word_gap_px: Int,
  spacing: Spacing,
  colors: Colors,
  text_color: Text,
  background_color: Text,
  contrast_ratio: Int,
  characters_per_line: Int,
}

pub Print is Json

// The settings that make `to` look as `look` did on `from`. Print is never shrunk to fit.
pub fn print_for(look: Look, from: Screen, to: Screen) -> Print {
  claim looks_as_large(result.font_px, to, look.font_px, from)
  claim not looks_as_large(result.font_px - 1, to, look.font_px, from)
  claim if from == to { result.font_px == look.font_px }
  claim looks_as_large(result.line_height_px, to, look.line_height_px(), from)
  claim looks_as_large(result.letter_gap_px, to, look.letter_gap_px(), from)
  claim looks_as_large(result.word_gap_px, to, look.word_gap_px(), from)
  claim result.spacing == look.spacing and result.colors == look.colors

  font_px = convert(look.font_px, from, to)
  letter_gap_px = convert(look.letter_gap_px(), from, to)
  word_gap_px = convert(look.word_gap_px(), from, to)
  Print {
    font_px,
    line_height_px: convert(look.line_height_px(), from, to),
    letter_gap_px,
    word_gap_px,
    spacing: look.spacing,
    colors: look.colors,
    text_color: look.colors.text,
    background_color: look.colors.background,
    contrast_ratio: look.colors.contrast,
    characters_per_line: characters_per_line(to.width_px, font_px, letter_gap_px, word_gap_px),
  }
}
