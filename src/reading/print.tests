import ./samples { phone, tablet }

// The phone has 6 pixels to the tablet's 5, and is three quarters as far away, so lengths are 0.9
// times as many pixels.
test "every length is converted, and rounded up" {
  look = Look { font_px: 37, spacing: :extra_wide, colors: :yellow_on_black }
  expect print_for(look, tablet, phone) == Print {
    font_px: 34,
    line_height_px: 61,
    letter_gap_px: 5,
    word_gap_px: 6,
    spacing: :extra_wide,
    colors: :yellow_on_black,
    text_color: "#ffff00",
    background_color: "#000000",
    contrast_ratio: 20,
    characters_per_line: 15,
  }
}

test "any look can be converted between any two screens" (look: Look, from: Screen, to: Screen) {
  print = print_for(look, from, to)
  expect 1 <= print.font_px <= print.line_height_px
}
