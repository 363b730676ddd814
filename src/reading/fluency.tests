fn reading(ms: ReadingMs, missed_words: MissedWords = 0) -> Reading {
  Reading {
    look: Look { font_px: 20, spacing: :normal, colors: :black_on_white },
    ms,
    missed_words,
  }
}

test "speed counts the words that were read correctly" {
  expect reading(4_000).speed() == 150
  expect reading(4_000, 2).speed() == 120
  expect reading(4_000, 10).speed() == 0
}

test "fluent reading is accurate, near her best and not very slow" {
  expect reading(5_000).is_fluent(150) and not reading(5_001).is_fluent(150)
  expect reading(2_000, 1).is_fluent(150) and not reading(2_000, 2).is_fluent(150)
  expect reading(15_000).is_fluent(40) and not reading(15_001).is_fluent(40)
}

test "her best speed ignores one early stop of the timer, and giving up quickly" {
  expect best_speed([]) == 0 and best_speed([reading(4_000)]) == 0
  expect best_speed([reading(5_000), reading(1_000), reading(4_000)]) == 150
  expect best_speed([reading(4_000), reading(4_000), reading(1_000, 5), reading(1_000, 5)]) == 150
}
