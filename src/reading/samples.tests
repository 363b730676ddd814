// Sample screens, menus and ways of reading, for tests.
import random
import ./fluency { MissedWords, ReadingMs }
import ./look { Look }
import ./menu { Menu, SchemeEntry, SizeEntry, SpacingEntry }
import ./screen { Screen }
import ./search { Search }

pub const tablet = Screen { width_mm: 200, width_px: 1000, height_px: 750, distance_mm: 400 }
pub const phone = Screen { width_mm: 65, width_px: 390, height_px: 844, distance_mm: 300 }
pub const e_reader = Screen { width_mm: 91, width_px: 1072, height_px: 1448, distance_mm: 350 }

pub const tight = SpacingEntry { label: "Tight", spacing: :normal }
pub const loose = SpacingEntry { label: "Loose", spacing: :wide }
pub const light = SchemeEntry { label: "Light", colors: :black_on_white }
pub const dark = SchemeEntry { label: "Dark", colors: :white_on_black }

pub const inky = Menu {
  name: "Inky",
  sizes: [
    SizeEntry { label: "L", font_px: 100 },
    SizeEntry { label: "S", font_px: 60 },
    SizeEntry { label: "M", font_px: 77 },
  ],
  spacings: [tight, loose],
  schemes: [light, dark],
}

// A sentence's person, deed and ending.
pub fn phrases_in(sentence: Str) -> List<Text> {
  words = sentence.words().list()
  [words[..3], words[3..7], words[7..]].map(phrase => phrase.join(" "))
}

// A reading time and a count of missed words.
pub type Outcome = (ReadingMs, MissedWords)

pub const well: Outcome = (4_000, 0)
pub const slowly: Outcome = (8_000, 0)
pub const badly: Outcome = (14_000, 3)

// A reader who can't read print under a size: she's slow in it, and misses words.
pub fn needs(size: Int, look: Look) -> Outcome {
  if look.font_px >= size { well } else { badly }
}

// A reader whose speed halves under a size, though she misses no words.
pub fn slows_below(size: Int, look: Look) -> Outcome {
  if look.font_px >= size { well } else { slowly }
}

// How Ada reads on the tablet. She's recommended 37 pixels, `wide` and `yellow_on_black`.
pub fn ada_reads(look: Look) -> Outcome {
  if look.font_px < 37 { return badly }
  if look.spacing is not :wide { return well }
  match look.colors {
    :black_on_white => (3_750, 0)
    :white_on_black => (3_500, 0)
    :yellow_on_black => (3_000, 0)
    :brown_on_cream => (2_500, 2)
  }
}

// A reader who slows down below some size, is uneven, and now and then does anything at all.
pub fn erratic_reading(seed: Int, look: Look, at: Int) -> Outcome {
  var person = random.new(seed), moment = random.new(seed * 100 + at + 1)
  (smallest_px, usual_ms) = (person.below(100), [2_000, 4_000, 13_000][person.below(3)])
  if moment.below(10) < person.below(5) { return (1_000 + moment.below(20_000), moment.below(4)) }
  slowdown = if look.font_px < smallest_px { 140 } else { 100 }
  (usual_ms * (slowdown + moment.below(30)) / 100, if moment.below(5) == 0 { 1 } else { 0 })
}

// Runs a whole search on the tablet, with no server. Its sizes are 10, 12, 15, 19, 24, 30, 37, 47,
// 59, 74 and 93. `read` is given a look and the number of readings so far.
pub fn run_search(read: fn(Look, Int) -> Outcome) -> Search {
  var search = Search.start(tablet, :black_on_white) else panic("the tablet has room")
  while search.next is some(step) {
    (ms, missed_words) = read(step.look, search.readings.size)
    search.record(ms, missed_words)
  }

  search
}
