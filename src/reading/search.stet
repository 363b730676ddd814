// One visit's search for comfortable print: which look to try next, and which to recommend.
import json { Json }
import server/store
import ./fluency { is_confirmed, MissedWords, Reading, ReadingMs, Speed }
import ./look { Colors, font_sizes, Look }
import ./screen { Screen }
import ./staircase

pub type Stage = size_down | size_up
pub Stage is Json

pub data Step { stage: Stage, look: Look }

// `next` is none once the search is over. `recommended` is none until her size has been found, and
// stays none if she wasn't fluent at any.
pub type Search {
  pub readonly screen: Screen,
  pub readonly next: Step?,
  pub readonly readings: List<Reading> = [],
  pub readonly best_speed: Speed = 0,
  pub readonly recommended: Look? = none,
}
  // She has read the recommended look fluently, twice. This is also tested as a saved search is
  // read, so a stricter meaning of "fluent" needs a new version of this type.
  claim if @recommended is some(look) { is_confirmed(look, @readings, @best_speed) }

pub Search is store.Row

// Returns none if the screen has no room for a sentence at any size.
pub fn Search.start(screen: Screen, colors: Colors) -> Search? {
  claim if result is some(search) { search.screen == screen and search.readings.is_empty() }

  look = Look { font_px: try font_sizes(screen).last(), spacing: :normal, colors }
  Search { screen, next: Step { stage: :size_down, look } }
}

// Adds her reading of the next step's look, and moves on.
pub fn Search.record(edit self, ms: ReadingMs, missed_words: MissedWords) {
  require @next is not none
  claim old @next is some(step)
    and @readings == old @readings + [Reading { look: step.look, ms, missed_words }]
  claim @best_speed == fluency.best_speed(@readings)
  claim @screen == old @screen

  Step { stage, look } = @next else panic("the search is over")
  @readings.push(Reading { look, ms, missed_words })
  @best_speed = fluency.best_speed(@readings)
  move = match stage {
    :size_down => staircase.descend(font_sizes(@screen), look, @readings, @best_speed)
    :size_up => staircase.climb(font_sizes(@screen), look, @readings, @best_speed)
  }

  (@next, @recommended) = match move {
    :down(smaller) => (some(Step { stage: :size_down, look: smaller }), none)
    :up(larger) => (some(Step { stage: :size_up, look: larger }), none)
    :found(found) => (none, some(found))
    :nothing_fluent => (none, none)
  }
}
