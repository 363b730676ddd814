// One visit's search for comfortable print: which look to try next, and which to recommend.
import json { Json }
import server/store
import ./fluency { is_confirmed, MissedWords, Reading, ReadingMs, Speed }
import ./look { Colors, font_sizes, Look }
import ./look_comparison
import ./print { Print, print_for }
import ./screen { convert, looks_as_large, Screen, smaller_is_transitive }
import ./staircase

pub type Stage = size_down | size_up | spacing | colors
pub Stage is Json

pub data Step { stage: Stage, look: Look }

// `next` is none once the search is over. `recommended` is none until her size has been found, and
// stays none if she wasn't fluent twice at any. Each comparison may then improve on it.
// `best_speed` comes from the readings of size alone, so the comparisons are held to one standard.
pub type Search {
  pub readonly screen: Screen,
  pub readonly next: Step?,
  pub readonly readings: List<Reading> = [],
  pub readonly best_speed: Speed = 0,
  pub readonly recommended: Look? = none,
  comparison_start: Size = 0,  // where the readings of the current comparison begin
}
  // She has read the recommended look fluently, twice. This is also tested as a saved search is
  // read, so a stricter meaning of "fluent" needs a new version of this type.
  claim if @recommended is some(look) { is_confirmed(look, @readings, @best_speed) }

pub Search is store.Row

// Where a search stood as it waited for a reading, apart from its screen and its readings. This is
// saved, because replaying a visit that began under older rules could take another path.
pub type Checkpoint { step: Step, best_speed: Speed, recommended: Look?, comparison_start: Size }

pub Checkpoint is store.Row

// Returns none if the screen has no room for a sentence at any size.
pub fn Search.start(screen: Screen, colors: Colors) -> Search? {
  claim if result is some(search) { search.screen == screen and search.readings.is_empty() }

  look = Look { font_px: try font_sizes(screen).last(), spacing: :normal, colors }
  Search { screen, next: Step { stage: :size_down, look } }
}

// Whether the search for a size has ended, with or without finding one.
pub fn Search.has_tested_size(self) -> Bool { @recommended is not none or @next is none }

// Whether her size is the largest that the visit could show. She may then read better in still
// larger print, so it's only the least that she needs.
pub fn Search.may_need_larger(self) -> Bool {
  look = @recommended else return false
  @readings.all(reading => reading.look.font_px <= look.font_px)
}

// Whether this visit says nothing against the size that `earlier` found. All of its print looked
// smaller than that, and it didn't find her fluent in any below its largest.
pub spec fn Search.leaves_standing(self, earlier: Search) -> Bool {
  earlier.recommended is some(size) and every shown in @readings {
    not looks_as_large(shown.look.font_px, @screen, size.font_px, earlier.screen)
      and not (@recommended is some(found) and found.font_px < shown.look.font_px)
  }
}

// So a visit that didn't take over can't be the earliest that still stands.
pub proof fn leaves_standing_is_transitive(first: Search, second: Search, third: Search) {
  claim if second.leaves_standing(first) and third.leaves_standing(second) {
    third.leaves_standing(first)
  }

  if not second.leaves_standing(first) or not third.leaves_standing(second) { return }
  (some(was), some(then)) = (first.recommended, second.recommended) else return
  prove every shown in third.readings {
    not looks_as_large(shown.look.font_px, third.screen, was.font_px, first.screen)
  } by {
    smaller_is_transitive(
      shown.look.font_px, third.screen, then.font_px, second.screen, was.font_px, first.screen,
    )
  }
}

// Whether her settings should now come from this visit, if they came from `earlier`.
pub fn Search.takes_over_from(self, earlier: Search) -> Bool {
  claim result == not @leaves_standing(earlier)

  size = earlier.recommended else return true
  if @recommended is not none and not @may_need_larger() { return true }
  needed_px = convert(size.font_px, earlier.screen, @screen)
  @readings.any(reading => reading.look.font_px >= needed_px)
}

// Whether she has read fluently in what `print` shows on `screen`: the same color codes, and a
// font, line height and gaps that each looked no larger, and less than a pixel smaller.
pub spec fn Search.was_fluent_in(self, print: Print, screen: Screen) -> Bool {
  any reading in @readings {
    reading.is_fluent(@best_speed) and print.reproduces(reading.look, @screen, screen)
  }
}

pub fn Search.recommended_print(self, screen: Screen) -> Print? {
  claim (result is none) == (@recommended is none)
  claim if result is some(print) {
    @was_fluent_in(print, screen)
      and @recommended is some(look)
      and print.reproduces(look, @screen, screen)
  }

  print_for(try @recommended, @screen, screen)
}

pub fn Search.checkpoint(self) -> Checkpoint {
  require @next is not none

  Checkpoint {
    step: @next else panic("the search is over"),
    best_speed: @best_speed,
    recommended: @recommended,
    comparison_start: @comparison_start,
  }
}

// Whether the search could have stood at `checkpoint` before its last reading.
pub fn Search.can_rewind_to(self, checkpoint: Checkpoint) -> Bool {
  if @readings.last()?.look != checkpoint.step.look { return false }
  look = checkpoint.recommended else return true
  is_confirmed(look, @readings[..@readings.size - 1], checkpoint.best_speed)
}

// The search as it was before its last reading.
pub fn Search.rewound_to(self, checkpoint: Checkpoint) -> Search {
  proved require @can_rewind_to(checkpoint)

  Search {
    screen: @screen,
    next: checkpoint.step,
    readings: copy @readings[..@readings.size - 1],
    best_speed: checkpoint.best_speed,
    recommended: checkpoint.recommended,
    comparison_start: checkpoint.comparison_start,
  }
}

// Adds her reading of the next step's look, and moves on.
pub fn Search.record(edit self, ms: ReadingMs, missed_words: MissedWords) {
  require @next is not none
  claim old @next is some(step)
    and @readings == old @readings + [Reading { look: step.look, ms, missed_words }]
  claim @screen == old @screen
  claim @best_speed
    == if old @next?.stage is some(:size_down | :size_up) {
      fluency.best_speed(@readings)
    } else {
      old @best_speed
    }

  Step { stage, look } = @next else panic("the search is over")
  reading = Reading { look, ms, missed_words }
  match stage {
    :size_down | :size_up => @record_size(stage, reading)
    :spacing => {
      @readings.push(reading)
      @compare_spacing()
    }
    :colors => {
      @readings.push(reading)
      @compare_colors()
    }
  }
}

fn Search.record_size(edit self, stage: Stage, reading: Reading) {
  @readings.push(reading)
  @best_speed = fluency.best_speed(@readings)
  @recommended = none
  move = if stage is :size_down {
    staircase.descend(font_sizes(@screen), reading.look, @readings, @best_speed)
  } else {
    staircase.climb(font_sizes(@screen), reading.look, @readings, @best_speed)
  }

  match move {
    :down(look) => @next = Step { stage: :size_down, look }
    :up(look) => @next = Step { stage: :size_up, look }
    :nothing_fluent => @next = none
    :found(look) => {
      @recommended = look
      @comparison_start = @readings.size
      @compare_spacing()
    }
  }
}

fn Search.compare_spacing(edit self) {
  if not @continue_with(:spacing, look_comparison.spacings(@current(), @screen)) {
    @compare_colors()
  }
}

fn Search.compare_colors(edit self) {
  if not @continue_with(:colors, look_comparison.color_schemes(@current())) { @next = none }
}

fn Search.current(self) -> Look {
  @recommended else panic("comparisons begin once she has a size")
}

// Makes one of `looks` the next step. If she has read them all, it recommends the winner instead,
// and returns false.
fn Search.continue_with(edit self, stage: Stage, looks: [Look]) -> Bool {
  compared = @readings[@comparison_start..]
  if look_comparison.next_look(looks, compared.size) is some(look) {
    @next = Step { stage, look }
    return true
  }

  @recommended = look_comparison.winner(@current(), compared, @best_speed)
  @comparison_start = @readings.size
  false
}
