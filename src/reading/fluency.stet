// What readings of sentences show: how fast she was, and whether she was fluent.
import ./look { Look }
import ./sentences { word_count }

// Nobody reads ten words aloud in under a second, so a shorter time is a slip of the timer.
pub type ReadingMs = Int where 1_000 <= it <= 600_000
pub type MissedWords = Int where 0 <= it <= word_count

// Words a minute.
pub type Speed = Int where 0 <= it <= 600

pub data Reading { look: Look, ms: ReadingMs, missed_words: MissedWords }

const most_missed_words = 1
const slowest_fluent_speed = 40
const least_percent_of_best = 80

// Only the words that she read correctly count.
pub fn Reading.speed(self) -> Speed {
  claim result * @ms <= (10 - @missed_words) * 60_000 < (result + 1) * @ms

  (word_count - @missed_words) * 60_000 / @ms
}

pub fn Reading.is_accurate(self) -> Bool { @missed_words <= most_missed_words }

// Whether she read about as well as she can, however slow that is.
pub fn Reading.keeps_pace(self, best: Speed) -> Bool {
  @is_accurate() and @speed() * 100 >= best * least_percent_of_best
}

pub fn Reading.is_fluent(self, best: Speed) -> Bool {
  claim result == (@missed_words <= 1 and @speed() >= 40 and @speed() * 5 >= best * 4)

  // Print that took her over 15 seconds is never fluent, however badly the rest went.
  claim if result { @ms <= 15_000 }

  @keeps_pace(best) and @speed() >= slowest_fluent_speed
}

spec fn times_reached(readings: [Reading], speed: Int) -> Int {
  readings.count(reading => reading.missed_words <= 1 and reading.speed() >= speed)
}

// The highest speed that she has reached in two accurate readings, or 0 before there are two. One
// reading isn't enough, since a timer that was stopped early would make all the others look slow.
pub fn best_speed(readings: [Reading]) -> Speed {
  claim every speed in 1..=600 { (speed <= result) == (times_reached(readings, speed) >= 2) }

  var fastest: Speed = 0, second: Speed = 0
  for at, reading in readings {
    invariant every speed in 1..=600 {
      (speed <= fastest) == (times_reached(readings[..at], speed) >= 1)
        and (speed <= second) == (times_reached(readings[..at], speed) >= 2)
    }

    if not reading.is_accurate() { continue }
    second = max(second, min(fastest, reading.speed()))
    fastest = max(fastest, reading.speed())
  }

  second
}

// One fluent reading may be luck, so a look is only recommended after two.
pub fn is_confirmed(look: Look, readings: [Reading], best: Speed) -> Bool {
  claim result == (readings.count(it => it.look == look and it.is_fluent(best)) >= 2)

  readings.count(reading => reading.look == look and reading.is_fluent(best)) >= 2
}

// What claims go by. It's kept apart from `total_speed`, so that one slip can't change both.
pub spec fn speeds_in(look: Look, readings: [Reading]) -> Int {
  readings.sum(it => if it.look == look { it.speed() } else { 0 })
}

// Her speeds in `look`, added up.
pub fn total_speed(look: Look, readings: [Reading]) -> Int {
  readings.sum(reading => if reading.look == look { reading.speed() } else { 0 })
}
