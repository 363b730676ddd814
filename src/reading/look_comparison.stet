// Within one visit, compares the look that a reader has so far with others of the same size.
import ./fluency { is_confirmed, Reading, Speed, speeds_in, total_speed }
import ./look { Colors, Look, Spacing }
import ./screen { Screen }

// A smaller gain than this is likely to be chance.
const least_percent_to_win = 105

// `current` and the other spacings that the screen has room for.
pub fn spacings(current: Look, screen: Screen) -> List<Look> {
  looks = Spacing.all.map(spacing => Look { ..current, spacing })
  [current] + looks.filter(look => look != current and look.fits(screen))
}

// `current` and the other color schemes.
pub fn color_schemes(current: Look) -> List<Look> {
  looks = Colors.all.map(colors => Look { ..current, colors })
  [current] + looks.filter(look => look != current)
}

// The look to try after `done` readings, or none if the comparison is over. Each is read twice, in
// the order A B C C B A, so that tiring or warming up favors none of them.
pub fn next_look(looks: [Look], done: Size) -> Look? {
  if looks.size < 2 { return none }
  (looks + looks.reversed()).get(done)
}

// Whether she was fluent in `rival` twice, and at least 5% faster than in `current`.
spec fn clearly_beats(rival: Look, current: Look, readings: [Reading], best: Speed) -> Bool {
  is_confirmed(rival, readings, best)
    and speeds_in(rival, readings) * 20 >= speeds_in(current, readings) * 21
}

// The fastest look that she read fluently both times, if it clearly beat `current`. `readings` are
// those of one comparison.
pub fn winner(current: Look, readings: [Reading], best: Speed) -> Look {
  claim result == current or clearly_beats(result, current, readings, best)
  claim every rival in readings {
    if clearly_beats(rival.look, current, readings, best) {
      result != current and speeds_in(result, readings) >= speeds_in(rival.look, readings)
    }
  }

  // She's never moved to print that she read no faster.
  claim result == current or speeds_in(result, readings) > speeds_in(current, readings)

  rivals = readings.map(reading => reading.look).filter(look => is_confirmed(look, readings, best))
  fastest = rivals.max_by(look => total_speed(look, readings)) else return current
  is_clear =
    total_speed(fastest, readings) * 100 >= total_speed(current, readings) * least_percent_to_win
  if is_clear { fastest } else { current }
}
