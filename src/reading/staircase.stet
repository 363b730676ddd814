// Steps the size down and then up, to find the smallest at which a reader stays fluent.
//
// She starts at the largest size, and goes down two sizes at a time until her reading falls away
// twice at the same one, unless that's only a bad start. From there she goes up one at a time,
// until she has been fluent twice at the same size. No size takes more than three readings.
import ./fluency { best_speed, is_confirmed, Reading, Speed }
import ./look { FontSize, Look }

pub type Move = down(Look) | up(Look) | found(Look) | nothing_fluent

// These give her best speed a footing that one stumble or one slip of the timer can't move.
const opening_readings = 3

// A bad start leaves her best speed with no footing, so the first size that she gets through has to
// give it one. Otherwise it could come from print that's already too small.
const passes_after_bad_start = 2

// One bad reading may be a cough or a hard word.
const failures_to_leave_size = 2

// Whether she has never been fluent, or else has failed twice at `from` and at every larger size.
spec fn may_give_up(sizes: [FontSize], from: Look, readings: [Reading], best: Speed) -> Bool {
  not readings.any(it => it.is_fluent(best)) or every font_px in sizes {
    font_px < from.font_px
      or readings.count(it => it.look == Look { ..from, font_px } and not it.is_fluent(best)) >= 2
  }
}

// Whether she has been shown at most two sizes, and her reading has fallen away twice at each.
spec fn has_only_stumbled(readings: [Reading], best: Speed) -> Bool {
  (every reading in readings {
    readings.count(it => it.look == reading.look and not it.keeps_pace(best)) >= 2
  })
    and every a in readings, b in readings, c in readings {
      a.look == b.look or b.look == c.look or a.look == c.look
    }
}

// What follows a reading of `look` on the way down. `sizes` go from the smallest up.
pub fn descend(sizes: [FontSize], look: Look, readings: [Reading], best: Speed) -> Move {
  claim if result is :found(found) { is_confirmed(found, readings, best) }
  claim if result is :nothing_fluent { may_give_up(sizes, look, readings, best) }

  // A bad start never ends the way down while there's smaller print to try.
  claim if readings.last()?.look == look
      and has_only_stumbled(readings, best)
      and sizes.any(size => size < look.font_px) {
    result is :down(_)
  }

  if has_fallen_away(look, readings, best) {
    if not is_bad_start(look, readings, best) { return climb(sizes, look, readings, best) }
  } else if not has_got_through(look, readings, best) {
    return :down(look)
  }

  smaller = sizes.filter(size => size < look.font_px)
  font_px = smaller.last_items(2).first() else return climb(sizes, look, readings, best)
  :down(Look { ..look, font_px })
}

fn has_fallen_away(look: Look, readings: [Reading], best: Speed) -> Bool {
  readings.count(it => it.look == look and not it.keeps_pace(best)) >= failures_to_leave_size
}

fn has_got_through(look: Look, readings: [Reading], best: Speed) -> Bool {
  passes = readings.count(it => it.look == look and it.keeps_pace(best))
  needed = if follows_bad_start(readings) { passes_after_bad_start } else { 1 }
  readings.size >= opening_readings and passes >= needed
}

// Whether she has left a size, and only ever by falling away. Each is judged by her best speed as
// she left it, since a size that she got through can look slow beside later readings.
fn follows_bad_start(readings: [Reading]) -> Bool {
  var has_left_a_size = false
  for at in 1..readings.size {
    (left, so_far) = (readings[at - 1].look, readings[..at])
    if readings[at].look == left { continue }
    if not has_fallen_away(left, so_far, best_speed(so_far)) { return false }
    has_left_a_size = true
  }

  has_left_a_size
}

// Whether `look` is her opening size, or the next after she fell away at that. Nerves can spoil her
// first sentences, and with tunnel vision the largest print is the hardest.
fn is_bad_start(look: Look, readings: [Reading], best: Speed) -> Bool {
  earlier = readings.filter(it => it.look != look)
  opening = earlier.first() else return true
  earlier.all(it => it.look == opening.look) and has_fallen_away(opening.look, readings, best)
}

// What follows a reading of `from` on the way up.
pub fn climb(sizes: [FontSize], from: Look, readings: [Reading], best: Speed) -> Move {
  claim if result is :found(found) { is_confirmed(found, readings, best) }
  claim if result is :nothing_fluent { may_give_up(sizes, from, readings, best) }

  // She has never been fluent, so more sentences would only tire her.
  if not readings.any(it => it.is_fluent(best)) { return :nothing_fluent }

  for font_px in sizes {
    if font_px < from.font_px { continue }
    look = Look { ..from, font_px }
    if is_confirmed(look, readings, best) { return :found(look) }
    failures = readings.count(it => it.look == look and not it.is_fluent(best))
    if failures < failures_to_leave_size { return :up(look) }
  }

  :nothing_fluent
}
