// How the size that a reader needs has changed between two visits, even on different screens.
import json { Json }
import ./look { FontSize }
import ./screen { looks_as_large, Screen }
import ./search { Search }

// It's `unknown` if the visits began in different colors, if one of them found no size, or if a
// larger screen could have changed it.
pub type Trend = needs_larger | about_the_same | manages_smaller | unknown

// `percent` is the later size as a percentage of the earlier, rounded down.
pub data SizeChange { trend: Trend, percent: Int? }
pub SizeChange is Json { writes_null = true }

// Whether one size looks at least 40% larger than the other, or 7 to its 5.
spec fn is_clearly_larger(size: Int, on: Screen, other: Int, other_on: Screen) -> Bool {
  looks_as_large(size * 5, on, other * 7, other_on)
}

spec fn SizeChange.describes(self, was: Int, was_on: Screen, now: Int, now_on: Screen) -> Bool {
  @trend is not :unknown
    and (@trend is :needs_larger) == is_clearly_larger(now, now_on, was, was_on)
    and (@trend is :manages_smaller) == is_clearly_larger(was, was_on, now, now_on)
    and @percent is some(percent)
    and looks_as_large(now * 100, now_on, was * percent, was_on)
    and not looks_as_large(now * 100, now_on, was * (percent + 1), was_on)
}

// One step of the chart is about 126%, and two are 158%. Chance can move a result by one.
const least_clear_percent = 140

const no_trend = SizeChange { trend: :unknown, percent: none }

// If she was shown nothing larger than `size`, she may need any amount more. That changes the trend
// unless it's clearly the larger of the two already.
spec fn leaves_doubt(search: Search, size: Int, other: Search, other_size: Int) -> Bool {
  not search.readings.any(reading => reading.look.font_px > size)
    and not is_clearly_larger(size, search.screen, other_size, other.screen)
}

// A visit looks for her size in the colors of its first reading, whichever it goes on to recommend.
fn began_in_same_colors(earlier: Search, later: Search) -> Bool {
  earlier.readings.first()?.look.colors == later.readings.first()?.look.colors
}

pub fn size_change(earlier: Search, later: Search) -> SizeChange {
  // A trend is of her sight, so both sizes have to have been looked for in the same colors. This
  // isn't a repeat: the next claim takes `began_in_same_colors` on trust, so a slip in that would
  // leave it true.
  claim if result != no_trend {
    earlier.readings.first()?.look.colors == later.readings.first()?.look.colors
  }

  claim if began_in_same_colors(earlier, later)
      and earlier.recommended is some(was)
      and later.recommended is some(now) {
    if leaves_doubt(earlier, was.font_px, later, now.font_px)
        or leaves_doubt(later, now.font_px, earlier, was.font_px) {
      result == no_trend
    } else {
      result.describes(was.font_px, earlier.screen, now.font_px, later.screen)
    }
  } else {
    result == no_trend
  }

  if not began_in_same_colors(earlier, later) { return no_trend }
  was = earlier.recommended else return no_trend
  now = later.recommended else return no_trend
  change = change_between(was.font_px, earlier.screen, now.font_px, later.screen)
  if earlier.may_need_larger() and change.trend is not :manages_smaller { return no_trend }
  if later.may_need_larger() and change.trend is not :needs_larger { return no_trend }
  change
}

fn change_between(was: FontSize, was_on: Screen, now: FontSize, now_on: Screen) -> SizeChange {
  claim never panics
  claim result.describes(was, was_on, now, now_on)

  // How large each looks, over a common denominator.
  before = was * was_on.width_mm * now_on.width_px * now_on.distance_mm
  after = now * now_on.width_mm * was_on.width_px * was_on.distance_mm
  trend: Trend = if after * 100 >= before * least_clear_percent {
    :needs_larger
  } else if before * 100 >= after * least_clear_percent {
    :manages_smaller
  } else {
    :about_the_same
  }

  SizeChange { trend, percent: after * 100 / before }
}
