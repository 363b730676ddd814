// How the size that a reader needs has changed between two visits, even on different screens.
import json { Json }
import ./look { FontSize }
import ./screen { looks_as_large, Screen }
import ./search { Search }

// It's `unknown` if she wasn't fluent at any size on one of the visits.
pub type Trend = needs_larger | about_the_same | manages_smaller | unknown

// `percent` is the later size as a percentage of the earlier, rounded down.
pub data SizeChange { trend: Trend, percent: Int? }
pub SizeChange is Json { writes_null = true }

// There's a trend just when one size looks at least 40% larger than the other, or 7 to its 5.
spec fn SizeChange.describes(self, was: Int, was_on: Screen, now: Int, now_on: Screen) -> Bool {
  @trend is not :unknown
    and (@trend is :needs_larger) == looks_as_large(now * 5, now_on, was * 7, was_on)
    and (@trend is :manages_smaller) == looks_as_large(was * 5, was_on, now * 7, now_on)
    and @percent is some(percent)
    and looks_as_large(now * 100, now_on, was * percent, was_on)
    and not looks_as_large(now * 100, now_on, was * (percent + 1), was_on)
}

// One step of the chart is about 126%, and two are 158%. Chance can move a result by one.
const least_clear_percent = 140

pub fn size_change(earlier: Search, later: Search) -> SizeChange {
  claim if earlier.recommended is some(was) and later.recommended is some(now) {
    result.describes(was.font_px, earlier.screen, now.font_px, later.screen)
  } else {
    result.trend is :unknown and result.percent is none
  }

  match (earlier.recommended, later.recommended) {
    (some(was), some(now)) => change_between(was.font_px, earlier.screen, now.font_px, later.screen)
    else => SizeChange { trend: :unknown, percent: none }
  }
}

fn change_between(was: FontSize, was_on: Screen, now: FontSize, now_on: Screen) -> SizeChange {
  claim never panics
  claim result.describes(was, was_on, now, now_on)

  // How large each looks, over a common denominator.
  before = was * was_on.width_mm * now_on.width_px * now_on.distance_mm
  after = now * now_on.width_mm * was_on.width_px * was_on.distance_mm
  trend: Trend = if after * 100 >= before * least_clear_percent {
    :needs_larger
  } else if before * 100 >= after * least_clear_percent {
    :manages_smaller
  } else {
    :about_the_same
  }

  SizeChange { trend, percent: after * 100 / before }
}
