// What a reader should pick from a device's menu, or why it has nothing for her.
import ./fluency { is_confirmed, Reading, speeds_in, total_speed }
import ./look { Colors, Look, Spacing }
import ./menu { Menu, SchemeEntry, SizeEntry, SpacingEntry }
import ./print { print_for }
import ./screen { convert, farthest_mm, looks_as_large, Millimeters, Screen }
import ./search { Search }

pub data Choice {
  size: SizeEntry,
  spacing: SpacingEntry,
  scheme: SchemeEntry,
  characters_per_line: Int,
}

// `hold_within_mm` is none if the largest size would only do from under 10 mm.
pub type Verdict = choice(Choice) | no_fluent_look | sizes_too_small(hold_within_mm: Millimeters?)

// Whether `size` on `screen` looks at least as large as her size did.
spec fn is_large_enough(size: SizeEntry, search: Search, screen: Screen) -> Bool {
  search.recommended is some(hers)
    and looks_as_large(size.font_px, screen, hers.font_px, search.screen)
}

pub spec fn has_large_size(search: Search, menu: Menu, screen: Screen) -> Bool {
  any size in menu.sizes { is_large_enough(size, search, screen) }
}

// Whether she read these two together, at her size, and was fluent at least twice.
spec fn is_fluent_pair(spacing: Spacing, colors: Colors, search: Search) -> Bool {
  search.recommended is some(hers)
    and is_confirmed(Look { ..hers, spacing, colors }, search.readings, search.best_speed)
}

pub spec fn has_fluent_pair(search: Search, menu: Menu) -> Bool {
  any spacing in menu.spacings, scheme in menu.schemes {
    is_fluent_pair(spacing.spacing, scheme.colors, search)
  }
}

// Whether it's all on the menu, is large enough, and has a pair that she read fluently.
pub spec fn Choice.suits(self, search: Search, menu: Menu, screen: Screen) -> Bool {
  menu.sizes.has(@size)
    and menu.spacings.has(@spacing)
    and menu.schemes.has(@scheme)
    and is_large_enough(@size, search, screen)
    and is_fluent_pair(@spacing.spacing, @scheme.colors, search)
}

// `search` is her visit's, and `screen` is that of the device with this menu.
pub fn choose(search: Search, menu: Menu, screen: Screen) -> Verdict {
  proved require search.recommended is not none
  claim if result is :choice(choice) { choice.suits(search, menu, screen) }

  // She goes without only when the menu has nothing for her, and is then told the true reason.
  claim (result is :choice(_))
    == (has_fluent_pair(search, menu) and has_large_size(search, menu, screen))
  claim (result is :no_fluent_look) == not has_fluent_pair(search, menu)

  // No smaller size would do.
  claim if result is :choice(choice) {
    every size in menu.sizes {
      if is_large_enough(size, search, screen) { choice.size.font_px <= size.font_px }
    }
  }

  // She keeps her recommended pair if the menu has it.
  claim if result is :choice(choice)
      and search.recommended is some(look)
      and menu.spacings.any(it => it.spacing == look.spacing)
      and menu.schemes.any(it => it.colors == look.colors) {
    choice.spacing.spacing == look.spacing and choice.scheme.colors == look.colors
  }

  // Otherwise she read none of the pairs that she could be given faster on average.
  claim if result is :choice(choice)
      and search.recommended is some(look)
      and not menu.has_pair(look) {
    is_fastest(
      Look { ..look, spacing: choice.spacing.spacing, colors: choice.scheme.colors },
      search,
      menu,
    )
  }

  // The menu has a size for her at the distance that she's told or closer, and at no other.
  claim if result is :sizes_too_small(within) {
    every distance_mm: Millimeters {
      has_large_size(search, menu, Screen { ..screen, distance_mm })
        == (within is some(limit) and distance_mm <= limit)
    }
  }

  hers = search.recommended else panic("she has a size")
  pair = best_pair(search, hers, menu) else return :no_fluent_look
  needed_px = convert(hers.font_px, search.screen, screen)
  size = menu.sizes.filter(it => it.font_px >= needed_px).min_by(it => it.font_px) else {
    largest = menu.sizes.max_by(it => it.font_px) else panic("a menu has a size")
    distance_mm = farthest_mm(largest.font_px, screen, hers.font_px, search.screen)
    return :sizes_too_small(Millimeters.of(distance_mm))
  }

  print = print_for(Look { ..pair, font_px: size.font_px }, screen, screen)
  :choice(Choice {
    size,
    spacing: menu.spacing_for(pair) else panic("the menu has her pair"),
    scheme: menu.scheme_for(pair) else panic("the menu has her pair"),
    characters_per_line: print.characters_per_line,
  })
}

spec fn is_candidate(look: Look, search: Search, menu: Menu) -> Bool {
  search.recommended?.font_px == look.font_px
    and menu.has_pair(look)
    and is_fluent_pair(look.spacing, look.colors, search)
}

spec fn is_fastest(pair: Look, search: Search, menu: Menu) -> Bool {
  every rival in search.readings {
    if is_candidate(rival.look, search, menu) {
      not has_higher_average(rival.look, pair, search.readings)
    }
  }
}

// Her recommended look if the menu has its pair, or else the fastest of that size that the menu has
// and she read fluently twice. A tie goes to the one that she read first.
fn best_pair(search: Search, hers: Look, menu: Menu) -> Look? {
  proved require search.recommended == hers
  claim if result is some(pair) { is_candidate(pair, search, menu) }
  claim if result is none { not has_fluent_pair(search, menu) }
  claim if menu.has_pair(hers) { result == hers }
  claim if not menu.has_pair(hers) and result is some(pair) { is_fastest(pair, search, menu) }

  if menu.has_pair(hers) { return hers }

  var fastest: Look? = none
  for at, reading in search.readings {
    invariant if fastest is some(pair) { is_candidate(pair, search, menu) }
    invariant if fastest is none {
      every i in 0..at { not is_candidate(search.readings[i].look, search, menu) }
    }

    invariant if fastest is some(pair) {
      every i in 0..at {
        if is_candidate(search.readings[i].look, search, menu) {
          not has_higher_average(search.readings[i].look, pair, search.readings)
        }
      }
    }

    look = reading.look
    if look.font_px != hers.font_px or not menu.has_pair(look) { continue }
    if not is_confirmed(look, search.readings, search.best_speed) { continue }
    if fastest is some(leader) and not is_faster(look, leader, search.readings) { continue }
    if fastest is some(leader) {
      prove every i in 0..at {
        if is_candidate(search.readings[i].look, search, menu) {
          has_higher_average(look, search.readings[i].look, search.readings)
        }
      } by {
        beats_the_rest(look, leader, search.readings[i].look, search.readings)
      }
    }

    fastest = look
  }

  fastest
}

spec fn times_read(look: Look, readings: [Reading]) -> Int { readings.count(it => it.look == look) }

spec fn has_higher_average(look: Look, other: Look, readings: [Reading]) -> Bool {
  speeds_in(look, readings) * times_read(other, readings)
    > speeds_in(other, readings) * times_read(look, readings)
}

// A look that beats the leader beats whatever didn't.
proof fn beats_the_rest(look: Look, leader: Look, other: Look, readings: [Reading]) {
  claim if has_higher_average(look, leader, readings)
      and not has_higher_average(other, leader, readings)
      and readings.any(it => it.look == other) {
    has_higher_average(look, other, readings)
  }
}

// Whether her average speed in `look` is above that in `other`. It's multiplied out, so that
// neither average is rounded.
fn is_faster(look: Look, other: Look, readings: [Reading]) -> Bool {
  claim result == has_higher_average(look, other, readings)

  total_speed(look, readings) * readings.count(it => it.look == other)
    > total_speed(other, readings) * readings.count(it => it.look == look)
}
