// What a reader should pick from a device's menu, or why it has nothing for her.
import ./comparison { is_faster }
import ./fluency { is_confirmed }
import ./look { Look }
import ./menu { Menu, SchemeEntry, SizeEntry, SpacingEntry }
import ./print { print_for }
import ./screen { convert, farthest_mm, Millimeters, Screen }
import ./search { Search }

pub data Choice {
  size: SizeEntry,
  spacing: SpacingEntry,
  scheme: SchemeEntry,
  characters_per_line: Int,
}

// `hold_within_mm` is none if the largest size would only do from under 10 mm.
pub type Verdict = choice(Choice) | no_fluent_look | sizes_too_small(hold_within_mm: Millimeters?)

// `search` is her visit's, and `screen` is that of the device with this menu.
pub fn choose(search: Search, menu: Menu, screen: Screen) -> Verdict {
  proved require search.recommended is not none

  hers = search.recommended else panic("she has a size")
  pair = best_pair(search, hers, menu) else return :no_fluent_look
  needed_px = convert(hers.font_px, search.screen, screen)
  size = menu.sizes.filter(it => it.font_px >= needed_px).min_by(it => it.font_px) else {
    largest = menu.sizes.max_by(it => it.font_px) else panic("a menu has a size")
    distance_mm = farthest_mm(largest.font_px, screen, hers.font_px, search.screen)
    return :sizes_too_small(Millimeters.of(distance_mm))
  }

  trial = print_for(Look { ..pair, font_px: size.font_px }, screen, screen)
  :choice(Choice {
    size,
    spacing: menu.spacing_for(pair) else panic("the menu has her pair"),
    scheme: menu.scheme_for(pair) else panic("the menu has her pair"),
    characters_per_line: trial.characters_per_line,
  })
}

// Her recommended look if the menu has its pair, or else the fastest of that size that the menu has
// and she read fluently twice. A tie goes to the one that she read first.
fn best_pair(search: Search, hers: Look, menu: Menu) -> Look? {
  if menu.has_pair(hers) { return hers }

  var fastest: Look? = none
  for reading in search.readings {
    look = reading.look
    if look.font_px != hers.font_px or not menu.has_pair(look) { continue }
    if not is_confirmed(look, search.readings, search.best_speed) { continue }
    if fastest is some(leader) and not is_faster(look, leader, search.readings) { continue }
    fastest = look
  }

  fastest
}
