// The routes that tell a reader what her visits found.
import error
import json { Json }
import server/http { Request, SignedIn }
import server/verbs { Verbs }
import ./access { saved_device, saved_menu, saved_visit, Viewer }
import ./reading/choice { Choice, choose, has_fluent_pair, has_large_size }
import ./reading/print { Print }
import ./reading/screen { Millimeters }
import ./reading/search { leaves_standing_is_transitive, Search }
import ./reading/trend { SizeChange }
import ./reading/visit { Visit }
import ./state { database, Device, State }
import ./visits { VisitResponse }

pub fn add_routes(edit router: http.Router<Text>) {
  router.read("GET /readers/:reader_id/settings", show_settings)
  router.read("GET /readers/:reader_id/comparison", compare)
}

data WhichVisit is http.Query { visit_id: Text? }
type Problem = no_fluent_look | sizes_too_small

// A device with a menu has either a choice or a problem, and any other has neither.
data DeviceSettings {
  id: Text,
  name: Text,
  print: Print,
  choice: Choice? = none,
  problem: Problem? = none,
  hold_within_mm: Millimeters? = none,
}

data SettingsResponse is Json { visit: VisitResponse, devices: List<DeviceSettings> }

fn show_settings(
  caller: SignedIn<Text>,
  request: Request,
  reader_id: Str,
  which: WhichVisit,
) -> SettingsResponse {
  database.read(request, state => {
    her_settings(state, access.viewer_for(caller), reader_id, which.visit_id)
  })
}

fn her_settings(state: State, viewer: Viewer, reader_id: Str, wanted: Text?) -> SettingsResponse {
  // Each print suits that device as it's measured now, and she read it on the visit that's named.
  claim if succeeds {
    saved_visit(state, viewer, reader_id, result.visit.id) is some(visit)
      and every told in result.devices {
        saved_device(state, viewer, reader_id, told.id) is some(device)
          and visit.search.was_fluent_in(told.print, device.screen)
      }
  }

  // What she's told to pick is from that visit too, and from that device's menu as it is now.
  claim if succeeds {
    saved_visit(state, viewer, reader_id, result.visit.id) is some(visit)
      and every told in result.devices {
        saved_device(state, viewer, reader_id, told.id) is some(device)
          and told.follows_menu(state, viewer, visit.search, device)
      }
  }

  // No device is left out.
  claim if succeeds {
    every id: Text {
      if saved_device(state, viewer, reader_id, id) is not none {
        any told in result.devices { told.id == id }
      }
    }
  }

  // It's the visit that she asked for, or else the earliest that still stands.
  claim if succeeds and wanted is some(id) { result.visit.id == id }
  claim if succeeds and wanted is none {
    still_stands(state, viewer, reader_id, result.visit.id) and every id: Text {
      if still_stands(state, viewer, reader_id, id) { result.visit.id <= id }
    }
  }

  // A side test is never the source unless she names it.
  claim if succeeds and wanted is none {
    saved_visit(state, viewer, reader_id, result.visit.id)?.is_side_test == false
  }

  devices = access.devices(state, viewer, reader_id)
  (id, visit) = if wanted is none {
    source_of_settings(state, viewer, reader_id)
  } else {
    tested_visit(state, viewer, reader_id, wanted)
  }

  // An older visit's settings would be too small for someone whose sight has faded since.
  if visit.search.recommended is none {
    fail error.conflict(
      "She wasn't fluent twice at any one size on that visit.",
      code: "no_fluent_size",
    )
  }

  SettingsResponse {
    visit: visits.describe(id, visit),
    devices: settings_for(state, viewer, visit.search, devices),
  }
}

// Whether a device with a menu has a choice that suits her whenever there is one, and else a
// problem.
spec fn DeviceSettings.follows_menu(
  self,
  state: State,
  viewer: Viewer,
  search: Search,
  device: Device,
) -> Bool {
  menu_id = device.menu_id else return @choice is none and @problem is none
  menu = saved_menu(state, viewer, menu_id) else return false
  if not has_fluent_pair(search, menu) {
    @choice is none and @problem == :no_fluent_look
  } else if not has_large_size(search, menu, device.screen) {
    @choice is none and @problem == :sizes_too_small
  } else {
    @problem is none and @choice is some(choice) and choice.suits(search, menu, device.screen)
  }
}

// Whether a visit counts by default, and no later one that does says anything against it.
spec fn still_stands(state: State, viewer: Viewer, reader_id: Str, id: Str) -> Bool {
  saved_visit(state, viewer, reader_id, id) is some(visit)
    and visit.counts_by_default()
    and every later_id: Text {
      if saved_visit(state, viewer, reader_id, later_id) is some(later) and id < later_id {
        not later.counts_by_default() or later.search.leaves_standing(visit.search)
      }
    }
}

// Ids are in the order that visits began, so this goes from her first visit to her last.
fn source_of_settings(state: State, viewer: Viewer, reader_id: Str) -> (Text, Visit) {
  claim if succeeds {
    saved_visit(state, viewer, reader_id, result.0) == result.1
      and still_stands(state, viewer, reader_id, result.0)
      and every id: Text {
        if still_stands(state, viewer, reader_id, id) { result.0 <= id }
      }
  }

  var source: (Text, Visit)? = none
  for row in state.visits.all().under((viewer.library(), reader_id)) {
    invariant if source is some((id, visit)) {
      saved_visit(state, viewer, reader_id, id) == visit
        and visit.counts_by_default()
        and not _rest.rows_left().has((viewer.library(), reader_id, id))
    }

    // The visits that have been seen all began before those that are left.
    invariant every id: Text, next_id: Text {
      if saved_visit(state, viewer, reader_id, id) is not none
          and not _rest.rows_left().has((viewer.library(), reader_id, id))
          and _rest.rows_left().has((viewer.library(), reader_id, next_id)) {
        id < next_id
      }
    }

    // Those after the source leave it standing, and none of those before it still stands.
    invariant every id: Text {
      if saved_visit(state, viewer, reader_id, id) is some(seen)
          and not _rest.rows_left().has((viewer.library(), reader_id, id))
          and seen.counts_by_default() {
        source is some((source_id, standing))
          and (id <= source_id or seen.search.leaves_standing(standing.search))
          and (source_id <= id or not still_stands(state, viewer, reader_id, id))
      }
    }

    id = row.key().2
    visit = access.visit(state, viewer, reader_id, id)
    if not visit.counts_by_default() { continue }
    if source is some((_, earlier)) {
      if not visit.search.takes_over_from(earlier.search) { continue }
      prove every between: Search {
        not (between.leaves_standing(earlier.search) and visit.search.leaves_standing(between))
      } by {
        leaves_standing_is_transitive(earlier.search, between, visit.search)
      }
    }

    source = (id, visit)
  }

  source else fail not_tested()
}

fn settings_for(
  state: State,
  viewer: Viewer,
  search: Search,
  devices: [(Text, Device)],
) -> List<DeviceSettings> {
  proved require search.recommended is not none
  claim result.size == devices.size
  claim every i, (id, device) in devices {
    result[i].id == id
      and search.was_fluent_in(result[i].print, device.screen)
      and result[i].follows_menu(state, viewer, search, device)
  }

  devices.map(((id, device)) => device_settings(state, viewer, search, id, device))
}

fn device_settings(
  state: State,
  viewer: Viewer,
  search: Search,
  id: Str,
  device: Device,
) -> DeviceSettings {
  proved require search.recommended is not none
  claim result.id == id and search.was_fluent_in(result.print, device.screen)
  claim result.follows_menu(state, viewer, search, device)

  print = search.recommended_print(device.screen) else panic("she has a size")
  plain = DeviceSettings { id, name: device.name, print }
  menu = access.menu_of(state, viewer, device) else return plain
  match choose(search, menu, device.screen) {
    :choice(choice) => DeviceSettings { ..plain, choice }
    :no_fluent_look => DeviceSettings { ..plain, problem: :no_fluent_look }
    :sizes_too_small(hold_within_mm) => DeviceSettings {
      ..plain,
      problem: :sizes_too_small,
      hold_within_mm,
    }
  }
}

data WhichVisits is http.Query { earlier: Text?, later: Text? }

data ComparisonResponse {
  earlier: VisitResponse,
  later: VisitResponse,
  size: SizeChange,
  words_per_minute_change: Int?,
}

ComparisonResponse is Json { writes_null = true }

fn compare(
  caller: SignedIn<Text>,
  request: Request,
  reader_id: Str,
  which: WhichVisits,
) -> ComparisonResponse {
  database.read(request, state => {
    viewer = access.viewer_for(caller)
    _ = access.reader(state, viewer, reader_id)
    (later_id, later) = tested_visit(state, viewer, reader_id, which.later)
    (earlier_id, earlier) = tested_visit(state, viewer, reader_id, which.earlier, before: later_id)
    error.check(earlier_id < later_id, "The earlier visit has to come before the later one.")

    (was, now) = (earlier.search.best_speed, later.search.best_speed)
    ComparisonResponse {
      earlier: visits.describe(earlier_id, earlier),
      later: visits.describe(later_id, later),
      size: trend.size_change(earlier.search, later.search),
      words_per_minute_change: if was > 0 and now > 0 { now - was } else { none },
    }
  })
}

// The visit that was asked for, or else the latest that counts by default. Ids are in the order
// that visits began, so `before` leaves out that visit and all later ones.
fn tested_visit(
  state: State,
  viewer: Viewer,
  reader_id: Str,
  wanted: Text?,
  before: Str? = none,
) -> (Text, Visit) {
  claim if succeeds {
    saved_visit(state, viewer, reader_id, result.0) == result.1
      and result.1.search.has_tested_size()
      and (wanted is none or wanted == result.0)
  }

  claim if succeeds and wanted is none {
    not result.1.is_side_test and is_before(result.0, before) and every id: Text {
      if saved_visit(state, viewer, reader_id, id) is some(other) and is_before(id, before) {
        id <= result.0 or not other.counts_by_default()
      }
    }
  }

  if wanted is some(id) {
    visit = access.visit(state, viewer, reader_id, id)
    if visit.search.has_tested_size() { return (id, visit) }
  } else {
    for row in state.visits.all().under((viewer.library(), reader_id)).reversed() {
      id = row.key().2
      if before is some(limit) and id >= limit { continue }
      visit = access.visit(state, viewer, reader_id, id)
      if visit.counts_by_default() { return (id, visit) }
    }
  }

  fail not_tested()
}

fn not_tested() -> error.Error {
  error.conflict("That needs a visit on which her size was tested.", code: "size_not_tested")
}

spec fn is_before(id: Str, limit: Str?) -> Bool {
  if limit is some(end) { id < end } else { true }
}
