// The route that gives a reader her settings for each of her devices.
import error
import json { Json }
import server/http { Request, SignedIn }
import server/verbs { Verbs }
import ./access { saved_device, saved_menu, saved_visit, Viewer }
import ./reading/choice { Choice, choose, has_fluent_pair, has_large_size }
import ./reading/print { Print }
import ./reading/screen { Millimeters }
import ./reading/search { Search }
import ./state { database, Device, State }
import ./visit_picking { named_visit, source_of_settings, still_stands }
import ./visits { VisitResponse }

pub fn add_routes(edit router: http.Router<Text>) {
  router.read("GET /readers/:reader_id/settings", show_settings)
}

data WhichVisit is http.Query { visit_id: Text? }
type Problem = no_fluent_look | sizes_too_small

// A device with a menu has either a choice or a problem, and any other has neither.
data DeviceSettings {
  id: Text,
  name: Text,
  print: Print,
  choice: Choice? = none,
  problem: Problem? = none,
  hold_within_mm: Millimeters? = none,
}

data SettingsResponse is Json { visit: VisitResponse, devices: List<DeviceSettings> }

fn show_settings(
  caller: SignedIn<Text>,
  request: Request,
  reader_id: Str,
  which: WhichVisit,
) -> SettingsResponse {
  database.read(request, state => {
    her_settings(state, access.viewer_for(caller), reader_id, which.visit_id)
  })
}

fn her_settings(state: State, viewer: Viewer, reader_id: Str, wanted: Text?) -> SettingsResponse {
  // Each print suits that device as it's measured now, and she read it on the visit that's named.
  claim if succeeds {
    saved_visit(state, viewer, reader_id, result.visit.id) is some(visit)
      and every told in result.devices {
        saved_device(state, viewer, reader_id, told.id) is some(device)
          and visit.search.was_fluent_in(told.print, device.screen)
      }
  }

  // What she's told to pick is from that visit too, and from that device's menu as it is now.
  claim if succeeds {
    saved_visit(state, viewer, reader_id, result.visit.id) is some(visit)
      and every told in result.devices {
        saved_device(state, viewer, reader_id, told.id) is some(device)
          and told.follows_menu(state, viewer, visit.search, device)
      }
  }

  // No device is left out.
  claim if succeeds {
    every id: Text {
      if saved_device(state, viewer, reader_id, id) is not none {
        any told in result.devices { told.id == id }
      }
    }
  }

  // It's the visit that she asked for, or else the earliest that still stands.
  claim if succeeds and wanted is some(id) { result.visit.id == id }
  claim if succeeds and wanted is none {
    still_stands(state, viewer, reader_id, result.visit.id) and every id: Text {
      if still_stands(state, viewer, reader_id, id) { result.visit.id <= id }
    }
  }

  // A side test is never the source unless she names it. This isn't a repeat: `still_stands` takes
  // `counts_by_default` on trust, so a slip in that would leave the claim above true.
  claim if succeeds and wanted is none {
    saved_visit(state, viewer, reader_id, result.visit.id)?.is_side_test == false
  }

  devices = access.devices(state, viewer, reader_id)
  (id, visit) = if wanted is some(named_id) {
    named_visit(state, viewer, reader_id, named_id)
  } else {
    source_of_settings(state, viewer, reader_id)
  }

  // An older visit's settings would be too small for someone whose sight has faded since.
  if visit.search.recommended is none {
    fail error.conflict(
      "She wasn't fluent twice at any one size on that visit.",
      code: "no_fluent_size",
    )
  }

  SettingsResponse {
    visit: visits.describe(id, visit),
    devices: settings_for(state, viewer, visit.search, devices),
  }
}

// Whether a device with a menu has a choice that suits her whenever there is one, and else a
// problem.
spec fn DeviceSettings.follows_menu(
  self,
  state: State,
  viewer: Viewer,
  search: Search,
  device: Device,
) -> Bool {
  menu_id = device.menu_id else return @choice is none and @problem is none
  menu = saved_menu(state, viewer, menu_id) else return false
  if not has_fluent_pair(search, menu) {
    @choice is none and @problem == :no_fluent_look
  } else if not has_large_size(search, menu, device.screen) {
    @choice is none and @problem == :sizes_too_small
  } else {
    @problem is none and @choice is some(choice) and choice.suits(search, menu, device.screen)
  }
}

fn settings_for(
  state: State,
  viewer: Viewer,
  search: Search,
  devices: [(Text, Device)],
) -> List<DeviceSettings> {
  proved require search.recommended is not none
  claim result.size == devices.size
  claim every i, (id, device) in devices {
    result[i].id == id
      and search.was_fluent_in(result[i].print, device.screen)
      and result[i].follows_menu(state, viewer, search, device)
  }

  devices.map(((id, device)) => device_settings(state, viewer, search, id, device))
}

fn device_settings(
  state: State,
  viewer: Viewer,
  search: Search,
  id: Str,
  device: Device,
) -> DeviceSettings {
  proved require search.recommended is not none
  claim result.id == id and search.was_fluent_in(result.print, device.screen)
  claim result.follows_menu(state, viewer, search, device)

  print = search.recommended_print(device.screen) else panic("she has a size")
  plain = DeviceSettings { id, name: device.name, print }
  menu = access.menu_of(state, viewer, device) else return plain
  match choose(search, menu, device.screen) {
    :choice(choice) => DeviceSettings { ..plain, choice }
    :no_fluent_look => DeviceSettings { ..plain, problem: :no_fluent_look }
    :sizes_too_small(hold_within_mm) => DeviceSettings {
      ..plain,
      problem: :sizes_too_small,
      hold_within_mm,
    }
  }
}
