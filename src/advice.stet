// The routes that tell a reader what her visits found.
import error
import json { Json }
import server/http { Request, SignedIn }
import server/verbs { Verbs }
import ./access { Viewer }
import ./reading/print { Print }
import ./reading/search { Search }
import ./reading/visit { Visit }
import ./state { database, Device, State }
import ./visits { VisitResponse }

pub fn add_routes(edit router: http.Router<Text>) {
  router.read("GET /readers/:reader_id/settings", show_settings)
}

data WhichVisit is http.Query { visit_id: Text? }
data DeviceSettings { id: Text, name: Text, print: Print }
data SettingsResponse is Json { visit: VisitResponse, devices: List<DeviceSettings> }

fn show_settings(
  caller: SignedIn<Text>,
  request: Request,
  reader_id: Str,
  which: WhichVisit,
) -> SettingsResponse {
  database.read(request, state => {
    viewer = access.viewer_for(caller)
    devices = access.devices(state, viewer, reader_id)
    (id, visit) = tested_visit(state, viewer, reader_id, which.visit_id)

    // An older visit's settings would be too small for someone whose sight has faded since.
    if visit.search.recommended is none {
      fail error.conflict("She wasn't fluent at any size on that visit.", code: "no_fluent_size")
    }

    SettingsResponse {
      visit: visits.describe(id, visit),
      devices: settings_for(visit.search, devices),
    }
  })
}

fn settings_for(search: Search, devices: [(Text, Device)]) -> List<DeviceSettings> {
  proved require search.recommended is not none
  claim result.size == devices.size
  claim every i, (id, device) in devices {
    result[i].id == id and search.was_fluent_in(result[i].print, device.screen)
  }

  devices.map(((id, device)) => DeviceSettings {
    id,
    name: device.name,
    print: search.recommended_print(device.screen) else panic("she has a size"),
  })
}

// The visit that was asked for, or else her latest in which the search for a size has ended.
fn tested_visit(state: State, viewer: Viewer, reader_id: Str, wanted: Text?) -> (Text, Visit) {
  if wanted is some(id) {
    visit = access.visit(state, viewer, reader_id, id)
    if visit.search.has_tested_size() { return (id, visit) }
  } else {
    for row in state.visits.all().under((viewer.library(), reader_id)).reversed() {
      id = row.key().2
      visit = access.visit(state, viewer, reader_id, id)
      if visit.search.has_tested_size() { return (id, visit) }
    }
  }

  fail error.conflict("Her size hasn't been tested yet.", code: "size_not_tested")
}
