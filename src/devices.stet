// The routes for a reader's devices.
import json { Json }
import server/http { Created, Reply, Request, Response, SignedIn }
import server/private_rows { Private }
import server/verbs { Verbs }
import ./access { Viewer }
import ./name { Name }
import ./reading/screen { Screen }
import ./state { database, Device, State }

pub fn add_routes(edit router: http.Router<Text>) {
  router.write("POST /readers/:reader_id/devices", create)
  router.read("GET /readers/:reader_id/devices", list)
  router.write("PUT /readers/:reader_id/devices/:id", update)
  router.write("DELETE /readers/:reader_id/devices/:id", delete)
}

data NewDevice is Json { name: Name, screen: Screen, menu_id: Text? }
data DeviceResponse is Json { id: Text, name: Text, screen: Screen, menu_id: Text? }
data DevicesResponse is Json { devices: List<DeviceResponse> }

fn describe(id: Str, device: Device) -> DeviceResponse {
  DeviceResponse { id, name: device.name, screen: device.screen, menu_id: device.menu_id }
}

// Fails unless the menu, if there is one, is the viewer's.
fn device_from(state: State, viewer: Viewer, new: NewDevice) -> Device {
  if new.menu_id is some(id) { _ = access.menu(state, viewer, id) }
  Device { name: new.name, screen: new.screen, menu_id: new.menu_id }
}

fn create(caller: SignedIn<Text>, request: Request, reader_id: Str, new: NewDevice) -> Response {
  database.write(request, caller, (state, tx) => {
    viewer = access.writer_for(tx)
    _ = access.reader(state, viewer, reader_id)
    id = tx.new_id()
    device = device_from(state, viewer, new)
    state.devices.insert((tx.user_id, reader_id, id), Private(tx.user_id, device))
    Created(describe(id, device)).respond()
  })
}

fn list(caller: SignedIn<Text>, request: Request, reader_id: Str) -> DevicesResponse {
  database.read(request, state => {
    devices = access.devices(state, access.viewer_for(caller), reader_id)
    DevicesResponse { devices: devices.map(((id, device)) => describe(id, device)) }
  })
}

fn update(
  caller: SignedIn<Text>,
  request: Request,
  reader_id: Str,
  id: Str,
  new: NewDevice,
) -> Response {
  database.write(request, caller, (state, tx) => {
    viewer = access.writer_for(tx)
    _ = access.device(state, viewer, reader_id, id)
    device = device_from(state, viewer, new)
    state.devices.put((tx.user_id, reader_id, id), Private(tx.user_id, device))
    http.json_of(200, describe(id, device))
  })
}

fn delete(caller: SignedIn<Text>, request: Request, reader_id: Str, id: Str) -> Response {
  database.write(request, caller, (state, tx) => {
    _ = access.device(state, access.writer_for(tx), reader_id, id)
    state.devices.remove((tx.user_id, reader_id, id))
    http.empty(204)
  })
}
