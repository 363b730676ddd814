// What the scenes share. A scene runs the real server on a simulated network, disk and clock.
import json
import server/scenarios { TestClient, anonymous, as_user }
import ./main
import ./reading/screen { Screen }

pub fn with_server(scene: fn()) { scenarios.run(main.main, scene) }

pub fn sign_up(name: Str) -> TestClient {
  as_user(name).with_login(anonymous().post("/join", "name={name}&password={name}+password", :form))
}

pub fn log_in(name: Str) -> TestClient {
  as_user(name)
    .with_login(anonymous().post("/login", "name={name}&password={name}+password", :form))
}

// Returns the new reader's path.
pub fn add_reader(library: TestClient, name: Str = "Ada") -> Text {
  "/readers/{library.post("/readers", json.object().put("name", name).finish()).text_at("id")}"
}

pub fn device_json(name: Str, screen: Screen) -> Text {
  json.object().put("name", name).put("screen", screen).finish()
}

// Returns the new device's id.
pub fn add_device(library: TestClient, reader: Str, screen: Screen, name: Str = "tablet") -> Text {
  library.post("{reader}/devices", device_json(name, screen)).text_at("id")
}

pub fn visit_json(device_id: Str) -> Text { json.object().put("device_id", device_id).finish() }

// Returns the new visit's path.
pub fn start_visit(library: TestClient, reader: Str, device_id: Str) -> Text {
  "{reader}/visits/{library.post("{reader}/visits", visit_json(device_id)).text_at("id")}"
}
