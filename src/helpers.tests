// What the scenes share. A scene runs the real server on a simulated network, disk and clock.
// One that has a visit uses test_reader.tests too.
import json
import server/scenarios { Reply, TestClient, anonymous, as_user }
import ./main
import ./reading/menu { Menu }
import ./reading/screen { Screen }

pub fn with_server(scene: fn()) { scenarios.run(main.main, scene) }

pub fn sign_up(name: Str) -> TestClient {
  as_user(name).with_login(anonymous().post("/join", "name={name}&password={name}+password", :form))
}

pub fn log_in(name: Str) -> TestClient {
  as_user(name)
    .with_login(anonymous().post("/login", "name={name}&password={name}+password", :form))
}

pub fn put_password(library: TestClient, from: Str, to: Str) -> Reply {
  body = json.object().put("old_password", from).put("new_password", to).finish()
  library.put("/me/password", body)
}

// Returns the new reader's path.
pub fn add_reader(library: TestClient, name: Str = "Ada") -> Text {
  "/readers/{library.post("/readers", json.object().put("name", name).finish()).text_at("id")}"
}

// Returns the new menu's id.
pub fn add_menu(library: TestClient, menu: Menu) -> Text {
  library.post("/menus", json.encode(menu)).text_at("id")
}

data DeviceBody is json.Json { name: Text, screen: Screen, menu_id: Text? }

pub fn device_json(name: Str, screen: Screen, menu_id: Str? = none) -> Text {
  json.encode(DeviceBody { name, screen, menu_id })
}

// Returns the new device's id.
pub fn add_device(
  library: TestClient,
  reader: Str,
  screen: Screen,
  name: Str = "tablet",
  menu_id: Str? = none,
) -> Text {
  library.post("{reader}/devices", device_json(name, screen, menu_id)).text_at("id")
}

pub fn visit_json(device_id: Str) -> Text { json.object().put("device_id", device_id).finish() }

pub fn id_of(path: Str) -> Str { path.cut_last('/').1 else panic("that isn't a path") }

pub fn result_json(reading_ms: Int, missed_words: Int = 0) -> Text {
  json.object().put("reading_ms", reading_ms).put("missed_words", missed_words).finish()
}

// The status and the code, as in "409 size_not_tested".
pub fn refusal(reply: Reply) -> Text { "{reply.status()} {reply.text_at("error")}" }

// The JSON of whatever follows a device's `print` in her settings.
pub fn after_print(settings: Reply, device: Int = 1) -> Text {
  print = settings.json_at("devices.{device}.print")
  rest = settings.json_at("devices.{device}").cut_text(print).1 else panic("it has a print")
  rest.trim_prefix(",").trim_suffix("}")
}

// The labels of a device's choice, and its characters per line, as in "M Loose Dark 22".
pub fn picked(settings: Reply, device: Int = 1) -> Text {
  expect not after_print(settings, device).contains("problem")
  at = "devices.{device}.choice"
  labels = ["size", "spacing", "scheme"].map(list => settings.text_at("{at}.{list}.label"))
  "{labels.join(" ")} {settings.int_at("{at}.characters_per_line")}"
}
