// Checks the built server, with real sockets and files.
import exec
import io
import json { Json }
import unix
import web
import ./built_server { Made, Print, sign_in, start, Trial, Visit }

data NewVisit is Json { device_id: Text }
data TrialResult is Json { reading_ms: Int, missed_words: Int }
data SizeEntry is Json { label: Text, font_px: Int }
data SpacingEntry { label: Text, spacing: Text }
data SchemeEntry { label: Text, colors: Text }

data NewMenu is Json {
  name: Text,
  sizes: List<SizeEntry>,
  spacings: List<SpacingEntry>,
  schemes: List<SchemeEntry>,
}

data Choice is Json { size: SizeEntry }
data Menus is Json { menus: List<Made> }
data Device is Json { print: Print, choice: Choice? }
data Settings is Json { devices: List<Device> }

const tablet =
  `{"name":"tablet","screen":{"width_mm":200,"width_px":1000,"height_px":750,"distance_mm":400}}`

const phone =
  `{"name":"phone","screen":{"width_mm":65,"width_px":390,"height_px":844,"distance_mm":300}}`

fn long_label(number: Int) -> Text { "📕".repeat(number) + "📖".repeat(100 - number) }

// It has every entry that a menu may have, and each character of its labels takes 12 bytes.
fn largest_menu() -> Text {
  spacings = ["normal", "wide", "extra_wide"]
  schemes = ["black_on_white", "brown_on_cream", "white_on_black", "yellow_on_black"]
  menu = NewMenu {
    name: long_label(0),
    sizes: List.filled_by(50, i => SizeEntry { label: long_label(i), font_px: 2 * i + 1 }),
    spacings: List.filled_by(3, i => SpacingEntry { label: long_label(i), spacing: spacings[i] }),
    schemes: List.filled_by(4, i => SchemeEntry { label: long_label(i), colors: schemes[i] }),
  }

  json.encode(menu).replace("📕", `\ud83d\udcd5`).replace("📖", `\ud83d\udcd6`)
}

// Fills the library's quota with the largest menu, and returns the first one's id.
fn add_largest_menus(api: web.Client) -> Text {
  menu = largest_menu()
  ids = List.filled_by(200, _ => api.post_json<Made>("/menus", menu).id)
  if api.get_json<Menus>("/menus").menus.map(it => it.id) != ids { panic("a menu is missing") }
  ids[0]
}

data Reader { path: Url, tablet_id: Text }

// She has the longest name, a tablet, and a phone with that menu.
fn add_reader(api: web.Client, menu_id: Str) -> Reader {
  name = json.object().put("name", "é".repeat(100)).finish()
  path: Url = "/readers/{api.post_json<Made>("/readers", name).id}"
  tablet_id = api.post_json<Made>("{path}/devices", tablet).id
  with_menu = phone.replace(`"screen"`, `"menu_id":` + json.quote(menu_id) + `,"screen"`)
  _ = api.post_json<Made>("{path}/devices", with_menu)
  Reader { path, tablet_id }
}

// Returns the new visit's path.
fn start_visit(api: web.Client, reader: Reader) -> Url {
  body = json.encode(NewVisit { device_id: reader.tablet_id })
  "{reader.path}/visits/{api.post_json<Made>("{reader.path}/visits", body).id}"
}

fn begin_trial(api: web.Client, visit: Url) -> Trial {
  api.post_json<Trial>("{visit}/trials", "\{}")
}

// She's slow in print under 37 pixels. The server is killed during every tenth trial, and she never
// finishes that one.
fn complete_visit_despite_kills(api: web.Client, edit server: exec.Child, visit: Url) {
  var seen = Set<Text>()
  loop {
    trial = begin_trial(api, visit)
    if seen.has(trial.sentence) { panic("a sentence came twice") }
    seen.add(trial.sentence)
    if seen.size % 10 == 0 {
      _ = exec.stop(server, :kill, 0s)
      server = start()
      continue
    }

    reading_ms = if trial.print.font_px >= 37 { 4_000 } else { 8_000 }
    result = json.encode(TrialResult { reading_ms, missed_words: 0 })
    if api.post_json<Visit>("{visit}/trials/{trial.id}/result", result).is_complete { return }
  }
}

fn check_settings(api: web.Client, reader: Reader) {
  devices = api.get_json<Settings>("{reader.path}/settings").devices
  if devices.map(device => device.print.font_px) != [37, 34] { panic("her settings are wrong") }
  if devices[1].choice?.size.font_px != 35 { panic("her choice is wrong") }
}

fn copy_folder(from: Path, to: Path) {
  io.make_folders(to)
  for name in io.list_names(from) { io.copy_file("{from}/{name}", "{to}/{name}") }
}

// A backup and a restore, as README.md has them.
fn check_restore(api: web.Client, edit server: exec.Child, visit: Url) {
  _ = exec.stop(server, :term, 10s)
  copy_folder("data", "backup")
  server = start()
  lost = begin_trial(api, visit).id

  _ = exec.stop(server, :term, 10s)
  io.rename("data", "lost")
  copy_folder("backup", "data")
  _ = exec.stop(start([exec.EnvVar { name: "AFTER_RESTORE", value: "1" }]), :kill, 0s)
  server = start()
  if begin_trial(api, visit).id != (lost + 3_782) % 226_981 {
    panic("the restore didn't skip 3,782 sentences")
  }
}

// On Windows, :term is a kill.
fn check_clean_stop(server: exec.Child) {
  stopped = exec.stop(server, :term, 10s)
  if stopped is not :exited(0) and Process.system() is not :windows {
    panic("the server didn't stop cleanly")
  }
}

fn main() {
  var server = start()
  api = sign_in("/join")
  reader = add_reader(api, add_largest_menus(api))
  complete_visit_despite_kills(api, edit server, start_visit(api, reader))
  check_settings(api, reader)
  check_restore(api, edit server, start_visit(api, reader))
  check_clean_stop(server)
}
