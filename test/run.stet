// Checks the built server, with real sockets and files. It's run in an empty folder, with the
// program's path in PROGRAM, a free port in PORT, and its address in URL.
import exec
import io
import json { Json }
import settings
import unix
import web

data Login is Json { name: Text, password: Text }
data Joined is Json { token: Text }
data Made is Json { id: Text }
data NewVisit is Json { device_id: Text }
data Print is Json { font_px: Int }
data Trial is Json { id: Int, sentence: Text, print: Print }
data TrialResult is Json { reading_ms: Int, missed_words: Int }
data Visit is Json { is_complete: Bool }
data SizeEntry is Json { label: Text, font_px: Int }
data SpacingEntry { label: Text, spacing: Text }
data SchemeEntry { label: Text, colors: Text }

data NewMenu is Json {
  name: Text,
  sizes: List<SizeEntry>,
  spacings: List<SpacingEntry>,
  schemes: List<SchemeEntry>,
}

data Choice is Json { size: SizeEntry }
data Menus is Json { menus: List<Made> }
data Device is Json { print: Print, choice: Choice? }
data Settings is Json { devices: List<Device> }

const tablet =
  `{"name":"tablet","screen":{"width_mm":200,"width_px":1000,"height_px":750,"distance_mm":400}}`

const phone =
  `{"name":"phone","screen":{"width_mm":65,"width_px":390,"height_px":844,"distance_mm":300}}`

fn long_label(number: Int) -> Text { "📕".repeat(number) + "📖".repeat(100 - number) }

// It has every entry that a menu may have, and each character of its labels takes 12 bytes.
fn largest_menu() -> Text {
  spacings = ["normal", "wide", "extra_wide"]
  schemes = ["black_on_white", "brown_on_cream", "white_on_black", "yellow_on_black"]
  menu = NewMenu {
    name: long_label(0),
    sizes: List.filled_by(50, i => SizeEntry { label: long_label(i), font_px: 2 * i + 1 }),
    spacings: List.filled_by(3, i => SpacingEntry { label: long_label(i), spacing: spacings[i] }),
    schemes: List.filled_by(4, i => SchemeEntry { label: long_label(i), colors: schemes[i] }),
  }

  json.encode(menu).replace("📕", `\ud83d\udcd5`).replace("📖", `\ud83d\udcd6`)
}

// Starts the server, and waits until it says that it's ready.
fn start(variables: List<exec.EnvVar> = []) -> exec.Child {
  program = settings.program("PROGRAM") else panic("PROGRAM isn't set")
  options = exec.Start {
    output: :pipe,
    error: :inherit,
    settings: variables,
    overrides: exec.any_environment(),
  }

  :started(server) = exec.start(program, options) else panic("the server didn't start")
  if Exec.stream(server, :output)?.next() is none { panic("the server didn't start") }
  server
}

fn copy_folder(from: Path, to: Path) {
  io.make_folders(to)
  for name in io.list_names(from) { io.copy_file("{from}/{name}", "{to}/{name}") }
}

fn main() {
  url = settings.url("URL") else panic("URL isn't set")
  var api = web.Client { site: web.site(url) }, server = start()
  login = Login { name: "elm", password: "a long password" }
  token = api.post_json<Joined>("/join", json.encode(login)).token
  api.auth = web.bearer_from_secret(copy token, url)
  name = json.object().put("name", "é".repeat(100)).finish()
  reader = api.post_json<Made>("/readers", name).id
  device_id = api.post_json<Made>("/readers/{reader}/devices", tablet).id
  menu = largest_menu()
  menu_ids = List.filled_by(200, _ => api.post_json<Made>("/menus", menu).id)
  if api.get_json<Menus>("/menus").menus.map(it => it.id) != menu_ids { panic("a menu is missing") }
  with_menu = phone.replace(`"screen"`, `"menu_id":` + json.quote(menu_ids[0]) + `,"screen"`)
  _ = api.post_json<Made>("/readers/{reader}/devices", with_menu)
  visit = api.post_json<Made>("/readers/{reader}/visits", json.encode(NewVisit { device_id })).id

  var seen = Set<Text>()
  loop {
    trial = api.post_json<Trial>("/readers/{reader}/visits/{visit}/trials", "\{}")
    if seen.has(trial.sentence) { panic("a sentence came twice") }
    seen.add(trial.sentence)

    // The server is killed during every tenth trial, and she never finishes that one.
    if seen.size % 10 == 0 {
      _ = exec.stop(server, :kill, 0s)
      server = start()
      continue
    }

    reading_ms = if trial.print.font_px >= 37 { 4_000 } else { 8_000 }
    progress = api.post_json<Visit>(
      "/readers/{reader}/visits/{visit}/trials/{trial.id}/result",
      json.encode(TrialResult { reading_ms, missed_words: 0 }),
    )

    if progress.is_complete { break }
  }

  devices = api.get_json<Settings>("/readers/{reader}/settings").devices
  if devices.map(device => device.print.font_px) != [37, 34] { panic("her settings are wrong") }
  if devices[1].choice?.size.font_px != 35 { panic("her choice is wrong") }

  // A backup and a restore, as README.md has them.
  next_visit =
    api.post_json<Made>("/readers/{reader}/visits", json.encode(NewVisit { device_id })).id
  _ = exec.stop(server, :term, 10s)
  copy_folder("data", "backup")
  server = start()
  first = api.post_json<Trial>("/readers/{reader}/visits/{next_visit}/trials", "\{}").id
  _ = exec.stop(server, :term, 10s)
  io.rename("data", "lost")
  copy_folder("backup", "data")
  _ = exec.stop(start([exec.EnvVar { name: "AFTER_RESTORE", value: "1" }]), :kill, 0s)
  server = start()
  trial = api.post_json<Trial>("/readers/{reader}/visits/{next_visit}/trials", "\{}")
  if trial.id != (first + 3_782) % 226_981 { panic("the restore didn't skip 3,782 sentences") }

  // On Windows, :term is a kill.
  stopped = exec.stop(server, :term, 10s)
  if stopped is not :exited(0) and Process.system() is not :windows {
    panic("the server didn't stop cleanly")
  }
}
