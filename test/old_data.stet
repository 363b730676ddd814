// Starts the built server on data that earlier builds saved, for the library "elm".
import error
import exec
import io
import json { Json }
import web
import ./built_server { Made, sign_in, start, Trial, Visit }

data Refusal is Json { error: Text }

// Starts the server on these files, and runs `check` as that library.
fn with_old_data(files: [(Str, [u8])], check: fn(web.Client) fails error.Error | json.Error) {
  io.make_folders("data")
  for (name, contents) in files { io.save("data/{name}", contents) }
  server = start()
  check(sign_in("/login"))
  _ = exec.stop(server, :term, 10s)
  for name in io.list_names("data") { io.remove("data/{name}") }
}

// Ada is the only reader, and her one visit has four results of 4,000 ms.
const before_corrections = embed "before_corrections/"

const adas_visit: Url =
  "/readers/066493afaee220db2667aed538bcd83c/visits/066493afaee9f018c0e010f4eb2fa489"

const fourth_trial = 144_791

const as_it_was_shown = [
  `{"id":"066493afaee9f018c0e010f4eb2fa489","started_at":"2027-01-08T19:08:50.710Z"`,
  `"device_name":"tablet"`,
  `"screen":{"width_mm":200,"width_px":1000,"height_px":750,"distance_mm":400}`,
  `"is_complete":false,"stage":"size_down","trials_completed":4,"best_words_per_minute":150`,
  `"recommended":null,"may_need_larger":false,"side_test":false}`,
].join(",")

const slip = `{"reading_ms":40000,"missed_words":0}`

fn correct(api: web.Client, trial: Int) -> web.Response {
  body = web.Body.json(`{"reading_ms":4000,"missed_words":0}`)
  :response(reply) = api.send("{adas_visit}/trials/{trial}/result", web.Request {
    method: "PUT",
    body,
  }) else panic("the server didn't reply")

  reply
}

fn check_corrections(api: web.Client) {
  refused = correct(api, fourth_trial)
  if refused.status != 409 or json.decode<Refusal>(refused.body).error != "not_latest_result" {
    panic("an old result wasn't refused")
  }

  if api.get(adas_visit).text() != as_it_was_shown { panic("her visit has changed") }

  fifth = api.post_json<Trial>("{adas_visit}/trials", "\{}").id
  _ = api.post_json<Visit>("{adas_visit}/trials/{fifth}/result", slip)
  if correct(api, fifth).parse_json<Visit>().trials_completed != 5 { panic("her count is wrong") }

  // After the slip, she'd have been shown 37 again.
  if api.post_json<Trial>("{adas_visit}/trials", "\{}").print.font_px != 24 {
    panic("her fifth result wasn't corrected")
  }
}

// Cy needed 37 pixels on a visit in black on white, and then 74 on one in brown on cream. That
// build was then started 100 times with AFTER_RESTORE=1.
const before_side_tests = embed "before_side_tests/"

const cy: Url = "/readers/0664975786c7d0a2ee31dcf35936838d"
const her_last_trial = 57_770

fn check_ordinary_visits(api: web.Client) {
  if api.get("{cy}/visits").text().count(`"side_test":false`) != 2 {
    panic("an old visit isn't an ordinary one")
  }

  told = json.parse(api.get("{cy}/settings").text())
  print = told.at("devices").item(0).at("print")
  if print.at("font_px").int() != 74 or print.at("colors").text() != "brown_on_cream" {
    panic("her settings have changed")
  }

  if not api.get("{cy}/comparison").text().contains(`{"trend":"unknown","percent":null}`) {
    panic("she has a trend across colors")
  }
}

// A hundred of today's skips would leave her no sentences.
fn check_old_restores(api: web.Client) {
  id = api.post_json<Made>("{cy}/visits", `{"device_id":"0664975786cfa01e55c2c218784d4d77"}`).id
  if api.post_json<Trial>("{cy}/visits/{id}/trials", "\{}").id != her_last_trial + 100_001 {
    panic("the old restores didn't skip 1,000 each")
  }
}

fn main() {
  with_old_data(before_corrections, check_corrections)
  with_old_data(before_side_tests, api => {
    check_ordinary_visits(api)
    check_old_restores(api)
  })
}
