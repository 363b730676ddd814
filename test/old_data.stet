// Starts the built server on data that the last build without corrections saved. In it, the library
// "elm" has one reader, whose one visit has four results of 4,000 ms.
import exec
import io
import json { Json }
import settings
import web

data Joined is Json { token: Text }
data Print { font_px: Int }
data Trial is Json { id: Int, print: Print }
data Visit is Json { trials_completed: Int }
data Refusal is Json { error: Text }

const old_files = embed "before_corrections/"

const visit: Url =
  "/readers/066493afaee220db2667aed538bcd83c/visits/066493afaee9f018c0e010f4eb2fa489"

const fourth_trial = 144_791

const as_it_was_shown = [
  `{"id":"066493afaee9f018c0e010f4eb2fa489","started_at":"2027-01-08T19:08:50.710Z"`,
  `"device_name":"tablet"`,
  `"screen":{"width_mm":200,"width_px":1000,"height_px":750,"distance_mm":400}`,
  `"is_complete":false,"stage":"size_down","trials_completed":4,"best_words_per_minute":150`,
  `"recommended":null,"may_need_larger":false,"side_test":false}`,
].join(",")

const slip = `{"reading_ms":40000,"missed_words":0}`

fn correct(api: web.Client, trial: Int) -> web.Response {
  body = web.Body.json(`{"reading_ms":4000,"missed_words":0}`)
  :response(reply) = api.send("{visit}/trials/{trial}/result", web.Request { method: "PUT", body })
    else panic("the server didn't reply")
  reply
}

fn main() {
  io.make_folders("data")
  for (name, contents) in old_files { io.save("data/{name}", contents) }

  program = settings.program("PROGRAM") else panic("PROGRAM isn't set")
  options = exec.Start { output: :pipe, error: :inherit, overrides: exec.any_environment() }
  :started(server) = exec.start(program, options) else panic("the server didn't start")
  if Exec.stream(server, :output)?.next() is none { panic("the server didn't start") }

  url = settings.url("URL") else panic("URL isn't set")
  var api = web.Client { site: web.site(url) }
  token = api.post_json<Joined>("/login", `{"name":"elm","password":"elm password"}`).token
  api.auth = web.bearer_from_secret(copy token, url)

  refused = correct(api, fourth_trial)
  if refused.status != 409 or json.decode<Refusal>(refused.body).error != "not_latest_result" {
    panic("an old result wasn't refused")
  }

  if api.get(visit).text() != as_it_was_shown { panic("her visit has changed") }

  fifth = api.post_json<Trial>("{visit}/trials", "\{}").id
  _ = api.post_json<Visit>("{visit}/trials/{fifth}/result", slip)
  if correct(api, fifth).parse_json<Visit>().trials_completed != 5 { panic("her count is wrong") }

  // After the slip, she'd have been shown 37 again.
  if api.post_json<Trial>("{visit}/trials", "\{}").print.font_px != 24 {
    panic("her fifth result wasn't corrected")
  }

  _ = exec.stop(server, :term, 10s)
}
