// What the scripts share. Each is run in an empty folder, with the built program's path in PROGRAM,
// a free port in PORT, and its address in URL.
import exec
import json { Json }
import settings
import web

// The parts of replies that the scripts look at.
data Joined is Json { token: Text }
pub data Made is Json { id: Text }
pub data Print { font_px: Int }
pub data Trial is Json { id: Int, sentence: Text, print: Print }
pub data Visit is Json { is_complete: Bool, trials_completed: Int }

// Starts the server, and waits until it says that it's ready.
pub fn start(variables: List<exec.EnvVar> = []) -> exec.Child {
  program = settings.program("PROGRAM") else panic("PROGRAM isn't set")
  options = exec.Start {
    output: :pipe,
    error: :inherit,
    settings: variables,
    overrides: exec.any_environment(),
  }

  :started(server) = exec.start(program, options) else panic("the server didn't start")
  if Exec.stream(server, :output)?.next() is none { panic("the server didn't start") }
  server
}

// Returns a client for the library "elm". `route` is "/join" or "/login".
pub fn sign_in(route: Url) -> web.Client {
  url = settings.url("URL") else panic("URL isn't set")
  var api = web.Client { site: web.site(url) }
  token = api.post_json<Joined>(route, `{"name":"elm","password":"elm password"}`).token
  api.auth = web.bearer_from_secret(copy token, url)
  api
}
