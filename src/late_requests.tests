// Scenes in which a request finishes arriving after its token has been ended.
import json
import server/scenarios { Call, Reply, TestClient, as_user, served_routes, stored_rows, wait }
import ./helpers {
  add_menu, add_reader, device_json, log_in, put_password, result_json, sign_up, visit_json,
  with_server,
}
import ./reading/samples { inky, slows_below, tablet, well }
import ./test_reader { TestReader }

// Sends all of `call` but its last byte, runs `meanwhile`, and then sends that byte.
fn send_late(call: Call, is_chunked: Bool, meanwhile: fn()) -> Reply {
  var text = "{call.method} {call.path} HTTP/1.1\r\nhost: 127.0.0.1\r\n"
  for (name, value) in call.headers { text.add("{name}: {value}\r\n") }
  text.add("content-type: application/json\r\n")
  text.add(
    if is_chunked {
      "transfer-encoding: chunked\r\n\r\n{call.body.size.hex(1)}\r\n{call.body}\r\n0\r\n\r\n"
    } else {
      "content-length: {call.body.size}\r\n\r\n{call.body}"
    }
  )

  _ = scenarios.write("late", text[..text.size - 1], 100ms)
  meanwhile()
  replies = scenarios.write("late", text.last_bytes(1), 1s)
  scenarios.close("late")
  replies[0]
}

test "a read that's held back during a change of password gets no record" with scenarios {
  route = each("/readers", "ADA/settings", "/menus")
  with_server(() => {
    elm = sign_up("elm")
    ada = TestReader(elm, menu_id: add_menu(elm, inky))
    _ = ada.start_visit().read_to_end(look => slows_below(93, look))
    reply = send_late(elm.new_request("GET", route.replace("ADA", ada.path), "\{}"), false, () => {
      changed = put_password(elm, "elm password", "three red acorns")
      _ = add_reader(as_user("elm").with_login(changed), "Dora")
    })

    expect reply.status() == 401
    expect not ["Ada", "Dora", "tablet", "Inky"].any(word => reply.contains(word))
  })
}

// Gives the library some records, and returns a good request for each route that needs a token.
fn good_requests(library: TestClient) -> List<Call> {
  (reader, menu) = (TestReader(library), "/menus/{add_menu(library, inky)}")
  for _ in 0..2 {
    _ = reader.start_visit().read_to_end(look => slows_below(93, look))
  }

  under_way = reader.start_visit()
  finished = under_way.read_one(_ => well).path
  open = under_way.begin_trial().path

  (ada, visit, device_id) = (reader.path, under_way.path, reader.tablet_id)
  (device, empty) = ("{ada}/devices/{device_id}", "\{}")
  requests: List<(Text, Text, Text)> = [
    ("POST", "/logout", empty),
    ("DELETE", "/me", `{"password":"elm password"}`),
    ("PUT", "/me/password", `{"old_password":"elm password","new_password":"three red acorns"}`),
    ("POST", "/readers", `{"name":"Dora"}`),
    ("GET", "/readers", empty),
    ("PUT", ada, `{"name":"Dora"}`),
    ("DELETE", ada, empty),
    ("POST", "/menus", json.encode(inky)),
    ("GET", "/menus", empty),
    ("PUT", menu, json.encode(inky)),
    ("DELETE", menu, empty),
    ("POST", "{ada}/devices", device_json("spare", tablet)),
    ("GET", "{ada}/devices", empty),
    ("PUT", device, device_json("spare", tablet)),
    ("DELETE", device, empty),
    ("POST", "{ada}/visits", visit_json(device_id)),
    ("GET", "{ada}/visits", empty),
    ("GET", visit, empty),
    ("DELETE", visit, empty),
    ("POST", "{visit}/trials", empty),
    ("POST", "{open}/result", result_json(4_000)),
    ("PUT", "{finished}/result", result_json(5_000)),
    ("POST", "{open}/interruption", empty),
    ("GET", "{ada}/settings", empty),
    ("GET", "{ada}/comparison", empty),
  ]

  // Only /join, /login and /healthz are left out.
  expect requests.size == served_routes().size - 3
  requests.map(((method, path, body)) => library.new_request(method, path, body))
}

// The server reads each of these in its own way. A large body is one that only some routes allow.
type Body = small | chunked | large

fn takes_large_body(call: Call) -> Bool {
  call.path == "/me/password" or (call.path.starts_with("/menus") and call.method is "POST" | "PUT")
}

fn Body.fill(self, call: Call) -> Text {
  if self is :large and takes_large_body(call) { call.body.pad_start(5_000) } else { call.body }
}

test "every route refuses a request that finishes arriving after its token was ended"
    with scenarios {
  set_time_limit(2m)
  (body, logs_out) = (each(Body.all), each(true, false))
  with_server(() => {
    for call in good_requests(sign_up("elm")) {
      wait(1h)  // Logins and changes of password are rate limited.
      elm = log_in("elm")
      late = elm.new_request(call.method, call.path, body.fill(call))
      reply = send_late(late, body is :chunked, () => {
        if logs_out {
          expect elm.post("/logout", "").status() == 204
        } else {
          expect put_password(elm, "elm password", "elm password").status() == 200
        }
      })

      expect (call.method, call.path, reply.status()) == (call.method, call.path, 401)
    }
  })
}

test "a late repeat of a write doesn't get the reply that was kept for it" with scenarios {
  set_time_limit(2m)
  body = each(Body.all)
  with_server(() => {
    for at, call in good_requests(sign_up("elm")) {
      if call.method is "GET" | "DELETE" or call.path is "/logout" | "/me/password" { continue }
      wait(1h)
      elm = log_in("elm")
      keyed = elm.with_header("idempotency-key", "key {at}")
      repeated = keyed.new_request(call.method, call.path, body.fill(call))
      _ = repeated.send()
      reply = send_late(repeated, body is :chunked, () => {
        expect put_password(elm, "elm password", "elm password").status() == 200
      })

      expect (call.method, call.path, reply.status()) == (call.method, call.path, 401)
    }
  })
}

test "a late request is served if its token is still good" with scenarios {
  set_time_limit(2m)
  body = each(Body.all)
  with_server(() => {
    elm = sign_up("elm")
    for (method, sent, status) in [("POST", json.encode(inky), 201), ("GET", "\{}", 200)] {
      call = elm.new_request(method, "/menus", sent)
      reply = send_late(Call { ..call, body: body.fill(call) }, body is :chunked, () => wait(1s))
      expect reply.status() == status and reply.contains("Inky")
    }
  })
}
