// Scenes in which a request finishes arriving after its token has been ended.
import json
import server/scenarios { Call, Reply, TestClient, as_user, served_routes, stored_rows, wait }
import ./helpers {
  add_device, add_menu, add_reader, begin_trial, device_json, log_in, put_password, read_to_end,
  result_json, sign_up, start_visit, visit_json, with_server,
}
import ./reading/samples { inky, tablet }

// Sends all of `call` but its last byte, runs `meanwhile`, and then sends that byte.
fn send_late(call: Call, is_chunked: Bool, meanwhile: fn()) -> Reply {
  var text = "{call.method} {call.path} HTTP/1.1\r\nhost: 127.0.0.1\r\n"
  for (name, value) in call.headers { text.add("{name}: {value}\r\n") }
  text.add("content-type: application/json\r\n")
  text.add(
    if is_chunked {
      "transfer-encoding: chunked\r\n\r\n{call.body.size.hex(1)}\r\n{call.body}\r\n0\r\n\r\n"
    } else {
      "content-length: {call.body.size}\r\n\r\n{call.body}"
    }
  )

  _ = scenarios.write("late", text[..text.size - 1], 100ms)
  meanwhile()
  replies = scenarios.write("late", text.last_bytes(1), 1s)
  scenarios.close("late")
  replies[0]
}

test "a read that's held back during a change of password gets no record" with scenarios {
  route = each("/readers", "ADA/settings", "/menus")
  with_server(() => {
    elm = sign_up("elm")
    ada = add_reader(elm)
    device = add_device(elm, ada, tablet, menu_id: add_menu(elm, inky))
    _ = read_to_end(elm, start_visit(elm, ada, device), 93)
    reply = send_late(elm.new_request("GET", route.replace("ADA", ada), "\{}"), false, () => {
      changed = put_password(elm, "elm password", "three red acorns")
      _ = add_reader(as_user("elm").with_login(changed), "Bea")
    })

    expect reply.status() == 401
    expect not ["Ada", "Bea", "tablet", "Inky"].any(word => reply.contains(word))
  })
}
