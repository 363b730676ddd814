// Tests of the whole server. The first three find each route by themselves.
import json
import server/access_test { Customer }
import server/request_search
import server/scenarios { TestClient, anonymous, as_user, day, send_unlogged, stored_rows, wait }
import server/two_worlds
import ./helpers {
  add_device, add_menu, add_reader, begin_trial, log_in, put_password, read_to_end, result_json,
  sign_up, start_visit, with_server,
}
import ./reading/menu { Menu }
import ./reading/samples { inky, tablet }

fn set_up_library(name: Str) -> Customer {
  // The tests can't guess a password, so this shows them how one is changed and an account closed.
  password = "{name} password"
  changed = as_user(name).with_login(put_password(sign_up(name), password, password))
  _ = changed.call("DELETE", "/me", json.object().put("password", password).finish())

  (library, spare) = (sign_up(name), log_in(name))
  menu = Menu { ..inky, name }
  menu_id = add_menu(library, menu)
  _ = library.put("/menus/{menu_id}", json.encode(menu))
  reader = add_reader(library, name)
  device = add_device(library, reader, tablet, name, menu_id)
  for _ in 0..2 {
    _ = read_to_end(library, start_visit(library, reader, device), 93)
  }

  visit = start_visit(library, reader, device)
  (trial, _) = begin_trial(library, visit)
  _ = library.post("{trial}/result", result_json(40_000))
  _ = library.put("{trial}/result", result_json(4_000))
  _ = library.post("{begin_trial(library, visit).0}/interruption", "")
  _ = begin_trial(library, visit)
  Customer { people: [library], leavers: [(spare, spare.new_request("POST", "/logout", ""))] }
}

test "each route keeps libraries apart" with scenarios {
  set_time_limit(5m)
  access_test.run(with_server, set_up_library)
}

// This fails if a request breaks a rule in state.stet, causes a panic or gets a 500.
test "no sequence of requests breaks a rule" (seed: request_search.Seed) with scenarios {
  set_time_limit(2m)
  request_search.run(with_server, seed, set_up_library)
}

// Its refused change of password gives `two_worlds` a request to repeat that won't end its login.
fn sign_up_outsider() -> TestClient {
  oak = sign_up("oak")
  expect put_password(oak, "elm password", "a new password").status() == 403
  oak
}

// The outsiders try each id and word of the scene in each part of each path, so it has to be short.
test "nobody else can tell that a library has a menu or a reader, or that she has visited"
    with scenarios {
  set_time_limit(5m)
  two_worlds.run(with_server, worlds => {
    (elm, oak) = (sign_up("elm"), sign_up_outsider())
    _ = worlds.secretly(owner: elm, outsiders: [oak, anonymous()], () => {
      ada = add_reader(elm)
      device = add_device(elm, ada, tablet, menu_id: add_menu(elm, inky))
      begin_trial(elm, start_visit(elm, ada, device)).1
    })
  })
}

// Completes a visit as a reader who is slow in print under `smallest_px`. The scene doesn't record
// these calls, or the outsiders would try every word of every sentence in each part of each path.
fn read_off_the_record(library: TestClient, visit: Str, smallest_px: Int) {
  loop {
    shown = send_unlogged(library.new_request("POST", "{visit}/trials", ""))
    body = result_json(if shown.int_at("print.font_px") >= smallest_px { 4_000 } else { 8_000 })
    reply =
      send_unlogged(library.new_request("POST", "{visit}/trials/{shown.int_at("id")}/result", body))
    if reply.json_at("is_complete") == "true" { return }
  }
}

test "nobody else can tell her results, her settings or how her visits compare" with scenarios {
  set_time_limit(5m)
  two_worlds.run(with_server, worlds => {
    (elm, oak) = (sign_up("elm"), sign_up_outsider())
    _ = worlds.secretly(owner: elm, outsiders: [oak, anonymous()], () => {
      ada = add_reader(elm)
      device = add_device(elm, ada, tablet)
      for smallest_px in [30, 93] {
        read_off_the_record(elm, start_visit(elm, ada, device), smallest_px)
      }

      expect elm.get("{ada}/settings").status() == 200
      expect elm.get("{ada}/comparison").status() == 200
      elm.get("{ada}/visits")
    })
  })
}

// An outsider with no records is refused before any list is walked, so this one has some.
test "a library's own lists and settings don't depend on another's records" with scenarios {
  set_time_limit(5m)
  two_worlds.run(with_server, worlds => {
    (elm, oak) = (sign_up("elm"), sign_up_outsider())
    bea = add_reader(oak)
    device = add_device(oak, bea, tablet, menu_id: add_menu(oak, inky))
    read_off_the_record(oak, start_visit(oak, bea, device), 93)
    _ = worlds.secretly(owner: elm, outsiders: [oak], () => {
      (ada, menu_id) = (add_reader(elm), add_menu(elm, Menu { ..inky, name: "Aloe" }))
      on_tablet = add_device(elm, ada, tablet, menu_id: menu_id)
      read_off_the_record(elm, start_visit(elm, ada, on_tablet), 74)
      elm.get("{ada}/settings")
    })

    worlds.also_get(["/readers?limit=1", "{bea}/visits?limit=1"])
  })
}

test "an old session needs the password to delete the account" with scenarios {
  with_server(() => {
    elm = sign_up("elm")
    wait(day)
    expect elm.delete("/me").status() == 403
    expect elm.call("DELETE", "/me", `{"password":"elm password"}`).status() == 204
  })
}

test "a new session can't delete the account with a wrong password, or with none" with scenarios {
  body = each(`{"password":"not the password"}`, "\{}", "")
  with_server(() => {
    elm = sign_up("elm")
    _ = add_reader(elm)
    expect elm.call("DELETE", "/me", body).status() == 403
    expect elm.get("/readers").int_at("readers.size") == 1
    expect elm.call("DELETE", "/me", `{"password":"elm password"}`).status() == 204
  })
}

test "closing an account erases its records, and nobody else's" with scenarios {
  with_server(() => {
    (elm, oak) = (sign_up("elm"), sign_up("oak"))
    visits = [elm, oak].map(library => {
      (reader, menu_id) = (add_reader(library), add_menu(library, inky))
      start_visit(library, reader, add_device(library, reader, tablet, menu_id: menu_id))
    })

    expect elm.call("DELETE", "/me", `{"password":"elm password"}`).status() == 204
    wait(1m)
    for name in ["readers", "devices", "visits", "menus"] { expect stored_rows(name).size == 1 }
    expect oak.get(visits[1]).status() == 200
  })
}
