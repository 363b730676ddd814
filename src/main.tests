// Tests of the whole server. Each finds every route by itself.
import json
import server/access_test { Customer }
import server/request_search
import server/scenarios { TestClient, anonymous, as_user }
import server/two_worlds
import ./helpers {
  add_device, add_menu, add_reader, log_in, put_password, result_json, sign_up, with_server,
}
import ./reading/menu { Menu }
import ./reading/samples { inky, slows_below, tablet }
import ./test_reader { TestReader, TestVisit }

fn set_up_library(name: Str) -> Customer {
  // The tests can't guess a password, so this shows them how one is changed and an account closed.
  password = "{name} password"
  changed = as_user(name).with_login(put_password(sign_up(name), password, password))
  _ = changed.call("DELETE", "/me", json.object().put("password", password).finish())

  (library, spare) = (sign_up(name), log_in(name))
  menu = Menu { ..inky, name }
  menu_id = add_menu(library, menu)
  _ = library.put("/menus/{menu_id}", json.encode(menu))
  path = add_reader(library, name)
  reader = TestReader { library, path, tablet_id: add_device(library, path, tablet, name, menu_id) }
  for _ in 0..2 {
    _ = reader.start_visit().read_to_end(look => slows_below(93, look))
  }

  visit = reader.start_visit()
  slip = visit.read_one(_ => (40_000, 0))
  _ = library.put("{slip.path}/result", result_json(4_000))
  _ = library.post("{visit.begin_trial().path}/interruption", "")
  _ = visit.begin_trial()
  Customer { people: [library], leavers: [(spare, spare.new_request("POST", "/logout", ""))] }
}

test "each route keeps libraries apart" with scenarios {
  set_time_limit(5m)
  access_test.run(with_server, set_up_library)
}

// This fails if a request breaks a rule in state.stet, causes a panic or gets a 500.
test "no sequence of requests breaks a rule" (seed: request_search.Seed) with scenarios {
  set_time_limit(2m)
  request_search.run(with_server, seed, set_up_library)
}

// Its refused change of password gives `two_worlds` a request to repeat that won't end its login.
fn sign_up_outsider() -> TestClient {
  oak = sign_up("oak")
  expect put_password(oak, "elm password", "a new password").status() == 403
  oak
}

// The outsiders try each id and word of the scene in each part of each path, so it has to be short.
test "nobody else can tell that a library has a menu or a reader, or that she has visited"
    with scenarios {
  set_time_limit(5m)
  two_worlds.run(with_server, worlds => {
    (elm, oak) = (sign_up("elm"), sign_up_outsider())
    _ = worlds.secretly(owner: elm, outsiders: [oak, anonymous()], () => {
      TestReader(elm, menu_id: add_menu(elm, inky)).start_visit().begin_trial().shown
    })
  })
}

// If the scene recorded the trials, the outsiders would try every word of every sentence in each
// part of each path.
fn visit_off_the_record(reader: TestReader, smallest_px: Int) {
  visit = TestVisit { ..reader.start_visit(), is_off_the_record: true }
  _ = visit.read_to_end(look => slows_below(smallest_px, look))
}

test "nobody else can tell her results, her settings or how her visits compare" with scenarios {
  set_time_limit(5m)
  two_worlds.run(with_server, worlds => {
    (elm, oak) = (sign_up("elm"), sign_up_outsider())
    _ = worlds.secretly(owner: elm, outsiders: [oak, anonymous()], () => {
      ada = TestReader(elm)
      for smallest_px in [30, 93] { visit_off_the_record(ada, smallest_px) }
      expect ada.get("settings").status() == 200
      expect ada.get("comparison").status() == 200
      ada.get("visits")
    })
  })
}

// An outsider with no records is refused before any list is walked, so this one has some.
test "a library's own lists and settings don't depend on another's records" with scenarios {
  set_time_limit(5m)
  two_worlds.run(with_server, worlds => {
    (elm, oak) = (sign_up("elm"), sign_up_outsider())
    bea = TestReader(oak, menu_id: add_menu(oak, inky))
    visit_off_the_record(bea, 93)
    _ = worlds.secretly(owner: elm, outsiders: [oak], () => {
      ada = TestReader(elm, menu_id: add_menu(elm, Menu { ..inky, name: "Aloe" }))
      visit_off_the_record(ada, 74)
      ada.get("settings")
    })

    worlds.also_get(["/readers?limit=1", "{bea.path}/visits?limit=1"])
  })
}
