import json
import tasks
import server/scenarios {
  BodyType, fill_in_path, served_routes, stored_rows, Reply, TestClient, anonymous, as_user,
  checkpoint, count_writes_containing, day, kill, start, wait,
}
import ./helpers { add_menu, add_reader, put_password, sign_up, with_server }
import ./reading/samples { inky }
import ./test_reader { TestReader }

fn try_login(password: Str, name: Str = "elm", by: TestClient = anonymous()) -> Reply {
  by.post("/login", json.object().put("name", name).put("password", password).finish())
}

fn opens_records(library: TestClient) -> Bool {
  status = library.get("/readers").status()
  expect status is 200 | 401
  status == 200
}

test "a new password ends the library's logins and its old password, and nobody else's"
    with scenarios {
  with_server(() => {
    (first, second, oak) = (sign_up("elm"), helpers.log_in("elm"), sign_up("oak"))
    _ = add_reader(first)
    readers = first.get("/readers").body

    refused = put_password(first, "not the password", "three red acorns")
    expect refused.status() == 403 and refused.text_at("error") == "bad_password"
    expect opens_records(first) and opens_records(second)

    since = checkpoint()
    changed = put_password(first, "elm password", "three red acorns")
    expect changed.status() == 200
    expect count_writes_containing("three red acorns") == 0
      and not since.was_logged("three red acorns")
    for _ in 0..2 {
      expect not opens_records(first) and not opens_records(second) and opens_records(oak)
      expect as_user("elm").with_login(changed).get("/readers").body == readers
      expect try_login("elm password").status() == 401

      login = try_login("three red acorns")
      expect login.body.replace(login.text_at("token"), changed.text_at("token")) == changed.body
      kill()
      start([])
    }
  })
}

test "a refused change of password changes nothing, however recent the login" with scenarios {
  (body, status) = each(
    (`{"new_password":"a new password"}`, 403),
    (`{"old_password":null,"new_password":"a new password"}`, 403),
    (`{"old_password":"","new_password":"a new password"}`, 403),
    (`{"old_password":"oak password","new_password":"a new password"}`, 403),
    (`{"old_password":"elm password"}`, 400),
    (`{"old_password":"elm password","new_password":"shortie"}`, 400),
    (`{"old_password":"elm password","new_password":"password"}`, 400),
  )

  with_server(() => {
    (elm, _) = (sign_up("elm"), sign_up("oak"))
    refused = elm.put("/me/password", body)
    expect refused.status() == status and refused.text_at("error") == "bad_password"
    expect opens_records(elm)
    expect try_login("a new password").status() == 401
    expect try_login("elm password").status() == 200
  })
}

test "repeating a request from before the change gets nobody back in" with scenarios {
  with_server(() => {
    keyed = anonymous().with_header("idempotency-key", "k")
    elm = sign_up("elm").with_header("idempotency-key", "k")
    expect try_login("elm password", by: keyed).status() == 200
    expect put_password(elm, "elm password", "a new password").status() == 200

    expect try_login("elm password", by: keyed).status() == 401
    expect put_password(elm, "elm password", "a new password").status() == 401
  })
}

test "a helper who logs in, or changes the password, during a change isn't left with a way in"
    with scenarios {
  with_server(() => {
    helpers = [sign_up("elm"), helpers.log_in("elm")]
    replies = simulate(only: [], () => tasks.map_index(3, i => {
      if i == 2 { return try_login("elm password") }
      put_password(helpers[i], "elm password", "new password {i}")
    }))

    expect replies[..2].count(reply => reply.status() == 200) == 1
    for i in 0..2 {
      has_won = replies[i].status() == 200
      expect not opens_records(helpers[i])
      expect (try_login("new password {i}").status() == 200) == has_won
      if has_won { expect opens_records(as_user("elm").with_login(replies[i])) }
    }

    if replies[2].status() == 200 {
      expect not opens_records(as_user("elm").with_login(replies[2]))
    }
  })
}

test "whatever fails, the password and the logins change together or not at all" with scenarios {
  with_server(() => {
    (first, second) = (sign_up("elm"), helpers.log_in("elm"))
    reply = simulate(() => put_password(first, "elm password", "a new password"))
    is_changed = try_login("a new password").status() == 200
    if reply.end is :status(200) { expect is_changed }
    expect (try_login("elm password").status() == 200) != is_changed
    expect opens_records(first) != is_changed and opens_records(second) != is_changed
  })
}

// The longest password that fits in a request to join as `name`.
fn longest_password(name: Str, letters: Str) -> Text {
  letters.repeat(4_096).first_bytes(4_096 - `{"name":"","password":""}`.size - name.size)
}

test "the password can be changed from and to the longest that could join, and no longer"
    with scenarios {
  name = each("e", "elm-street-library-of-the-north-parish")
  with_server(() => {
    (first, second) = (longest_password(name, "the old "), longest_password(name, "the new "))
    join_with = json.object().put("name", name).put("password", first).finish()
    elm = as_user("elm").with_login(anonymous().post("/join", join_with))

    // A library could never log in with this one.
    refused = put_password(elm, first, second + "x")
    expect refused.status() == 400 and refused.text_at("error") == "bad_password"

    expect put_password(elm, first, second).status() == 200
    expect try_login(second, name).status() == 200
  })
}

test "while joining is closed nobody can join, and a library works as before" with scenarios {
  with_server(() => {
    elm = sign_up("elm")
    start(["JOINING_CLOSED=1"])
    for name in ["oak", "elm"] {
      refused = anonymous().post("/join", "name={name}&password=oak+password", :form)
      expect refused.status() == 403 and refused.text_at("error") == "joining_closed"
      expect try_login("oak password", name).status() == 401
    }

    expect opens_records(elm) and try_login("elm password").status() == 200
    _ = add_reader(elm)
    expect put_password(elm, "elm password", "three red acorns").status() == 200

    start(["JOINING_CLOSED=0"])  // A scene keeps a variable for later starts.
    expect opens_records(sign_up("oak"))
  })
}

test "while joining is closed, no route saves anything for a stranger" with scenarios {
  (body, body_type) = each(
    (`{"name":"oak","password":"oak password"}`, BodyType.json),
    ("name=oak&password=oak+password", BodyType.form),
    ("name=elm&password=oak+password", BodyType.form),
    ("", BodyType.json),
  )

  with_server(() => {
    _ = add_reader(sign_up("elm"))
    start(["JOINING_CLOSED=1"])
    rows = stored_rows()
    for stranger in [anonymous(), anonymous().with_header("idempotency-key", "k")] {
      for (method, pattern) in served_routes() {
        _ = stranger.call(method, fill_in_path(pattern, ["1"])[0], body, body_type)
        expect stored_rows() == rows
      }
    }
  })
}

test "an old session needs the password to delete the account" with scenarios {
  with_server(() => {
    elm = sign_up("elm")
    wait(day)
    expect elm.delete("/me").status() == 403
    expect elm.call("DELETE", "/me", `{"password":"elm password"}`).status() == 204
  })
}

test "a new session can't delete the account with a wrong password, or with none" with scenarios {
  body = each(`{"password":"not the password"}`, "\{}", "")
  with_server(() => {
    elm = sign_up("elm")
    _ = add_reader(elm)
    expect elm.call("DELETE", "/me", body).status() == 403
    expect elm.get("/readers").int_at("readers.size") == 1
    expect elm.call("DELETE", "/me", `{"password":"elm password"}`).status() == 204
  })
}

test "closing an account erases its records, and nobody else's" with scenarios {
  with_server(() => {
    (elm, oak) = (sign_up("elm"), sign_up("oak"))
    visits =
      [elm, oak].map(library => TestReader(library, menu_id: add_menu(library, inky)).start_visit())

    expect elm.call("DELETE", "/me", `{"password":"elm password"}`).status() == 204
    wait(1m)
    for name in ["readers", "devices", "visits", "menus"] { expect stored_rows(name).size == 1 }
    expect visits[1].show().status() == 200
  })
}
