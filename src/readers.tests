import server/scenarios { kill, start }
import ./helpers { add_reader, sign_up, with_server }

test "a reader is saved once for each idempotency key, and survives a crash" with scenarios {
  with_server(() => {
    elm = sign_up("elm")
    keyed = elm.with_header("idempotency-key", "k")
    for _ in 0..2 {
      expect keyed.post("/readers", `{"name":"Ada"}`).status() == 201
    }

    kill()
    start([])
    expect elm.get("/readers").int_at("readers.size") == 1
  })
}

test "readers are listed in pages, oldest first" with scenarios {
  with_server(() => {
    elm = sign_up("elm")
    for name in ["Cy", "Ada", "Bea"] { _ = add_reader(elm, name) }
    first = elm.get("/readers?limit=2")
    expect first.text_at("readers.0.name") == "Cy" and first.int_at("readers.size") == 2
    last = elm.get("/readers?from={first.text_at("next")}")
    expect last.text_at("readers.0.name") == "Bea" and last.json_at("next") == "null"
  })
}

test "a reader needs a name" with scenarios {
  with_server(() => {
    elm = sign_up("elm")
    for name in ["", "  ", "a".repeat(101)] {
      expect elm.post("/readers", json.object().put("name", name).finish()).status() == 400
    }
  })
}
