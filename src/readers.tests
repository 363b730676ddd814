import server/scenarios { kill, start }
import ./helpers { add_reader, sign_up, with_server }
import ./test_reader { TestReader, with_reader }

test "a reader is saved once for each idempotency key, and survives a crash" with scenarios {
  with_server(() => {
    elm = sign_up("elm")
    keyed = elm.with_header("idempotency-key", "k")
    for _ in 0..2 {
      expect keyed.post("/readers", `{"name":"Ada"}`).status() == 201
    }

    kill()
    start([])
    expect elm.get("/readers").int_at("readers.size") == 1
  })
}

test "readers are listed in pages, oldest first" with scenarios {
  with_server(() => {
    elm = sign_up("elm")
    for name in ["Cy", "Ada", "Bea"] { _ = add_reader(elm, name) }
    first = elm.get("/readers?limit=2")
    expect first.text_at("readers.0.name") == "Cy" and first.int_at("readers.size") == 2
    last = elm.get("/readers?from={first.text_at("next")}")
    expect last.text_at("readers.0.name") == "Bea" and last.json_at("next") == "null"
  })
}

test "a reader needs a name" with scenarios {
  with_server(() => {
    elm = sign_up("elm")
    for name in ["", "  ", "a".repeat(101)] {
      expect elm.post("/readers", json.object().put("name", name).finish()).status() == 400
    }
  })
}

test "a reader who is renamed goes on through the same deck" with scenarios {
  with_reader(ada => {
    visit = ada.start_visit()
    first = visit.begin_trial().shown.int_at("id")
    expect ada.library.put(ada.path, `{"name":"Ada Byron"}`).status() == 200
    expect ada.library.get("/readers").text_at("readers.0.name") == "Ada Byron"
    expect visit.begin_trial().shown.int_at("id") == (first + 1) % sentences.supply
  })
}

test "readers don't all begin with the same sentence" with scenarios {
  with_server(() => {
    elm = sign_up("elm")
    sentences_seen = ["Ada", "Bea", "Cy"].map(name => {
      TestReader(elm, name).start_visit().begin_trial().sentence()
    })

    expect Set.of(sentences_seen).size > 1
  })
}

test "removing a reader removes her records, and nobody else's" with scenarios {
  with_server(() => {
    elm = sign_up("elm")
    (ada, bea) = (TestReader(elm), TestReader(elm, "Bea"))
    visits = [ada, bea].map(reader => reader.start_visit())
    expect elm.delete(ada.path).status() == 204
    expect visits[0].show().status() == 404 and ada.get("devices").status() == 404
    expect visits[1].show().status() == 200 and elm.get("/readers").int_at("readers.size") == 1
  })
}
