import server/scenarios { kill, start }
import ./helpers { add_device, add_reader, begin_trial, sign_up, start_visit, with_server }
import ./reading/samples { tablet }

test "a reader is saved once for each idempotency key, and survives a crash" with scenarios {
  with_server(() => {
    elm = sign_up("elm")
    keyed = elm.with_header("idempotency-key", "k")
    for _ in 0..2 {
      expect keyed.post("/readers", `{"name":"Ada"}`).status() == 201
    }

    kill()
    start([])
    expect elm.get("/readers").int_at("readers.size") == 1
  })
}

test "readers are listed in pages, oldest first" with scenarios {
  with_server(() => {
    elm = sign_up("elm")
    for name in ["Cy", "Ada", "Bea"] { _ = add_reader(elm, name) }
    first = elm.get("/readers?limit=2")
    expect first.text_at("readers.0.name") == "Cy" and first.int_at("readers.size") == 2
    last = elm.get("/readers?from={first.text_at("next")}")
    expect last.text_at("readers.0.name") == "Bea" and last.json_at("next") == "null"
  })
}

test "a reader needs a name" with scenarios {
  with_server(() => {
    elm = sign_up("elm")
    for name in ["", "  ", "a".repeat(101)] {
      expect elm.post("/readers", json.object().put("name", name).finish()).status() == 400
    }
  })
}

test "a reader who is renamed goes on through the same deck" with scenarios {
  with_server(() => {
    elm = sign_up("elm")
    ada = add_reader(elm)
    visit = start_visit(elm, ada, add_device(elm, ada, tablet))
    first = begin_trial(elm, visit).1.int_at("id")
    expect elm.put(ada, `{"name":"Ada Byron"}`).status() == 200
    expect elm.get("/readers").text_at("readers.0.name") == "Ada Byron"
    expect begin_trial(elm, visit).1.int_at("id") == (first + 1) % sentences.supply
  })
}

test "readers don't all begin with the same sentence" with scenarios {
  with_server(() => {
    elm = sign_up("elm")
    sentences_seen = ["Ada", "Bea", "Cy"].map(name => {
      reader = add_reader(elm, name)
      visit = start_visit(elm, reader, add_device(elm, reader, tablet))
      begin_trial(elm, visit).1.text_at("sentence")
    })

    expect Set.of(sentences_seen).size > 1
  })
}

test "removing a reader removes her records, and nobody else's" with scenarios {
  with_server(() => {
    elm = sign_up("elm")
    (ada, bea) = (add_reader(elm), add_reader(elm, "Bea"))
    visits = [ada, bea].map(reader => start_visit(elm, reader, add_device(elm, reader, tablet)))
    expect elm.delete(ada).status() == 204
    expect elm.get(visits[0]).status() == 404 and elm.get("{ada}/devices").status() == 404
    expect elm.get(visits[1]).status() == 200 and elm.get("/readers").int_at("readers.size") == 1
  })
}
