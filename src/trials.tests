import tasks
import server/scenarios { TestClient, day, kill, power_loss, start, wait }
import ./helpers {
  add_device, add_reader, begin_trial, device_json, read_to_end, result_json, sign_up, start_visit,
  with_server,
}
import ./reading/samples { phone, tablet }
import ./reading/search { Search }

// Runs a scene in which the library has begun a visit, whose path it's given.
fn with_visit(scene: fn(TestClient, Str)) {
  with_server(() => {
    elm = sign_up("elm")
    ada = add_reader(elm)
    scene(elm, start_visit(elm, ada, add_device(elm, ada, tablet)))
  })
}

test "a visit runs from its first trial to a recommendation" with scenarios {
  with_visit((elm, visit) => {
    expect read_to_end(elm, visit, 30).size == 23
    shown = elm.get(visit)
    expect shown.json_at("is_complete") == "true" and shown.int_at("best_words_per_minute") == 150
    expect shown.json_at("recommended")
      == `{"font_px":30,"logmar":0.71,"spacing":"normal","colors":"black_on_white"}`
    expect elm.post("{visit}/trials", "").text_at("error") == "visit_complete"
  })
}

test "an interrupted trial leaves no mark, and is tried again with a new sentence" with scenarios {
  with_visit((elm, visit) => {
    before = elm.get(visit).body
    (trial, first) = begin_trial(elm, visit)
    expect elm.post("{trial}/interruption", "").status() == 204
    expect elm.post("{trial}/result", result_json(60_000, 9)).text_at("error") == "trial_not_open"
    expect elm.get(visit).body == before

    (_, second) = begin_trial(elm, visit)
    expect second.json_at("print") == first.json_at("print")
    expect second.text_at("sentence") != first.text_at("sentence")
  })
}

test "asking again discards the open trial, even under the same idempotency key" with scenarios {
  with_visit((elm, visit) => {
    keyed = elm.with_header("idempotency-key", "k")
    (lost, first) = begin_trial(keyed, visit)
    (trial, second) = begin_trial(keyed, visit)
    expect second.text_at("sentence") != first.text_at("sentence")
    expect elm.post("{lost}/result", result_json(4_000)).status() == 409
    expect elm.post("{lost}/interruption", "").status() == 409
    expect elm.post("{trial}/result", result_json(4_000)).int_at("trials_completed") == 1
  })
}

test "a result that can't be right is refused, and the trial stays open" with scenarios {
  with_visit((elm, visit) => {
    (trial, _) = begin_trial(elm, visit)
    bad_bodies = [
      result_json(999),
      result_json(600_001),
      result_json(4_000, 11),
      result_json(4_000, -1),
    ]
    for body in bad_bodies { expect elm.post("{trial}/result", body).status() == 400 }
    expect elm.post("{trial}/result", `{"reading_ms":4000}`).status() == 400
    expect elm.post("{trial}/result", result_json(4_000)).status() == 200
  })
}

test "no sentence comes again after a crash, or after its visit is removed" with scenarios {
  with_server(() => {
    elm = sign_up("elm")
    ada = add_reader(elm)
    device = add_device(elm, ada, tablet)
    var seen = List<Text>()
    for _ in 0..3 {
      visit = start_visit(elm, ada, device)
      seen.push(begin_trial(elm, visit).1.text_at("sentence"))
      kill()
      start([])
      seen += read_to_end(elm, visit, 30)
      expect elm.delete(visit).status() == 204
    }

    expect Set.of(seen).size == 72
  })
}

test "a reader who has seen every sentence is refused, and her deck doesn't start again" {
  var deck = Deck(7)
  for _ in 1..sentences.supply { _ = deck.deal() }
  search = Search.start(tablet, :black_on_white) else panic("there's room")
  var visit = Visit(Moment.epoch(), "tablet", search)
  expect next_trial(edit deck, edit visit).id == 6
  expect next_trial(edit deck, edit visit) fails error.Error { status: 409, .. }
  expect visit.open_trial == 6
}

test "of two results and an interruption that race, just one takes effect" with scenarios {
  with_visit((elm, visit) => {
    (trial, _) = begin_trial(elm, visit)
    statuses = simulate(only: [], () => tasks.map_index(3, i => {
      if i == 0 { return elm.post("{trial}/interruption", "").status() }
      elm.post("{trial}/result", result_json(4_000)).status()
    }))

    expect statuses.count(status => status == 409) == 2
    expect elm.get(visit).int_at("trials_completed") == statuses.count(status => status == 200)
  })
}

test "whatever fails, helpers who ask at once never get the same sentence" with scenarios {
  with_visit((elm, visit) => {
    var replies = simulate(() => tasks.map_index(3, _ => elm.post("{visit}/trials", "")))
    replies.retain(reply => reply.end is :status(201))
    for _ in 0..3 { replies.push(begin_trial(elm, visit).1) }
    expect Set.of(replies.map(reply => reply.text_at("sentence"))).size == replies.size
  })
}

test "whatever fails, an accepted result is kept and a retry doesn't count it twice"
    with scenarios {
  with_visit((elm, visit) => {
    (trial, _) = begin_trial(elm, visit)
    keyed = elm.with_header("idempotency-key", "k")
    reply = simulate(() => keyed.post("{trial}/result", result_json(4_000)))
    if reply.end is :status(200) { expect elm.get(visit).int_at("trials_completed") == 1 }

    expect keyed.post("{trial}/result", result_json(4_000)).status() == 200
    expect elm.get(visit).int_at("trials_completed") == 1
  })
}

// This reader knows only what's on the screen, and not the names of the spacing and the scheme.
test "she's told to set the very print that she read best" with scenarios {
  with_server(() => {
    elm = sign_up("elm")
    ada = add_reader(elm)
    visit = start_visit(elm, ada, add_device(elm, ada, tablet))
    var favorites = List<Text>()
    while elm.get(visit).json_at("is_complete") == "false" {
      (trial, shown) = begin_trial(elm, visit)
      font_px = shown.int_at("print.font_px")
      has_room = shown.int_at("print.line_height_px") * 2 == font_px * 3
      is_yellow = shown.text_at("print.text_color") == "#ffff00"
      if has_room and is_yellow { favorites.push(shown.json_at("print")) }
      reading_ms = 4_000 - 500 * [has_room, is_yellow].count(helps => helps)
      _ = elm.post("{trial}/result", result_json(reading_ms, if font_px < 30 { 5 } else { 0 }))
    }

    told = elm.get("{ada}/settings").json_at("devices.0.print")
    expect favorites == [told, told]
  })
}

// The first two visits are Ada's, and the third is Bea's.
type WhichVisit = Int where 0 <= it < 3

type Action =
  | begin(WhichVisit)
  | finish(WhichVisit)
  | interrupt(WhichVisit)
  | finish_old_trial(WhichVisit)
  | replace_visit(WhichVisit)
  | edit_reader_and_device(WhichVisit)
  | lose_power
  | wait_a_day

type Actions = List<Action> where it.size <= 16

data ModelVisit {
  reader: Text,
  path: Text,
  open_trial: Int? = none,
  last_trial: Int = 0,
  readings: Int = 0,
}

fn new_model_visit(library: TestClient, reader: Str) -> ModelVisit {
  device = add_device(library, reader, tablet)
  visit = ModelVisit { reader, path: start_visit(library, reader, device) }
  expect library.delete("{reader}/devices/{device}").status() == 204
  visit
}

test "in any order of events, each accepted result counts once and no sentence comes twice" (
  actions: Actions,
) with scenarios {
  set_time_limit(2m)
  with_server(() => {
    elm = sign_up("elm")
    (ada, bea) = (add_reader(elm), add_reader(elm, "Bea"))
    var model = [ada, ada, bea].map(reader => new_model_visit(elm, reader))
    var seen = Set<(Text, Text)>()

    // Every visit has a reading and an open trial before the drawn actions begin.
    var all_actions = List<Action>()
    for at in 0..3 { all_actions += [:begin(at), :finish(at), :begin(at)] }
    for action in all_actions + actions {
      match action {
        :begin(at) => {
          edit visit = model[at]
          shown = begin_trial(elm, visit.path).1
          expect not seen.has((visit.reader, shown.text_at("sentence")))
          seen.add((visit.reader, shown.text_at("sentence")))
          visit.last_trial = visit.open_trial else visit.last_trial
          visit.open_trial = shown.int_at("id")
        }
        :finish(at) | :interrupt(at) => {
          edit visit = model[at]
          trial = visit.open_trial else visit.last_trial
          if action is :finish(_) {
            reply = elm.post("{visit.path}/trials/{trial}/result", result_json(4_000))
            expect reply.status() == if visit.open_trial is none { 409 } else { 200 }
            if visit.open_trial is not none { visit.readings += 1 }
          } else {
            reply = elm.post("{visit.path}/trials/{trial}/interruption", "")
            expect reply.status() == if visit.open_trial is none { 409 } else { 204 }
          }

          visit.last_trial = trial
          visit.open_trial = none
        }
        :finish_old_trial(at) => {
          path = "{model[at].path}/trials/{model[at].last_trial}/result"
          expect elm.post(path, result_json(60_000, 9)).status() == 409
        }
        :replace_visit(at) => {
          expect elm.delete(model[at].path).status() == 204
          model[at] = ModelVisit {
            ..new_model_visit(elm, model[at].reader),
            last_trial: model[at].last_trial,
          }
        }
        :edit_reader_and_device(at) => {
          reader = model[at].reader
          expect elm.put(reader, `{"name":"Cy"}`).status() == 200
          device = add_device(elm, reader, tablet)
          expect elm.put("{reader}/devices/{device}", device_json("phone", phone)).status() == 200
        }
        :lose_power => {
          power_loss()
          start([])
        }
        :wait_a_day => wait(day)
      }

      for visit in model {
        expect elm.get(visit.path).int_at("trials_completed") == visit.readings
      }
    }
  })
}
