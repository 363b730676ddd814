import tasks
import server/scenarios { day, kill, power_loss, start, wait }
import ./helpers { add_device, device_json, result_json, sign_up, with_server }
import ./reading/samples { phone, slows_below, tablet }
import ./reading/search { Search }
import ./test_reader { TestReader, TestVisit, with_reader, with_visit }

test "a visit runs from its first trial to a recommendation" with scenarios {
  with_visit(visit => {
    expect visit.read_to_end(look => slows_below(30, look)).size == 23
    shown = visit.show()
    expect shown.json_at("is_complete") == "true" and shown.int_at("best_words_per_minute") == 150
    expect shown.json_at("recommended")
      == `{"font_px":30,"logmar":0.71,"spacing":"normal","colors":"black_on_white"}`
    expect visit.library.post("{visit.path}/trials", "").text_at("error") == "visit_complete"
  })
}

test "an interrupted trial leaves no mark, and is tried again with a new sentence" with scenarios {
  with_visit(visit => {
    elm = visit.library
    before = visit.show().body
    first = visit.begin_trial()
    expect elm.post("{first.path}/interruption", "").status() == 204
    expect elm.post("{first.path}/result", result_json(60_000, 9)).text_at("error")
      == "trial_not_open"
    expect visit.show().body == before

    second = visit.begin_trial()
    expect second.shown.json_at("print") == first.shown.json_at("print")
    expect second.sentence() != first.sentence()
  })
}

test "asking again discards the open trial, even under the same idempotency key" with scenarios {
  with_visit(visit => {
    elm = visit.library
    keyed = TestVisit { ..visit, library: elm.with_header("idempotency-key", "k") }
    lost = keyed.begin_trial()
    second = keyed.begin_trial()
    expect second.sentence() != lost.sentence()
    expect elm.post("{lost.path}/result", result_json(4_000)).status() == 409
    expect elm.post("{lost.path}/interruption", "").status() == 409
    expect elm.post("{second.path}/result", result_json(4_000)).int_at("trials_completed") == 1
  })
}

test "a result that can't be right is refused, and the trial stays open" with scenarios {
  with_visit(visit => {
    elm = visit.library
    trial = visit.begin_trial().path
    bad_bodies = [
      result_json(999),
      result_json(600_001),
      result_json(4_000, 11),
      result_json(4_000, -1),
    ]
    for body in bad_bodies { expect elm.post("{trial}/result", body).status() == 400 }
    expect elm.post("{trial}/result", `{"reading_ms":4000}`).status() == 400
    expect elm.post("{trial}/result", result_json(4_000)).status() == 200
  })
}

test "no sentence comes again after a crash, or after its visit is removed" with scenarios {
  with_reader(ada => {
    var seen = List<Text>()
    for _ in 0..3 {
      visit = ada.start_visit()
      seen.push(visit.begin_trial().sentence())
      kill()
      start([])
      seen += visit.read_to_end(look => slows_below(30, look)).map(trial => trial.sentence())
      expect ada.library.delete(visit.path).status() == 204
    }

    expect Set.of(seen).size == 72
  })
}

test "a reader who has seen every sentence is refused, and her deck doesn't start again" {
  var deck = Deck(7)
  for _ in 1..sentences.supply { _ = deck.deal() }
  search = Search.start(tablet, :black_on_white) else panic("there's room")
  var visit = Visit(Moment.epoch(), "tablet", search)
  expect next_trial(edit deck, edit visit).id == 6
  expect next_trial(edit deck, edit visit) fails error.Error { status: 409, .. }
  expect visit.open_trial == 6
}

test "of two results and an interruption that race, just one takes effect" with scenarios {
  with_visit(visit => {
    elm = visit.library
    trial = visit.begin_trial().path
    statuses = simulate(only: [], () => tasks.map_index(3, i => {
      if i == 0 { return elm.post("{trial}/interruption", "").status() }
      elm.post("{trial}/result", result_json(4_000)).status()
    }))

    expect statuses.count(status => status == 409) == 2
    expect visit.show().int_at("trials_completed") == statuses.count(status => status == 200)
  })
}

test "whatever fails, helpers who ask at once never get the same sentence" with scenarios {
  with_visit(visit => {
    elm = visit.library
    var replies = simulate(() => tasks.map_index(3, _ => elm.post("{visit.path}/trials", "")))
    replies.retain(reply => reply.end is :status(201))
    for _ in 0..3 { replies.push(visit.begin_trial().shown) }
    expect Set.of(replies.map(reply => reply.text_at("sentence"))).size == replies.size
  })
}

test "whatever fails, an accepted result is kept and a retry doesn't count it twice"
    with scenarios {
  with_visit(visit => {
    elm = visit.library
    trial = visit.begin_trial().path
    keyed = elm.with_header("idempotency-key", "k")
    reply = simulate(() => keyed.post("{trial}/result", result_json(4_000)))
    if reply.end is :status(200) { expect visit.show().int_at("trials_completed") == 1 }

    expect keyed.post("{trial}/result", result_json(4_000)).status() == 200
    expect visit.show().int_at("trials_completed") == 1
  })
}

// This reader knows only what's on the screen, and not the names of the spacing and the scheme.
test "she's told to set the very print that she read best" with scenarios {
  with_reader(ada => {
    visit = ada.start_visit()
    var favorites = List<Text>()
    while visit.show().json_at("is_complete") == "false" {
      trial = visit.begin_trial()
      shown = trial.shown
      font_px = shown.int_at("print.font_px")
      has_room = shown.int_at("print.line_height_px") * 2 == font_px * 3
      is_yellow = shown.text_at("print.text_color") == "#ffff00"
      if has_room and is_yellow { favorites.push(shown.json_at("print")) }
      reading_ms = 4_000 - 500 * [has_room, is_yellow].count(helps => helps)
      missed_words = if font_px < 30 { 5 } else { 0 }
      _ = ada.library.post("{trial.path}/result", result_json(reading_ms, missed_words))
    }

    told = ada.get("settings").json_at("devices.0.print")
    expect favorites == [told, told]
  })
}

// The first two visits are Ada's, and the third is Bea's.
type WhichVisit = Int where 0 <= it < 3

type Action =
  | begin(WhichVisit)
  | finish(WhichVisit)
  | interrupt(WhichVisit)
  | finish_old_trial(WhichVisit)
  | replace_visit(WhichVisit)
  | edit_reader_and_device(WhichVisit)
  | lose_power
  | wait_a_day

type Actions = List<Action> where it.size <= 16

data ModelVisit {
  reader: TestReader,
  real: TestVisit,
  open_trial: Int? = none,
  last_trial: Int = 0,
  readings: Int = 0,
}

// A visit has to work without its device, so that's removed at once.
fn new_model_visit(reader: TestReader) -> ModelVisit {
  device = add_device(reader.library, reader.path, tablet)
  visit = ModelVisit { reader, real: reader.start_visit(device) }
  expect reader.library.delete("{reader.path}/devices/{device}").status() == 204
  visit
}

test "in any order of events, each accepted result counts once and no sentence comes twice" (
  actions: Actions,
) with scenarios {
  set_time_limit(2m)
  with_server(() => {
    elm = sign_up("elm")
    (ada, bea) = (TestReader(elm), TestReader(elm, "Bea"))
    for reader in [ada, bea] { _ = elm.delete("{reader.path}/devices/{reader.tablet_id}") }
    var model = [ada, ada, bea].map(new_model_visit)
    var seen = Set<(Text, Text)>()

    // Every visit has a reading and an open trial before the drawn actions begin.
    var all_actions = List<Action>()
    for at in 0..3 { all_actions += [:begin(at), :finish(at), :begin(at)] }
    for action in all_actions + actions {
      match action {
        :begin(at) => {
          edit visit = model[at]
          shown = visit.real.begin_trial().shown
          expect not seen.has((visit.reader.path, shown.text_at("sentence")))
          seen.add((visit.reader.path, shown.text_at("sentence")))
          visit.last_trial = visit.open_trial else visit.last_trial
          visit.open_trial = shown.int_at("id")
        }
        :finish(at) | :interrupt(at) => {
          edit visit = model[at]
          trial = visit.open_trial else visit.last_trial
          if action is :finish(_) {
            reply = elm.post("{visit.real.path}/trials/{trial}/result", result_json(4_000))
            expect reply.status() == if visit.open_trial is none { 409 } else { 200 }
            if visit.open_trial is not none { visit.readings += 1 }
          } else {
            reply = elm.post("{visit.real.path}/trials/{trial}/interruption", "")
            expect reply.status() == if visit.open_trial is none { 409 } else { 204 }
          }

          visit.last_trial = trial
          visit.open_trial = none
        }
        :finish_old_trial(at) => {
          path = "{model[at].real.path}/trials/{model[at].last_trial}/result"
          expect elm.post(path, result_json(60_000, 9)).status() == 409
        }
        :replace_visit(at) => {
          expect elm.delete(model[at].real.path).status() == 204
          model[at] = ModelVisit {
            ..new_model_visit(model[at].reader),
            last_trial: model[at].last_trial,
          }
        }
        :edit_reader_and_device(at) => {
          reader = model[at].reader.path
          expect elm.put(reader, `{"name":"Cy"}`).status() == 200
          device = add_device(elm, reader, tablet)
          expect elm.put("{reader}/devices/{device}", device_json("phone", phone)).status() == 200
        }
        :lose_power => {
          power_loss()
          start([])
        }
        :wait_a_day => wait(day)
      }

      for visit in model {
        expect visit.real.show().int_at("trials_completed") == visit.readings
      }
    }
  })
}
