// Scenes in which a helper corrects a result.
import tasks
import server/scenarios { Reply, TestClient, kill, power_loss, start }
import ./helpers {
  Outcome, add_device, add_menu, add_reader, badly, begin_trial, look_of, result_json, sign_up,
  start_visit, well, with_server,
}
import ./reading/samples { ada_reads, e_reader, inky, tablet }

// A reader's visit on her tablet, and the sizes that she has read in it.
data Sitting { library: TestClient, reader: Text, visit: Text, sizes: List<Int> = [] }

fn new_sitting(library: TestClient, reader: Str) -> Sitting {
  visit = start_visit(library, reader, add_device(library, reader, tablet))
  Sitting { library, reader, visit }
}

fn with_sitting(scene: fn(edit Sitting)) {
  with_server(() => {
    elm = sign_up("elm")
    var sitting = new_sitting(elm, add_reader(elm))
    scene(edit sitting)
  })
}

// Sends `outcome` for her next trial, or else what Ada would do in its print. Returns its path.
fn Sitting.read(edit self, outcome: Outcome? = none) -> Text {
  (trial, shown) = begin_trial(@library, @visit)
  @sizes.push(shown.int_at("print.font_px"))
  usual = ada_reads(look_of(shown))
  (ms, missed_words) = outcome else (Int(usual.0), Int(usual.1))
  expect @library.post("{trial}/result", result_json(ms, missed_words)).status() == 200
  trial
}

fn Sitting.read_as_ada(edit self, count: Int) {
  for _ in 0..count { _ = @read() }
}

fn Sitting.correct(self, trial: Str, outcome: Outcome) -> Reply {
  @library.put("{trial}/result", result_json(outcome.0, outcome.1))
}

fn Sitting.show(self) -> Reply { @library.get(@visit) }
fn Sitting.settings(self) -> Reply { @library.get("{@reader}/settings") }
fn Sitting.next_size(self) -> Int { begin_trial(@library, @visit).1.int_at("print.font_px") }

fn refusal(reply: Reply) -> Text { "{reply.status()} {reply.text_at("error")}" }

test "once a slip is corrected, her visit ends as it does with no slip" with scenarios {
  with_sitting(ada => {
    ada.read_as_ada(3)
    reply = ada.correct(ada.read((40_000, 0)), well)
    expect reply.status() == 200 and reply.body == ada.show().body
    expect reply.int_at("trials_completed") == 4 and reply.text_at("stage") == "size_down"

    ada.read_as_ada(20)
    expect ada.sizes == [93, 93, 93, 59, 37, 24, 24, 30, 30] + List.filled(15, 37)
    expect ada.show().json_at("is_complete") == "true"
    expect ada.show().json_at("recommended")
      == `{"font_px":37,"logmar":0.80,"spacing":"wide","colors":"yellow_on_black"}`
  })
}

fn picked(settings: Reply) -> List<Text> {
  ["size", "spacing", "scheme"].map(list => settings.text_at("devices.1.choice.{list}.label"))
}

test "correcting a complete visit changes her settings and her choice" with scenarios {
  with_sitting(ada => {
    _ = add_device(ada.library, ada.reader, e_reader, "e-reader", add_menu(ada.library, inky))
    ada.read_as_ada(23)
    last = ada.read((1_000, 0))
    expect ada.show().json_at("is_complete") == "true"
    expect ada.show().text_at("recommended.colors") == "black_on_white"
    expect picked(ada.settings()) == ["M", "Loose", "Light"]

    reply = ada.correct(last, (3_750, 0))
    expect reply.json_at("is_complete") == "true"
    expect reply.text_at("recommended.colors") == "yellow_on_black"
    expect ada.settings().text_at("devices.0.print.colors") == "yellow_on_black"
    expect picked(ada.settings()) == ["M", "Loose", "Dark"]
  })
}

test "a correction that takes a size away gives her the earlier visit's settings again"
    with scenarios {
  with_sitting(first => {
    first.read_as_ada(24)
    var second = new_sitting(first.library, first.reader)
    settings_before = first.settings().body
    second.read_as_ada(7)
    _ = second.read(well)
    ninth = second.read(well)
    expect second.settings().int_at("devices.0.print.font_px") == 30
    expect second.settings().text_at("visit.id") == second.show().text_at("id")

    reply = second.correct(ninth, badly)
    expect reply.json_at("recommended") == "null" and reply.text_at("stage") == "size_up"
    expect second.settings().body == settings_before
    expect refusal(second.library.get("{second.reader}/comparison")) == "409 size_not_tested"
    expect second.next_size() == 30
  })
}

test "a correction can reopen a visit, and complete it again" with scenarios {
  is_corrected_back = each(false, true)
  with_sitting(bea => {
    for _ in 0..5 { _ = bea.read(badly) }
    sixth = bea.read(badly)
    complete = bea.show()
    expect bea.sizes == [93, 93, 59, 59, 37, 37] and complete.json_at("is_complete") == "true"
    expect refusal(bea.settings()) == "409 no_fluent_size"

    expect bea.correct(sixth, well).json_at("is_complete") == "false"
    expect refusal(bea.settings()) == "409 size_not_tested"
    if is_corrected_back {
      expect bea.correct(sixth, badly).body == complete.body
    } else {
      expect bea.next_size() == 37
    }
  })
}

test "a result can be corrected again, even after a restart" with scenarios {
  with_sitting(cy => {
    _ = cy.read((2_000, 0))
    second = cy.read((2_000, 0))
    expect cy.show().int_at("best_words_per_minute") == 300

    reply = cy.correct(second, well)
    expect reply.int_at("best_words_per_minute") == 150 and reply.int_at("trials_completed") == 2
    expect cy.correct(second, well).body == reply.body

    kill()
    start([])
    expect cy.show().body == reply.body
    again = cy.correct(second, (3_000, 0))
    expect again.int_at("best_words_per_minute") == 200 and again.int_at("trials_completed") == 2
  })
}

fn id_of(trial: Str) -> Str { trial.cut_last('/').1 else panic("it's a path") }

test "a correction that's refused changes nothing" with scenarios {
  with_sitting(ada => {
    elm = copy ada.library
    ada.read_as_ada(2)
    (interrupted, _) = begin_trial(elm, ada.visit)
    expect elm.post("{interrupted}/interruption", "").status() == 204
    third = ada.read()
    fourth = ada.read()
    var other = new_sitting(elm, ada.reader)
    elsewhere = other.read()
    unread = new_sitting(elm, ada.reader)
    (open, _) = begin_trial(elm, ada.visit)
    before = elm.get("{ada.reader}/visits").body

    var not_latest: List<Text> = [third, interrupted, open, "{ada.visit}/trials/{id_of(elsewhere)}"]
    for id in ["0", "-1", id_of(fourth)] { not_latest.push("{unread.visit}/trials/{id}") }
    for trial in not_latest {
      expect refusal(ada.correct(trial, badly)) == "409 not_latest_result"
    }

    bad_bodies = [
      result_json(999),
      result_json(600_001),
      result_json(4_000, 11),
      result_json(4_000, -1),
      `{"reading_ms":14000}`,
      `{"missed_words":3}`,
    ]
    for body in bad_bodies { expect elm.put("{fourth}/result", body).status() == 400 }

    expect sign_up("oak").put("{fourth}/result", result_json(14_000, 3)).status() == 404
    expect ada.correct("{ada.reader}/visits/gone/trials/{id_of(fourth)}", badly).status() == 404
    expect elm.get("{ada.reader}/visits").body == before
    expect ada.next_size() == 37 and ada.correct(fourth, well).status() == 200
  })
}

test "a trial that was begun in the wrong print is discarded, and its sentence stays used"
    with scenarios {
  with_sitting(ada => {
    ada.read_as_ada(3)
    fourth = ada.read((40_000, 0))
    (fifth, shown) = begin_trial(ada.library, ada.visit)
    expect shown.int_at("print.font_px") == 59

    corrected = ada.correct(fourth, well)
    expect refusal(ada.library.post("{fifth}/result", result_json(4_000))) == "409 trial_not_open"
    expect ada.show().body == corrected.body

    (_, next) = begin_trial(ada.library, ada.visit)
    expect next.int_at("print.font_px") == 37
    expect next.text_at("sentence") != shown.text_at("sentence")
  })
}

test "a trial in the right print stays open, and its result ends the time for correcting"
    with scenarios {
  with_sitting(ada => {
    ada.read_as_ada(3)
    fourth = ada.read((4_400, 0))
    (interrupted, _) = begin_trial(ada.library, ada.visit)
    expect ada.library.post("{interrupted}/interruption", "").status() == 204
    (fifth, _) = begin_trial(ada.library, ada.visit)

    expect ada.correct(fourth, well).status() == 200
    expect ada.library.post("{fifth}/result", result_json(4_000)).int_at("trials_completed") == 5
    expect refusal(ada.correct(fourth, badly)) == "409 not_latest_result"
  })
}

// Her fifth trial is at 59 pixels, and should have been at 37.
test "of a correction and the next result that race, just one takes effect" with scenarios {
  with_sitting(sitting => {
    sitting.read_as_ada(3)
    fourth = sitting.read((40_000, 0))
    ada = copy sitting
    (fifth, _) = begin_trial(ada.library, ada.visit)
    statuses = simulate(only: [], () => tasks.map_index(2, i => {
      if i == 0 { return ada.correct(fourth, well).status() }
      ada.library.post("{fifth}/result", result_json(40_000)).status()
    }))

    is_corrected = statuses[0] == 200
    expect statuses.sorted() == [200, 409]
    expect ada.show().int_at("trials_completed") == if is_corrected { 4 } else { 5 }
    expect ada.next_size() == if is_corrected { 37 } else { 74 }  // She fell away twice at 59.
  })
}

test "whatever fails, an accepted correction is kept and no retry undoes a later one"
    with scenarios {
  with_sitting(cy => {
    _ = cy.read((2_000, 0))
    result = "{begin_trial(cy.library, cy.visit).0}/result"
    (sender, corrector) = (
      cy.library.with_header("idempotency-key", "a"),
      cy.library.with_header("idempotency-key", "b"),
    )
    expect sender.post(result, result_json(2_000)).status() == 200
    reply = simulate(() => corrector.put(result, result_json(4_000)))
    if reply.end is :status(200) { expect cy.show().int_at("best_words_per_minute") == 150 }
    expect corrector.put(result, result_json(4_000)).int_at("best_words_per_minute") == 150

    latest = cy.library.put(result, result_json(3_000))
    expect sender.post(result, result_json(2_000)).status() == 200
    expect corrector.put(result, result_json(4_000)).status() == 200
    expect cy.show().body == latest.body
    expect latest.int_at("best_words_per_minute") == 200 and latest.int_at("trials_completed") == 2
  })
}

type WhichOutcome = Int where 0 <= it < 4
const outcomes: [Outcome; 4] = [well, badly, (1_000, 0), (4_400, 1)]

type Event = begin | finish(WhichOutcome) | interrupt | correct(WhichOutcome) | lose_power

// What she's told, without the ids and dates that tell two readers apart.
fn Sitting.findings(self) -> List<Text> {
  (shown, settings) = (@show(), @settings())
  fields = ["is_complete", "stage", "trials_completed", "best_words_per_minute", "recommended"]
  told = if settings.status() == 200 {
    settings.json_at("devices.0.print")
  } else {
    refusal(settings)
  }

  fields.map(field => shown.json_at(field)) + [told]
}

// The events begin at the ninth reading, on which her size hangs.
test "in any order of events, she's told the same as a twin who had only the right numbers" (
  events: [Event; 12],
) with scenarios {
  set_time_limit(2m)
  with_sitting(ada => {
    elm = copy ada.library
    ada.read_as_ada(8)
    var latest = ada.read(well), right: List<Outcome> = [well], open: (Text, Int)? = none
    for event in [Event.begin][..] + events {
      match event {
        :begin => {
          if ada.show().json_at("is_complete") == "true" { continue }
          (trial, shown) = begin_trial(elm, ada.visit)
          open = (trial, shown.int_at("print.font_px"))
        }
        :finish(at) => {
          (trial, font_px) = open.take() else continue
          reply = elm.post("{trial}/result", result_json(outcomes[at].0, outcomes[at].1))
          if reply.status() == 409 { continue }
          latest = trial
          right.push(outcomes[at])
          ada.sizes.push(font_px)
        }
        :interrupt => if open.take() is some((trial, _)) {
          _ = elm.post("{trial}/interruption", "")
        }
        :correct(at) => {
          expect ada.correct(latest, outcomes[at]).status() == 200
          right[right.size - 1] = outcomes[at]
        }
        :lose_power => {
          power_loss()
          start([])
        }
      }
    }

    var twin = new_sitting(elm, add_reader(elm))
    twin.read_as_ada(8)
    for outcome in right { _ = twin.read(outcome) }
    expect ada.sizes == twin.sizes and ada.findings() == twin.findings()
  })
}
