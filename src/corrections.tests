// Scenes in which a helper corrects a result.
import tasks
import server/scenarios { Reply, kill, power_loss, start }
import ./helpers { add_device, add_menu, id_of, picked, refusal, result_json, sign_up }
import ./reading/samples { ada_reads, badly, e_reader, inky, needs, Outcome, well }
import ./test_reader { font_sizes_of, TestReader, TestTrial, TestVisit, with_reader, with_visit }

fn TestVisit.correct(self, trial: Str, outcome: Outcome) -> Reply {
  @library.put("{trial}/result", result_json(outcome.0, outcome.1))
}

fn TestVisit.next_size(self) -> Int { @begin_trial().look().font_px }

test "once a slip is corrected, her visit ends as it does with no slip" with scenarios {
  with_visit(visit => {
    var trials = visit.read_several(3, ada_reads)
    trials.push(visit.read_one(_ => (40_000, 0)))
    reply = visit.correct(trials[3].path, well)
    expect reply.status() == 200 and reply.body == visit.show().body
    expect reply.int_at("trials_completed") == 4 and reply.text_at("stage") == "size_down"

    trials += visit.read_several(20, ada_reads)
    expect font_sizes_of(trials) == [93, 93, 93, 59, 37, 24, 24, 30, 30] + List.filled(15, 37)
    expect visit.show().json_at("is_complete") == "true"
    expect visit.show().json_at("recommended")
      == `{"font_px":37,"logmar":0.80,"spacing":"wide","colors":"yellow_on_black"}`
  })
}

test "correcting a complete visit changes her settings and her choice" with scenarios {
  with_reader(ada => {
    _ = add_device(ada.library, ada.path, e_reader, "e-reader", add_menu(ada.library, inky))
    visit = ada.start_visit()
    _ = visit.read_several(23, ada_reads)
    last = visit.read_one(_ => (1_000, 0)).path
    expect visit.show().json_at("is_complete") == "true"
    expect visit.show().text_at("recommended.colors") == "black_on_white"
    expect picked(ada.get("settings")) == "M Loose Light 22"

    reply = visit.correct(last, (3_750, 0))
    expect reply.json_at("is_complete") == "true"
    expect reply.text_at("recommended.colors") == "yellow_on_black"
    expect ada.get("settings").text_at("devices.0.print.colors") == "yellow_on_black"
    expect picked(ada.get("settings")) == "M Loose Dark 22"
  })
}

test "a correction that takes a size away gives her the earlier visit's settings again"
    with scenarios {
  with_reader(ada => {
    _ = ada.start_visit().read_several(24, ada_reads)
    second = ada.start_visit()
    settings_before = ada.get("settings").body
    _ = second.read_several(7, ada_reads)
    _ = second.read_one(_ => well)
    ninth = second.read_one(_ => well).path
    expect ada.get("settings").int_at("devices.0.print.font_px") == 30
    expect ada.get("settings").text_at("visit.id") == second.id()

    reply = second.correct(ninth, badly)
    expect reply.json_at("recommended") == "null" and reply.text_at("stage") == "size_up"
    expect ada.get("settings").body == settings_before
    expect refusal(ada.get("comparison")) == "409 size_not_tested"
    expect second.next_size() == 30
  })
}

test "a correction can reopen a visit, and complete it again" with scenarios {
  is_corrected_back = each(false, true)
  with_reader(bea => {
    visit = bea.start_visit()
    trials = visit.read_several(6, _ => badly)
    sixth = trials[5].path
    complete = visit.show()
    expect font_sizes_of(trials) == [93, 93, 59, 59, 37, 37]
      and complete.json_at("is_complete") == "true"
    expect refusal(bea.get("settings")) == "409 no_fluent_size"

    expect visit.correct(sixth, well).json_at("is_complete") == "false"
    expect refusal(bea.get("settings")) == "409 size_not_tested"
    if is_corrected_back {
      expect visit.correct(sixth, badly).body == complete.body
    } else {
      expect visit.next_size() == 37
    }
  })
}

test "a result can be corrected again, even after a restart" with scenarios {
  with_visit(visit => {
    _ = visit.read_one(_ => (2_000, 0))
    second = visit.read_one(_ => (2_000, 0)).path
    expect visit.show().int_at("best_words_per_minute") == 300

    reply = visit.correct(second, well)
    expect reply.int_at("best_words_per_minute") == 150 and reply.int_at("trials_completed") == 2
    expect visit.correct(second, well).body == reply.body

    kill()
    start([])
    expect visit.show().body == reply.body
    again = visit.correct(second, (3_000, 0))
    expect again.int_at("best_words_per_minute") == 200 and again.int_at("trials_completed") == 2
  })
}

test "a correction that's refused changes nothing" with scenarios {
  with_reader(ada => {
    (elm, visit) = (ada.library, ada.start_visit())
    _ = visit.read_several(2, ada_reads)
    interrupted = visit.begin_trial().path
    expect elm.post("{interrupted}/interruption", "").status() == 204
    third = visit.read_one(ada_reads).path
    fourth = visit.read_one(ada_reads).path
    elsewhere = ada.start_visit().read_one(ada_reads).path
    unread = ada.start_visit()
    open = visit.begin_trial().path
    before = ada.get("visits").body

    var not_latest: List<Text> = [
      third,
      interrupted,
      open,
      "{visit.path}/trials/{id_of(elsewhere)}",
    ]
    for id in ["0", "-1", id_of(fourth)] { not_latest.push("{unread.path}/trials/{id}") }
    for trial in not_latest {
      expect refusal(visit.correct(trial, badly)) == "409 not_latest_result"
    }

    bad_bodies = [
      result_json(999),
      result_json(600_001),
      result_json(4_000, 11),
      result_json(4_000, -1),
      `{"reading_ms":14000}`,
      `{"missed_words":3}`,
    ]
    for body in bad_bodies { expect elm.put("{fourth}/result", body).status() == 400 }

    expect sign_up("oak").put("{fourth}/result", result_json(14_000, 3)).status() == 404
    expect visit.correct("{ada.path}/visits/gone/trials/{id_of(fourth)}", badly).status() == 404
    expect ada.get("visits").body == before
    expect visit.next_size() == 37 and visit.correct(fourth, well).status() == 200
  })
}

test "a trial that was begun in the wrong print is discarded, and its sentence stays used"
    with scenarios {
  with_visit(visit => {
    _ = visit.read_several(3, ada_reads)
    fourth = visit.read_one(_ => (40_000, 0)).path
    fifth = visit.begin_trial()
    expect fifth.look().font_px == 59

    corrected = visit.correct(fourth, well)
    expect refusal(visit.library.post("{fifth.path}/result", result_json(4_000)))
      == "409 trial_not_open"
    expect visit.show().body == corrected.body

    next = visit.begin_trial()
    expect next.look().font_px == 37 and next.sentence() != fifth.sentence()
  })
}

test "a trial in the right print stays open, and its result ends the time for correcting"
    with scenarios {
  with_visit(visit => {
    _ = visit.read_several(3, ada_reads)
    fourth = visit.read_one(_ => (4_400, 0)).path
    interrupted = visit.begin_trial().path
    expect visit.library.post("{interrupted}/interruption", "").status() == 204
    fifth = visit.begin_trial().path

    expect visit.correct(fourth, well).status() == 200
    expect visit.library.post("{fifth}/result", result_json(4_000)).int_at("trials_completed") == 5
    expect refusal(visit.correct(fourth, badly)) == "409 not_latest_result"
  })
}

test "a trial in the right print stays open, though the correction changes its stage"
    with scenarios {
  with_visit(visit => {
    ninth = visit.read_several(9, look => needs(30, look))[8].path
    tenth = visit.begin_trial()
    expect tenth.shown.text_at("stage") == "spacing"
    expect tenth.look().font_px == 30 and tenth.look().spacing is :normal

    corrected = visit.correct(ninth, badly)
    expect corrected.text_at("stage") == "size_up" and corrected.json_at("recommended") == "null"

    accepted = visit.library.post("{tenth.path}/result", result_json(4_000))
    expect accepted.status() == 200 and accepted.int_at("trials_completed") == 10
    expect accepted.text_at("stage") == "spacing" and accepted.int_at("recommended.font_px") == 30
  })
}

// Her fifth trial is at 59 pixels, and should have been at 37.
test "of a correction and the next result that race, just one takes effect" with scenarios {
  with_visit(visit => {
    _ = visit.read_several(3, ada_reads)
    fourth = visit.read_one(_ => (40_000, 0)).path
    fifth = visit.begin_trial().path
    statuses = simulate(only: [], () => tasks.map_index(2, i => {
      if i == 0 { return visit.correct(fourth, well).status() }
      visit.library.post("{fifth}/result", result_json(40_000)).status()
    }))

    is_corrected = statuses[0] == 200
    expect statuses.sorted() == [200, 409]
    expect visit.show().int_at("trials_completed") == if is_corrected { 4 } else { 5 }
    expect visit.next_size() == if is_corrected { 37 } else { 74 }  // She fell away twice at 59.
  })
}

test "whatever fails, an accepted correction is kept and no retry undoes a later one"
    with scenarios {
  with_visit(visit => {
    _ = visit.read_one(_ => (2_000, 0))
    result = "{visit.begin_trial().path}/result"
    (sender, corrector) = (
      visit.library.with_header("idempotency-key", "a"),
      visit.library.with_header("idempotency-key", "b"),
    )
    expect sender.post(result, result_json(2_000)).status() == 200
    reply = simulate(() => corrector.put(result, result_json(4_000)))
    if reply.end is :status(200) { expect visit.show().int_at("best_words_per_minute") == 150 }
    expect corrector.put(result, result_json(4_000)).int_at("best_words_per_minute") == 150

    latest = visit.library.put(result, result_json(3_000))
    expect sender.post(result, result_json(2_000)).status() == 200
    expect corrector.put(result, result_json(4_000)).status() == 200
    expect visit.show().body == latest.body
    expect latest.int_at("best_words_per_minute") == 200 and latest.int_at("trials_completed") == 2
  })
}

type WhichOutcome = Int where 0 <= it < 4
const outcomes: [Outcome; 4] = [well, badly, (1_000, 0), (4_400, 1)]

type Event = begin | finish(WhichOutcome) | interrupt | correct(WhichOutcome) | lose_power

// What she's told, without the ids and dates that tell two readers apart.
fn findings(reader: TestReader, visit: TestVisit) -> List<Text> {
  (shown, settings) = (visit.show(), reader.get("settings"))
  fields = ["is_complete", "stage", "trials_completed", "best_words_per_minute", "recommended"]
  told = if settings.status() == 200 {
    settings.json_at("devices.0.print")
  } else {
    refusal(settings)
  }

  fields.map(field => shown.json_at(field)) + [told]
}

// The events begin at the ninth reading, on which her size hangs.
test "in any order of events, she's told the same as a twin who had only the right numbers" (
  events: [Event; 12],
) with scenarios {
  set_time_limit(2m)
  with_reader(ada => {
    (elm, visit) = (ada.library, ada.start_visit())
    var trials = visit.read_several(8, ada_reads) + [visit.read_one(_ => well)]
    var right: List<Outcome> = [well], open: TestTrial? = none
    for event in [Event.begin][..] + events {
      match event {
        :begin => {
          if visit.show().json_at("is_complete") == "true" { continue }
          open = visit.begin_trial()
        }
        :finish(at) => {
          trial = open.take() else continue
          reply = elm.post("{trial.path}/result", result_json(outcomes[at].0, outcomes[at].1))
          if reply.status() == 409 { continue }
          trials.push(trial)
          right.push(outcomes[at])
        }
        :interrupt => if open.take() is some(trial) {
          _ = elm.post("{trial.path}/interruption", "")
        }
        :correct(at) => {
          expect visit.correct(trials[trials.size - 1].path, outcomes[at]).status() == 200
          right[right.size - 1] = outcomes[at]
        }
        :lose_power => {
          power_loss()
          start([])
        }
      }
    }

    twin = TestReader(elm)
    twins_visit = twin.start_visit()
    var twins_trials = twins_visit.read_several(8, ada_reads)
    for outcome in right { twins_trials.push(twins_visit.read_one(_ => outcome)) }
    expect font_sizes_of(trials) == font_sizes_of(twins_trials)
    expect findings(ada, visit) == findings(twin, twins_visit)
  })
}
