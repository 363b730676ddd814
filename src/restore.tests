// Scenes in which the operator puts back a copy of the data.
import server/scenarios {
  anonymous, close, listen_at, run_command, kill, main_host, power_loss, send_sigterm, start,
}
import ./helpers { put_password, refusal, result_json, sign_up, with_server }
import ./reading/samples { phrases_in, slows_below }
import ./reading/sentences { supply }
import ./test_reader { TestReader, TestVisit, with_reader, with_visit }

type Backup = Map<Text, List<u8>>

// A scene keeps a variable for later starts, so this one has to turn it off.
fn start_as_usual() { start(["AFTER_RESTORE=0"]) }

fn back_up() -> Backup {
  send_sigterm()
  backup = main_host().edit_disk(disk => copy disk.files)
  start_as_usual()
  backup
}

fn restore(backup: Backup) {
  send_sigterm()
  main_host().edit_disk(disk => { disk.files = backup })
  start(["AFTER_RESTORE=1"])
}

// Returns the number of her next sentence.
fn TestVisit.deal(self) -> Int { @begin_trial().shown.int_at("id") }

test "after a restore, each library's reader gets what would have been her 3,783rd sentence"
    with scenarios {
  with_server(() => {
    visits = ["elm", "oak"].map(name => TestReader(sign_up(name)).start_visit())
    backup = back_up()
    firsts = visits.map(visit => visit.deal())
    for _ in 0..2 {
      for visit in visits { _ = visit.deal() }
    }

    restore(backup)
    kill()
    start_as_usual()
    expect visits.map(visit => visit.deal()) == firsts.map(first => (first + 3_782) % supply)
  })
}

test "her visits before and after a restore have no phrase in common" with scenarios {
  set_time_limit(2m)
  with_server(() => {
    elm = sign_up("elm")
    readers = List.filled_by(20, _ => TestReader(elm))
    before = readers.map(reader => reader.start_visit().read_to_end(look => slows_below(37, look)))
    start(["AFTER_RESTORE=1"])
    for at, reader in readers {
      after = reader.start_visit().read_to_end(look => slows_below(37, look))
      seen = (before[at] + after).map(trial => trial.sentence())
      expect seen.size == 48 and Set.of(seen.flat_map(phrases_in)).size == 3 * 48
    }
  })
}

test "a start that can't listen skips no sentences" with scenarios {
  with_visit(visit => {
    first = visit.deal()
    send_sigterm()
    listen_at("another program", scenarios.port)
    for _ in 0..3 {
      failed = run_command("AFTER_RESTORE=1")
      expect failed.exit_code == 1 and failed.stderr.contains("listen")
    }

    close("another program")
    start_as_usual()
    expect visit.deal() == (first + 1) % supply
  })
}

test "one start can both count a restore and close joining" with scenarios {
  with_visit(visit => {
    last = visit.deal()
    send_sigterm()
    start(["AFTER_RESTORE=1", "JOINING_CLOSED=1"])
    refused = anonymous().post("/join", "name=oak&password=oak+password", :form)
    expect refusal(refused) == "403 joining_closed"
    expect visit.deal() == (last + 3_783) % 226_981
  })
}

test "a start after a restore leaves her readings, her open trial and her settings alone"
    with scenarios {
  with_reader(ada => {
    _ = ada.start_visit().read_to_end(look => slows_below(30, look))
    trial = ada.start_visit().begin_trial()
    before = ["visits", "settings"].map(it => ada.get(it).body)

    restore(back_up())
    expect ["visits", "settings"].map(it => ada.get(it).body) == before
    expect ada.library.post("{trial.path}/result", result_json(4_000)).int_at("trials_completed")
      == 1
  })
}

test "a restore brings back the copy's password and logins, until the password is changed again"
    with scenarios {
  with_server(() => {
    elm = sign_up("elm")
    backup = back_up()
    expect put_password(elm, "elm password", "three red acorns").status() == 200
    expect elm.get("/readers").status() == 401

    restore(backup)
    expect elm.get("/readers").status() == 200
    expect put_password(elm, "elm password", "three red acorns").status() == 200
    expect elm.get("/readers").status() == 401
  })
}

// There are 226,981 sentences.
test "each start after a restore skips more, until she has none, but a newcomer starts level"
    with scenarios {
  set_time_limit(2m)
  with_server(() => {
    elm = sign_up("elm")
    adas_visit = TestReader(elm).start_visit()
    first = adas_visit.deal()
    for _ in 0..60 { start(["AFTER_RESTORE=1"]) }
    expect adas_visit.deal() == (first + 226_921) % supply

    start(["AFTER_RESTORE=1"])
    expect elm.post("{adas_visit.path}/trials", "").text_at("error") == "no_sentences_left"

    beas_visit = TestReader(elm, "Bea").start_visit()
    her_first = beas_visit.deal()
    start(["AFTER_RESTORE=1"])
    expect beas_visit.deal() == (her_first + 3_783) % supply
  })
}

test "whatever fails as it starts after a restore, every reader skips alike" with scenarios {
  with_server(() => {
    visits = ["elm", "oak"].map(name => TestReader(sign_up(name)).start_visit())
    firsts = visits.map(visit => visit.deal())
    simulate(() => start(["AFTER_RESTORE=1"]))
    power_loss()
    start_as_usual()

    // A start that's cut short is made again, and may have counted already.
    skipped = [0, 1].map(at => (visits[at].deal() - firsts[at] - 1).floor_mod(supply))
    expect skipped[0] == skipped[1] and skipped[0] >= 3_782 and skipped[0] % 3_782 == 0
  })
}

// The first two readers are one library's, and the third is another's.
type WhichReader = Int where 0 <= it < 3

// `restore` puts back the latest copy, and then makes a new one, as README.md says to.
type Event = deal(WhichReader) | rename(WhichReader) | back_up | restore | restart | lose_power

test "in any order of events, no sentence comes twice, and only a restore skips any" (
  events: [Event; 10],
) with scenarios {
  set_time_limit(2m)
  with_server(() => {
    (elm, oak) = (sign_up("elm"), sign_up("oak"))
    readers = [elm, elm, oak].map(library => TestReader(library))
    visits = readers.map(reader => reader.start_visit())
    var last = visits.map(visit => visit.deal()), seen = Set<(Int, Int)>()
    var backup = back_up(), last_in_backup = copy last
    for at, number in last { seen.add((at, number)) }

    ending: List<Event> = [:deal(0), :deal(1), :deal(2)]
    for event in events[..] + ending {
      match event {
        :deal(at) => {
          number = visits[at].deal()
          expect not seen.has((at, number))
          expect number == (last[at] + 1) % supply
          seen.add((at, number))
          last[at] = number
        }
        :rename(at) =>
          expect readers[at].library.put(readers[at].path, `{"name":"Cy"}`).status() == 200
        :back_up | :restore => {
          if event is :restore {
            restore(backup)
            last = last_in_backup.map(number => number + 3_782)
          }

          backup = back_up()
          last_in_backup = copy last
        }
        :restart => start_as_usual()
        :lose_power => {
          power_loss()
          start_as_usual()
        }
      }
    }
  })
}
