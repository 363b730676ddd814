// Scenes in which the operator puts back a copy of the data.
import server/scenarios {
  TestClient, close, listen_at, run_command, kill, main_host, power_loss, send_sigterm, start,
}
import ./helpers {
  add_device, add_reader, begin_trial, put_password, read_to_end, result_json, sign_up, start_visit,
  with_server,
}
import ./reading/samples { phrases_in, tablet }
import ./reading/sentences { supply }

type Backup = Map<Text, List<u8>>

// A scene keeps a variable for later starts, so this one has to turn it off.
fn start_as_usual() { start(["AFTER_RESTORE=0"]) }

fn back_up() -> Backup {
  send_sigterm()
  backup = main_host().edit_disk(disk => copy disk.files)
  start_as_usual()
  backup
}

fn restore(backup: Backup) {
  send_sigterm()
  main_host().edit_disk(disk => { disk.files = backup })
  start(["AFTER_RESTORE=1"])
}

// A reader who has begun a visit.
data Sitter { library: TestClient, reader: Text, visit: Text }

fn new_sitter(library: TestClient) -> Sitter {
  reader = add_reader(library)
  Sitter {
    library,
    reader,
    visit: start_visit(library, reader, add_device(library, reader, tablet)),
  }
}

// Returns the number of her next sentence.
fn Sitter.deal(self) -> Int { begin_trial(@library, @visit).1.int_at("id") }

test "after a restore, each library's reader gets what would have been her 3,783rd sentence"
    with scenarios {
  with_server(() => {
    sitters = ["elm", "oak"].map(name => new_sitter(sign_up(name)))
    backup = back_up()
    firsts = sitters.map(sitter => sitter.deal())
    for _ in 0..2 {
      for sitter in sitters { _ = sitter.deal() }
    }

    restore(backup)
    kill()
    start_as_usual()
    expect sitters.map(sitter => sitter.deal()) == firsts.map(first => (first + 3_782) % supply)
  })
}

test "her visits before and after a restore have no phrase in common" with scenarios {
  set_time_limit(2m)
  with_server(() => {
    elm = sign_up("elm")
    sitters = List.filled_by(20, _ => new_sitter(elm))
    before = sitters.map(sitter => read_to_end(elm, sitter.visit, 37))
    start(["AFTER_RESTORE=1"])
    for at, sitter in sitters {
      second = start_visit(elm, sitter.reader, add_device(elm, sitter.reader, tablet))
      seen = before[at] + read_to_end(elm, second, 37)
      expect seen.size == 48 and Set.of(seen.flat_map(phrases_in)).size == 3 * 48
    }
  })
}

test "a start that can't listen skips no sentences" with scenarios {
  with_server(() => {
    ada = new_sitter(sign_up("elm"))
    first = ada.deal()
    send_sigterm()
    listen_at("another program", scenarios.port)
    for _ in 0..3 {
      failed = run_command("AFTER_RESTORE=1")
      expect failed.exit_code == 1 and failed.stderr.contains("listen")
    }

    close("another program")
    start_as_usual()
    expect ada.deal() == (first + 1) % supply
  })
}

test "a start after a restore leaves her readings, her open trial and her settings alone"
    with scenarios {
  with_server(() => {
    Sitter { library, reader, visit } = new_sitter(sign_up("elm"))
    _ = read_to_end(library, visit, 30)
    device = library.get("{reader}/devices").text_at("devices.0.id")
    (trial, _) = begin_trial(library, start_visit(library, reader, device))
    paths = ["{reader}/visits", "{reader}/settings"]
    before = paths.map(path => library.get(path).body)

    restore(back_up())
    expect paths.map(path => library.get(path).body) == before
    expect library.post("{trial}/result", result_json(4_000)).int_at("trials_completed") == 1
  })
}

test "a restore brings back the copy's password and logins, until the password is changed again"
    with scenarios {
  with_server(() => {
    elm = sign_up("elm")
    backup = back_up()
    expect put_password(elm, "elm password", "three red acorns").status() == 200
    expect elm.get("/readers").status() == 401

    restore(backup)
    expect elm.get("/readers").status() == 200
    expect put_password(elm, "elm password", "three red acorns").status() == 200
    expect elm.get("/readers").status() == 401
  })
}

// There are 226,981 sentences.
test "each start after a restore skips more, until she has none, but a newcomer starts level"
    with scenarios {
  set_time_limit(2m)
  with_server(() => {
    elm = sign_up("elm")
    ada = new_sitter(elm)
    first = ada.deal()
    for _ in 0..60 { start(["AFTER_RESTORE=1"]) }
    expect ada.deal() == (first + 226_921) % supply

    start(["AFTER_RESTORE=1"])
    expect elm.post("{ada.visit}/trials", "").text_at("error") == "no_sentences_left"

    bea = new_sitter(elm)
    her_first = bea.deal()
    start(["AFTER_RESTORE=1"])
    expect bea.deal() == (her_first + 3_783) % supply
  })
}

test "whatever fails as it starts after a restore, every reader skips alike" with scenarios {
  with_server(() => {
    sitters = ["elm", "oak"].map(name => new_sitter(sign_up(name)))
    firsts = sitters.map(sitter => sitter.deal())
    simulate(() => start(["AFTER_RESTORE=1"]))
    power_loss()
    start_as_usual()

    // A start that's cut short is made again, and may have counted already.
    skipped = [0, 1].map(at => (sitters[at].deal() - firsts[at] - 1).floor_mod(supply))
    expect skipped[0] == skipped[1] and skipped[0] >= 3_782 and skipped[0] % 3_782 == 0
  })
}

// The first two readers are one library's, and the third is another's.
type WhichSitter = Int where 0 <= it < 3

// `restore` puts back the latest copy, and then makes a new one, as README.md says to.
type Event = deal(WhichSitter) | rename(WhichSitter) | back_up | restore | restart | lose_power

test "in any order of events, no sentence comes twice, and only a restore skips any" (
  events: [Event; 10],
) with scenarios {
  set_time_limit(2m)
  with_server(() => {
    (elm, oak) = (sign_up("elm"), sign_up("oak"))
    sitters = [elm, elm, oak].map(new_sitter)
    var last = sitters.map(sitter => sitter.deal()), seen = Set<(Int, Int)>()
    var backup = back_up(), last_in_backup = copy last
    for at, number in last { seen.add((at, number)) }

    ending: List<Event> = [:deal(0), :deal(1), :deal(2)]
    for event in events[..] + ending {
      match event {
        :deal(at) => {
          number = sitters[at].deal()
          expect not seen.has((at, number))
          expect number == (last[at] + 1) % supply
          seen.add((at, number))
          last[at] = number
        }
        :rename(at) =>
          expect sitters[at].library.put(sitters[at].reader, `{"name":"Cy"}`).status() == 200
        :back_up | :restore => {
          if event is :restore {
            restore(backup)
            last = last_in_backup.map(number => number + 3_782)
          }

          backup = back_up()
          last_in_backup = copy last
        }
        :restart => start_as_usual()
        :lose_power => {
          power_loss()
          start_as_usual()
        }
      }
    }
  })
}
