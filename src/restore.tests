// Scenes in which the operator puts back a copy of the data.
import server/scenarios { TestClient, kill, main_host, send_sigterm, start }
import ./helpers { add_device, add_reader, begin_trial, sign_up, start_visit, with_server }
import ./reading/samples { tablet }
import ./reading/sentences { supply }

type Backup = Map<Text, List<u8>>

// A scene keeps a variable for later starts, so this one has to turn it off.
fn start_as_usual() { start(["AFTER_RESTORE=0"]) }

fn back_up() -> Backup {
  send_sigterm()
  backup = main_host().edit_disk(disk => copy disk.files)
  start_as_usual()
  backup
}

fn restore(backup: Backup) {
  send_sigterm()
  main_host().edit_disk(disk => { disk.files = backup })
  start(["AFTER_RESTORE=1"])
}

// A reader who has begun a visit.
data Sitter { library: TestClient, reader: Text, visit: Text }

fn new_sitter(library: TestClient) -> Sitter {
  reader = add_reader(library)
  Sitter {
    library,
    reader,
    visit: start_visit(library, reader, add_device(library, reader, tablet)),
  }
}

// Returns the number of her next sentence.
fn Sitter.deal(self) -> Int { begin_trial(@library, @visit).1.int_at("id") }

test "after a restore, each library's reader gets what would have been her 1,001st sentence"
    with scenarios {
  with_server(() => {
    sitters = ["elm", "oak"].map(name => new_sitter(sign_up(name)))
    backup = back_up()
    firsts = sitters.map(sitter => sitter.deal())
    for _ in 0..2 {
      for sitter in sitters { _ = sitter.deal() }
    }

    restore(backup)
    kill()
    start_as_usual()
    expect sitters.map(sitter => sitter.deal()) == firsts.map(first => (first + 1_000) % supply)
  })
}
