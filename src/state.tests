// These tests break each rule in `State.rules` on purpose. The routes never do, so nothing else
// would notice if a rule were weakened or removed.
import ./reading/samples { tablet }
import ./reading/search { Search }

// Returns whether the rules let `library` make this edit, starting from a State in which the
// library "elm" has one reader, who has been dealt sentence 0.
fn is_allowed(library: Str, make_edit: fn(edit State)) -> Bool {
  var before = State {}
  before.readers.put(("elm", "0"), Private("elm", ada_after(1)))
  var after = copy before, tx = saved_state.fake_tx(library, Moment.epoch())
  make_edit(edit after)
  saved_state.run_rules(before, after, edit tx)
  tx.broken_rule is none
}

fn ada() -> Reader { Reader { name: "Ada", deck: Deck(0) } }

fn ada_after(deals: Int) -> Reader {
  var reader = ada()
  for _ in 0..deals { _ = reader.deck.deal() }
  reader
}

fn add_reader(edit state: State, library: Str, number: Int) {
  state.readers.put((library, "{number}"), Private(library, ada()))
}

fn add_device(edit state: State, library: Str, reader_number: Int, number: Int) {
  device = Device { name: "tablet", screen: tablet }
  state.devices.put((library, "{reader_number}", "{number}"), Private(library, device))
}

fn new_visit() -> Visit {
  Visit(Moment.epoch(), "tablet", Search.start(tablet, :black_on_white) else panic("there's room"))
}

fn add_visit(edit state: State, library: Str, reader_number: Int, number: Int) {
  state.visits.put((library, "{reader_number}", "{number}"), Private(library, new_visit()))
}

test "a library changes only its own readers" {
  expect is_allowed("elm", state => state.readers.remove(("elm", "0")))
  expect not is_allowed("oak", state => state.readers.remove(("elm", "0")))
  expect not is_allowed("oak", state => add_reader(edit state, "elm", 1))
  expect not is_allowed("oak", state => state.readers.insert(("oak", "1"), Private("elm", ada())))
}

test "a library has at most 10,000 readers" {
  expect is_allowed("elm", state => for i in 1..10_000 { add_reader(edit state, "elm", i) })
  expect not is_allowed("elm", state => for i in 1..10_001 { add_reader(edit state, "elm", i) })
}

test "a device is added only by its reader's library" {
  expect is_allowed("elm", state => add_device(edit state, "elm", 0, 0))
  expect not is_allowed("oak", state => add_device(edit state, "elm", 0, 0))
  expect not is_allowed("elm", state => add_device(edit state, "elm", 1, 0))
}

test "a library has at most 30,000 devices" {
  count = each(30_000, 30_001)
  is_saved = is_allowed(
    "elm",
    state => for i in 0..count {
      add_reader(edit state, "elm", 1 + i / 50)
      add_device(edit state, "elm", 1 + i / 50, i)
    },
  )

  expect is_saved == (count == 30_000)
}

test "a visit is added only by its reader's library" {
  expect is_allowed("elm", state => add_visit(edit state, "elm", 0, 0))
  expect not is_allowed("oak", state => add_visit(edit state, "elm", 0, 0))
  expect not is_allowed("elm", state => add_visit(edit state, "elm", 1, 0))
}

test "a library has at most 30,000 visits" {
  expect is_allowed("elm", state => for i in 0..30_000 { add_visit(edit state, "elm", 0, i) })
  expect not is_allowed("elm", state => for i in 0..30_001 { add_visit(edit state, "elm", 0, i) })
}

test "a reader's deck never goes back" {
  expect is_allowed("elm", state => state.readers.put(("elm", "0"), Private("elm", ada_after(2))))
  expect not is_allowed("elm", state => state.readers.put(("elm", "0"), Private("elm", ada())))

  var moved = Reader { name: "Ada", deck: Deck(5) }
  _ = moved.deck.deal()
  expect not is_allowed("elm", state => state.readers.put(("elm", "0"), Private("elm", moved)))
}

test "a new trial has a sentence that was just dealt" {
  trial = each(0, 1, 2)
  var visit = new_visit()
  visit.begin_trial(trial)
  is_saved = is_allowed("elm", state => {
    state.readers.put(("elm", "0"), Private("elm", ada_after(2)))
    state.visits.put(("elm", "0", "0"), Private("elm", visit))
  })

  expect is_saved == (trial == 1)
}

test "a removed reader leaves no device or visit" {
  var before = State {}, tx = saved_state.fake_tx("elm", Moment.epoch())
  add_reader(edit before, "elm", 0)
  if each(true, false) {
    add_device(edit before, "elm", 0, 0)
  } else {
    add_visit(edit before, "elm", 0, 0)
  }

  var after = copy before
  after.readers.remove(("elm", "0"))
  saved_state.run_rules(before, after, edit tx)
  expect tx.broken_rule is not none
}

test "a closed library's records are deleted, and nobody else's are" {
  var state = State {}, tx = saved_state.fake_tx("elm", Moment.epoch())
  for library in ["elm", "oak"] {
    add_reader(edit state, library, 0)
    add_device(edit state, library, 0, 0)
    add_visit(edit state, library, 0, 0)
  }

  state.remove_member(edit tx, "elm")
  expect state.readers.all().keys() == [("oak", "0")]
  expect state.devices.all().keys() == [("oak", "0", "0")]
  expect state.visits.all().keys() == [("oak", "0", "0")]
}
