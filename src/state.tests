// These tests break each rule in `State.rules` on purpose. The routes never do, so nothing else
// would notice if a rule were weakened or removed.
import ./reading/fluency { ReadingMs }
import ./reading/look { Colors }
import ./reading/samples { inky, tablet }
import ./reading/search { Search }
import ./reading/sentences { SentenceNumber }

// Returns the first rule that `library` breaks by making this edit to `before`, if there is one.
fn broken_rule(before: State, library: Str, make_edit: fn(edit State)) -> Text? {
  var after = copy before, tx = saved_state.fake_tx(library, Moment.epoch())
  make_edit(edit after)
  saved_state.run_rules(before, after, edit tx)
  tx.broken_rule.map(rule => "{rule}")
}

// The library "elm" has one reader, who has been dealt that many sentences, starting with 0.
fn state_with_ada(deals: Int = 1) -> State {
  var state = State {}
  state.readers.put(("elm", "0"), Private("elm", ada_after(deals)))
  state
}

fn is_allowed(library: Str, make_edit: fn(edit State)) -> Bool {
  broken_rule(state_with_ada(), library, make_edit) is none
}

fn ada() -> Reader { Reader { name: "Ada", deck: Deck(0) } }

fn ada_after(deals: Int) -> Reader {
  var reader = ada()
  for _ in 0..deals { _ = reader.deck.deal() }
  reader
}

fn add_reader(edit state: State, library: Str, number: Int) {
  state.readers.put((library, "{number}"), Private(library, ada()))
}

fn add_device(edit state: State, library: Str, reader_number: Int, number: Int) {
  device = Device { name: "tablet", screen: tablet }
  state.devices.put((library, "{reader_number}", "{number}"), Private(library, device))
}

fn add_menu(edit state: State, library: Str) {
  state.menus.put((library, "inky"), Private(library, inky))
}

fn new_visit() -> Visit {
  Visit(Moment.epoch(), "tablet", Search.start(tablet, :black_on_white) else panic("there's room"))
}

fn add_visit(edit state: State, library: Str, reader_number: Int, number: Int) {
  state.visits.put((library, "{reader_number}", "{number}"), Private(library, new_visit()))
}

test "a library changes only its own readers" {
  expect is_allowed("elm", state => state.readers.remove(("elm", "0")))
  expect not is_allowed("oak", state => state.readers.remove(("elm", "0")))
  expect not is_allowed("oak", state => add_reader(edit state, "elm", 1))
  expect not is_allowed("oak", state => state.readers.insert(("oak", "1"), Private("elm", ada())))
}

test "a library has at most 10,000 readers" {
  expect is_allowed("elm", state => for i in 1..10_000 { add_reader(edit state, "elm", i) })
  expect not is_allowed("elm", state => for i in 1..10_001 { add_reader(edit state, "elm", i) })
}

test "a device is added only by its reader's library" {
  expect is_allowed("elm", state => add_device(edit state, "elm", 0, 0))
  expect not is_allowed("oak", state => add_device(edit state, "elm", 0, 0))
  expect not is_allowed("elm", state => add_device(edit state, "elm", 1, 0))
}

test "a library has at most 30,000 devices" {
  count = each(30_000, 30_001)
  is_saved = is_allowed(
    "elm",
    state => for i in 0..count {
      add_reader(edit state, "elm", 1 + i / 50)
      add_device(edit state, "elm", 1 + i / 50, i)
    },
  )

  expect is_saved == (count == 30_000)
}

test "a visit is added only by its reader's library" {
  expect is_allowed("elm", state => add_visit(edit state, "elm", 0, 0))
  expect not is_allowed("oak", state => add_visit(edit state, "elm", 0, 0))
  expect not is_allowed("elm", state => add_visit(edit state, "elm", 1, 0))
}

test "a device or a visit is removed only by its own library" {
  (library, is_device) = (each("elm", "oak"), each(true, false))
  var before = state_with_ada()
  add_device(edit before, "elm", 0, 0)
  add_visit(edit before, "elm", 0, 0)
  key = ("elm", "0", "0")
  broken = broken_rule(before, library, state => {
    if is_device { state.devices.remove(key) } else { state.visits.remove(key) }
  })

  expect (broken is none) == (library == "elm")
}

test "a device or a visit can't be saved for another library to read" {
  key = ("elm", "0", "0")
  device = Device { name: "tablet", screen: tablet }
  expect not is_allowed("elm", state => state.devices.put(key, Private("oak", device)))
  expect not is_allowed("elm", state => state.visits.put(key, Private("oak", new_visit())))
}

test "a library has at most 30,000 visits" {
  expect is_allowed("elm", state => for i in 0..30_000 { add_visit(edit state, "elm", 0, i) })
  expect not is_allowed("elm", state => for i in 0..30_001 { add_visit(edit state, "elm", 0, i) })
}

test "a library changes only its own menus" {
  expect is_allowed("elm", state => add_menu(edit state, "elm"))
  expect not is_allowed("oak", state => add_menu(edit state, "elm"))
  expect not is_allowed("elm", state => state.menus.put(("elm", "inky"), Private("oak", inky)))
}

fn add_device_with_menu(edit state: State, library: Str) {
  device = Device { name: "tablet", screen: tablet, menu_id: "inky" }
  state.devices.put((library, "0", "0"), Private(library, device))
}

test "a device's menu is one of its library's" {
  owner = each("elm", "oak")
  var before = state_with_ada()
  add_menu(edit before, owner)
  broken = broken_rule(before, "elm", state => add_device_with_menu(edit state, "elm"))
  expect (broken is none) == (owner == "elm")
}

test "a menu is removed only if none of its library's devices uses it" {
  user = each("elm", "oak")
  var before = State {}
  for library in ["elm", "oak"] { add_menu(edit before, library) }
  add_device_with_menu(edit before, user)
  broken = broken_rule(before, "elm", state => state.menus.remove(("elm", "inky")))
  expect (broken is none) == (user == "oak")
}

test "a reader's deck never goes back" {
  expect is_allowed("elm", state => state.readers.put(("elm", "0"), Private("elm", ada_after(2))))
  expect not is_allowed("elm", state => state.readers.put(("elm", "0"), Private("elm", ada())))

  var moved = Reader { name: "Ada", deck: Deck(5) }
  _ = moved.deck.deal()
  expect not is_allowed("elm", state => state.readers.put(("elm", "0"), Private("elm", moved)))
}

test "a new trial has a sentence that was just dealt" {
  trial = each(0, 1, 2)
  var visit = new_visit()
  visit.begin_trial(trial)
  is_saved = is_allowed("elm", state => {
    state.readers.put(("elm", "0"), Private("elm", ada_after(2)))
    state.visits.put(("elm", "0", "0"), Private("elm", visit))
  })

  expect is_saved == (trial == 1)
}

test "a sentence that a restore skipped can't be dealt" {
  var before = state_with_ada(deals: 0)
  before.count_restore()

  is_caught_up = each(true, false)
  var deck = if is_caught_up { before.deck_of(ada()) } else { ada().deck }
  visit = new_visit().with_trial(deck.deal() else panic("she has sentences left"))
  broken = broken_rule(before, "elm", state => {
    state.readers.put(("elm", "0"), Private("elm", Reader { ..ada(), deck }))
    state.visits.put(("elm", "0", "0"), Private("elm", visit))
  })

  expect (broken is none) == is_caught_up
}

test "a restore's skip can't be undone" {
  var before = state_with_ada(deals: 0)
  before.count_restore()

  counts_rule = "the two counts of restores only rise, and by the same amount"
  expect broken_rule(before, "elm", state => state.restores = 0) == counts_rule
  expect broken_rule(before, "elm", state => state.full_restores = 0) == counts_rule

  unskipped = Private("elm", Reader { ..ada(), deck: Deck(0, restores: 1) })
  expect broken_rule(before, "elm", state => state.readers.put(("elm", "0"), unskipped))
    == "a reader's deck never goes back"
}

// A visit in which she took these times, and whose last trial is closed.
fn visit_after(
  times: [ReadingMs],
  colors: Colors = :black_on_white,
  screen: Screen = tablet,
) -> Visit {
  search = Search.start(screen, colors) else panic("there's room")
  var visit = Visit(Moment.epoch(), "tablet", search)
  for ms in times {
    visit.begin_trial(0)
    visit.finish_trial(0, ms, 0)
  }

  visit
}

fn Visit.with_trial(take self, trial: SentenceNumber) -> Visit {
  var visit = self
  visit.begin_trial(trial)
  visit
}

// Returns the rule that's broken by saving `later` over `earlier`, as sentence 1 is dealt.
fn rule_broken_by(earlier: Visit?, later: Visit) -> Text? {
  var before = state_with_ada()
  if earlier is some(visit) { before.visits.put(("elm", "0", "0"), Private("elm", visit)) }
  broken_rule(before, "elm", state => {
    state.readers.put(("elm", "0"), Private("elm", ada_after(2)))
    state.visits.put(("elm", "0", "0"), Private("elm", later))
  })
}

test "a trial may be begun, replaced, interrupted or given its reading" {
  closed = visit_after([4_000])
  open = closed.with_trial(0)
  expect rule_broken_by(none, visit_after([])) is none
  expect rule_broken_by(closed, closed.with_trial(1)) is none
  expect rule_broken_by(open, closed.with_trial(1)) is none
  expect rule_broken_by(open, closed) is none
  expect rule_broken_by(open, visit_after([4_000, 5_000])) is none
}

test "a search changes only by a result or its correction" {
  rule = "a search changes only by a result or its correction"
  closed = visit_after([4_000])
  open = closed.with_trial(0)
  next = visit_after([4_000, 5_000])

  // A reading that's lost, or altered other than by a correction.
  expect rule_broken_by(open, visit_after([])) == rule
  expect rule_broken_by(Visit(Moment.epoch(), "tablet", open.search), visit_after([5_000])) == rule
  expect rule_broken_by(open, visit_after([3_000, 5_000])) == rule

  // One that counts twice, or that could count again.
  expect rule_broken_by(open, visit_after([4_000, 5_000, 5_000])) == rule
  expect rule_broken_by(open, next.with_trial(0)) == rule

  // One with no trial, as after an interruption or in a copy of a visit.
  expect rule_broken_by(closed, next) == rule
  expect rule_broken_by(none, closed) == rule

  // One in other print than the open trial was shown in.
  first = visit_after([]).with_trial(0)
  expect rule_broken_by(first, visit_after([4_000], :white_on_black)) == rule
  expect rule_broken_by(first, visit_after([], :white_on_black).with_trial(0)) == rule
}

test "a correction changes only the latest result's numbers" {
  rule = "a search changes only by a result or its correction"
  earlier = visit_after([4_000, 4_000])
  expect rule_broken_by(earlier, visit_after([4_000, 5_000])) is none

  // It changes an earlier reading, removes one or adds one. Her best speed is the same in each.
  expect rule_broken_by(earlier, visit_after([3_000, 4_000])) == rule
  expect rule_broken_by(visit_after([4_000, 4_000, 4_000]), earlier) == rule
  expect rule_broken_by(earlier, visit_after([4_000, 4_000, 4_000])) == rule

  // It changes the reading's print, or which trial it was.
  expect rule_broken_by(visit_after([4_000]), visit_after([5_000], :white_on_black)) == rule
  var renamed = visit_after([]).with_trial(1)
  renamed.finish_trial(1, 5_000, 0)
  expect rule_broken_by(visit_after([4_000]), renamed) == rule
}

// Her fifth trial is at 37 pixels, or at 59 after a slow fourth.
test "a correction leaves a trial open only in the print that she was shown" {
  rule = "a search changes only by a result or its correction"
  open = visit_after([4_000, 4_000, 4_000, 4_000]).with_trial(0)
  same_print = visit_after([4_000, 4_000, 4_000, 4_100])
  other_print = visit_after([4_000, 4_000, 4_000, 40_000])
  expect rule_broken_by(open, same_print.with_trial(0)) is none
  expect rule_broken_by(open, other_print) is none
  expect rule_broken_by(open, other_print.with_trial(0)) == rule
  expect rule_broken_by(open, same_print.with_trial(1)) == rule
}

test "a visit keeps its screen, its date and its kind" {
  rule = "a visit keeps its screen, its date and its kind"
  open = visit_after([]).with_trial(0)
  taller = Screen { ..tablet, height_px: 751 }
  expect rule_broken_by(open, visit_after([4_000], screen: taller)) == rule
  expect rule_broken_by(open, Visit(Moment.epoch() + 1s, "tablet", open.search)) == rule

  side_test = Visit(Moment.epoch(), "tablet", open.search, is_side_test: true)
  expect rule_broken_by(open, side_test) == rule
    and rule_broken_by(side_test, visit_after([])) == rule
}

test "a removed reader leaves no device or visit" {
  var before = state_with_ada()
  if each(true, false) {
    add_device(edit before, "elm", 0, 0)
  } else {
    add_visit(edit before, "elm", 0, 0)
  }

  expect broken_rule(before, "elm", state => state.readers.remove(("elm", "0"))) is not none
}

test "a closed library's records are deleted, and nobody else's are" {
  var state = State {}, tx = saved_state.fake_tx("elm", Moment.epoch())
  for library in ["elm", "oak"] {
    add_reader(edit state, library, 0)
    add_device(edit state, library, 0, 0)
    add_visit(edit state, library, 0, 0)
    add_menu(edit state, library)
  }

  state.remove_member(edit tx, "elm")
  expect state.readers.all().keys() == [("oak", "0")]
  expect state.devices.all().keys() == [("oak", "0", "0")]
  expect state.visits.all().keys() == [("oak", "0", "0")]
  expect state.menus.all().keys() == [("oak", "inky")]
}
