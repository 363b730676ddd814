// The stored data, and the rules that it follows. Rows are kept in memory, and each change is
// synced to a log on disk before its response is sent.
import server/private_rows { Private }
import server/saved_state { Tx }
import server/store
import ./name { Name }
import ./reading/menu { Menu }
import ./reading/screen { Screen }
import ./reading/sentences { Deck, Restores }
import ./reading/visit { Visit }

// Quotas for one library, and for one reader.
const max_readers = 10_000
const max_devices = 30_000
const max_visits = 30_000
const max_menus = 200
const max_devices_for_reader = 50

pub data Reader { name: Name, deck: Deck }
pub data Device { name: Name, screen: Screen, menu_id: Text? = none }

// Finds devices by the key of their menu.
pub data DeviceIndexes { menu: store.Index<(Text, Text)> }

pub DeviceIndexes is store.Indexes<(Text, Text, Text), Private<Device>> {
  fn add_keys(edit self, key: (Text, Text, Text), stored: Private<Device>) {
    if stored.read_for_index(@menu).menu_id is some(id) { @menu.add((key.0, id)) }
  }
}

// Every key begins with the id of the library's account, and ends with the row's own id. A key of
// three parts has the reader's id in the middle.
pub type State {
  pub readers: store.Table<(Text, Text), Private<Reader>> = store.Table(),
  pub devices: store.Table<(Text, Text, Text), Private<Device>, store.InMemory, DeviceIndexes> =
    store.Table(),
  pub visits: store.Table<(Text, Text, Text), Private<Visit>> = store.Table(),
  pub menus: store.Table<(Text, Text), Private<Menu>> = store.Table(),
  pub readonly restores: Restores = 0,
  full_restores: Restores = 0,  // those that didn't have an older build's shorter skip
}

pub State is store.Tables

pub const database = saved_state.Database<State>.new()

// Moves every reader's deck on, past what she may have seen since this data was copied.
pub fn State.count_restore(edit self) {
  claim @restores == old @restores + 1 and @full_restores == old @full_restores + 1

  @restores += 1
  @full_restores += 1
}

// A reader's deck, less what restores have skipped. Her saved one may be behind.
pub fn State.deck_of(self, reader: Reader) -> Deck {
  claim result.first == reader.deck.first
    and result.restores == max(reader.deck.restores, @restores)
  claim {
    missed = Int(result.restores) - reader.deck.restores
    short = max(missed - @full_restores, 0)
    by_short = if 1 <= short <= 3 { 3_782 } else { 1_000 * short }
    result.dealt == min(reader.deck.dealt + by_short + 3_782 * (missed - short), sentences.supply)
  }

  reader.deck.after_older_builds(@older_builds_restores()).as_of(@restores)
}

// This is 0 unless the data was restored under a build that didn't have `full_restores`.
fn State.older_builds_restores(self) -> Int { Int(@restores) - @full_restores }

pub fn State.is_menu_in_use(self, library: Str, id: Str) -> Bool {
  @devices.count_by(it => it.menu, (library, id)) > 0
}

// Deletes the records of a library that has closed its account. The change is made as that library.
pub fn State.remove_member(edit self, edit tx: Tx, _member_id: Str) {
  claim @readers.count_under(old tx.user_id) == 0
  claim @devices.count_under(old tx.user_id) == 0
  claim @visits.count_under(old tx.user_id) == 0
  claim @menus.count_under(old tx.user_id) == 0
  claim every id: Text { not @is_menu_in_use(old tx.user_id, id) }

  // A new table won't compile until it's listed here.
  State { readers: _, devices: _, visits: _, menus: _, restores: _, full_restores: _ } = self
  _ = @readers.remove_range(:under(tx.user_id))
  _ = @devices.remove_range(:under(tx.user_id))
  _ = @visits.remove_range(:under(tx.user_id))
  _ = @menus.remove_range(:under(tx.user_id))
}

pub State is saved_state.Stored {
  keeps_members = true

  // This runs after every change. If a rule is broken, nothing is saved.
  //
  // So every rule is guarded, which means that it's tested on each write. One that's written with
  // `keeps_rule` and `proved require` is also proved, so a route that could break it fails
  // `stet prove`. Those that use `guard_rule` say why they aren't proved.
  fn rules(before: State, after: State, edit tx: Tx) {
    // A new table won't compile until it's listed here.
    State { readers: _, devices: _, visits: _, menus: _, restores: _, full_restores: _ } = after

    // A rule has to look inside rows, and only those that the library owns can pass `owner_rules`.
    pass = private_rows.read_as(tx.user_id)

    deck_rules(before, after, pass, edit tx)
    visit_rules(before, after, pass, edit tx)
    owner_rules(before, after, edit tx)
    orphan_rules(before, after, edit tx)
    menu_rules(before, after, pass, edit tx)
    quota_rules(before, after, edit tx)

    // This has to stay here: only a function with a `proved require` of its own passes those of its
    // helpers on to the routes.
    if not tx.skips_proof {
      proved require if before.has_no_orphans() { after.has_no_orphans() }
    }
  }
}

// Together these keep a reader from seeing a sentence twice.
fn deck_rules(before: State, after: State, pass: private_rows.Reader, edit tx: Tx) {
  decks_move_on = tx.keeps_rule(
    "a reader's deck never goes back",
    after.readers.all_changes(before.readers, (_, old_row, new_row) => {
      match (old_row?.read(pass), new_row?.read(pass)) {
        (some(earlier), some(later)) => after.deck_of(later).follows(before.deck_of(earlier))
        else => true
      }
    }),
  )
  proved require decks_move_on

  // The counts move every deck, even one whose row hasn't changed, so they mustn't fall. And if
  // `full_restores` didn't keep up, a restore would pass for an older build's, and skip too few.
  added = Int(after.restores) - before.restores
  counts_rise_together = tx.keeps_rule(
    "the two counts of restores only rise, and by the same amount",
    added >= 0 and Int(after.full_restores) - before.full_restores == added,
  )
  proved require counts_rise_together

  trials_are_fresh = tx.keeps_rule(
    "a new trial has a sentence that was just dealt",
    after.visits.all_changes(before.visits, ((owner, reader_id, _), old_row, new_row) => {
      trial = new_row?.read(pass)?.open_trial else return true
      if old_row?.read(pass)?.open_trial == trial { return true }
      earlier = before.readers.get((owner, reader_id))?.read(pass) else return false
      later = after.readers.get((owner, reader_id))?.read(pass) else return false
      not before.deck_of(earlier).has_dealt(trial) and later.deck.has_dealt(trial)
    }),
  )
  proved require trials_are_fresh
}

fn visit_rules(before: State, after: State, pass: private_rows.Reader, edit tx: Tx) {
  readings_are_kept = tx.keeps_rule(
    "a search changes only by a result or its correction",
    after.visits.all_changes(before.visits, (_, old_row, new_row) => {
      later = new_row?.read(pass) else return true
      earlier = old_row?.read(pass) else return later.search.readings.is_empty()
      later.search == earlier.search
        or adds_open_trial(earlier, later)
        or corrects_latest_result(earlier, later)
    }),
  )
  proved require readings_are_kept

  details_are_kept = tx.keeps_rule(
    "a visit keeps its screen, its date and its kind",
    after.visits.all_changes(before.visits, (_, old_row, new_row) => {
      later = new_row?.read(pass) else return true
      earlier = old_row?.read(pass) else return true
      later.search.screen == earlier.search.screen
        and later.started_at == earlier.started_at
        and later.is_side_test == earlier.is_side_test
    }),
  )
  proved require details_are_kept
}

// Whether `later` has all of the earlier readings, and one more in the look that the open trial was
// shown in. That trial has to be closed, so that it can't count again.
fn adds_open_trial(earlier: Visit, later: Visit) -> Bool {
  added = later.search.readings.last() else return false
  earlier.open_trial is not none
    and later.open_trial is none
    and earlier.search.next?.look == added.look
    and later.search.readings == earlier.search.readings + [added]
}

// Whether `later` has the same readings, but for the time and the missed words of the latest
// result. A trial may stay open only if its reading will still be saved with the look that she saw.
fn corrects_latest_result(earlier: Visit, later: Visit) -> Bool {
  (was, now) = (earlier.search, later.search)
  corrected = now.readings.last() else return false
  earlier.latest is not none
    and later.latest == earlier.latest
    and was.readings.last()?.look == corrected.look
    and now.readings == was.readings[..was.readings.size - 1] + [corrected]
    and (later.open_trial is none
      or (later.open_trial == earlier.open_trial and now.next?.look == was.next?.look))
}

fn owner_rules(before: State, after: State, edit tx: Tx) {
  library = copy tx.user_id

  own_readers = tx.keeps_rule(
    "a library changes only its own readers",
    after.readers.all_changes(before.readers, (key, _, row) => may_save(library, key.0, row)),
  )
  proved require own_readers

  own_devices = tx.keeps_rule(
    "a library changes only its own devices",
    after.devices.all_changes(before.devices, (key, _, row) => may_save(library, key.0, row)),
  )
  proved require own_devices

  own_visits = tx.keeps_rule(
    "a library changes only its own visits",
    after.visits.all_changes(before.visits, (key, _, row) => may_save(library, key.0, row)),
  )
  proved require own_visits

  own_menus = tx.keeps_rule(
    "a library changes only its own menus",
    after.menus.all_changes(before.menus, (key, _, row) => may_save(library, key.0, row)),
  )
  proved require own_menus
}

// A row has to be under the library's own key, and readable by that library alone. A row that's
// being removed is none.
fn may_save<T>(library: Str, key_owner: Str, row: Private<T>?) -> Bool {
  key_owner == library and (row is none or row?.owner == library)
}

// The first two rules can't be proved as they stand. A proof starts from any rows at all, and a
// route that edits a device or a visit doesn't look up its reader. So `State.rules` proves instead
// that no change makes the first orphan.
fn orphan_rules(before: State, after: State, edit tx: Tx) {
  State { readers, devices, visits, .. } = after
  tx.guard_rule(
    "a device belongs to a reader",
    devices.all_changes(before.devices, ((owner, reader_id, _), _, row) => {
      row is none or readers.has((owner, reader_id))
    }),
  )

  tx.guard_rule(
    "a visit belongs to a reader",
    visits.all_changes(before.visits, ((owner, reader_id, _), _, row) => {
      row is none or readers.has((owner, reader_id))
    }),
  )

  nothing_is_left = tx.keeps_rule(
    "a removed reader leaves no device or visit",
    readers.all_changes(before.readers, (key, _, row) => {
      row is not none or (devices.count_under(key) == 0 and visits.count_under(key) == 0)
    }),
  )
  proved require nothing_is_left
}

// Whether every device and every visit belongs to a reader.
spec fn State.has_no_orphans(self) -> Bool {
  every library: Text, reader_id: Text, id: Text {
    if @readers.row((library, reader_id)) is none {
      @devices.row((library, reader_id, id)) is none
        and @visits.row((library, reader_id, id)) is none
    }
  }
}

pub proof fn new_state_has_no_orphans() { claim State {}.has_no_orphans() }

fn menu_rules(before: State, after: State, pass: private_rows.Reader, edit tx: Tx) {
  menus_exist = tx.keeps_rule(
    "a device's menu is one of its library's",
    after.devices.all_changes(before.devices, ((owner, _, _), _, row) => {
      id = row?.read(pass)?.menu_id else return true
      after.menus.has((owner, id))
    }),
  )
  proved require menus_exist

  used_menus_stay = tx.keeps_rule(
    "a menu that's in use isn't removed",
    after.menus.all_changes(before.menus, ((owner, id), _, row) => {
      row is not none or not after.is_menu_in_use(owner, id)
    }),
  )
  proved require used_menus_stay
}

// These aren't proved, because routes are meant to run into them. No route tests a quota itself:
// a rule that has a message refuses the request with 409.
fn quota_rules(before: State, after: State, edit tx: Tx) {
  State { readers, devices, visits, menus, .. } = after
  library = copy tx.user_id

  tx.guard_rule(
    "a library's readers are within its quota",
    readers.count_under(library) <= max_readers,
    message: "This library has too many readers.",
  )

  devices_fit = devices.all_changes(before.devices, ((owner, reader_id, _), _, _) => {
    devices.count_under((owner, reader_id)) <= max_devices_for_reader
  })

  tx.guard_rule(
    "devices are within their quotas",
    devices_fit and devices.count_under(library) <= max_devices,
    message: "This reader or this library has too many devices.",
  )

  tx.guard_rule(
    "a library's visits are within its quota",
    visits.count_under(library) <= max_visits,
    message: "This library has too many visits.",
  )

  tx.guard_rule(
    "a library's menus are within its quota",
    menus.count_under(library) <= max_menus,
    message: "This library has too many menus.",
  )
}
