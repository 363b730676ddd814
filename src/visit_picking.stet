// Which of a reader's visits her settings or her comparison are worked out from. Ids are in the
// order that visits began.
import error
import ./access { saved_visit, Viewer }
import ./reading/search { leaves_standing_is_transitive, Search }
import ./reading/visit { Visit }
import ./state { State }

// The visit that a request names, which may be a side test. It has to have tested her size.
pub fn named_visit(state: State, viewer: Viewer, reader_id: Str, id: Str) -> (Text, Visit) {
  claim if succeeds {
    saved_visit(state, viewer, reader_id, id) == result.1
      and result.1.search.has_tested_size()
      and result.0 == id
  }

  visit = access.visit(state, viewer, reader_id, id)
  if not visit.search.has_tested_size() { fail not_tested() }
  (id, visit)
}

// Her latest visit that counts by default. `before` leaves out that visit and all later ones.
pub fn latest_visit(
  state: State,
  viewer: Viewer,
  reader_id: Str,
  before: Str? = none,
) -> (Text, Visit) {
  claim if succeeds {
    saved_visit(state, viewer, reader_id, result.0) == result.1
      and result.1.search.has_tested_size()
  }

  claim if succeeds {
    not result.1.is_side_test and is_before(result.0, before) and every id: Text {
      if saved_visit(state, viewer, reader_id, id) is some(other) and is_before(id, before) {
        id <= result.0 or not other.counts_by_default()
      }
    }
  }

  for row in state.visits.all().under((viewer.library(), reader_id)).reversed() {
    id = row.key().2
    if before is some(limit) and id >= limit { continue }
    visit = access.visit(state, viewer, reader_id, id)
    if visit.counts_by_default() { return (id, visit) }
  }

  fail not_tested()
}

spec fn is_before(id: Str, limit: Str?) -> Bool {
  if limit is some(end) { id < end } else { true }
}

// Whether a visit counts by default, and no later one that does says anything against it.
pub spec fn still_stands(state: State, viewer: Viewer, reader_id: Str, id: Str) -> Bool {
  saved_visit(state, viewer, reader_id, id) is some(visit)
    and visit.counts_by_default()
    and every later_id: Text {
      if saved_visit(state, viewer, reader_id, later_id) is some(later) and id < later_id {
        not later.counts_by_default() or later.search.leaves_standing(visit.search)
      }
    }
}

// The earliest visit that still stands. This goes from her first visit to her last.
pub fn source_of_settings(state: State, viewer: Viewer, reader_id: Str) -> (Text, Visit) {
  claim if succeeds {
    saved_visit(state, viewer, reader_id, result.0) == result.1
      and still_stands(state, viewer, reader_id, result.0)
      and every id: Text {
        if still_stands(state, viewer, reader_id, id) { result.0 <= id }
      }
  }

  var source: (Text, Visit)? = none
  for row in state.visits.all().under((viewer.library(), reader_id)) {
    invariant if source is some((id, visit)) {
      saved_visit(state, viewer, reader_id, id) == visit
        and visit.counts_by_default()
        and not _rest.rows_left().has((viewer.library(), reader_id, id))
    }

    // The visits that have been seen all began before those that are left.
    invariant every id: Text, next_id: Text {
      if saved_visit(state, viewer, reader_id, id) is not none
          and not _rest.rows_left().has((viewer.library(), reader_id, id))
          and _rest.rows_left().has((viewer.library(), reader_id, next_id)) {
        id < next_id
      }
    }

    // Those after the source leave it standing, and none of those before it still stands.
    invariant every id: Text {
      if saved_visit(state, viewer, reader_id, id) is some(seen)
          and not _rest.rows_left().has((viewer.library(), reader_id, id))
          and seen.counts_by_default() {
        source is some((source_id, standing))
          and (id <= source_id or seen.search.leaves_standing(standing.search))
          and (source_id <= id or not still_stands(state, viewer, reader_id, id))
      }
    }

    id = row.key().2
    visit = access.visit(state, viewer, reader_id, id)
    if not visit.counts_by_default() { continue }
    if source is some((_, earlier)) {
      if not visit.search.takes_over_from(earlier.search) { continue }
      prove every between: Search {
        not (between.leaves_standing(earlier.search) and visit.search.leaves_standing(between))
      } by {
        leaves_standing_is_transitive(earlier.search, between, visit.search)
      }
    }

    source = (id, visit)
  }

  source else fail not_tested()
}

fn not_tested() -> error.Error {
  error.conflict("That needs a visit on which her size was tested.", code: "size_not_tested")
}
