// The routes for a reader's visits.
import error
import json { Json }
import server/http { Created, Reply, Request, Response, SignedIn }
import server/private_rows { Private }
import server/verbs { Verbs }
import ./access
import ./paging { Paging }
import ./reading/look { Colors, logmar, LogMar, Look, Spacing }
import ./reading/screen { Screen }
import ./reading/search { Search, Stage }
import ./reading/visit { Visit }
import ./state { database }

pub fn add_routes(edit router: http.Router<Text>) {
  router.write("POST /readers/:reader_id/visits", create)
  router.read("GET /readers/:reader_id/visits", list)
  router.read("GET /readers/:reader_id/visits/:id", show)
  router.write("DELETE /readers/:reader_id/visits/:id", delete)
}

// `colors` are those in which her size is looked for.
data NewVisit is Json { device_id: Text, colors: Colors = :black_on_white, side_test: Bool = false }

// `font_px` is on the visit's own screen.
pub data LookResponse { font_px: Int, logmar: LogMar, spacing: Spacing, colors: Colors }

// `stage` is that of the next trial.
pub data VisitResponse {
  id: Text,
  started_at: Moment,
  device_name: Text,
  screen: Screen,
  is_complete: Bool,
  stage: Stage?,
  trials_completed: Int,
  best_words_per_minute: Int?,
  recommended: LookResponse?,
  may_need_larger: Bool,
  side_test: Bool,
}

pub VisitResponse is Json { writes_null = true }

data VisitsResponse { visits: List<VisitResponse>, next: Text? }
VisitsResponse is Json { writes_null = true }

fn describe_look(look: Look, screen: Screen) -> LookResponse {
  Look { font_px, spacing, colors } = look
  LookResponse { font_px, logmar: logmar(font_px, screen), spacing, colors }
}

pub fn describe(id: Str, visit: Visit) -> VisitResponse {
  claim result.id == id and result.screen == visit.search.screen
  claim result.side_test == visit.is_side_test
  claim result.trials_completed == visit.search.readings.size
  claim (result.recommended is none) == (visit.search.recommended is none)

  // This is a recommendation too, so it has to be print that she has read fluently.
  claim if result.recommended is some(told) {
    any reading in visit.search.readings {
      reading.is_fluent(visit.search.best_speed)
        and reading.look.font_px == told.font_px
        and reading.look.spacing == told.spacing
        and reading.look.colors == told.colors
    }
  }

  // She's warned just when she wasn't shown any print that's larger than she's told to use.
  claim result.may_need_larger
    == (result.recommended is some(told)
      and not visit.search.readings.any(reading => reading.look.font_px > told.font_px))

  search = visit.search
  VisitResponse {
    id,
    started_at: visit.started_at,
    device_name: visit.device_name,
    screen: search.screen,
    is_complete: search.next is none,
    stage: search.next?.stage,
    trials_completed: search.readings.size,
    best_words_per_minute: if search.best_speed > 0 { search.best_speed } else { none },
    recommended: search.recommended.map(look => describe_look(look, search.screen)),
    may_need_larger: search.may_need_larger(),
    side_test: visit.is_side_test,
  }
}

fn create(caller: SignedIn<Text>, request: Request, reader_id: Str, new: NewVisit) -> Response {
  database.write(request, caller, (state, tx) => {
    viewer = access.writer_for(tx)
    _ = access.reader(state, viewer, reader_id)
    device = access.device(state, viewer, reader_id, new.device_id)
    search = Search.start(device.screen, new.colors) else fail error.conflict(
      "From that distance, this screen has no room for a test sentence.",
      code: "screen_too_small",
    )

    id = tx.new_id()
    visit = Visit(tx.now, device.name, search, new.side_test)
    state.visits.insert((tx.user_id, reader_id, id), Private(tx.user_id, visit))
    Created(describe(id, visit)).respond()
  })
}

// The newest comes first.
fn list(
  caller: SignedIn<Text>,
  request: Request,
  reader_id: Str,
  paging: Paging,
) -> VisitsResponse {
  database.read(request, state => {
    viewer = access.viewer_for(caller)
    _ = access.reader(state, viewer, reader_id)
    rows = state.visits.all().under((viewer.library(), reader_id)).reversed()
    page = rows.page(paging.from, paging.limit, ((_, _, id), stored) => {
      describe(id, try access.open(viewer, stored))
    })

    VisitsResponse { visits: page.items, next: page.next }
  })
}

fn show(caller: SignedIn<Text>, request: Request, reader_id: Str, id: Str) -> VisitResponse {
  database.read(request, state => {
    describe(id, access.visit(state, access.viewer_for(caller), reader_id, id))
  })
}

fn delete(caller: SignedIn<Text>, request: Request, reader_id: Str, id: Str) -> Response {
  database.write(request, caller, (state, tx) => {
    _ = access.visit(state, access.writer_for(tx), reader_id, id)
    state.visits.remove((tx.user_id, reader_id, id))
    http.empty(204)
  })
}
