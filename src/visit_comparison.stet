// The route that compares two of a reader's visits.
import error
import json { Json }
import server/http { Request, SignedIn }
import server/verbs { Verbs }
import ./access
import ./reading/trend { SizeChange }
import ./state { database }
import ./visit_picking { latest_visit, named_visit }
import ./visits { VisitResponse }

pub fn add_routes(edit router: http.Router<Text>) {
  router.read("GET /readers/:reader_id/comparison", compare)
}

data WhichVisits is http.Query { earlier: Text?, later: Text? }

data ComparisonResponse {
  earlier: VisitResponse,
  later: VisitResponse,
  size: SizeChange,
  words_per_minute_change: Int?,
}

ComparisonResponse is Json { writes_null = true }

fn compare(
  caller: SignedIn<Text>,
  request: Request,
  reader_id: Str,
  which: WhichVisits,
) -> ComparisonResponse {
  database.read(request, state => {
    viewer = access.viewer_for(caller)
    _ = access.reader(state, viewer, reader_id)
    (later_id, later) = match which.later {
      some(id) => named_visit(state, viewer, reader_id, id)
      none => latest_visit(state, viewer, reader_id)
    }

    (earlier_id, earlier) = match which.earlier {
      some(id) => named_visit(state, viewer, reader_id, id)
      none => latest_visit(state, viewer, reader_id, before: later_id)
    }

    error.check(earlier_id < later_id, "The earlier visit has to come before the later one.")

    (was, now) = (earlier.search.best_speed, later.search.best_speed)
    ComparisonResponse {
      earlier: visits.describe(earlier_id, earlier),
      later: visits.describe(later_id, later),
      size: trend.size_change(earlier.search, later.search),
      words_per_minute_change: if was > 0 and now > 0 { now - was } else { none },
    }
  })
}
