// The routes for a library's readers.
import json { Json }
import server/http { Created, Reply, Request, Response, SignedIn }
import server/private_rows { Private }
import server/verbs { Verbs }
import ./access
import ./paging { Paging }
import ./reading/sentences { Deck }
import ./state { database, Name, Reader }

pub fn add_routes(edit router: http.Router<Text>) {
  router.write("POST /readers", create)
  router.read("GET /readers", list)
}

data NewReader is Json { name: Name }
data ReaderResponse is Json { id: Text, name: Text }

data ReadersResponse { readers: List<ReaderResponse>, next: Text? }
ReadersResponse is Json { writes_null = true }

fn create(caller: SignedIn<Text>, request: Request, new: NewReader) -> Response {
  database.write(request, caller, (state, tx) => {
    id = tx.new_id()
    reader = Reader { name: new.name, deck: Deck(Random.below(sentences.supply)) }
    state.readers.insert((tx.user_id, id), Private(tx.user_id, reader))
    Created(ReaderResponse { id, name: new.name }).respond()
  })
}

fn list(caller: SignedIn<Text>, request: Request, paging: Paging) -> ReadersResponse {
  database.read(request, state => {
    viewer = access.viewer_for(caller)
    rows = state.readers.all().under(viewer.library())
    page = rows.page(paging.from, paging.limit, ((_, id), stored) => {
      reader = try access.open(viewer, stored)
      ReaderResponse { id, name: reader.name }
    })

    ReadersResponse { readers: page.items, next: page.next }
  })
}
