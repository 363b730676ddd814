// The routes for a library's readers.
import json { Json }
import server/http { Created, Reply, Request, Response, SignedIn }
import server/private_rows { Private }
import server/verbs { Verbs }
import ./access
import ./name { Name }
import ./paging { Paging }
import ./reading/sentences { Deck }
import ./state { database, Reader }

pub fn add_routes(edit router: http.Router<Text>) {
  router.write("POST /readers", create)
  router.read("GET /readers", list)
  router.write("PUT /readers/:id", rename)
  router.write("DELETE /readers/:id", delete)
}

data NewReader is Json { name: Name }
data ReaderResponse is Json { id: Text, name: Text }

data ReadersResponse { readers: List<ReaderResponse>, next: Text? }
ReadersResponse is Json { writes_null = true }

fn create(caller: SignedIn<Text>, request: Request, new: NewReader) -> Response {
  database.write(request, caller, (state, tx) => {
    id = tx.new_id()
    reader = Reader { name: new.name, deck: Deck(Random.below(sentences.supply), state.restores) }
    state.readers.insert((tx.user_id, id), Private(tx.user_id, reader))
    Created(ReaderResponse { id, name: new.name }).respond()
  })
}

fn list(caller: SignedIn<Text>, request: Request, paging: Paging) -> ReadersResponse {
  database.read(request, state => {
    viewer = access.viewer_for(caller)
    rows = state.readers.all().under(viewer.library())
    page = rows.page(paging.from, paging.limit, ((_, id), stored) => {
      reader = try access.open(viewer, stored)
      ReaderResponse { id, name: reader.name }
    })

    ReadersResponse { readers: page.items, next: page.next }
  })
}

fn rename(caller: SignedIn<Text>, request: Request, id: Str, new: NewReader) -> Response {
  database.write(request, caller, (state, tx) => {
    reader = access.reader(state, access.writer_for(tx), id)
    state.readers.put((tx.user_id, id), Private(tx.user_id, Reader { ..reader, name: new.name }))
    http.json_of(200, ReaderResponse { id, name: new.name })
  })
}

fn delete(caller: SignedIn<Text>, request: Request, id: Str) -> Response {
  database.write(request, caller, (state, tx) => {
    _ = access.reader(state, access.writer_for(tx), id)
    state.readers.remove((tx.user_id, id))
    _ = state.devices.remove_range(:under((tx.user_id, id)))
    _ = state.visits.remove_range(:under((tx.user_id, id)))
    http.empty(204)
  })
}
