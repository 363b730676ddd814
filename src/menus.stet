// The routes for a library's menus.
import error
import format { Flat }
import json { Json }
import server/http { Created, Reply, Request, Response, SignedIn }
import server/private_rows { Private }
import server/verbs { Verbs }
import ./access
import ./reading/menu { Menu }
import ./state { database }

// The largest menu has a name and 57 labels, and JSON may spend 12 bytes on each of their 100
// characters. That's about 70 KiB.
const max_body = 128 * 1_024

pub fn add_routes(edit router: http.Router<Text>) {
  router.read("GET /menus", list)
  router.write("DELETE /menus/:id", delete)
  router.with(http.Options { max_body }, group => {
    // allow(mass-assignment): a library sets every field of its menu.
    group.write("POST /menus", create)

    // allow(mass-assignment): likewise.
    group.write("PUT /menus/:id", update)
  })
}

data MenuResponse is Json { id: Text, menu: Flat<Menu> }
data MenusResponse is Json { menus: List<MenuResponse> }

fn describe(id: Str, menu: Menu) -> MenuResponse { MenuResponse { id, menu: Flat(menu) } }

fn create(caller: SignedIn<Text>, request: Request, menu: Menu) -> Response {
  database.write(request, caller, (state, tx) => {
    id = tx.new_id()
    state.menus.insert((tx.user_id, id), Private(tx.user_id, menu))
    Created(describe(id, menu)).respond()
  })
}

fn list(caller: SignedIn<Text>, request: Request) -> MenusResponse {
  database.read(request, state => {
    menus = access.menus(state, access.viewer_for(caller))
    MenusResponse { menus: menus.map(((id, menu)) => describe(id, menu)) }
  })
}

fn update(caller: SignedIn<Text>, request: Request, id: Str, menu: Menu) -> Response {
  database.write(request, caller, (state, tx) => {
    _ = access.menu(state, access.writer_for(tx), id)
    state.menus.put((tx.user_id, id), Private(tx.user_id, menu))
    http.json_of(200, describe(id, menu))
  })
}

fn delete(caller: SignedIn<Text>, request: Request, id: Str) -> Response {
  database.write(request, caller, (state, tx) => {
    _ = access.menu(state, access.writer_for(tx), id)
    if state.is_menu_in_use(tx.user_id, id) {
      fail error.conflict("A device still uses this menu.", code: "menu_in_use")
    }

    state.menus.remove((tx.user_id, id))
    http.empty(204)
  })
}
