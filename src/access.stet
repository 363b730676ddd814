// Who may do what. Each account is a library, which may do anything with its own records and can't
// tell that another library's exist. Handlers look inside rows only through these functions.

import error
import server/http
import server/private_rows { Private }
import server/saved_state { Tx }
import ./reading/menu { Menu }
import ./reading/visit { Visit }
import ./state { Device, Reader, State }

// Who is asking. The field is private, so that handlers can't open a row themselves.
pub check Viewer { pass: private_rows.Reader }

pub fn viewer_for(caller: http.SignedIn<Text>) -> Viewer {
  claim result.pass.owner == caller.id

  Viewer { pass: private_rows.read_as(caller.id) }
}

// Who a change is for, which a handler can't set.
pub fn writer_for(tx: Tx) -> Viewer {
  claim result.pass.owner == tx.user_id

  Viewer { pass: private_rows.read_as(tx.user_id) }
}

// The first part of the key of each of the viewer's rows.
pub fn Viewer.library(self) -> Str { @pass.owner }

// Returns none if the row is another library's.
pub fn open<T: Copy + Owned>(viewer: Viewer, stored: Private<T>) -> T? {
  claim if result is not none { stored.owner == viewer.pass.owner }

  stored.read(viewer.pass)
}

// Another library's row gets 404, as if it didn't exist.
fn found<T: Copy + Owned>(viewer: Viewer, stored: Private<T>?) -> T {
  error.found(open(viewer, error.found(stored)))
}

pub fn reader(state: State, viewer: Viewer, id: Str) -> Reader {
  found(viewer, state.readers.get((viewer.library(), id)))
}

pub fn device(state: State, viewer: Viewer, reader_id: Str, id: Str) -> Device {
  found(viewer, state.devices.get((viewer.library(), reader_id, id)))
}

pub fn visit(state: State, viewer: Viewer, reader_id: Str, id: Str) -> Visit {
  found(viewer, state.visits.get((viewer.library(), reader_id, id)))
}

pub fn menu(state: State, viewer: Viewer, id: Str) -> Menu {
  found(viewer, state.menus.get((viewer.library(), id)))
}

// The menu of one of the viewer's devices, if it has one.
pub fn menu_of(state: State, viewer: Viewer, device: Device) -> Menu? {
  menu(state, viewer, try device.menu_id) catch _ { panic("a menu that's in use isn't removed") }
}

// All of the library's menus with their ids, oldest first.
pub fn menus(state: State, viewer: Viewer) -> List<(Text, Menu)> {
  rows = state.menus.all().under(viewer.library()).to_list()
  rows.map((((_, id), stored)) => (id, found(viewer, stored)))
}

// All of a reader's devices with their ids, oldest first.
pub fn devices(state: State, viewer: Viewer, reader_id: Str) -> List<(Text, Device)> {
  claim if succeeds {
    every (id, device) in result { saved_device(state, viewer, reader_id, id) == device }
  }

  claim if succeeds {
    every id: Text {
      if saved_device(state, viewer, reader_id, id) is not none {
        any item in result { item.0 == id }
      }
    }
  }

  _ = reader(state, viewer, reader_id)
  rows = state.devices.all().under((viewer.library(), reader_id)).to_list()
  rows.map((((_, _, id), stored)) => (id, found(viewer, stored)))
}

// What's saved for the viewer, for claims to speak of.
pub spec fn saved_reader(state: State, viewer: Viewer, id: Str) -> Reader? {
  open(viewer, try state.readers.row((viewer.library(), id)))
}

pub spec fn saved_device(state: State, viewer: Viewer, reader_id: Str, id: Str) -> Device? {
  open(viewer, try state.devices.row((viewer.library(), reader_id, id)))
}

pub spec fn saved_menu(state: State, viewer: Viewer, id: Str) -> Menu? {
  open(viewer, try state.menus.row((viewer.library(), id)))
}

pub spec fn saved_visit(state: State, viewer: Viewer, reader_id: Str, id: Str) -> Visit? {
  open(viewer, try state.visits.row((viewer.library(), reader_id, id)))
}
