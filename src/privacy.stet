// Proves that looking up a reader, a device, a visit or a menu by its id says nothing of another
// library's records, whether it's found or refused. Nothing calls this code.
//
// The prover can't compare two walks over a table, so lists are left to the two-worlds tests.
import error
import server/private_rows { Private }
import ./access { Viewer }
import ./reading/menu { Menu }
import ./reading/visit { Visit }
import ./state { Device, Reader, State }

pub type Lookup =
  | reader(id: Text)
  | device(reader_id: Text, id: Text)
  | visit(reader_id: Text, id: Text)
  | menu(id: Text)

// A row that's saved, or removed if it's none, and its key without the library's part.
pub type Edit =
  | reader(id: Text, row: Private<Reader>?)
  | device(reader_id: Text, id: Text, row: Private<Device>?)
  | visit(reader_id: Text, id: Text, row: Private<Visit>?)
  | menu(id: Text, row: Private<Menu>?)

type Outcome = reader(Reader) | device(Device) | visit(Visit) | menu(Menu) | refused(error.Error)

fn look_up(state: State, viewer: Viewer, lookup: Lookup) -> Outcome {
  match lookup {
    :reader(id) => :reader(access.reader(state, viewer, id))
    :device(reader_id, id) => :device(access.device(state, viewer, reader_id, id))
    :visit(reader_id, id) => :visit(access.visit(state, viewer, reader_id, id))
    :menu(id) => :menu(access.menu(state, viewer, id))
  }
}

fn outcome_of(state: State, viewer: Viewer, lookup: Lookup) -> Outcome {
  look_up(state, viewer, lookup) catch refusal { :refused(refusal) }
}

fn apply(edit state: State, library: Str, change: Edit) {
  match change {
    :reader(id, some(row)) => state.readers.put((library, id), row)
    :reader(id, none) => state.readers.remove((library, id))
    :device(reader_id, id, some(row)) => state.devices.put((library, reader_id, id), row)
    :device(reader_id, id, none) => state.devices.remove((library, reader_id, id))
    :visit(reader_id, id, some(row)) => state.visits.put((library, reader_id, id), row)
    :visit(reader_id, id, none) => state.visits.remove((library, reader_id, id))
    :menu(id, some(row)) => state.menus.put((library, id), row)
    :menu(id, none) => state.menus.remove((library, id))
  }
}

pub fn other_library_changes_no_lookup(
  edit state: State,
  viewer: Viewer,
  lookup: Lookup,
  other_library: Str,
  change: Edit,
) -> ProofOnly<Bool> fails nothing {
  claim result

  if other_library == viewer.library() { return proof_only(true) }
  before = outcome_of(state, viewer, lookup)
  apply(edit state, other_library, change)
  after = outcome_of(state, viewer, lookup)
  proof_only(identical(before, after))
}
