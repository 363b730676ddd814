// Who may do what. Each account is a library, which may do anything with its own records and can't
// tell that another library's exist. Handlers look inside rows only through these functions.

import server/http
import server/private_rows { Private }

// Who is asking. The field is private, so that handlers can't open a row themselves.
pub check Viewer { pass: private_rows.Reader }

pub fn viewer_for(caller: http.SignedIn<Text>) -> Viewer {
  claim result.pass.owner == caller.id

  Viewer { pass: private_rows.read_as(caller.id) }
}

// The first part of the key of each of the viewer's rows.
pub fn Viewer.library(self) -> Str { @pass.owner }

// Returns none if the row is another library's.
pub fn open<T: Copy + Owned>(viewer: Viewer, stored: Private<T>) -> T? {
  claim if result is not none { stored.owner == viewer.pass.owner }

  stored.read(viewer.pass)
}
