// Signing up, logging in, changing the password and leaving. Each account is a library's.
import error
import json
import settings
import server/account
import server/http { Anyone, NoLimit, Request, Response, SignedIn }
import server/members
import server/verbs { Verbs }
import ./state { database, State }

// The most bytes in most requests' bodies, which is also what limits a password's length.
pub const max_body = 4_096

// Whether a new library may open an account.
pub type Joining = open | closed

pub fn add_routes(edit router: http.Router<Text>) {
  router.write("POST /logout", log_out)

  // These hash a password, so they get a longer time limit.
  router.with(members.slow, group => {
    group.write("POST /join", join)
    group.write("POST /login", log_in)
    group.write("DELETE /me", leave)
  })

  // This one's body has two passwords.
  router.with(http.Options { ..members.slow, max_body: 2 * max_body }, group => {
    group.write("PUT /me/password", change_password)
  })

  members.on_removed(edit router, database, State.remove_member)
}

// server/members limits these two itself.
fn join(_: Anyone<NoLimit>, request: Request) -> Response {
  if settings.Given<Joining>.get() is :closed {
    fail error.forbidden("This service isn't taking new libraries.", code: "joining_closed")
  }

  members.sign_up_by_name(request, database)
}

fn log_in(_: Anyone<NoLimit>, request: Request) -> Response {
  members.log_in_by_name(request, database)
}

fn log_out(caller: SignedIn<Text>, request: Request) -> Response {
  members.log_out(request, caller, database)
}

// This ends all of the library's logins, and the reply has the token of a new one.
fn change_password(caller: SignedIn<Text>, request: Request) -> Response {
  old_password = account.password_if_sent(request, "old_password")
  new_password = account.password_in(request, "new_password")
  new_text = account.text_in(request, "new_password")
  members.new_password(request, caller, old_password, new_password, database, (_, member) => {
    login = json.object().put("name", member.name).put("password", new_text).finish()
    error.check(login.size <= max_body, "That's too long to log in with.", code: "bad_password")
    member.to_response()
  })
}

// This erases every reader's records, so it needs the password however new the session is.
fn leave(caller: SignedIn<Text>, request: Request) -> Response {
  password = account.password_if_sent(request)
  members.delete_account(request, caller, password, database, password_grace: 0s)
}
