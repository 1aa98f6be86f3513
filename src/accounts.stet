// Signing up, logging in and leaving.
import error
import settings
import sha256
import server/account
import server/http { Anyone, NoLimit, Request, Response, SignedIn }
import server/members
import server/verbs { Verbs }
import ./erasing
import ./state { database, State }

pub fn add_routes(edit router: http.Router<Text>) {
  router.write("POST /logout", log_out)

  // These hash a password, so they get a longer time limit.
  router.with(members.slow, group => {
    group.write("POST /join", join)
    group.write("POST /login", log_in)
    group.write("PUT /me/password", change_password)
    group.write("DELETE /me", leave)
  })

  members.on_removed(edit router, database, State.remove_member)
}

// What a new member has to know, if anything.
pub type JoinCode { secret: settings.Secret? }

pub fn JoinCode.from_env() -> JoinCode { JoinCode { secret: settings.secret("JOIN_CODE") } }

fn JoinCode.admits(self, sent: Str?) -> Bool {
  claim result == if @secret is some(secret) { sent?.bytes == secret.expose().bytes } else { true }

  secret = @secret else return true
  sent is some(code) and sha256.constant_time_eq(code, secret.expose())
}

// server/members limits sign-ups and logins itself.
fn join(_: Anyone<NoLimit>, request: Request) -> Response {
  claim before members.sign_up_by_name { last JoinCode.admits returned true }

  // This comes first, so that a stranger can't tell which names are taken. A code that can't be
  // read is as good as none.
  code = account.text_if_sent(request, "code") catch _ { none }
  if not settings.Given<JoinCode>.get().admits(code) {
    fail error.forbidden("joining needs this server's join code", code: "bad_join_code")
  }

  // Addresses aren't confirmed here, so nobody could find such a member to share with.
  if members.login_in(request, "name").name.has('@') {
    fail error.bad_request("choose a name that isn't an email address, with no @", code: "bad_name")
  }

  members.sign_up_by_name(request, database)
}

fn log_in(_: Anyone<NoLimit>, request: Request) -> Response {
  members.log_in_by_name(request, database)
}

fn log_out(caller: SignedIn<Text>, request: Request) -> Response {
  members.log_out(request, caller, database)
}

// This is how she shuts out a helper who typed her password for her. It ends every other login, and
// her devices' keys.
fn change_password(caller: SignedIn<Text>, request: Request) -> Response {
  (current, new) = (account.password_in(request), account.password_in(request, "new_password"))
  members.new_password(request, caller, current, new, database, (_, member) => member.to_response())
}

// Ten minutes after logging in, a member has to send their password to do this.
fn leave(caller: SignedIn<Text>, request: Request, body: http.Body) -> Response {
  password = account.password_if_sent(request)
  erasing.refuse_a_named_session(request, body)
  members.delete_account(request, caller, password, database, password_grace: 600s)
}
