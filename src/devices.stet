// Keys for her device. A key can only post sessions. That's still enough for a helper to fill her
// batches and subtract, so a helper shouldn't have one (NOTES.md).
import json { Json }
import server/account
import server/api_keys
import server/http { Request, Response, SignedIn }
import server/members
import server/verbs { Verbs }
import ./state { database }

pub fn add_routes(edit router: http.Router<Text>) {
  router.with(members.slow, group => group.write("POST /devices", add))
  router.read("GET /devices", list)
  router.write("DELETE /devices/:id", revoke)
}

// Typing a password by switch is slow work, so she isn't asked again just after logging in.
fn add(caller: SignedIn<Text>, request: Request) -> Response {
  (password, label) = (account.password_if_sent(request), account.text_in(request, "label"))
  api_keys.create(request, caller, password, label, database, password_grace: 600s, (_, _, key) => {
    http.json_of(201, key)
  })
}

data Devices is Json { devices: List<api_keys.Key> }

fn list(caller: SignedIn<Text>) -> Devices {
  Devices { devices: api_keys.list(database.members(), :member(caller.id)) }
}

fn revoke(caller: SignedIn<Text>, request: Request, id: Str) -> Response {
  database.write(request, caller, (_, tx) => {
    api_keys.revoke(edit tx, :member(tx.user_id), id)
    http.empty(204)
  })
}
