// A service that studies single-switch scanning, to find the speed and layout that suit a typist.
// NOTES.md lists the rules that must always hold, and README.md says what checks each of them.

import cores
import settings
import system
import server/account
import server/auth
import server/config
import server/http
import server/members
import server/private_rows
import server/saved_state
import ./access
import ./accounts
import ./devices
import ./sessions
import ./sharing
import ./state { database }
import ./summaries

// A saved row can only be read through these, and each has a claim about whom it lets in.
claim never uses private_rows.read_as except [
  access.viewer_for,
  access.writer_for,
  access.shared_summary,
]

// Every summary comes from one of these, which claim what it's made from.
claim never uses summaries.Summary.of except [access.own_summary, access.shared_summary]

// Likewise, every session is saved by the route that claims where it came from.
claim never uses state.State.add_session except [sessions.record]

// Every mark is set by the route that claims it's the one she asked for.
claim never uses state.State.mark_session except [sessions.mark]

// Sessions are erased only when she starts afresh or leaves.
claim never uses state.State.erase_typing except [sessions.start_afresh, state.State.remove_member]

// Every account is made by the route that asks for the join code.
claim never uses members.add_account except [accounts.join]
claim never uses account.sign_up_with_rules except [accounts.join]

fn add_routes(edit router: http.Router<Text>) {
  accounts.add_routes(edit router)
  devices.add_routes(edit router)
  sessions.add_routes(edit router)
  sharing.add_routes(edit router)
  router.health("/healthz", () => true)
}

fn sign_in(request: http.SignInRequest) -> auth.SignIn<Text> {
  members.identify_caller(request, database.members())
}

// HOSTS lists the names that the server answers to, and DATA is the folder for its data. JOIN_CODE,
// if it's set, is what a new member has to send.
fn main() {
  system.private_file_modes()  // so that this machine's other users can't read what it saves
  host = settings.host("HOST") else "127.0.0.1"
  port = settings.port("PORT") else 8080
  join_code = accounts.JoinCode.from_env()

  http_config = http.Config { max_body: 65_536 }

  // Check the settings first, since opening the data may upgrade it, and that can't be undone.
  http_config.validate(host)
  with saved_state.Store = database.open(), settings.Given = settings.give(join_code) {
    // Up to four cores serve requests. They share what's provided above, and each has its own
    // copy of anything that's created inside this call.
    cores.each(config.core_count(port), _ => {
      http.serve(
        host,
        port,
        http_config,
        sign_in,
        http.coded_errors,
        add_routes,
        store: database.upkeep(),
      )
    })
  }
}
