// The routes for a typist's own sessions, and her summaries of them.
import error
import json { Json }
import server/http { Request, Response, SignedIn }
import server/rules
import server/verbs { Verbs }
import ./access
import ./editions
import ./erasing
import ./paging { PageWanted }
import ./recording { Recording }
import ./setting { Setting }
import ./state { database, max_results, Session, State }
import ./study
import ./summaries { Summary }
import ./tally { Tally }
import ./timeline

// `sensitive` keeps the library from storing a hash of the body, against which a message could be
// guessed. This is the only route that accepts a device's key.
const upload = http.Options {
  max_body: 10 << 20,
  cpu: 5s,
  sensitive: true,
  caller_kinds: ["_", "key"],
}

// Erasing 50,000 sessions and their entries is one change, which takes over the usual 250 ms.
const long_change = http.Options { cpu: 5s }

pub fn add_routes(edit router: http.Router<Text>) {
  router.with(upload, group => group.write("POST /sessions", record))
  router.read("GET /sessions", list)
  router.write("PUT /sessions/:started_at", mark)
  router.with(long_change, group => group.write("DELETE /sessions", start_afresh))
  router.read("GET /summaries/:summary", summarize)
}

data SessionResponse is Json {
  started_at: Moment,
  last_setting: Setting,
  totals: Tally,
  set_aside: Bool,
}

fn describe(started_at: Moment, session: Session) -> SessionResponse {
  SessionResponse {
    started_at,
    last_setting: session.last_setting,
    totals: session.total,
    set_aside: session.set_aside,
  }
}

// The latest session says which setting she uses now, so one from the future would hide the real
// ones.
const max_clock_lead = 1h

// A session is known by when it started, so a device can always send one again.
fn record(caller: SignedIn<Text>, request: Request, recording: Recording) -> Response {
  // What's saved is what was found in this recording.
  claim before State.add_session(_, _, start, saved, found) {
    start == recording.started_at
      and saved.last_setting == timeline.setting_before(recording, recording.events.size)
      and saved.total == found.total
      and any study.examine(_) returned examined { identical(found, examined) }
  }

  claim before study.examine(given) {
    any Recording.actions(_) returned read { identical(given, read[..]) }
  }

  claim before Recording.actions(source) { identical(source, recording) }

  started_at = recording.started_at
  if started_at > Clock.now() + max_clock_lead {
    fail error.bad_request("started_at is in the future", code: "in_the_future")
  }

  actions = request.compute(() => recording.actions())
  if actions.is_empty() {
    fail error.bad_request("there are no presses", code: "no_presses")
  }

  // The rules would refuse this too, but only after a count of each key was built for every pair.
  if request.compute(() => study.has_more_conditions(actions, max_results)) {
    fail error.conflict("You have tried too many settings.")
  }

  findings = request.compute(() => study.examine(actions))
  last_setting = recording.last_setting()
  database.write(request, rules.caller(caller).ignore_idempotency_key(), (state, tx) => {
    viewer = access.writer_for(tx)
    session = Session { last_setting, total: findings.total, edition: editions.current }
    if state.sessions.get((tx.user_id, started_at)) is some(stored) {
      recorded = viewer.read(stored)
      if not editions.is_repeat(recorded, session, recording.events, actions) {
        fail error.conflict("a different session started at that time", code: "start_taken")
      }

      return http.json_of(200, describe(started_at, recorded))
    }

    state.add_session(viewer, started_at, session, findings)
    http.json_of(201, describe(started_at, session))
  })
}

data SessionsResponse is Json { sessions: List<SessionResponse>, next: Text? }

fn list(caller: SignedIn<Text>, request: Request, wanted: PageWanted) -> SessionsResponse {
  database.read(request, state => {
    viewer = access.viewer_for(caller)
    newest_first = state.sessions.all().under(caller.id).reversed()
    page = newest_first.page(wanted.from, wanted.limit, ((_, started_at), stored) => {
      describe(started_at, viewer.read(stored))
    })

    SessionsResponse { sessions: page.items, next: page.next }
  })
}

data Mark is Json { set_aside: Bool }

fn mark(caller: SignedIn<Text>, request: Request, started_at: Str, wanted: Mark) -> Response {
  claim before State.mark_session(_, _, _, set_aside) { set_aside == wanted.set_aside }

  start = recording.parse_start(started_at)
    else fail error.bad_request("started_at isn't a time", code: "bad_time")
  database.write(request, caller, (state, tx) => {
    session = error.found(state.mark_session(access.writer_for(tx), start, wanted.set_aside))
    http.json_of(200, describe(start, session))
  })
}

fn start_afresh(caller: SignedIn<Text>, request: Request, body: http.Body) -> Response {
  erasing.refuse_any_input(request, body)
  database.write(request, caller, (state, tx) => {
    state.erase_typing(tx.user_id)
    http.empty(204)
  })
}

fn summarize(caller: SignedIn<Text>, request: Request, summary: Summary) -> Response {
  claim before access.own_summary(_, reader, asked) { reader.id == caller.id and asked == summary }
  claim if succeeds {
    any access.own_summary returned reply { identical(reply, result) }
  }

  database.read(request, state => access.own_summary(state, caller, summary))
}
