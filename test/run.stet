// Posts the largest session to the built server, and checks that it's really on the disk, and then
// posts the most entries. It has little memory, so that a request that takes too much is noticed.
// The program's path is in PROGRAM, and its address is in URL.
import exec
import json { Json }
import settings
import unix
import web

data Login is Json { name: Text, password: Text }
data Joined is Json { token: Text }

const selections = 25_000  // Each takes four events.

fn largest_session() -> Text {
  var events = List<Text>()
  for i in 0..selections {
    (at_ms, row, column) = (i * 3_000, i % 16, i / 16 % 16)
    events.push("\{\"type\":\"step\",\"at_ms\":{at_ms},\"row\":{row}}")
    events.push("\{\"type\":\"press\",\"at_ms\":{at_ms + 1_500}}")
    events.push("\{\"type\":\"step\",\"at_ms\":{at_ms + 1_500},\"row\":{row},\"column\":{column}}")
    events.push("\{\"type\":\"press\",\"at_ms\":{at_ms + 3_000}}")
  }

  session_of("2020-01-01T00:00:00Z", events)
}

// As many settings as a session has room for, each used once on the farthest key.
fn too_many_settings() -> Text {
  layout = `{"name":"wide","rows":16,"columns":16}`
  var events = List<Text>()
  for i in 0..33_333 {
    setting = "\{\"layout\":{layout.replace("wide", "{i}")},\"step_ms\":2000}"
    events.push("\{\"type\":\"setting\",\"at_ms\":0,\"setting\":{setting}}")
    events.push(`{"type":"step","at_ms":0,"row":15,"column":15},{"type":"press","at_ms":0}`)
  }

  session_of("2020-01-02T00:00:00Z", events)
}

// As many keys as there's room to take back with one press, and then to type again.
fn longest_word() -> Text {
  key = `{"type":"step","at_ms":0,"row":0,"column":0},{"type":"press","at_ms":0}`
  keys = List.filled(20_000, "{key}")
  session_of("2020-01-03T00:00:00Z", keys + List.filled(20_000, `{"type":"undo","at_ms":0}`) + keys)
}

// 500 entries, each of which completes a batch. Four such sessions use all 2,000 settings.
fn many_entries(number: Int) -> Text {
  layout = `{"name":"wide","rows":16,"columns":16}`
  key = `,{"type":"step","at_ms":0,"row":0,"column":0},{"type":"press","at_ms":0}`
  events = List.filled_by(500, i => {
    setting = "\{\"layout\":{layout},\"step_ms\":{1000 + number % 4 * 500 + i}}"
    "\{\"type\":\"setting\",\"at_ms\":0,\"setting\":{setting}}{key.repeat(50)}"
  })

  session_of("{Moment.from_seconds(number * 86_400)}", events)
}

// Fills her record with 100,000 entries and as many batches, reads it, sets it aside and erases it.
fn try_most_entries(api: web.Client) {
  erase = web.Request { method: "DELETE" }
  _ = api.request("/sessions", erase)
  for number in 0..=200 {
    body = many_entries(number)
    post = web.Request { method: "POST", body: :bytes("application/json", body.bytes) }
    :response(reply) = api.send("/sessions", post) else panic("there's no answer")
    if reply.status != if number < 200 { 201 } else { 409 } {
      panic("session {number} got {reply.status}")
    }
  }

  read_summaries(api)
  if week_rows(api) != 1_000 { panic("progress has the wrong size") }
  mark_all(api, true)
  read_summaries(api)
  if week_rows(api) != 0 { panic("the entries weren't set aside") }
  mark_all(api, false)
  if week_rows(api) != 1_000 { panic("the entries weren't put back") }
  _ = api.request("/sessions", erase)
  if week_rows(api) != 0 { panic("the entries weren't erased") }
}

fn mark_all(api: web.Client, set_aside: Bool) {
  body = json.object().put("set_aside", set_aside).finish()
  put = web.Request { method: "PUT", body: :bytes("application/json", body.bytes) }
  for number in 0..200 {
    _ = api.request("/sessions/{Moment.from_seconds(number * 86_400)}", put)
  }
}

fn week_rows(api: web.Client) -> Int {
  api.get_json<json.Tree>("/summaries/progress").at("weeks").items().count()
}

fn read_summaries(api: web.Client) {
  for summary in ["settings", "time_into_session", "mistakes", "speeds", "keys", "progress"] {
    _ = api.get_json<json.Tree>("/summaries/{summary}")
  }
}

fn session_of(started_at: Str, events: [Text]) -> Text {
  setting = `{"layout":{"name":"wide","rows":16,"columns":16},"step_ms":2000}`
  "\{\"started_at\":\"{started_at}\",\"setting\":{setting},\"events\":[{events.join(",")}]}"
}

// Starts the server, and waits until it says that it's ready.
fn start() -> exec.Child {
  program = settings.program("PROGRAM") else panic("PROGRAM isn't set")
  options = exec.Start {
    output: :pipe,
    error: :inherit,
    overrides: exec.any_environment(),
    settings: [exec.EnvVar { name: "STET_MEMORY", value: "256M" }],
  }

  :started(server) = exec.start(program, options) else panic("the server didn't start")
  if Exec.stream(server, :output)?.next() is none { panic("the server didn't start") }
  server
}

fn main() {
  url = settings.url("URL") else panic("URL isn't set")
  var api = web.Client { site: web.site(url) }, server = start()
  login = Login { name: "ann", password: "a long password" }
  token = api.post_json<Joined>("/join", json.encode(login)).token
  api.auth = web.bearer_from_secret(copy token, url)
  session = largest_session()
  recorded = api.post_json<json.Tree>("/sessions", session)
  if recorded.at("totals").at("selections").int() != selections { panic("the count is wrong") }

  _ = exec.stop(server, :kill, 0s)
  server = start()
  again = web.Request { method: "POST", body: :bytes("application/json", session.bytes) }
  if api.request("/sessions", again).status != 200 { panic("the session is lost") }

  retyped = api.post_json<json.Tree>("/sessions", longest_word())
  if retyped.at("totals").at("double_presses").int() != 0 { panic("a right key was blamed") }

  body = too_many_settings()
  too_large = web.Request { method: "POST", body: :bytes("application/json", body.bytes) }
  :response(refusal) = api.send("/sessions", too_large) else panic("there's no answer")
  if refusal.status != 409 { panic("too many settings got {refusal.status}") }

  read_summaries(api)
  try_most_entries(api)

  // On Windows, :term is a kill.
  stopped = exec.stop(server, :term, 10s)
  if stopped is not :exited(0) and Process.system() is not :windows {
    panic("the server didn't stop cleanly")
  }
}
