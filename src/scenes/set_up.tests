// How a scene is set: who has joined, what Ann has posted and what she has shared. A scene runs the
// real server on a simulated network, disk and clock. src/device.tests makes the sessions.
import json
import server/scenarios { Reply, TestClient, anonymous, as_user }
import ../device { Device, afternoon, bad, good }
import ../main
import ../summaries { Summary }

pub fn with_server(scenario: fn()) { scenarios.run(main.main, scenario) }

pub fn sign_up(name: Str) -> TestClient {
  as_user(name).with_login(anonymous().post("/join", "name={name}&password={name}+password", :form))
}

pub fn log_in(name: Str) -> TestClient {
  as_user(name)
    .with_login(anonymous().post("/login", "name={name}&password={name}+password", :form))
}

pub fn send(client: TestClient, started_at: Moment, session: Device) -> Reply {
  client.post("/sessions", session.body(started_at))
}

// Sends a session that has to be accepted as a new one.
pub fn post(client: TestClient, started_at: Moment, session: Device) {
  expect send(client, started_at, session).status() == 201
}

pub fn with_events(events: Str, started_at: Str = "2024-01-01T16:00:00Z") -> Text {
  setting = `{"layout":{"name":"abc","rows":2,"columns":3},"step_ms":1000}`
  "\{\"started_at\":\"{started_at}\",\"setting\":{setting},\"events\":[{events}]}"
}

pub fn send_mark(client: TestClient, started_at: Str, set_aside: Bool = true) -> Reply {
  client.put("/sessions/{started_at}", json.object().put("set_aside", set_aside).finish())
}

// Returns the path under which the helper reads her summaries.
pub fn share(typist: TestClient, helper: TestClient, summaries: [Summary]) -> Text {
  chosen = json.object().put("summaries", summaries.map(summary => "{summary.name}")).finish()
  expect typist.put("/helpers/{helper.name}", chosen).status() == 200
  "/shared/{helper.get("/shared").text_at("typists.0.id")}"
}

pub fn readable(helper: TestClient, path: Str) -> List<Summary> {
  Summary.all.filter(summary => {
    status = helper.get("{path}/{summary.name}").status()
    expect status == 200 or status == 404
    status == 200
  })
}

// Ann, and her helper Kim, who reads her summaries under `path`.
pub data Pair { ann: TestClient, kim: TestClient, path: Text }

// The usual scene. Ann shares every summary with Kim, and posts one session on each day from day 0.
pub fn with_pair(days: [Device] = [], scene: fn(Pair)) {
  with_server(() => {
    (ann, kim) = (sign_up("ann"), sign_up("kim"))
    path = share(ann, kim, Summary.all)
    for on_day, session in days { post(ann, afternoon(on_day), session) }
    scene(Pair { ann, kim, path })
  })
}

pub fn Pair.hers(self, summary: Summary) -> Reply { @ann.get("/summaries/{summary.name}") }

pub fn Pair.kims(self, summary: Summary) -> Reply { @kim.get("{@path}/{summary.name}") }

// A summary that they both get alike.
pub fn Pair.both(self, summary: Summary) -> Reply {
  reply = @hers(summary)
  expect @kims(summary).body == reply.body
  reply
}

// Her six summaries, each with Kim's.
pub fn Pair.everything(self) -> List<(Text, Text)> {
  Summary.all.map(summary => (@hers(summary).body, @kims(summary).body))
}

pub fn Pair.mark(self, started_at: Moment, set_aside: Bool) {
  reply = send_mark(@ann, "{started_at}", set_aside)
  expect reply.status() == 200 and reply.json_at("set_aside") == "{set_aside}"
}

pub fn Pair.set_aside(self, on_day: Int) { @mark(afternoon(on_day), true) }

pub fn Pair.put_back(self, on_day: Int) { @mark(afternoon(on_day), false) }

// A good day at 1200 ms, 30 good days at 1000 ms, and then this many bad ones. They're posted in
// either order.
pub fn Pair.slow_down(self, bad_days: Int, is_newest_first: Bool = false) {
  for nth in 0..=30 + bad_days {
    on_day = if is_newest_first { 30 + bad_days - nth } else { nth }
    post(
      @ann,
      afternoon(on_day),
      if on_day == 0 { good(1200) } else if on_day <= 30 { good(1000) } else { bad(1000) },
    )
  }
}
