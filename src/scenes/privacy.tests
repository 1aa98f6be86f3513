// Nobody can get back her keys, from a reply or from the log.
import server/scenarios { TestClient, wait }
import server/two_worlds
import ../device { Device, afternoon, grid }
import ../summaries { Summary }
import ./replies { advice, useful_selections }
import ./set_up { post, send, send_mark, share, sign_up, with_pair, with_server }

fn saying(keys: [(Int, Int)]) -> Device {
  var device = Device(grid(500))
  for (row, column) in keys { device.select(row, column) }
  device
}

// What a new server logs and prints as these keys are accepted, repeated and refused.
fn logged_for(keys: [(Int, Int)]) -> Text {
  var logged = ""
  with_server(() => {
    ann = sign_up("ann")
    since = scenarios.checkpoint()
    var device = saying(keys)
    for status in [201, 200] { expect send(ann, afternoon(0), device).status() == status }

    device.undo()
    expect send(ann, afternoon(0), device).status() == 409
    device.light(5, keys[0].1)
    expect send(ann, afternoon(0), device).status() == 400
    for summary in Summary.all { expect ann.get("/summaries/{summary.name}").status() == 200 }
    wait(1m)
    logged = "{since.log_lines().join("\n")}\n{since.output()}"
  })

  logged.words().filter(word => not is_id_or_time(word)).join(" ")
}

// These differ from one server to the next.
fn is_id_or_time(word: Str) -> Bool { word.bytes.count(byte => byte.is_digit()) >= 13 }

// `two_worlds` makes up an outsider's writes from the ones that it has seen.
fn try_own_writes(outsider: TestClient) {
  expect outsider.post("/devices", `{"label":"tablet"}`).status() == 201
  post(outsider, afternoon(0), saying([(0, 0)]))
  _ = outsider.put("/me/password", `{"password":"a wrong guess","new_password":"a new password"}`)
}

// This many bursts of keys, half a minute apart, so that a large session has few numbers.
fn in_bursts(step_ms: Int, bursts: Int, keys_each: Int) -> Device {
  var device = Device(grid(step_ms))
  for _ in 0..bursts {
    device.wait(30_000)
    for _ in 0..keys_each {
      device.light(1, 1)
      device.press_after(0)
    }
  }

  device
}

test "reordering the keys within a stage changes no reply, even to her" with scenarios {
  with_server(() => {
    (ann, bo) = (sign_up("ann"), sign_up("bo"))
    keys = List.filled_by(120, i => (i * i % 5, i * 7 % 6))
    expect send(ann, afternoon(0), saying(keys)).body
      == send(bo, afternoon(0), saying(keys.sorted())).body
    for path in Summary.all.map(summary => "/summaries/{summary.name}") + ["/sessions"] {
      expect ann.get(path).body == bo.get(path).body
    }
  })
}

test "the log is the same whichever keys she chose" with scenarios {
  logged = logged_for([(1, 2), (3, 0), (0, 4)])
  expect logged.contains("POST /sessions") and logged == logged_for([(2, 1), (0, 3), (4, 0)])
}

// Keep these sessions tiny, since `two_worlds` tries each of their numbers in each input.
test "a helper with every summary can't tell one short message from another" with scenarios {
  two_worlds.run(with_server, worlds => {
    (ann, kim) = (sign_up("ann"), sign_up("kim"))
    path = share(ann, kim, Summary.all)
    try_own_writes(kim)
    _ = worlds.secretly_either(
      owner: ann,
      outsiders: [kim],
      () => send(ann, afternoon(0), saying([(1, 0), (0, 1)])),
      () => send(ann, afternoon(0), saying([(1, 1)])),
    )
    worlds.also_get(Summary.all.map(summary => "{path}/{summary.name}"))
  })
}

test "nor can a helper who already has figures, a faster offer and a swap" with scenarios {
  set_time_limit(2m)
  two_worlds.run(with_server, worlds => {
    (ann, kim) = (sign_up("ann"), sign_up("kim"))
    path = share(ann, kim, Summary.all)
    try_own_writes(kim)
    post(ann, afternoon(0), in_bursts(step_ms: 400, bursts: 6, keys_each: 20))
    post(ann, afternoon(1), in_bursts(step_ms: 500, bursts: 6, keys_each: 17))
    _ = worlds.secretly_either(
      owner: ann,
      outsiders: [kim],
      () => send(ann, afternoon(2), saying([(1, 0), (0, 1)])),
      () => send(ann, afternoon(2), saying([(1, 1)])),
    )

    expect advice(kim.get("{path}/speeds")) == "more_text 400"
    expect useful_selections(kim.get("{path}/settings")) == 120
    expect kim.get("{path}/keys").int_at("swaps.size") == 1
    worlds.also_get(Summary.all.map(summary => "{path}/{summary.name}"))
  })
}

test "a helper can't tell which of a batch's short sessions was set aside" with scenarios {
  with_pair(pair => {
    for (on_day, keys) in [(0, [(1, 0)]), (1, [(4, 5)])] {
      post(pair.ann, afternoon(on_day), saying(keys))
    }

    for on_day in 2..=3 {
      post(pair.ann, afternoon(on_day), in_bursts(step_ms: 500, bursts: 3, keys_each: 20))
    }

    seen = ["01", "02", "03"].map(date => {
      expect send_mark(pair.ann, "2024-01-{date}T16:00:00Z").status() == 200
      bodies = Summary.all.map(summary => pair.kims(summary).body)
      expect send_mark(pair.ann, "2024-01-{date}T16:00:00Z", false).status() == 200
      bodies
    })

    expect seen.all(bodies => bodies == seen[0])
  })
}
