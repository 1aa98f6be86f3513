// These tests run the real server on a simulated network, disk and clock.
import json
import tasks
import server/access_test { Customer }
import server/request_search
import server/scenarios { Reply, TestClient, anonymous, as_user, day, kill, start, wait }
import server/two_worlds
import ./device { Device, afternoon, chasing, good, grid, three_words, typed, with_a_break }
import ./summaries { Summary }
import ./scenes/replies { advice, figures, lit_rate_at, rate_at, shown, useful_selections, weeks }
import ./scenes/set_up {
  Pair, log_in, post, readable, send, send_mark, share, sign_up, with_pair, with_server,
}

// Starts the server on a data folder that an earlier build wrote, where both have already joined.
fn with_old_data(files: [(Str, [u8])], scene: fn(Pair)) {
  scenarios.run(main, autostart: false, () => {
    for (name, bytes) in files { scenarios.write_file("data/{name}", bytes) }
    start([])
    login = anonymous().post("/login", "name=ann&password=ann+password", :form)
    ann = as_user("ann").with_login(login)
    scene(Pair { ann, kim: log_in("kim"), path: "/shared/{login.text_at("id")}" })
  })
}

test "a helper reads just what she chose, until she takes it back" with scenarios {
  with_server(() => {
    (ann, kim, bo) = (sign_up("ann"), sign_up("kim"), sign_up("bo"))
    post(ann, afternoon(0), good(1000))
    path = share(ann, kim, [:keys, :mistakes])
    expect readable(kim, path) == [:mistakes, :keys] and readable(bo, path) == []
    for summary in Summary.all {
      _ = share(ann, kim, [summary])
      expect readable(kim, path) == [summary]
      expect kim.get("{path}/{summary.name}").body == ann.get("/summaries/{summary.name}").body
    }

    expect ann.get("/helpers").text_at("helpers.0.name") == "kim"
    match each("delete", "choose none", "leave") {
      "delete" => expect ann.delete("/helpers/kim").status() == 204
      "choose none" => expect ann.put("/helpers/kim", `{"summaries":[]}`).status() == 200
      else => expect ann.delete("/me").status() == 204
    }

    expect readable(kim, path) == [] and kim.get("/shared").int_at("typists.size") == 0
  })
}

test "someone who takes a helper's old name gets nothing" with scenarios {
  with_pair(pair => {
    expect pair.kim.delete("/me").status() == 204
    expect readable(sign_up("kim"), pair.path) == []
    expect pair.ann.get("/helpers").int_at("helpers.size") == 0
  })
}

test "a helper who keeps watching sees nothing move until a batch is full" with scenarios {
  with_pair([good(1000)], pair => {
    before = Summary.all.map(summary => pair.kims(summary).body)
    for on_day in 1..=7 {
      post(pair.ann, afternoon(on_day), typed(1000, kept: 7))
      expect Summary.all.map(summary => pair.kims(summary).body) == before
    }

    expect useful_selections(pair.hers(:settings)) == 149
    post(pair.ann, afternoon(8), typed(1000, kept: 1))
    expect useful_selections(pair.kims(:settings)) == 150
  })
}

// This is a data folder that the third edition wrote, when a tally had no lit time. Ann has the
// session with a break until 57,000 at `new_year`, and a day later 100 keys at 500 ms, with 12
// extra rounds before every tenth. Kim may read `settings` and `speeds`.
const third_edition_data = embed "third_edition_data/"
const new_year = Moment.from_seconds(1_798_761_600)  // 2027-01-01T00:00:00Z

test "a session that an earlier build recorded keeps its totals, and can be sent again"
    with scenarios {
  with_old_data(third_edition_data, pair => {
    again = send(pair.ann, new_year, with_a_break(57_000))
    expect again.status() == 200
    expect again.json_at("totals")
      == `{"presses":4,"selections":2,"useful_selections":2,"typing_ms":69000,"rests":0,`
        + `"late_presses":0,"double_presses":0,"missed_rounds":0}`
    expect send(pair.ann, new_year, with_a_break(57_001)).status() == 409
    expect rate_at(3000, pair.hers(:settings)) == "1.74"
    expect lit_rate_at(3000, pair.hers(:settings)) == "1.74"
  })
}

test "an earlier build's results and batches have their typing time as lit time, and go on from there"
    with scenarios {
  with_old_data(third_edition_data, pair => {
    expect send(pair.ann, new_year + day, chasing(100, rounds: 12, once_in: 10)).status() == 200
    expect lit_rate_at(500, pair.hers(:settings)) == "30.00"
    expect lit_rate_at(500, pair.kims(:settings)) == "30.00"

    post(pair.ann, new_year + day * 2, chasing(100, rounds: 12, once_in: 10))
    kill()
    start([])
    expect lit_rate_at(500, pair.hers(:settings)) == "17.14"
    expect lit_rate_at(500, pair.kims(:settings)) == "17.14"
  })
}

// This is a data folder that the fourth edition wrote, when a word's keys were all judged against
// the next key. Ann has `three_words` on day 0, and someone has joined as lee@clinic.org.
const fourth_edition_data = embed "fourth_edition_data/"

test "a session keeps the late presses that an earlier build found in its words, and can be sent again"
    with scenarios {
  with_old_data(fourth_edition_data, pair => {
    var device = three_words()
    again = send(pair.ann, afternoon(0), device)
    expect again.status() == 200 and again.int_at("totals.late_presses") == 6
    device.tap([(1, 2)])
    expect send(pair.ann, afternoon(0), device).status() == 409
  })
}

test "sessions that race with each other and with erasing are each counted whole, or gone"
    with scenarios {
  with_pair(pair => {
    simulate(only: [], () => {
      _ = tasks.map_index(5, i => match i {
        0 => expect pair.ann.delete("/sessions").status() == 204
        1 => expect shown(pair.kims(:settings)).all((_, sums) => sums == (60, 240_000))
        else => post(pair.ann, afternoon(i), typed(1000, kept: 20))
      })
    })

    left = pair.ann.get("/sessions").int_at("sessions.size")
    expect (shown(pair.hers(:settings)).get(1000) else (0, 0)) == (20 * left, 80_000 * left)
    expect shown(pair.kims(:settings)).get(1000) == if left == 3 { (60, 240_000) } else { none }
  })
}

// This is a data folder from before results were dated. Ann has `undated_sessions`, and Kim may
// read the five summaries that there were.
const undated_data = embed "undated_data/"

fn undated_sessions() -> List<Device> { [good(800), good(1000), typed(1000, kept: 30)] }

test "undated results are in every total but aren't recent, and those that were waiting join the next batch"
    with scenarios {
  with_old_data(undated_data, pair => {
    expect pair.kims(:progress).status() == 404
    _ = share(pair.ann, pair.kim, Summary.all)
    before = Summary.all.map(summary => (pair.hers(summary).body, pair.kims(summary).body))
    for on_day, session in undated_sessions() {
      expect send(pair.ann, afternoon(on_day), session).status() == 200
    }

    expect Summary.all.map(summary => (pair.hers(summary).body, pair.kims(summary).body)) == before
    for (summary, rows) in [(Summary.settings, "settings"), (:time_into_session, "stages")] {
      for (reply, usual) in [
        (pair.hers(summary), "130 at 15.00"),
        (pair.kims(summary), "100 at 15.00"),
      ] {
        expect figures(reply, "{rows}.0.output") == "100 at 18.75"
          and figures(reply, "{rows}.1.output") == usual
        expect figures(reply, "{rows}.0.recent") == "null"
          and figures(reply, "{rows}.1.recent") == "null"
      }
    }

    expect advice(pair.both(:speeds)) == "not_enough_results" and weeks(pair.both(:progress)) == []
    post(pair.ann, afternoon(7), typed(1000, kept: 20))
    expect figures(pair.hers(:settings), "settings.1.recent") == "20 at 15.00"
    expect figures(pair.kims(:settings), "settings.1.recent") == "50 at 15.00"
    expect weeks(pair.hers(:progress)) == ["2024-01-08, 1000: 20 at 15.00"]
    expect weeks(pair.kims(:progress)) == ["2024-01-08, 1000: 50 at 15.00"]
  })
}

test "marking an undated session changes no summary, even if it's in a dated batch" with scenarios {
  with_old_data(undated_data, pair => {
    _ = share(pair.ann, pair.kim, Summary.all)
    post(pair.ann, afternoon(7), typed(1000, kept: 20))
    before = pair.everything()
    for on_day in 0..undated_sessions().size {
      pair.set_aside(on_day)
      expect pair.everything() == before
    }
  })
}

// This is a data folder from before batches were numbered. At 1000 ms, Ann has batches of 30 keys
// on days 0 and 1, of 20 on day 7 and 50 on day 8, and of 100 on day 14. Her 10 on day 21 are
// waiting. Kim may read every summary.
const unnumbered_data = embed "unnumbered_data/"

test "a session from before batches were numbered takes just its own batch from a helper"
    with scenarios {
  with_old_data(unnumbered_data, pair => {
    expect pair.ann.get("/sessions").json_at("sessions.0.set_aside") == "false"
    post(pair.ann, afternoon(28), typed(1000, kept: 40))
    post(pair.ann, afternoon(35), typed(1000, kept: 80))
    before = pair.everything()
    all = weeks(pair.kims(:progress))
    expect all.size == 5
    for (on_day, monday) in [
      (0, "01-01"),
      (1, "01-01"),
      (7, "01-08"),
      (8, "01-08"),
      (14, "01-15"),
      (21, "01-29"),
      (28, "01-29"),
      (35, "02-05"),
    ] {
      pair.set_aside(on_day)
      expect weeks(pair.kims(:progress)) == all.filter(row => not row.starts_with("2024-{monday}"))
      pair.put_back(on_day)
      expect pair.everything() == before
    }
  })
}

test "a mark that races with erasing doesn't bring the session back" with scenarios {
  with_pair([typed(1000, kept: 1)], pair => {
    simulate(only: [], () => {
      _ = tasks.map_index(3, i => match i {
        0 => expect pair.ann.delete("/sessions").status() == 204
        else => expect send_mark(pair.ann, "{afternoon(0)}", i == 1).status() is 200 | 404
      })
    })

    expect pair.ann.get("/sessions").int_at("sessions.size") == 0
  })
}

test "a try at erasing one session gets 400 and erases nothing" with scenarios {
  with_pair(List.filled(2, good(1000)), pair => {
    before = (pair.ann.get("/sessions").body, pair.everything())
    for (path, body) in [
      ("/sessions?started_at=2024-01-01T16:00:00Z", ""),
      ("/sessions?limit=1", ""),
      ("/sessions", `{"started_at":"2024-01-01T16:00:00Z"}`),
      ("/sessions", "nonsense"),
    ] {
      refusal = pair.ann.call("DELETE", path, body)
      expect refusal.status() == 400
      expect refusal.contains("erases all sessions") and refusal.contains("set aside")
      expect (pair.ann.get("/sessions").body, pair.everything()) == before
    }

    expect pair.ann.call("DELETE", "/sessions", each("", "\{}", "\{ }\n")).status() == 204
    expect pair.ann.get("/sessions").int_at("sessions.size") == 0
  })
}

type Naming = in_path | in_query | in_json | in_form | as_body

fn send_naming(client: TestClient, method: Str, path: Str, naming: Naming, start: Moment) -> Reply {
  match naming {
    :in_path => client.call(method, "{path}/{start}", "")
    :in_query => client.call(method, "{path}?started_at={start}", "")
    :in_json => client.call(method, path, json.object().put("started_at", "{start}").finish())
    :in_form => client.call(method, path, "started_at={start}", :form)
    :as_body => client.call(method, path, "{start}", :text)
  }
}

test "a request that names one session erases none, wherever it's sent and however it names it"
    with scenarios {
  with_pair(List.filled(2, typed(1000, kept: 1)), pair => {
    before = pair.ann.get("/sessions").body
    (path, naming) = (each("/sessions", "/me", "/helpers/kim", "/devices"), each(Naming.all))

    // She has no session on day 2.
    for on_day in 1..=2 {
      for method in ["GET", "POST", "PUT", "PATCH", "DELETE"] {
        _ = send_naming(pair.ann, method, path, naming, afternoon(on_day))
        expect pair.ann.get("/sessions").body == before
      }
    }
  })
}

type Extra = query(Text, Text?) | field(Text, Text?) | body(Text, scenarios.BodyType)

test "whatever else comes with a request to erase, it gets 400 and erases nothing" (extra: Extra)
    with scenarios {
  with_server(() => {
    ann = sign_up("ann")
    post(ann, afternoon(0), typed(1000, kept: 1))
    before = ann.get("/sessions").body
    refusal = match extra {
      :query(name, value) => {
        given = value.map(text => "={text.percent_encode()}") else ""
        ann.delete("/sessions?x{name.percent_encode()}{given}")
      }
      :field(name, value) => {
        given = value.map(text => json.quote(text)) else "null"
        ann.call("DELETE", "/sessions", "\{{json.quote(name)}:{given}}")
      }
      :body(text, body_type) => ann.call("DELETE", "/sessions", "\{}{text}\{}", body_type)
    }

    expect refusal.status() == 400 and ann.get("/sessions").body == before
  })
}

fn saying(keys: [(Int, Int)]) -> Device {
  var device = Device(grid(500))
  for (row, column) in keys { device.select(row, column) }
  device
}

test "reordering the keys within a stage changes no reply, even to her" with scenarios {
  with_server(() => {
    (ann, bo) = (sign_up("ann"), sign_up("bo"))
    keys = List.filled_by(120, i => (i * i % 5, i * 7 % 6))
    expect send(ann, afternoon(0), saying(keys)).body
      == send(bo, afternoon(0), saying(keys.sorted())).body
    for path in Summary.all.map(summary => "/summaries/{summary.name}") + ["/sessions"] {
      expect ann.get(path).body == bo.get(path).body
    }
  })
}

// What a new server logs and prints as these keys are accepted, repeated and refused.
fn logged_for(keys: [(Int, Int)]) -> Text {
  var logged = ""
  with_server(() => {
    ann = sign_up("ann")
    since = scenarios.checkpoint()
    var device = saying(keys)
    for status in [201, 200] { expect send(ann, afternoon(0), device).status() == status }

    device.undo()
    expect send(ann, afternoon(0), device).status() == 409
    device.light(5, keys[0].1)
    expect send(ann, afternoon(0), device).status() == 400
    for summary in Summary.all { expect ann.get("/summaries/{summary.name}").status() == 200 }
    wait(1m)
    logged = "{since.log_lines().join("\n")}\n{since.output()}"
  })

  logged.words().filter(word => not is_id_or_time(word)).join(" ")
}

// These differ from one server to the next.
fn is_id_or_time(word: Str) -> Bool { word.bytes.count(byte => byte.is_digit()) >= 13 }

test "the log is the same whichever keys she chose" with scenarios {
  logged = logged_for([(1, 2), (3, 0), (0, 4)])
  expect logged.contains("POST /sessions") and logged == logged_for([(2, 1), (0, 3), (4, 0)])
}

// `two_worlds` makes up an outsider's writes from the ones that it has seen.
fn try_own_writes(outsider: TestClient) {
  expect outsider.post("/devices", `{"label":"tablet"}`).status() == 201
  post(outsider, afternoon(0), saying([(0, 0)]))
  _ = outsider.put("/me/password", `{"password":"a wrong guess","new_password":"a new password"}`)
}

// Keep these sessions tiny, since `two_worlds` tries each of their numbers in each input.
test "a helper with every summary can't tell one short message from another" with scenarios {
  two_worlds.run(with_server, worlds => {
    (ann, kim) = (sign_up("ann"), sign_up("kim"))
    path = share(ann, kim, Summary.all)
    try_own_writes(kim)
    _ = worlds.secretly_either(
      owner: ann,
      outsiders: [kim],
      () => send(ann, afternoon(0), saying([(1, 0), (0, 1)])),
      () => send(ann, afternoon(0), saying([(1, 1)])),
    )
    worlds.also_get(Summary.all.map(summary => "{path}/{summary.name}"))
  })
}

// This many bursts of keys, half a minute apart, so that a large session has few numbers.
fn in_bursts(step_ms: Int, bursts: Int, keys_each: Int) -> Device {
  var device = Device(grid(step_ms))
  for _ in 0..bursts {
    device.wait(30_000)
    for _ in 0..keys_each {
      device.light(1, 1)
      device.press_after(0)
    }
  }

  device
}

test "nor can a helper who already has figures, a faster offer and a swap" with scenarios {
  set_time_limit(2m)
  two_worlds.run(with_server, worlds => {
    (ann, kim) = (sign_up("ann"), sign_up("kim"))
    path = share(ann, kim, Summary.all)
    try_own_writes(kim)
    post(ann, afternoon(0), in_bursts(step_ms: 400, bursts: 6, keys_each: 20))
    post(ann, afternoon(1), in_bursts(step_ms: 500, bursts: 6, keys_each: 17))
    _ = worlds.secretly_either(
      owner: ann,
      outsiders: [kim],
      () => send(ann, afternoon(2), saying([(1, 0), (0, 1)])),
      () => send(ann, afternoon(2), saying([(1, 1)])),
    )

    expect advice(kim.get("{path}/speeds")) == "more_text 400"
    expect useful_selections(kim.get("{path}/settings")) == 120
    expect kim.get("{path}/keys").int_at("swaps.size") == 1
    worlds.also_get(Summary.all.map(summary => "{path}/{summary.name}"))
  })
}

test "a helper can't tell which of a batch's short sessions was set aside" with scenarios {
  with_pair(pair => {
    for (on_day, keys) in [(0, [(1, 0)]), (1, [(4, 5)])] {
      post(pair.ann, afternoon(on_day), saying(keys))
    }

    for on_day in 2..=3 {
      post(pair.ann, afternoon(on_day), in_bursts(step_ms: 500, bursts: 3, keys_each: 20))
    }

    seen = ["01", "02", "03"].map(date => {
      expect send_mark(pair.ann, "2024-01-{date}T16:00:00Z").status() == 200
      bodies = Summary.all.map(summary => pair.kims(summary).body)
      expect send_mark(pair.ann, "2024-01-{date}T16:00:00Z", false).status() == 200
      bodies
    })

    expect seen.all(bodies => bodies == seen[0])
  })
}

// The next three tests find each route by themselves.
fn set_up_customer(name: Str) -> Customer {
  first = as_user(name)
    .with_login(anonymous().post("/join", "name={name}&password={name}+at+first", :form))
  change = "password={name}+at+first&new_password={name}+password"
  (owner, spare) = (first.with_login(first.put("/me/password", change, :form)), log_in(name))
  expect owner.delete("/sessions").status() == 204
  var device = Device(grid(1000, "{name}'s grid"))
  device.select(1, 2)
  device.undo()
  device.pause()
  device.change_to(grid(800, "{name}'s grid"))
  device.select(0, 1)
  post(owner, afternoon(0), device)
  for set_aside in [true, false] {
    expect send_mark(owner, "{afternoon(0)}", set_aside).status() == 200
  }

  expect owner.post("/devices", "label={name}&password={name}+password", :form).status() == 201
  helper = sign_up("{name}-helper")
  expect helper.get("{share(owner, helper, Summary.all)}/speeds").contains("{name}'s grid")
  Customer { people: [owner, helper], leavers: [(spare, spare.new_request("POST", "/logout", ""))] }
}

test "each route keeps customers apart" with scenarios {
  set_time_limit(5m)

  // One therapist may help several typists, so anyone may name any member as their helper.
  access_test.run(with_server, set_up_customer, [:shared_input("PUT /helpers/:name", "name")])
}

test "no sequence of requests breaks a rule" (seed: request_search.Seed) with scenarios {
  request_search.run(with_server, seed, set_up_customer)
}

test "nobody else can tell that Ann has typed" with scenarios {
  two_worlds.run(with_server, worlds => {
    (ann, bo) = (set_up_customer("ann").people[0], set_up_customer("bo").people[0])
    var device = Device(grid(1000, "ann's grid"))
    device.select(1, 2, times: 2)
    _ = worlds.secretly(
      owner: ann,
      outsiders: [bo, anonymous()],
      () => send(ann, afternoon(1), device),
    )
  })
}

test "someone who joined with an address under an earlier build can still log in and post"
    with scenarios {
  with_old_data(fourth_edition_data, _ => {
    post(log_in("lee@clinic.org"), afternoon(0), typed(1000, kept: 1))
  })
}
