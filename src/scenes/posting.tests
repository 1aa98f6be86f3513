// Posting and listing sessions, and the limits on them.
import json
import sim
import tasks
import server/scenarios { kill, start }
import ../device { Device, afternoon, grid, typed }
import ../setting { Layout, Setting }
import ./model { Pace }
import ./replies { advice, useful_selections }
import ./set_up { post, send, send_mark, sign_up, with_events, with_pair, with_server }

type Doing = key | undo | knock | pause | change(Pace, Bool)  // True for another layout.

type Variety = speeds | layouts | stages

// 5,000 keys, each the farthest and each after a `setting` event. They fall into this many pairs of
// a setting and a stage, which differ in one way.
fn varied_session(variety: Variety, pairs: Int) -> Text {
  var device = Device()
  for key in 0..5_000 {
    pair = key * pairs / 5_000
    (name, step_ms, minute) = match variety {
      :speeds => ("abc", 1000 + pair, 0)
      :layouts => ("{pair}", 1000, 0)
      :stages => ("abc", 1000 + pair % 1000, [0, 10, 20, 30, 60][pair / 1000])
    }

    device.now_ms = minute * 60_000
    device.change_to(Setting { layout: Layout { name, rows: 16, columns: 16 }, step_ms })
    device.light(15, 15)
    device.press_after(0)
  }

  device.body(afternoon(0))
}

// What the scene itself allocates for one such request varies by a few MB.
const scene_noise = 8 << 20

// A press in each of this many settings.
fn with_entries(count: Int) -> Device {
  var device = Device()
  for pair in 0..count {
    device.change_to(grid(1000 + pair))
    device.press_after(0)
  }

  device
}

test "a session is recorded once, and survives a crash" with scenarios {
  with_server(() => {
    ann = sign_up("ann")
    first = send(ann, afternoon(0), typed(1000, kept: 3))
    expect first.status() == 201 and first.int_at("totals.selections") == 3

    kill()
    start([])
    again = send(ann, afternoon(0), typed(1000, kept: 3))
    expect again.status() == 200 and again.body == first.body
    expect send(ann, afternoon(0), typed(1000, kept: 4)).status() == 409
  })
}

test "a start that's finer than a millisecond is still known after a crash" with scenarios {
  with_server(() => {
    ann = sign_up("ann")
    body = with_events(`{"type":"undo","at_ms":0}`, "2024-01-01T16:00:00.123456789Z")
    expect ann.post("/sessions", body).status() == 201
    kill()
    start([])
    expect ann.post("/sessions", body).status() == 200
  })
}

test "the same events with another start are another session" with scenarios {
  var device = Device()
  device.tap(List.filled(100, (1, 2)))
  with_pair([device], pair => {
    post(pair.ann, afternoon(0) + 1ms, device)
    expect useful_selections(pair.hers(:settings)) == 200
  })
}

test "sessions are listed newest first, in pages" with scenarios {
  with_server(() => {
    ann = sign_up("ann")
    for on_day in [1, 2, 0] { post(ann, afternoon(on_day), typed(1000, kept: on_day + 1)) }
    first = ann.get("/sessions?limit=2")
    expect first.int_at("sessions.size") == 2 and first.int_at("sessions.0.totals.selections") == 3
    second = ann.get("/sessions?from={first.text_at("next")}")
    expect second.int_at("sessions.size") == 1
    expect second.text_at("sessions.0.started_at") == "2024-01-01T16:00:00.000Z"
  })
}

test "a change of setting after her last key is the one that she ended on" with scenarios {
  with_pair(pair => {
    var device = Device()
    device.type_keys(1)
    device.wait(1000)
    device.change_to(grid(1500))
    expect send(pair.ann, afternoon(0), device).int_at("last_setting.step_ms") == 1500
    expect pair.hers(:speeds).int_at("current.step_ms") == 1500
    expect advice(pair.hers(:speeds)) == "not_enough_results"
    listed = pair.hers(:settings)
    expect listed.int_at("settings.size") == 1
    expect listed.int_at("settings.0.setting.step_ms") == 1000
  })
}

test "a session ends on its last setting, whatever comes before or after" (doings: List<Doing>)
    with scenarios {
  with_pair(pair => {
    var device = Device(), last = grid(1000), has_pressed = false
    for on_day, doing in doings.first_items(12) {
      match doing {
        :key => device.type_keys(1)
        :undo => device.undo()
        :knock => device.press_after(100)
        :pause => device.pause()
        :change(pace, is_other) => {
          last = grid(pace.step_ms, if is_other { "other" } else { "abc" })
          device.change_to(last)
        }
      }

      // Each day's session has one thing more than the day before's.
      reply = send(pair.ann, afternoon(on_day), device)
      if doing is :key | :undo | :knock { has_pressed = true }
      if not has_pressed {
        expect reply.status() == 400 and reply.contains("no_presses")
        continue
      }

      expect reply.json_at("last_setting") == json.encode(last)
      for (reader, under) in [(pair.ann, "/summaries"), (pair.kim, pair.path[..])] {
        expect reader.get("{under}/speeds").json_at("current") == json.encode(last)
        expect reader.get("{under}/keys").json_at("layout") == json.encode(last.layout)
      }
    }
  })
}

test "a session that can't have happened is refused, and so is one with letters" with scenarios {
  with_server(() => {
    ann = sign_up("ann")
    press = `{"type":"press","at_ms":500}`
    for (body, reason) in [
      (with_events(""), "no_presses"),
      (with_events(press, "2027-03-01T10:30:00Z"), "in_the_future"),
      (with_events(press + `,{"type":"undo","at_ms":499}`), "out_of_order"),
      (with_events(`{"type":"step","at_ms":0,"row":2},` + press), "outside_layout"),
      (with_events(`{"type":"step","at_ms":0,"row":1,"column":3},` + press), "outside_layout"),
      (with_events(`{"type":"press","at_ms":-1}`), "at_ms"),
      (with_events(`{"type":"press","at_ms":5,"letter":"a"}`), "letter"),
    ] {
      reply = ann.post("/sessions", body)
      expect reply.status() == 400 and reply.contains(reason)
    }

    last_key = `{"type":"step","at_ms":0,"row":1,"column":2},`
    expect ann.post("/sessions", with_events(last_key + press)).status() == 201
  })
}

test "a session that's too varied to keep costs no more to refuse than a plain one of its size"
    with scenarios {
  with_server(() => {
    (ann, bo) = (sign_up("ann"), sign_up("bo"))
    variety = each(Variety.all)
    (plain, varied) = (varied_session(variety, 1), varied_session(variety, each(2_001, 5_000)))

    // The plain one is refused at the last moment, because its start is taken.
    post(ann, afternoon(0), typed(1000, kept: 1))
    usual = sim.bytes_allocated(() => expect ann.post("/sessions", plain).status() == 409)
    cost = sim.bytes_allocated(() => expect bo.post("/sessions", varied).status() == 409)
    expect cost <= usual + scene_noise
    expect bo.post("/sessions", varied_session(variety, 2_000)).status() == 201
  })
}

test "a session that would take her past 100,000 entries gets 409, and changes nothing"
    with scenarios {
  set_time_limit(2m)
  with_server(() => {
    (ann, bo) = (sign_up("ann"), sign_up("bo"))
    for on_day in 0..49 { post(ann, afternoon(on_day), with_entries(2_000)) }
    post(ann, afternoon(49), with_entries(1_999))
    kill()
    start([])

    paths = ["/sessions", "/summaries/settings"]
    before = paths.map(path => ann.get(path).body)
    refusal = send(ann, afternoon(50), with_entries(2))
    expect refusal.status() == 409 and refusal.contains("too many entries")
    expect paths.map(path => ann.get(path).body) == before

    post(ann, afternoon(50), with_entries(1))
    expect send(ann, afternoon(51), with_entries(1)).status() == 409
    expect send_mark(ann, "2024-01-01T16:00:00Z").status() == 200
    expect send(ann, afternoon(51), with_entries(1)).status() == 409
    expect send(ann, afternoon(50), with_entries(1)).status() == 200
    post(bo, afternoon(51), with_entries(1))
    expect ann.delete("/sessions").status() == 204
    post(ann, afternoon(51), with_entries(1))
  })
}

test "when a session is posted twice at once, only one is recorded" with scenarios {
  with_pair(pair => {
    statuses = simulate(
      only: [],
      () => tasks.map_index(2, _ => send(pair.ann, afternoon(0), typed(1000, kept: 1)).status()),
    )
    expect statuses.sorted() == [200, 201] and useful_selections(pair.hers(:settings)) == 1
  })
}

test "whatever fails, an accepted session is kept and a retry doesn't count twice" with scenarios {
  with_pair(pair => {
    replies =
      simulate(() => tasks.map_index(3, i => send(pair.ann, afternoon(i), typed(1000, kept: 1))))
    retries = tasks.map_index(3, i => send(pair.ann, afternoon(i), typed(1000, kept: 1)))
    for i, retry in retries {
      expect retry.status() == 200 or (retry.status() == 201 and replies[i].end is not :status(201))
    }

    expect useful_selections(pair.hers(:settings)) == 3
  })
}
