// These tests run the real server on a simulated network, disk and clock.
import server/access_test { Customer }
import server/request_search
import server/scenarios { anonymous, as_user, day, kill, start }
import server/two_worlds
import ./device { Device, afternoon, chasing, good, grid, three_words, typed, with_a_break }
import ./summaries { Summary }
import ./scenes/replies { advice, figures, lit_rate_at, rate_at, weeks }
import ./scenes/set_up { Pair, log_in, post, send, send_mark, share, sign_up, with_server }

// Starts the server on a data folder that an earlier build wrote, where both have already joined.
fn with_old_data(files: [(Str, [u8])], scene: fn(Pair)) {
  scenarios.run(main, autostart: false, () => {
    for (name, bytes) in files { scenarios.write_file("data/{name}", bytes) }
    start([])
    login = anonymous().post("/login", "name=ann&password=ann+password", :form)
    ann = as_user("ann").with_login(login)
    scene(Pair { ann, kim: log_in("kim"), path: "/shared/{login.text_at("id")}" })
  })
}

// This is a data folder that the third edition wrote, when a tally had no lit time. Ann has the
// session with a break until 57,000 at `new_year`, and a day later 100 keys at 500 ms, with 12
// extra rounds before every tenth. Kim may read `settings` and `speeds`.
const third_edition_data = embed "third_edition_data/"
const new_year = Moment.from_seconds(1_798_761_600)  // 2027-01-01T00:00:00Z

test "a session that an earlier build recorded keeps its totals, and can be sent again"
    with scenarios {
  with_old_data(third_edition_data, pair => {
    again = send(pair.ann, new_year, with_a_break(57_000))
    expect again.status() == 200
    expect again.json_at("totals")
      == `{"presses":4,"selections":2,"useful_selections":2,"typing_ms":69000,"rests":0,`
        + `"late_presses":0,"double_presses":0,"missed_rounds":0}`
    expect send(pair.ann, new_year, with_a_break(57_001)).status() == 409
    expect rate_at(3000, pair.hers(:settings)) == "1.74"
    expect lit_rate_at(3000, pair.hers(:settings)) == "1.74"
  })
}

test "an earlier build's results and batches have their typing time as lit time, and go on from there"
    with scenarios {
  with_old_data(third_edition_data, pair => {
    expect send(pair.ann, new_year + day, chasing(100, rounds: 12, once_in: 10)).status() == 200
    expect lit_rate_at(500, pair.hers(:settings)) == "30.00"
    expect lit_rate_at(500, pair.kims(:settings)) == "30.00"

    post(pair.ann, new_year + day * 2, chasing(100, rounds: 12, once_in: 10))
    kill()
    start([])
    expect lit_rate_at(500, pair.hers(:settings)) == "17.14"
    expect lit_rate_at(500, pair.kims(:settings)) == "17.14"
  })
}

// This is a data folder that the fourth edition wrote, when a word's keys were all judged against
// the next key. Ann has `three_words` on day 0, and someone has joined as lee@clinic.org.
const fourth_edition_data = embed "fourth_edition_data/"

test "a session keeps the late presses that an earlier build found in its words, and can be sent again"
    with scenarios {
  with_old_data(fourth_edition_data, pair => {
    var device = three_words()
    again = send(pair.ann, afternoon(0), device)
    expect again.status() == 200 and again.int_at("totals.late_presses") == 6
    device.tap([(1, 2)])
    expect send(pair.ann, afternoon(0), device).status() == 409
  })
}

// This is a data folder from before results were dated. Ann has `undated_sessions`, and Kim may
// read the five summaries that there were.
const undated_data = embed "undated_data/"

fn undated_sessions() -> List<Device> { [good(800), good(1000), typed(1000, kept: 30)] }

test "undated results are in every total but aren't recent, and those that were waiting join the next batch"
    with scenarios {
  with_old_data(undated_data, pair => {
    expect pair.kims(:progress).status() == 404
    _ = share(pair.ann, pair.kim, Summary.all)
    before = Summary.all.map(summary => (pair.hers(summary).body, pair.kims(summary).body))
    for on_day, session in undated_sessions() {
      expect send(pair.ann, afternoon(on_day), session).status() == 200
    }

    expect Summary.all.map(summary => (pair.hers(summary).body, pair.kims(summary).body)) == before
    for (summary, rows) in [(Summary.settings, "settings"), (:time_into_session, "stages")] {
      for (reply, usual) in [
        (pair.hers(summary), "130 at 15.00"),
        (pair.kims(summary), "100 at 15.00"),
      ] {
        expect figures(reply, "{rows}.0.output") == "100 at 18.75"
          and figures(reply, "{rows}.1.output") == usual
        expect figures(reply, "{rows}.0.recent") == "null"
          and figures(reply, "{rows}.1.recent") == "null"
      }
    }

    expect advice(pair.both(:speeds)) == "not_enough_results" and weeks(pair.both(:progress)) == []
    post(pair.ann, afternoon(7), typed(1000, kept: 20))
    expect figures(pair.hers(:settings), "settings.1.recent") == "20 at 15.00"
    expect figures(pair.kims(:settings), "settings.1.recent") == "50 at 15.00"
    expect weeks(pair.hers(:progress)) == ["2024-01-08, 1000: 20 at 15.00"]
    expect weeks(pair.kims(:progress)) == ["2024-01-08, 1000: 50 at 15.00"]
  })
}

test "marking an undated session changes no summary, even if it's in a dated batch" with scenarios {
  with_old_data(undated_data, pair => {
    _ = share(pair.ann, pair.kim, Summary.all)
    post(pair.ann, afternoon(7), typed(1000, kept: 20))
    before = pair.everything()
    for on_day in 0..undated_sessions().size {
      pair.set_aside(on_day)
      expect pair.everything() == before
    }
  })
}

// This is a data folder from before batches were numbered. At 1000 ms, Ann has batches of 30 keys
// on days 0 and 1, of 20 on day 7 and 50 on day 8, and of 100 on day 14. Her 10 on day 21 are
// waiting. Kim may read every summary.
const unnumbered_data = embed "unnumbered_data/"

test "a session from before batches were numbered takes just its own batch from a helper"
    with scenarios {
  with_old_data(unnumbered_data, pair => {
    expect pair.ann.get("/sessions").json_at("sessions.0.set_aside") == "false"
    post(pair.ann, afternoon(28), typed(1000, kept: 40))
    post(pair.ann, afternoon(35), typed(1000, kept: 80))
    before = pair.everything()
    all = weeks(pair.kims(:progress))
    expect all.size == 5
    for (on_day, monday) in [
      (0, "01-01"),
      (1, "01-01"),
      (7, "01-08"),
      (8, "01-08"),
      (14, "01-15"),
      (21, "01-29"),
      (28, "01-29"),
      (35, "02-05"),
    ] {
      pair.set_aside(on_day)
      expect weeks(pair.kims(:progress)) == all.filter(row => not row.starts_with("2024-{monday}"))
      pair.put_back(on_day)
      expect pair.everything() == before
    }
  })
}

// The next three tests find each route by themselves.
fn set_up_customer(name: Str) -> Customer {
  first = as_user(name)
    .with_login(anonymous().post("/join", "name={name}&password={name}+at+first", :form))
  change = "password={name}+at+first&new_password={name}+password"
  (owner, spare) = (first.with_login(first.put("/me/password", change, :form)), log_in(name))
  expect owner.delete("/sessions").status() == 204
  var device = Device(grid(1000, "{name}'s grid"))
  device.select(1, 2)
  device.undo()
  device.pause()
  device.change_to(grid(800, "{name}'s grid"))
  device.select(0, 1)
  post(owner, afternoon(0), device)
  for set_aside in [true, false] {
    expect send_mark(owner, "{afternoon(0)}", set_aside).status() == 200
  }

  expect owner.post("/devices", "label={name}&password={name}+password", :form).status() == 201
  helper = sign_up("{name}-helper")
  expect helper.get("{share(owner, helper, Summary.all)}/speeds").contains("{name}'s grid")
  Customer { people: [owner, helper], leavers: [(spare, spare.new_request("POST", "/logout", ""))] }
}

test "each route keeps customers apart" with scenarios {
  set_time_limit(5m)

  // One therapist may help several typists, so anyone may name any member as their helper.
  access_test.run(with_server, set_up_customer, [:shared_input("PUT /helpers/:name", "name")])
}

test "no sequence of requests breaks a rule" (seed: request_search.Seed) with scenarios {
  request_search.run(with_server, seed, set_up_customer)
}

test "nobody else can tell that Ann has typed" with scenarios {
  two_worlds.run(with_server, worlds => {
    (ann, bo) = (set_up_customer("ann").people[0], set_up_customer("bo").people[0])
    var device = Device(grid(1000, "ann's grid"))
    device.select(1, 2, times: 2)
    _ = worlds.secretly(
      owner: ann,
      outsiders: [bo, anonymous()],
      () => send(ann, afternoon(1), device),
    )
  })
}

test "someone who joined with an address under an earlier build can still log in and post"
    with scenarios {
  with_old_data(fourth_edition_data, _ => {
    post(log_in("lee@clinic.org"), afternoon(0), typed(1000, kept: 1))
  })
}
