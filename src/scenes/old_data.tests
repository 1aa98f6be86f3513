// Data folders that earlier builds wrote. They're numbered from the oldest, and each is named for
// the change that came next. Not every such change began an edition of the rules for reading
// events.
import server/scenarios { anonymous, as_user, day, kill, start }
import ../device { Device, afternoon, chasing, good, three_words, typed, with_a_break }
import ../main
import ../summaries { Summary }
import ./replies { advice, figures, lit_rate_at, rate_at, weeks }
import ./set_up { Pair, log_in, post, send, share }

// Edition 3. Ann has the session with a break until 57,000 at `new_year`, and a day later 100 keys
// at 500 ms, with 12 extra rounds before every tenth. Kim may read `settings` and `speeds`.
const before_lit_time = embed "old_data/1_before_lit_time/"

// Edition 4. Ann has `undated_sessions`, and Kim may read the five summaries that there were.
const before_dates = embed "old_data/2_before_dates/"

// Edition 4. At 1000 ms, Ann has batches of 30 keys on days 0 and 1, of 20 on day 7 and 50 on day
// 8, and of 100 on day 14. Her 10 on day 21 are waiting. Kim may read every summary.
const before_batch_numbers = embed "old_data/3_before_batch_numbers/"

// Edition 4. Ann has `three_words` on day 0, and someone has joined as lee@clinic.org.
const before_words = embed "old_data/4_before_words/"

const new_year = Moment.from_seconds(1_798_761_600)  // 2027-01-01T00:00:00Z

fn undated_sessions() -> List<Device> { [good(800), good(1000), typed(1000, kept: 30)] }

// Starts the server on a data folder that an earlier build wrote, where both have already joined.
fn with_old_data(files: [(Str, [u8])], scene: fn(Pair)) {
  scenarios.run(main.main, autostart: false, () => {
    for (name, bytes) in files { scenarios.write_file("data/{name}", bytes) }
    start([])
    login = anonymous().post("/login", "name=ann&password=ann+password", :form)
    ann = as_user("ann").with_login(login)
    scene(Pair { ann, kim: log_in("kim"), path: "/shared/{login.text_at("id")}" })
  })
}

test "a session that an earlier build recorded keeps its totals, and can be sent again"
    with scenarios {
  with_old_data(before_lit_time, pair => {
    again = send(pair.ann, new_year, with_a_break(57_000))
    expect again.status() == 200
    expect again.json_at("totals")
      == `{"presses":4,"selections":2,"useful_selections":2,"typing_ms":69000,"rests":0,`
        + `"late_presses":0,"double_presses":0,"missed_rounds":0}`
    expect send(pair.ann, new_year, with_a_break(57_001)).status() == 409
    expect rate_at(3000, pair.hers(:settings)) == "1.74"
    expect lit_rate_at(3000, pair.hers(:settings)) == "1.74"
  })
}

test "an earlier build's results and batches have their typing time as lit time, and go on from there"
    with scenarios {
  with_old_data(before_lit_time, pair => {
    expect send(pair.ann, new_year + day, chasing(100, rounds: 12, once_in: 10)).status() == 200
    expect lit_rate_at(500, pair.hers(:settings)) == "30.00"
    expect lit_rate_at(500, pair.kims(:settings)) == "30.00"

    post(pair.ann, new_year + day * 2, chasing(100, rounds: 12, once_in: 10))
    kill()
    start([])
    expect lit_rate_at(500, pair.hers(:settings)) == "17.14"
    expect lit_rate_at(500, pair.kims(:settings)) == "17.14"
  })
}

test "undated results are in every total but aren't recent, and those that were waiting join the next batch"
    with scenarios {
  with_old_data(before_dates, pair => {
    expect pair.kims(:progress).status() == 404
    _ = share(pair.ann, pair.kim, Summary.all)
    before = Summary.all.map(summary => (pair.hers(summary).body, pair.kims(summary).body))
    for on_day, session in undated_sessions() {
      expect send(pair.ann, afternoon(on_day), session).status() == 200
    }

    expect Summary.all.map(summary => (pair.hers(summary).body, pair.kims(summary).body)) == before
    for (summary, rows) in [(Summary.settings, "settings"), (:time_into_session, "stages")] {
      for (reply, usual) in [
        (pair.hers(summary), "130 at 15.00"),
        (pair.kims(summary), "100 at 15.00"),
      ] {
        expect figures(reply, "{rows}.0.output") == "100 at 18.75"
          and figures(reply, "{rows}.1.output") == usual
        expect figures(reply, "{rows}.0.recent") == "null"
          and figures(reply, "{rows}.1.recent") == "null"
      }
    }

    expect advice(pair.both(:speeds)) == "not_enough_results" and weeks(pair.both(:progress)) == []
    post(pair.ann, afternoon(7), typed(1000, kept: 20))
    expect figures(pair.hers(:settings), "settings.1.recent") == "20 at 15.00"
    expect figures(pair.kims(:settings), "settings.1.recent") == "50 at 15.00"
    expect weeks(pair.hers(:progress)) == ["2024-01-08, 1000: 20 at 15.00"]
    expect weeks(pair.kims(:progress)) == ["2024-01-08, 1000: 50 at 15.00"]
  })
}

test "marking an undated session changes no summary, even if it's in a dated batch" with scenarios {
  with_old_data(before_dates, pair => {
    _ = share(pair.ann, pair.kim, Summary.all)
    post(pair.ann, afternoon(7), typed(1000, kept: 20))
    before = pair.everything()
    for on_day in 0..undated_sessions().size {
      pair.set_aside(on_day)
      expect pair.everything() == before
    }
  })
}

test "a session from before batches were numbered takes just its own batch from a helper"
    with scenarios {
  with_old_data(before_batch_numbers, pair => {
    expect pair.ann.get("/sessions").json_at("sessions.0.set_aside") == "false"
    post(pair.ann, afternoon(28), typed(1000, kept: 40))
    post(pair.ann, afternoon(35), typed(1000, kept: 80))
    before = pair.everything()
    all = weeks(pair.kims(:progress))
    expect all.size == 5
    for (on_day, monday) in [
      (0, "01-01"),
      (1, "01-01"),
      (7, "01-08"),
      (8, "01-08"),
      (14, "01-15"),
      (21, "01-29"),
      (28, "01-29"),
      (35, "02-05"),
    ] {
      pair.set_aside(on_day)
      expect weeks(pair.kims(:progress)) == all.filter(row => not row.starts_with("2024-{monday}"))
      pair.put_back(on_day)
      expect pair.everything() == before
    }
  })
}

test "a session keeps the late presses that an earlier build found in its words, and can be sent again"
    with scenarios {
  with_old_data(before_words, pair => {
    var device = three_words()
    again = send(pair.ann, afternoon(0), device)
    expect again.status() == 200 and again.int_at("totals.late_presses") == 6
    device.tap([(1, 2)])
    expect send(pair.ann, afternoon(0), device).status() == 409
  })
}

test "someone who joined with an address under an earlier build can still log in and post"
    with scenarios {
  with_old_data(before_words, _ => {
    post(log_in("lee@clinic.org"), afternoon(0), typed(1000, kept: 1))
  })
}
