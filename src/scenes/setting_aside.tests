// Setting a session aside, and putting it back. faster_advice.tests has more on how that sways
// advice.
import tasks
import server/scenarios { anonymous, as_user, kill, start }
import ../device { afternoon, good, grid, typed }
import ../summaries { Summary }
import ./model {
  Dated, Outcome, Pace, Sitting, When, as_entry, expect_from, expect_supported, plain_recent,
}
import ./replies { advice, figures, shown, weeks }
import ./set_up { Pair, post, send, send_mark, share, sign_up, with_events, with_pair, with_server }

// Posts a session, or marks one of those that have been posted.
type Turn = post(When, Pace, Outcome) | mark(u8, Bool)
type Turns = List<Turn> where it.size <= 12

test "a mark changes nothing else in a session, and lasts until she puts it back or erases it"
    with scenarios {
  with_pair(pair => {
    body = good(1000).body(afternoon(0))
    posted = pair.ann.post("/sessions", body)
    expect posted.json_at("set_aside") == "false"
    marked = posted.body.replace(`"set_aside":false`, `"set_aside":true`)
    for _ in 0..2 {
      expect send_mark(pair.ann, "2024-01-01T16:00:00Z").body == marked
      kill()
      start([])
      again = pair.ann.post("/sessions", body)
      expect again.status() == 200 and again.body == marked
      expect pair.ann.get("/sessions").json_at("sessions.0") == marked
    }

    expect send_mark(pair.ann, "2024-01-01T16:00:00Z", false).body == posted.body
    pair.set_aside(0)
    expect pair.ann.delete("/sessions").status() == 204
    afresh = pair.ann.post("/sessions", body)
    expect afresh.status() == 201 and afresh.body == posted.body
  })
}

test "a session is found by its start in any form that it could be posted in" with scenarios {
  with_server(() => {
    ann = sign_up("ann")
    for started_at in [
      "2024-01-01T17:00:00+01:00",
      "2024-01-02T11:00:00-0500",
      "2024-01-03t16:00:00z",
      "2024-01-04 16:00:00Z",
      "2024-01-05T16:00:00.123456789Z",
      "2016-12-31T23:59:60Z",
      "0000-01-01T00:00:00+01:00",
    ] {
      posted = ann.post("/sessions", with_events(`{"type":"undo","at_ms":0}`, started_at))
      listed = posted.text_at("started_at")
      for form in [started_at.replace(" ", "%20"), started_at.percent_encode(), listed] {
        expect send_mark(ann, form).text_at("started_at") == listed
      }
    }
  })
}

test "only she can mark a session, and only by its start and with true or false" with scenarios {
  with_pair([good(1000)], pair => {
    (ann, started_at) = (pair.ann, "2024-01-01T16:00:00Z")
    tablet = as_user("ann").with_login(ann.post("/devices", `{"label":"tablet"}`), token_at: "key")
    expect send_mark(ann, "2024-01-01T16:00:01Z").status() == 404
    expect send_mark(pair.kim, started_at).status() == 404
    expect send_mark(tablet, started_at).status() == 401
    expect send_mark(anonymous(), started_at).status() == 401
    for body in [
      `{}`,
      `{"set_aside":"yes"}`,
      `{"set_aside":"true"}`,
      `{"set_aside":1}`,
      `{"set_aside":null}`,
      `{"set_aside":true,"totals":{}}`,
    ] {
      expect ann.put("/sessions/{started_at}", body).status() == 400
    }

    for time in ["monday", "2024-01-01", "%22", "%FF"] {
      expect send_mark(ann, time).status() == 400
    }

    // Kim's own session with that start is another one.
    post(pair.kim, afternoon(0), good(1000))
    expect send_mark(pair.kim, started_at).status() == 200
    expect ann.get("/sessions").json_at("sessions.0.set_aside") == "false"
  })
}

test "a session that's set aside leaves her own recent results and progress, but not her totals"
    with scenarios {
  with_pair(pair => {
    post(pair.ann, afternoon(0), typed(1000, kept: 30))
    post(pair.ann, afternoon(7), typed(1000, kept: 5, undone: 5))
    pair.set_aside(7)
    expect figures(pair.hers(:settings), "settings.0.recent") == "30 at 15.00"
    expect figures(pair.hers(:settings), "settings.0.output") == "35 at 11.67"
    expect weeks(pair.hers(:progress)) == ["2024-01-01, 1000: 30 at 15.00"]
  })
}

test "setting bad days aside lets older results take their place, and putting them back undoes it"
    with scenarios {
  with_pair(pair => {
    pair.slow_down(bad_days: 2, is_newest_first: each(false, true))
    expect advice(pair.both(:speeds)) == "more_text 1200"
    before = pair.everything()
    totals = [pair.both(:mistakes).body, pair.both(:keys).body]
    for (on_day, recent, expected) in [
      (32, "350 at 13.13", "easier 1200"),
      (31, "300 at 15.00", "keep"),
    ] {
      pair.set_aside(on_day)
      for (summary, row) in [(Summary.settings, "settings.0"), (:time_into_session, "stages.0")] {
        expect figures(pair.both(summary), "{row}.recent") == recent
        expect figures(pair.both(summary), "{row}.output") == "3100 at 14.53"
      }

      expect advice(pair.both(:speeds)) == expected
      expect [pair.both(:mistakes).body, pair.both(:keys).body] == totals
    }

    expect weeks(pair.both(:progress))[0] == "2024-01-29, 1000: 300 at 15.00"
    with_both_aside = pair.everything()
    pair.set_aside(31)
    expect pair.everything() == with_both_aside
    for on_day in [31, 32] { pair.put_back(on_day) }
    expect pair.everything() == before
  })
}

test "the 90 days count from the newest entry that isn't set aside" with scenarios {
  with_pair([good(800), good(1000)], pair => {
    post(pair.ann, afternoon(91), good(1000))
    expect advice(pair.both(:speeds)) == "keep"
    expect figures(pair.both(:settings), "settings.0.recent") == "null"
    pair.set_aside(91)
    expect figures(pair.both(:settings), "settings.0.recent") == "100 at 18.75"
    expect advice(pair.both(:speeds)) == "more_text 800"
  })
}

test "with her only session set aside, nothing is recent, but it still gives her current setting"
    with scenarios {
  with_pair([good(1000)], pair => {
    pair.set_aside(0)
    for _ in 0..2 {
      expect figures(pair.both(:settings), "settings.0.recent") == "null"
      expect pair.both(:progress).body == `{"weeks":[]}`
      expect pair.both(:speeds).int_at("current.step_ms") == 1000
      expect advice(pair.both(:speeds)) == "not_enough_results"
      expect send(pair.ann, afternoon(0), good(1000)).status() == 200
      kill()
      start([])
    }

    expect pair.ann.delete("/sessions").status() == 204
    post(pair.ann, afternoon(0), good(1000))
    expect weeks(pair.both(:progress)) == ["2024-01-01, 1000: 100 at 15.00"]
  })
}

test "a helper loses the whole batch that a session is in, and so can't subtract to find a short one"
    with scenarios {
  with_pair(pair => {
    // The first three make a batch, whose dates lie either side of the next one's.
    for (on_day, kept) in [(0, 1), (21, 2), (1, 100), (7, 30), (14, 30)] {
      post(pair.ann, afternoon(on_day), typed(1000, kept))
    }

    before = pair.everything()
    on_day = each(0, 21, 1)
    pair.set_aside(on_day)
    expect weeks(pair.kims(:progress)) == ["2024-01-15, 1000: 60 at 15.00"]
    expect figures(pair.kims(:settings), "settings.0.recent") == "60 at 15.00"
    expect figures(pair.kims(:settings), "settings.0.output") == "163 at 15.00"
    pair.put_back(on_day)
    expect pair.everything() == before
  })
}

test "a session that's set aside while it waits still fills its batch, which shows once it's put back"
    with scenarios {
  with_pair(pair => {
    post(pair.ann, afternoon(7), good(1000))
    post(pair.ann, afternoon(0), typed(1000, kept: 1))
    before = Summary.all.map(summary => pair.kims(summary).body)
    pair.set_aside(0)
    expect Summary.all.map(summary => pair.kims(summary).body) == before

    post(pair.ann, afternoon(14), typed(1000, kept: 49))
    expect figures(pair.kims(:settings), "settings.0.output") == "150 at 15.00"
    expect figures(pair.kims(:settings), "settings.0.recent") == "100 at 15.00"
    pair.put_back(0)
    expect weeks(pair.kims(:progress))
      == ["2024-01-15, 1000: 50 at 15.00", "2024-01-08, 1000: 100 at 15.00"]
  })
}

test "a session is set aside in each of its settings and stages, and in no other" with scenarios {
  with_pair([good(900)], pair => {
    var device = good(1000)
    device.wait(200_000)
    device.type_keys(60)
    device.change_to(grid(800))
    device.type_keys(60)
    post(pair.ann, afternoon(1), device)
    expect weeks(pair.both(:progress)).size == 3
    pair.set_aside(1)
    expect weeks(pair.both(:progress)) == ["2024-01-01, 900: 100 at 16.67"]
  })
}

test "whatever she sets aside, summaries agree with plain lists, and putting all back leaves no trace" (
  turns: Turns,
) with scenarios {
  with_pair(pair => {
    // Bo posts the same sessions, and never marks one.
    (bo, jo) = (sign_up("bo"), sign_up("jo"))
    unmarked = Pair { ann: bo, kim: jo, path: share(bo, jo, Summary.all) }
    at_first = (Pace.all[..] + Pace.all).map(pace => Turn.post(:sunday, pace, :no_slips))
    var posted = List<Dated>(), waiting = List<Dated>(), batches = List<List<Dated>>()
    var aside = List<Moment>()
    for at, turn in at_first + [Turn.post(:monday, :slow, :mixed)] + turns {
      match turn {
        :post(when, pace, outcome) => {
          sitting = Sitting { step_ms: pace.step_ms, kept: outcome.kept, undone: outcome.undone }
          session = Dated { date: afternoon(when.day) + 1s * at, sittings: [sitting] }
          for typist in [pair.ann, bo] { post(typist, session.date, sitting.device()) }
          posted.push(session)
          waiting.push(session)
          batch = waiting.filter(other => other.sittings[0].step_ms == pace.step_ms)
          if batch.sum(other => other.sittings[0].kept) >= 50 {
            waiting.retain(other => not batch.has(other))
            batches.push(batch)
          }
        }
        :mark(back, set_aside) => {
          date = posted[posted.size - 1 - back % posted.size].date
          pair.mark(date, set_aside)
          aside.retain(other => other != date)
          if set_aside { aside.push(date) }
        }
      }

      if at < at_first.size { continue }
      hers = posted.filter(session => not aside.has(session.date))
      kims = batches
        .filter(batch => batch.all(session => hers.has(session)))
        .map(batch => as_entry(batch))
      expect_from(hers, pair.hers(:settings), pair.hers(:progress))
      expect_from(kims, pair.kims(:settings), pair.kims(:progress))
      for (reply, seen) in [(pair.hers(:speeds), hers[..]), (pair.kims(:speeds), kims[..])] {
        for dated in [hers[..], seen] { expect_supported(reply, plain_recent(dated)) }
        for dated in [hers[..], posted[..]] {
          expect_supported(reply, dated.flat_map(session => session.sittings))
        }
      }

      expect shown(pair.hers(:settings)) == shown(unmarked.hers(:settings))
      expect shown(pair.kims(:settings)) == shown(unmarked.kims(:settings))
    }

    for date in aside { pair.mark(date, false) }
    expect pair.everything() == unmarked.everything()
  })
}

test "whatever fails, a mark that was accepted is kept, as sessions race with it" with scenarios {
  with_pair([typed(1000, kept: 20)], pair => {
    bodies = [0, 7, 14].map(on_day => typed(1000, kept: 20).body(afternoon(on_day)))
    replies = simulate(() => tasks.map_index(4, i => {
      if i == 3 {
        send_mark(pair.ann, "{afternoon(0)}")
      } else {
        pair.ann.post("/sessions", bodies[i])
      }
    }))

    for body in bodies {
      expect pair.ann.post("/sessions", body).status() is 200 | 201
    }

    is_aside = pair.ann.get("/sessions").json_at("sessions.2.set_aside") == "true"
    expect is_aside or replies[3].end is not :status(200)
    expect weeks(pair.hers(:progress)).size == if is_aside { 2 } else { 3 }
    expect weeks(pair.kims(:progress)).is_empty() == is_aside
    pair.put_back(0)
    expect weeks(pair.kims(:progress)) == ["2024-01-15, 1000: 60 at 15.00"]
  })
}
