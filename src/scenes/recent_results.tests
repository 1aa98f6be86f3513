// Which results are recent, for her and for a helper.
import tasks
import server/scenarios
import ../device { afternoon, good, typed }
import ../summaries { Summary }
import ./model { Dated, Outcome, Pace, Sitting, When, expect_from, expect_supported, plain_recent }
import ./replies { advice, figures, weeks }
import ./set_up { post, with_pair }

data Visit { when: When, pace: Pace, outcome: Outcome, is_thrice: Bool }
type Visits = List<Visit> where 1 <= it.size <= 6

test "after a good month, bad days show in her recent results, in whichever order they're posted"
    with scenarios {
  with_pair(pair => {
    (bad_days, recent, output) =
      each((1, "350 at 13.13", "3050 at 14.76"), (2, "300 at 11.25", "3100 at 14.53"))
    pair.slow_down(bad_days, is_newest_first: each(false, true))
    (stages, by_setting) = (pair.both(:time_into_session), pair.both(:settings))
    expect figures(stages, "stages.0.recent") == recent
      and figures(stages, "stages.0.output") == output
    expect figures(stages, "stages.1.recent") == "100 at 12.50"
    expect by_setting.json_at("settings.0.recent") == stages.json_at("stages.0.recent")
    expect advice(pair.both(:speeds))
      == if bad_days == 1 { "easier 1200" } else { "more_text 1200" }
  })
}

test "results stay recent for 90 days after her newest, whatever today's date is" with scenarios {
  with_pair(pair => {
    (late, recent, expected) = each((0s, "100 at 18.75", "more_text 800"), (1s, "null", "keep"))
    post(pair.ann, afternoon(0), good(800))
    post(pair.ann, afternoon(90) + late, good(1000))
    by_setting = pair.both(:settings)
    expect figures(by_setting, "settings.0.recent") == recent
    expect figures(by_setting, "settings.0.output") == "100 at 18.75"
    expect figures(pair.both(:time_into_session), "stages.0.recent") == recent
    expect advice(pair.both(:speeds)) == expected
  })
}

test "a session that completes no batch can age her results, but not a helper's" with scenarios {
  with_pair([good(800), good(1000)], pair => {
    expect advice(pair.both(:speeds)) == "more_text 800"
    shown = Summary.all.filter(summary => summary != :speeds)
    before = shown.map(summary => pair.kims(summary).body)

    post(pair.ann, afternoon(91), typed(1000, kept: 1))
    expect figures(pair.hers(:settings), "settings.0.recent") == "null"
    expect figures(pair.kims(:settings), "settings.0.recent") == "100 at 18.75"
    expect weeks(pair.hers(:progress))[0] == "2024-04-01, 1000: 1 at 15.00"
    expect shown.map(summary => pair.kims(summary).body) == before
    expect advice(pair.both(:speeds)) == "keep"
  })
}

test "each stage has its own recent results, and a setting's are their sum" with scenarios {
  with_pair(pair => {
    var device = good(1000)
    device.wait(200_000)
    device.type_keys(60)
    post(pair.ann, afternoon(0), device)
    for on_day in 1..=3 { post(pair.ann, afternoon(on_day), good(1000)) }
    stages = pair.both(:time_into_session)
    expect figures(stages, "stages.0.recent") == "300 at 15.00"
    expect figures(stages, "stages.1.recent") == "60 at 15.00"
    expect pair.both(:settings).json_at("settings.0.recent")
      == `{"useful_selections":360,"typing_ms":1440000,"useful_per_minute":15.00,`
        + `"useful_per_lit_minute":15.00,"presses_per_useful":2.00,"has_enough_results":true}`
    expect weeks(pair.both(:progress)) == ["2024-01-01, 1000: 460 at 15.00"]
  })
}

test "recent results and progress agree with plain lists of entries, and hers don't depend on the order of posting" (
  visits: Visits,
) with scenarios {
  with_pair(pair => {
    // She starts with enough results at each speed, so that there's advice to check.
    at_first =
      Pace.all.map(pace => Visit { when: :sunday, pace, outcome: :no_slips, is_thrice: true })
    all = (at_first + visits).flat_map(
      visit => List.filled(if visit.is_thrice { 3 } else { 1 }, visit)
    )
    var hers = List<Dated>(), batches = List<Dated>(), waiting = List<Dated>()
    for at, visit in all {
      step_ms = visit.pace.step_ms
      sitting = Sitting { step_ms, kept: visit.outcome.kept, undone: visit.outcome.undone }
      entry = Dated { date: afternoon(visit.when.day) + 1s * at, sittings: [sitting] }
      post(pair.ann, entry.date, sitting.device())
      hers.push(entry)
      waiting.push(entry)
      batch = waiting.filter(other => other.sittings[0].step_ms == step_ms)
      if batch.sum(other => other.sittings[0].kept) >= 50 {
        date = batch.map(other => other.date).max() else panic("it has a session")
        batches.push(Dated { date, sittings: batch.flat_map(other => other.sittings) })
        waiting.retain(other => not batch.has(other))
      }

      expect_from(hers, pair.hers(:settings), pair.hers(:progress))
      expect_from(batches, pair.kims(:settings), pair.kims(:progress))
      for (reply, seen) in [(pair.hers(:speeds), hers[..]), (pair.kims(:speeds), batches[..])] {
        for dated in [hers[..], seen] {
          expect_supported(reply, plain_recent(dated))
          expect_supported(reply, dated.flat_map(other => other.sittings))
        }
      }
    }

    before = Summary.all.map(summary => pair.hers(summary).body)
    expect pair.ann.delete("/sessions").status() == 204
    for entry in reverse hers { post(pair.ann, entry.date, entry.sittings[0].device()) }
    expect Summary.all.map(summary => pair.hers(summary).body) == before
  })
}

test "whatever fails, sessions that race are each in her entries once, and in one batch"
    with scenarios {
  with_pair(pair => {
    bodies = [0, 7, 14].map(on_day => typed(1000, kept: 20).body(afternoon(on_day)))
    _ = simulate(() => tasks.map_index(4, i => pair.ann.post("/sessions", bodies[i % 3])))
    for body in bodies {
      expect pair.ann.post("/sessions", body).status() is 200 | 201
    }

    expect weeks(pair.hers(:progress))
      == ["15", "08", "01"].map(monday => "2024-01-{monday}, 1000: 20 at 15.00")
    expect weeks(pair.kims(:progress)) == ["2024-01-15, 1000: 60 at 15.00"]
  })
}
