// The summaries of all her results: rates, rests, mistakes and keys.
import server/scenarios { kill, start }
import ../device { Device, afternoon, chasing, grid, three_words, typed, with_a_break }
import ../summaries { Summary }
import ./model { Outcome, Pace, Sitting, add_up }
import ./replies { advice, lit_rate_at, shown, useful_selections }
import ./set_up { post, send, sign_up, with_events, with_pair, with_server }

type Day = Int where 0 <= it < 4
type Errand = post(Day, Pace, Outcome) | post_again(Day) | erase | crash
type Errands = List<Errand> where it.size <= 10

test "with no sessions, each of her summaries is empty" with scenarios {
  with_pair(pair => {
    expect Summary.all.map(summary => pair.hers(summary).body) == [
      `{"settings":[]}`,
      `{"stages":[]}`,
      `{"mistakes":[]}`,
      `{"current":null,"suggestions":[]}`,
      `{"layout":null,"has_enough_results":false,"swaps":[]}`,
      `{"weeks":[]}`,
    ]
  })
}

test "summaries total her sessions by setting and by time into the session" with scenarios {
  with_server(() => {
    ann = sign_up("ann")
    for on_day in 0..2 {
      var device = Device()
      device.select(1, 2, times: 40)
      device.wait(600_000)
      device.select(1, 2, times: 11)
      device.undo()
      post(ann, afternoon(on_day), device)
    }

    var brief = Device(grid(400, "ann's grid"))
    brief.select(1, 2, times: 5)
    post(ann, afternoon(2), brief)
    ranked = ann.get("/summaries/settings")
    expect ranked.json_at("settings.0.output")
      == `{"useful_selections":100,"typing_ms":470000,"useful_per_minute":12.77,`
        + `"useful_per_lit_minute":12.77,"presses_per_useful":2.08,"has_enough_results":true}`
    expect ranked.json_at("settings.1.output.useful_per_minute") == "33.33"

    stages = ann.get("/summaries/time_into_session")
    expect stages.json_at("stages.0.output.useful_per_minute") == "13.33"
    expect stages.json_at("stages.1.output.useful_per_minute") == "10.91"
    expect stages.int_at("stages.1.from_minute") == 10 and stages.int_at("stages.1.to_minute") == 20
    expect ann.get("/summaries/mistakes").int_at("mistakes.0.undone") == 2

    expect ann.delete("/sessions").status() == 204
    expect ann.get("/summaries/settings").int_at("settings.size") == 0
    expect ann.get("/sessions").int_at("sessions.size") == 0
  })
}

test "a session with no time or no useful keys has no rates" with scenarios {
  with_server(() => {
    ann = sign_up("ann")
    _ = ann.post("/sessions", with_events(`{"type":"undo","at_ms":0}`))
    reply = ann.get("/summaries/settings")
    expect reply.contains(
      `"useful_per_minute":null,"useful_per_lit_minute":null,"presses_per_useful":null`
    )
  })
}

test "a break of over 30 seconds with the highlight out is a rest on a slow setting"
    with scenarios {
  with_pair(pair => {
    (until_ms, flickers, typing_ms, rests) =
      each((57_000, false, 24_000, 1), (42_000, false, 54_000, 0), (45_000, true, 24_000, 1))
    reply = send(pair.ann, afternoon(0), with_a_break(until_ms, flickers))
    expect reply.int_at("totals.typing_ms") == typing_ms and reply.int_at("totals.rests") == rests
    expect lit_rate_at(3000, pair.hers(:settings)) == if flickers { "4.80" } else { "5.00" }
  })
}

test "each stage has its own rate for lit time, and a helper's comes from the batches"
    with scenarios {
  with_pair(pair => {
    var device = chasing(100, rounds: 12, once_in: 10)
    device.wait(100_000)
    device.type_keys(1)
    post(pair.ann, afternoon(0), device)
    post(pair.ann, afternoon(1), chasing(20, rounds: 0, once_in: 1))

    (hers, kims) = (pair.hers(:time_into_session), pair.kims(:time_into_session))
    expect hers.json_at("stages.0.output.useful_per_lit_minute") == "13.33"
    expect hers.json_at("stages.1.output.useful_per_lit_minute") == "30.00"
    expect kims.json_at("stages.0.output.useful_per_lit_minute") == "12.00"
    expect kims.int_at("stages.size") == 1
  })
}

test "taking back a word doesn't make its right keys late" with scenarios {
  with_pair(pair => {
    reply = send(pair.ann, afternoon(0), three_words(undos_each: each(4, 1)))
    expect reply.int_at("totals.useful_selections") == 12
    expect reply.int_at("totals.late_presses") == 0
    expect advice(pair.hers(:speeds)) == "not_enough_results"
  })
}

test "keys to move come from her current layout, at any speed" with scenarios {
  with_server(() => {
    ann = sign_up("ann")
    var other = Device(grid(1000, "other"))
    other.select(4, 5, times: 120)
    post(ann, afternoon(0), other)
    post(ann, afternoon(1), typed(1000, kept: 50))
    expect ann.get("/summaries/keys").json_at("has_enough_results") == "false"
    post(ann, afternoon(2), typed(800, kept: 50))
    expect ann.get("/summaries/keys").json_at("swaps")
      == `[{"move":{"row":1,"column":2},"swap_with":{"row":0,"column":0},`
        + `"steps_saved_per_100_keys":300.00}]`
  })
}

test "the server agrees with a plain list of her sessions, and of the batches" (errands: Errands)
    with scenarios {
  with_pair(pair => {
    post(pair.kim, afternoon(0), typed(800, kept: 1))
    var accepted = Map<Int, Sitting>(), batched = Map<Int, (Int, Int)>()
    for errand in errands {
      match errand {
        :post(on_day, pace, outcome) => {
          sitting = Sitting { step_ms: pace.step_ms, kept: outcome.kept, undone: outcome.undone }
          status = send(pair.ann, afternoon(on_day), sitting.device()).status()
          if accepted.get(on_day) is some(earlier) {
            expect status == if earlier == sitting { 200 } else { 409 }
          } else {
            expect status == 201
            accepted[on_day] = sitting
          }
        }
        :post_again(on_day) => if accepted.get(on_day) is some(sitting) {
          expect send(pair.ann, afternoon(on_day), sitting.device()).status() == 200
        }
        :erase => {
          expect pair.ann.delete("/sessions").status() == 204
          accepted.clear()
          batched.clear()
        }
        :crash => {
          kill()
          start([])
        }
      }

      sittings = accepted.values()
      all = Map.of(sittings, sitting => (sitting.step_ms, add_up(sittings, sitting.step_ms)))
      for step_ms, sums in all {
        if sums.0 >= (batched.get(step_ms)?.0 else 0) + 50 { batched[step_ms] = sums }
      }

      expect shown(pair.hers(:settings)) == all and shown(pair.kims(:settings)) == batched
      expect pair.ann.get("/sessions").int_at("sessions.size") == accepted.size
    }

    expect shown(pair.kim.get("/summaries/settings")) == Map.of_pairs([(800, (1, 3_200))])
  })
}

test "an undo key in row 0 brings late presses that she didn't make" with scenarios {
  var device = Device()
  for _ in 0..25 {
    device.tap([(1, 2), (1, 3)])
    for _ in 0..2 { device.take_back(1, undo_row: 0) }
    device.tap([(3, 3)])
  }

  with_pair([device], pair => {
    expect useful_selections(pair.hers(:settings)) == 25
    expect pair.hers(:mistakes).int_at("mistakes.0.late_presses") == 25
    expect advice(pair.hers(:speeds)) == "try_slower 1250"
  })
}

test "a knock among a word's undos makes two presses of them, but they're still one word"
    with scenarios {
  (knocks, presses, double_presses) = each((false, 10, 0), (true, 12, 1))
  var device = Device()
  device.tap([(0, 2)])
  device.open_row(2, delay_ms: 450)
  device.pick_key(2, 4, delay_ms: 80)
  device.take_back(1)
  if knocks { device.press_after(0) }
  device.undo_after(0)
  device.tap([(0, 2), (2, 3)])
  with_pair(pair => {
    reply = send(pair.ann, afternoon(0), device)
    expect reply.int_at("totals.presses") == presses
    expect reply.int_at("totals.useful_selections") == 2
    expect reply.int_at("totals.late_presses") == 1
    expect reply.int_at("totals.double_presses") == double_presses
  })
}
