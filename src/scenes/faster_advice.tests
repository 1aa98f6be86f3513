// When she and her helper are advised a faster speed.
import server/scenarios
import ../device { Device, afternoon, bad, chasing, good, grid, typed }
import ../summaries { Summary }
import ./model { Outcome, Pace, Sitting, add_up, expect_supported }
import ./replies { advice, figures, lit_rate_at, rate_at, weeks }
import ./set_up { post, send_mark, sign_up, with_pair, with_server }

// Five bad days at 800 ms, this many good ones, and then a good day at 1000 ms.
fn after_five_bad_days(good_days: Int) -> List<Device> {
  List.filled(5, bad(800)) + List.filled(good_days, good(800)) + [good(1000)]
}

// Each is long enough to be a rest, and three of them leave a session inside its first stage.
type HoldupSteps = Int where 61 <= it <= 260
data Holdup { steps: HoldupSteps, is_dark: Bool }

type Days = List<(Pace, Outcome)> where 1 <= it.size <= 6

type SpellDays = Int where 1 <= it <= 5

// Whether 800 ms gave 5% more text than 1000, for at most 10% more presses.
fn is_800_better(sittings: [Sitting]) -> Bool {
  ((new, new_ms), (usual, usual_ms)) = (add_up(sittings, 800), add_up(sittings, 1000))
  [new_presses, usual_presses] = [800, 1000].map(step_ms => {
    sittings.sum(one => if one.step_ms == step_ms { 2 * one.kept + 4 * one.undone } else { 0 })
  }) else panic("there are two speeds")

  100 * new * usual_ms >= 105 * usual * new_ms
    and 100 * new_presses * usual <= 110 * usual_presses * new
}

test "a faster speed is suggested only for the stage in which she has done better at it"
    with scenarios {
  with_server(() => {
    ann = sign_up("ann")
    expect ann.get("/summaries/speeds").body == `{"current":null,"suggestions":[]}`
    post(ann, afternoon(9), typed(1000, kept: 260))

    // These arrive later, but were typed earlier, so her current speed is still 1000.
    post(ann, afternoon(0), typed(800, kept: 99))
    expect ann.get("/summaries/speeds").text_at("suggestions.0.advice") == "keep"
    post(ann, afternoon(1), typed(800, kept: 1))
    reply = ann.get("/summaries/speeds")
    expect reply.int_at("current.step_ms") == 1000 and reply.int_at("suggestions.size") == 2
    expect reply.text_at("suggestions.0.advice") == "more_text"
    expect reply.int_at("suggestions.0.change_to.step_ms") == 800
    expect reply.text_at("suggestions.1.advice") == "keep"
  })
}

test "a few good days at a faster speed don't outweigh all her results there" with scenarios {
  with_pair(List.filled(6, bad(800)) + List.filled(3, good(800)) + [good(1000)], pair => {
    stages = pair.both(:time_into_session)
    expect figures(stages, "stages.0.recent") == "300 at 18.75"
    expect figures(stages, "stages.0.output") == "600 at 12.50"
    expect advice(pair.both(:speeds)) == "keep"
  })
}

test "a faster speed isn't advised if she keeps missing a round, in whichever row" with scenarios {
  with_pair(pair => {
    row = each(3, 4)
    var fast = Device(grid(500)), usual = Device(grid(1000))
    for _ in 0..50 {
      fast.pass_rows(5)
      fast.pause()
      fast.wait(100)
      fast.select(row, 0, times: 2)
    }

    usual.select(row, 0, times: 100)
    post(pair.ann, afternoon(0), fast)
    post(pair.ann, afternoon(1), usual)
    expect advice(pair.both(:speeds)) == "keep"
  })
}

test "whatever her days are like, nobody is sent faster against her results" (days: Days)
    with scenarios {
  with_pair(pair => {
    var sittings = Pace.all.map(pace => Sitting { step_ms: pace.step_ms, kept: 100 })
    for (pace, outcome) in days {
      sittings.push(Sitting { step_ms: pace.step_ms, kept: outcome.kept, undone: outcome.undone })

      // One key at each of the other speeds gets the advice from there too.
      for other in Pace.all {
        if other != pace { sittings.push(Sitting { step_ms: other.step_ms, kept: 1 }) }
      }
    }

    for on_day, sitting in sittings {
      post(pair.ann, afternoon(on_day), sitting.device())
      expect_supported(pair.hers(:speeds), sittings[..on_day + 1])
      expect_supported(pair.kims(:speeds), sittings[..on_day + 1])
    }
  })
}

test "a bad day withdraws a helper's faster advice, though it fills no batch" with scenarios {
  with_pair([good(800), typed(800, undone: 40), good(1000)], pair => {
    expect advice(pair.both(:speeds)) == "keep"
    expect rate_at(800, pair.hers(:settings)) == "10.42"
    expect rate_at(800, pair.kims(:settings)) == "18.75"
  })
}

test "a slip that leaves the faster speed ahead doesn't withdraw it" with scenarios {
  with_pair([good(800), typed(800, undone: 1), good(1000)], pair => {
    expect advice(pair.both(:speeds)) == "more_text 800"
    expect rate_at(800, pair.hers(:settings)) == "18.38"
    expect rate_at(800, pair.kims(:settings)) == "18.75"
  })
}

test "the next best speed takes the place of one that's withdrawn" with scenarios {
  with_pair([good(800), typed(800, undone: 40), good(900), good(1000)], pair => {
    expect advice(pair.both(:speeds)) == "more_text 900"
  })
}

test "a helper isn't offered a faster speed until the batches support it too" with scenarios {
  days = [typed(800, kept: 60), typed(800, kept: 40), good(1000)]
  with_pair(days, pair => {
    expect advice(pair.hers(:speeds)) == "more_text 800" and advice(pair.kims(:speeds)) == "keep"
  })
}

test "an offer goes and comes back between batches, and no figure moves with it" with scenarios {
  with_pair([good(800), good(1000)], pair => {
    figures = Summary.all.filter(summary => summary != :speeds)
    before = figures.map(summary => pair.kims(summary).body)
    post(pair.ann, afternoon(2), typed(800, undone: 40))
    post(pair.ann, afternoon(3), typed(1000, kept: 1))
    expect advice(pair.kims(:speeds)) == "keep"
    post(pair.ann, afternoon(4), typed(1000, undone: 60))
    expect advice(pair.kims(:speeds)) == "more_text 800"
    expect figures.map(summary => pair.kims(summary).body) == before
  })
}

test "a bad spell late in a session doesn't withdraw the offer for its start" with scenarios {
  with_pair([good(800), good(1000)], pair => {
    var device = Device(grid(800))
    device.wait(600_000)
    device.type_and_undo(40)
    device.change_to(grid(1000))
    device.type_keys(1)
    post(pair.ann, afternoon(2), device)
    expect advice(pair.kims(:speeds)) == "more_text 800"
    expect pair.kims(:speeds).int_at("suggestions.size") == 1
  })
}

test "a stage is still listed if its only batch is for a speed that's left out" with scenarios {
  with_pair([good(800), typed(1000, kept: 1)], pair => {
    expect advice(pair.kims(:speeds)) == "not_enough_results"
  })
}

test "a faster speed isn't advised if long chases left her with less text" with scenarios {
  with_pair([chasing(100, rounds: 12, once_in: 10), good(1000)], pair => {
    expect rate_at(500, pair.hers(:settings)) == "30.00"
    expect lit_rate_at(500, pair.hers(:settings)) == "12.00"
    expect rate_at(1000, pair.hers(:settings)) == "15.00"
    expect lit_rate_at(1000, pair.hers(:settings)) == "15.00"
    expect pair.hers(:settings).int_at("settings.0.setting.step_ms") == 500
    expect advice(pair.both(:speeds)) == "keep"
  })
}

test "rests with the highlight out don't count against a faster speed" with scenarios {
  var device = Device(grid(500))
  for _ in 0..10 {
    device.type_keys(9)
    device.pause()
    device.wait(30_000)
    device.type_keys(1)
  }

  with_pair([device, good(1000)], pair => {
    expect rate_at(500, pair.hers(:settings)) == "30.00"
    expect lit_rate_at(500, pair.hers(:settings)) == "30.00"
    expect advice(pair.both(:speeds)) == "more_text 500"
  })
}

test "a faster speed has to give at least as much text for each minute of lit time" with scenarios {
  (rounds, lit_rate, expected) = each((40, "15.00", "more_text 500"), (41, "14.81", "keep"))
  with_pair([chasing(100, rounds, once_in: 50), good(1000)], pair => {
    expect lit_rate_at(500, pair.hers(:settings)) == lit_rate
    expect advice(pair.both(:speeds)) == expected
  })
}

test "a long rest with the highlight moving counts for just two minutes against it" with scenarios {
  var device = Device(grid(500))
  device.type_keys(49)
  device.pass_rows(5 * 144)
  device.type_keys(51)
  with_pair([device, good(1000)], pair => {
    expect lit_rate_at(500, pair.hers(:settings)) == "18.79"
    expect advice(pair.both(:speeds)) == "more_text 500"
  })
}

test "chases withdraw a helper's faster advice, though they fill no batch" with scenarios {
  days = [chasing(100, rounds: 0, once_in: 1), chasing(5, rounds: 20, once_in: 1), good(1000)]
  with_pair(days, pair => {
    expect lit_rate_at(500, pair.hers(:settings)) == "13.70"
    expect lit_rate_at(500, pair.kims(:settings)) == "30.00"
    expect advice(pair.both(:speeds)) == "keep"
  })
}

test "a helper isn't offered a faster speed while chases spoil its batches" with scenarios {
  days = [chasing(100, rounds: 41, once_in: 50), chasing(10, rounds: 0, once_in: 1), good(1000)]
  with_pair(days, pair => {
    expect advice(pair.hers(:speeds)) == "more_text 500" and advice(pair.kims(:speeds)) == "keep"
  })
}

test "however she's held up, she's sent faster just if a stopwatch on the highlight agrees" (
  holdups: [Holdup; 3],
) with scenarios {
  var device = Device(grid(500)), lit_ms = 200_000
  device.type_keys(97)
  for holdup in holdups {
    if holdup.is_dark {
      device.wait(500 * holdup.steps)
    } else {
      device.pass_rows(holdup.steps)
      lit_ms += min(500 * holdup.steps, 120_000 - 750)  // Reaching her row takes 750 ms more.
    }

    device.type_keys(1)
  }

  // As many keys took 400 seconds at 1000 ms.
  expected = if lit_ms <= 400_000 { "more_text 500" } else { "keep" }
  with_pair([device, good(1000)], pair => expect advice(pair.both(:speeds)) == expected)
}

test "bad days that are set aside still count against a faster speed in all her results"
    with scenarios {
  with_pair(pair => {
    for on_day in 0..=6 {
      post(pair.ann, afternoon(on_day), if on_day == 0 { good(800) } else { bad(800) })
      if on_day > 0 { pair.set_aside(on_day) }
    }

    post(pair.ann, afternoon(7), good(1000))
    expect figures(pair.hers(:settings), "settings.1.recent") == "100 at 18.75"
    expect advice(pair.both(:speeds)) == "keep"
  })
}

test "someone else's fast session isn't advised once it's set aside" with scenarios {
  with_pair([good(600), good(1000)], pair => {
    expect advice(pair.both(:speeds)) == "more_text 600"
    expect send_mark(pair.ann, "2024-01-01T16:00:00.000Z").status() == 200
    expect advice(pair.both(:speeds)) == "keep"
    expect figures(pair.both(:settings), "settings.0.recent") == "null"
    expect figures(pair.both(:settings), "settings.0.output") == "100 at 25.00"
    expect weeks(pair.both(:progress)) == ["2024-01-01, 1000: 100 at 15.00"]
  })
}

test "someone else's good days don't make up for her bad ones, once they're set aside"
    with scenarios {
  with_pair(after_five_bad_days(25), pair => {
    expect advice(pair.both(:speeds)) == "more_text 800"
    for on_day in 8..=29 { pair.set_aside(on_day) }
    expect advice(pair.both(:speeds)) == "keep"
    for on_day in 8..=29 { pair.put_back(on_day) }
    expect advice(pair.both(:speeds)) == "more_text 800"
  })
}

test "nor does setting her bad days aside leave a few good ones to send her faster" with scenarios {
  with_pair(after_five_bad_days(3), pair => {
    for on_day in 0..5 { pair.set_aside(on_day) }
    expect advice(pair.both(:speeds)) == "keep"
  })
}

test "she's sent faster just if her results support it both with and without what's set aside" (
  lengths: [SpellDays; 4],
) with scenarios {
  with_pair(pair => {
    // She has a spell of each kind of day. Her recent results then favor 800 ms, so the spells
    // decide.
    kinds = [800, 1000].flat_map(step_ms => [
      Sitting { step_ms, kept: 100 },
      Sitting { step_ms, kept: 50, undone: 12 },
    ])
    spells = List.filled_by(4, kind => List.filled(lengths[kind], kinds[kind])).join([])
    lately = [800, 1000].flat_map(step_ms => List.filled(3, Sitting { step_ms, kept: 100 }))
    all = spells + lately
    for on_day, sitting in all { post(pair.ann, afternoon(on_day), sitting.device()) }

    // Each bit says whether one spell is set aside.
    for bits in 0..16 {
      aside = [0, 1, 2, 3].filter(kind => (bits >> kind) % 2 == 1).map(kind => kinds[kind])
      for on_day, sitting in spells { pair.mark(afternoon(on_day), aside.has(sitting)) }
      not_set_aside = spells.filter(sitting => not aside.has(sitting)) + lately
      expect advice(pair.both(:speeds))
        == if is_800_better(all) and is_800_better(not_set_aside) {
          "more_text 800"
        } else {
          "keep"
        }
    }
  })
}
