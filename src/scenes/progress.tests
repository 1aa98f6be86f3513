// Her results week by week.
import server/scenarios { kill, start }
import ../device { Device, afternoon, good, grid, typed }
import ../summaries { Summary }
import ./replies { advice, settings_in, weeks }
import ./set_up { post, readable, share, sign_up, with_events, with_pair, with_server }

test "if she slows down by herself, her good month doesn't send her back" with scenarios {
  with_pair(pair => {
    pair.slow_down(bad_days: 2)
    post(pair.ann, afternoon(33), good(1200))
    expect advice(pair.both(:speeds)) == "keep"
    expect weeks(pair.both(:progress)) == [
      "2024-01-29, 1000: 400 at 12.00",
      "2024-01-29, 1200: 100 at 12.50",
      "2024-01-22, 1000: 700 at 15.00",
      "2024-01-15, 1000: 700 at 15.00",
      "2024-01-08, 1000: 700 at 15.00",
      "2024-01-01, 1000: 600 at 15.00",
      "2024-01-01, 1200: 100 at 12.50",
    ]
  })
}

test "progress is shared only by choice, and is erased with her results" with scenarios {
  with_pair(pair => {
    pair.slow_down(bad_days: 2)
    post(pair.ann, afternoon(33), good(1200))
    bo = sign_up("bo")
    older = Summary.all.filter(summary => summary != :progress)
    expect readable(bo, share(pair.ann, bo, older)) == older
    expect pair.ann.put("/helpers/bo", `{"summaries":["progress","keys"]}`).json_at("summaries")
      == `["keys","progress"]`

    expect pair.ann.delete("/sessions").status() == 204
    expect pair.both(:progress).body == `{"weeks":[]}`
    kill()
    start([])
    expect pair.both(:progress).body == `{"weeks":[]}`

    // Nothing is left of the dates either.
    post(pair.ann, afternoon(-200), good(1000))
    expect weeks(pair.both(:progress)) == ["2023-06-12, 1000: 100 at 15.00"]
  })
}

test "her week is the one that a session started in, and a helper's is that of a batch's latest session"
    with scenarios {
  with_pair(pair => {
    starts = [afternoon(6) + 7h + 59m, afternoon(7)]
    first = each(0, 1)
    post(pair.ann, starts[first], typed(1000, kept: 30))
    expect pair.kims(:progress).body == `{"weeks":[]}`
    kill()
    start([])
    post(pair.ann, starts[1 - first], typed(1000, kept: 30))
    expect weeks(pair.hers(:progress))
      == ["2024-01-08, 1000: 30 at 15.00", "2024-01-01, 1000: 30 at 15.00"]
    expect weeks(pair.kims(:progress)) == ["2024-01-08, 1000: 60 at 15.00"]
  })
}

test "weeks go by UTC, however long ago they were" with scenarios {
  with_server(() => {
    ann = sign_up("ann")
    for (started_at, week) in [
      ("0000-01-01T00:00:00Z", "0000-01-01"),
      ("1969-12-28T23:59:59.999999Z", "1969-12-22"),
      ("2024-01-08T00:30:00+01:00", "2024-01-01"),
      ("2024-01-08T00:00:00Z", "2024-01-08"),
    ] {
      expect ann.post("/sessions", with_events(`{"type":"undo","at_ms":0}`, started_at)).status()
        == 201
      expect ann.get("/summaries/progress").text_at("weeks.0.week") == week
    }
  })
}

test "progress gives the first 1,000 rows, with a week's settings in the order of mistakes"
    with scenarios {
  with_server(() => {
    ann = sign_up("ann")
    var device = Device()
    for pair in reverse 0..600 {
      device.change_to(grid(1000 + pair / 3, ["b", "a", "ab"][pair % 3]))
      device.press_after(0)
    }

    for on_day in [7, 0, 14] { post(ann, afternoon(on_day), device) }

    (progress, mistakes) = (ann.get("/summaries/progress"), ann.get("/summaries/mistakes"))
    expect progress.int_at("weeks.size") == 1_000
    expect progress.text_at("weeks.599.week") == "2024-01-15"
    expect progress.text_at("weeks.600.week") == "2024-01-08"
    order = settings_in(mistakes, "mistakes")
    expect settings_in(progress, "weeks") == order + order[..400]
  })
}
