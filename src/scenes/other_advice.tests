// When she's asked to try slower, and when there's too little to go by.
import server/scenarios
import ../device { Device, afternoon, good, typed }
import ./replies { advice }
import ./set_up { post, send, with_pair }

test "she's asked to try slower once it takes six presses to keep a key" with scenarios {
  (slips, expected) = each(
    (List.filled(2, 50), "try_slower 1250"),
    ([50, 49], "keep"),
    (List.filled(7, 50), "try_slower 1250"),
  )

  with_pair([good(1000)] + slips.map(count => typed(1000, undone: count)), pair => {
    expect pair.hers(:mistakes).contains(`"late_presses":0,"double_presses":0,"missed_rounds":0`)
    expect advice(pair.hers(:speeds)) == expected and advice(pair.kims(:speeds)) == "keep"

    // Kim hears of it once the slips are in a batch.
    if slips.size == 7 {
      post(pair.ann, afternoon(8), typed(1000, kept: 50))
      expect advice(pair.kims(:speeds)) == "try_slower 1250"
    }
  })
}

test "she's asked to try slower if she can't even hit the right row" with scenarios {
  with_pair(pair => {
    (times, expected) = each((40, "try_slower 1250"), (39, "not_enough_results"))
    var device = Device()
    for _ in 0..times {
      device.open_row(2, delay_ms: 450)
      device.pass_keys(2, 12)
    }

    reply = send(pair.ann, afternoon(0), device)
    expect reply.int_at("totals.presses") == times and reply.int_at("totals.selections") == 0
    expect times != 40 or reply.int_at("totals.typing_ms") == 566_000
    expect advice(pair.hers(:speeds)) == expected
  })
}

test "a stage is still listed when her current setting has nothing recent in it" with scenarios {
  with_pair(pair => {
    var device = Device()
    device.wait(600_000)
    device.type_keys(100)
    post(pair.ann, afternoon(0), device)
    expect advice(pair.both(:speeds)) == "keep"
    post(pair.ann, afternoon(91), good(1000))
    reply = pair.both(:speeds)
    expect reply.text_at("suggestions.0.advice") == "keep"
      and reply.int_at("suggestions.1.from_minute") == 10
    expect reply.text_at("suggestions.1.advice") == "not_enough_results"
  })
}
