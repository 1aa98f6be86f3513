import ./device { grid }

fn entry_on(day: Int, selections: Int, typing_ms: Int, step_ms: Int = 1000) -> Entry {
  Entry {
    date: Moment.from_seconds(day * 86_400),
    conditions: Conditions { setting: grid(step_ms), from_minute: 0 },
    tally: Tally { presses: 1, selections, typing_ms },
  }
}

// Each entry has one press, so this is how many of them were taken.
fn taken(newest_first: [Entry], step_ms: Int = 1000) -> Int? {
  recent(newest_first).get(Conditions { setting: grid(step_ms), from_minute: 0 })?.presses
}

test "entries are taken whole until they hold both 300 selections and 3 minutes of typing" {
  (selections, typing_ms, count) = each((300, 180_000, 1), (299, 900_000, 2), (900, 179_999, 2))
  older = [entry_on(1, 500, 500_000), entry_on(0, 500, 500_000)]
  expect taken([entry_on(2, selections, typing_ms)] + older) == count
}

test "age is counted from the newest entry in any setting, even one with no selections" {
  list = [
    entry_on(91, 0, 0, step_ms: 800),
    entry_on(1, 5, 5),
    entry_on(0, 5, 5),
    entry_on(0, 5, 5, step_ms: 900),
  ]
  expect taken(list, 800) == 1 and taken(list, 1000) == 1 and taken(list, 900) is none
  expect recent([]).is_empty()
}
