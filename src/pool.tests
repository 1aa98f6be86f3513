test "results are released once 50 more useful selections have built up" {
  var pool = Pool()
  for (useful, released) in [(49, 0), (0, 0), (1, 50), (49, 50), (30, 129), (1, 129)] {
    _ = pool.add(Moment.epoch(), Results {
      tally: Tally { selections: 100, useful_selections: useful },
    })

    expect pool.released.tally.useful_selections == released
  }

  expect pool.all.tally.useful_selections == 130
}

test "a batch has all that was waiting, and the latest date of the sessions that added to it" {
  var pool = Pool()
  batches = [(9, 0), (5, 50), (2, 49), (3, 2), (1, 70)].filter_map(((second, useful)) => {
    tally = Tally { presses: 1, useful_selections: useful }
    batch = try pool.add(Moment.from_seconds(second), Results { tally })
    (batch.date.seconds(), batch.tally.useful_selections, batch.tally.presses)
  })

  expect batches == [(9, 50, 2), (3, 51, 2), (1, 70, 1)]
}
