import ./tally { Tally }

test "results are released once 50 more useful selections have built up" {
  var pool = Pool()
  for (useful, released) in [(49, 0), (0, 0), (1, 50), (49, 50), (30, 129), (1, 129)] {
    pool.add(Results { tally: Tally { selections: 100, useful_selections: useful } })
    expect pool.released.tally.useful_selections == released
  }

  expect pool.all.tally.useful_selections == 130
}
