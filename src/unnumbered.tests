import ./device { grid }
import ./entries { Entry }
import ./history { Results }
import ./tally { Tally }

const usual = Conditions { setting: grid(1000), from_minute: 0 }

// These are the builds that may have saved a session, from the oldest.
type Build = undated | unnumbered | numbered

// Few sizes, so that different sessions often add up alike.
table Length | kept: Int {
  nothing    | 0
  short      | 10
  middling   | 30
  long       | 50
}

data Posted { build: Build, day: u8, length: Length, set_aside: Bool }
type Postings = List<Posted> where it.size <= 14

// Saves these in turn. Returns the batches that are suspected, and those that
// really hold an unnumbered session that's set aside.
fn suspected_and_real(postings: [Posted]) -> (Set<BatchId>, Set<BatchId>) {
  var pool = Pool(), parts = Parts([usual]), real = Set<BatchId>(), holds_one = false
  for at, posted in postings {
    (date, kept) = (Moment.from_seconds(Int(posted.day) * 86_400 + at), posted.length.kept)
    tally = Tally { presses: 2 * kept + 1, useful_selections: kept }
    if posted.build == :undated {
      _ = pool.add(Moment.epoch() - 1s, Results { tally })
      continue
    }

    batch_number: Int? = if posted.build == :numbered {
      pool.released.tally.useful_selections
    } else {
      none
    }

    entry = Entry { date, conditions: usual, tally, batch_number }
    var session = Session {
      last_setting: usual.setting,
      total: tally,
      entries: [entry],
      set_aside: posted.set_aside,
    }

    if posted.set_aside and batch_number is none { holds_one = true }
    if pool.add(date, Results { tally }) is some(batch) {
      completed = Entry { ..entry, date: batch.date, tally: batch.tally }
      session.batches.push(completed)
      if holds_one { real.add(completed.batch_id()) }
      holds_one = false
    }

    parts.add(session)
  }

  (Set.of(parts.suspects([(usual, pool)]).map(((_, id)) => id)), real)
}

fn by_build(postings: [Posted]) -> List<Posted> { postings.sorted_by(posted => Int(posted.build)) }

test "in whatever order sessions were posted, no batch that holds one is missed" (
  postings: Postings,
) {
  (suspected, real) = suspected_and_real(by_build(postings))
  expect suspected.has_all(real)
}

test "if the unnumbered sessions were posted in order, no other batch is suspected" (
  postings: Postings,
) {
  in_order = postings.map(posted => Posted {
    ..posted,
    day: if posted.build == :unnumbered { 100 } else { posted.day },
  })

  (suspected, real) = suspected_and_real(by_build(in_order))
  expect suspected == real
}

test "a session that completes no batch changes no suspect" (postings: Postings, day: u8) {
  late = Posted { build: :numbered, day, length: :nothing, set_aside: each(false, true) }
  expect suspected_and_real(by_build(postings) + [late]).0
    == suspected_and_real(by_build(postings)).0
}

fn unnumbered_on(day: u8, length: Length, set_aside: Bool = false) -> Posted {
  Posted { build: :unnumbered, day, length, set_aside }
}

test "a short session that was posted late is looked for only in batches that took in others" {
  (suspected, real) = suspected_and_real([
    unnumbered_on(1, :long),
    unnumbered_on(0, :short, set_aside: true),
    unnumbered_on(2, :long),
    unnumbered_on(3, :short),
    unnumbered_on(4, :long),
  ])

  expect suspected == real and real.size == 1
}

test "if either of two batches could hold it, both are suspected" {
  (suspected, real) = suspected_and_real([
    unnumbered_on(0, :middling, set_aside: true),
    unnumbered_on(5, :middling),
    unnumbered_on(1, :middling),
    unnumbered_on(2, :middling),
  ])

  expect suspected.size == 2 and real.size == 1
}

test "undated results in the first batch aren't mistaken for a session that was posted late" {
  (suspected, real) = suspected_and_real([
    Posted { build: :undated, day: 0, length: :middling, set_aside: false },
    unnumbered_on(2, :middling),
    unnumbered_on(1, :middling, set_aside: true),
    unnumbered_on(3, :middling),
  ])

  expect suspected.has_all(real) and real.size == 1
}
