// These tests break each rule in `State.rules` on purpose, which the routes never do.
import ./device { grid }

// Returns the first rule that `user_id` breaks by this edit, when Ann has one of each kind of row.
fn broken_rule(user_id: Str, make_edit: fn(edit State)) -> Text? {
  var before = State {}
  add_rows(edit before, "ann")
  var after = copy before, tx = saved_state.fake_tx(user_id, Moment.epoch())
  make_edit(edit after)
  saved_state.run_rules(before, after, edit tx)
  tx.broken_rule.map(rule => "{rule}")
}

fn is_allowed(user_id: Str, make_edit: fn(edit State)) -> Bool {
  broken_rule(user_id, make_edit) is none
}

fn add_rows(edit state: State, owner: Str) {
  add_session(edit state, owner, 0)
  state.results.put((owner, conditions(0)), pool_of(owner, [50]))
  add_grant(edit state, owner, "kim")
}

// A row of results, from sessions with this many useful selections.
fn pool_of(owner: Str, sessions: [Int]) -> Private<Pool> {
  var pool = Pool()
  for useful_selections in sessions {
    _ = pool.add(Moment.epoch(), Results { tally: Tally { useful_selections } })
  }

  Private(owner, pool)
}

fn add_grant(edit state: State, typist: Str, helper: Str, summary: Summary = :speeds) {
  state.grants.put((typist, helper), Grant { summaries: [summary] })
}

fn conditions(number: Int) -> Conditions {
  Conditions { setting: grid(1000 + number), from_minute: 0 }
}

fn add_results(edit state: State, owner: Str, number: Int) {
  state.results.put((owner, conditions(number)), Private(owner, Pool()))
}

// A session with one entry, which is in the batch after Ann's first 50 useful selections.
fn dated(second: Int, total: Tally) -> Session {
  date = Moment.from_seconds(second)
  entry = Entry { date, conditions: conditions(0), tally: total, batch_number: 50 }
  Session { last_setting: grid(1000), total, entries: [entry] }
}

fn session_of(owner: Str) -> Private<Session> {
  Private(owner, Session { last_setting: grid(1000), total: Tally {} })
}

fn add_session(edit state: State, owner: Str, second: Int) {
  state.sessions.put((owner, Moment.from_seconds(second)), session_of(owner))
}

test "a member can change only their own sessions" {
  rule = "a member can change only their own sessions"
  expect is_allowed("ann", state => state.erase_typing("ann"))
  expect broken_rule("bo", state => state.sessions.remove(("ann", Moment.epoch()))) == rule
  expect broken_rule("bo", state => add_session(edit state, "ann", 1)) == rule
  expect broken_rule("bo", state => state.sessions.put(("bo", Moment.epoch()), session_of("ann")))
    == rule
}

test "a session stays until she erases everything" {
  rule = "a session stays until she erases everything"
  key = ("ann", Moment.epoch())
  expect broken_rule("ann", state => state.sessions.remove(key)) == rule
  other = Session { last_setting: grid(800), total: Tally {} }
  expect broken_rule("ann", state => state.sessions.put(key, Private("ann", other))) == rule
}

// Changes Ann's first session.
fn edit_session(edit state: State, change: fn(edit Session)) {
  var session = Session { last_setting: grid(1000), total: Tally {}, set_aside: true }
  change(edit session)
  state.sessions.put(("ann", Moment.epoch()), Private("ann", session))
}

test "only she can set a session aside, and nothing else in it can change" {
  expect is_allowed("ann", state => edit_session(edit state, _ => {}))
  expect broken_rule("kim", state => edit_session(edit state, _ => {}))
    == "a member can change only their own sessions"
  field = each("last_setting", "total", "edition", "entries", "batches")
  broken = broken_rule("ann", state => edit_session(edit state, session => match field {
    "last_setting" => session.last_setting = grid(800)
    "total" => session.total.lit_ms = 1
    "edition" => session.edition = 2
    "entries" => session.entries = dated(0, Tally {}).entries
    else => session.batches = dated(0, Tally {}).entries
  }))

  expect broken == "a session stays until she erases everything"
}

// Ann saves a session with the first tally, and results with the second.
fn save_apart(edit state: State, in_session: Tally, in_results: Tally) {
  session = dated(1, in_session)
  state.sessions.put(("ann", Moment.from_seconds(1)), Private("ann", session))
  var pool = Pool()
  _ = pool.add(Moment.epoch(), Results { tally: in_results })
  state.results.put(("ann", conditions(1)), Private("ann", pool))
}

test "her results gain just what her new sessions have" {
  rule = "her results gain just what her new sessions have"
  tally = each(
    Tally { presses: 1 },
    Tally { selections: 1 },
    Tally { useful_selections: 1 },
    Tally { typing_ms: 1 },
    Tally { lit_ms: 1 },
    Tally { rests: 1 },
    Tally { late_presses: 1 },
    Tally { double_presses: 1 },
    Tally { missed_rounds: 1 },
  )

  expect is_allowed("ann", state => save_apart(edit state, tally, tally))
  expect broken_rule("ann", state => save_apart(edit state, tally, Tally {})) == rule
  expect broken_rule("ann", state => save_apart(edit state, tally, tally.plus(tally))) == rule
}

test "a new session counts once in her entries" {
  tally = Tally { presses: 1 }
  entry = dated(1, tally).entries[0]
  entries: List<Entry> = each([], [entry, entry], [Entry { ..entry, date: Moment.epoch() }])
  broken = broken_rule("ann", state => {
    save_apart(edit state, tally, tally)
    session = Session { ..dated(1, tally), entries }
    state.sessions.put(("ann", entry.date), Private("ann", session))
  })

  expect broken == "a new session counts once in her entries"
}

// Ann saves a session with this many useful selections, and puts `row` in place of her first 50.
fn save_with_row(edit state: State, useful_selections: Int, row: Private<Pool>) {
  session = dated(1, Tally { useful_selections })
  state.sessions.put(("ann", Moment.from_seconds(1)), Private("ann", session))
  state.results.put(("ann", conditions(0)), row)
}

test "what a helper sees moves only in batches" {
  rule = "what a helper sees moves only in batches"
  expect is_allowed("ann", state => save_with_row(edit state, 49, pool_of("ann", [50, 49])))
  expect is_allowed("ann", state => save_with_row(edit state, 50, pool_of("ann", [50, 50])))
  expect broken_rule("ann", state => save_with_row(edit state, 49, pool_of("ann", [99]))) == rule
}

// Ann saves a session that brings her first 50 useful selections up by `added`, and says that it
// completed a batch with `in_batch`.
fn save_with_batch(edit state: State, added: Int, in_batch: Int) {
  save_with_row(edit state, added, pool_of("ann", [50, added]))
  batches = dated(1, Tally { useful_selections: in_batch }).entries
  session = Session { ..dated(1, Tally { useful_selections: added }), batches }
  state.sessions.put(("ann", Moment.from_seconds(1)), Private("ann", session))
}

test "a helper's entries are whole batches" {
  expect is_allowed("ann", state => save_with_batch(edit state, 60, 60))
  (added, in_batch) = each((49, 49), (49, 0), (49, 50), (60, 50), (60, 110))
  expect broken_rule("ann", state => save_with_batch(edit state, added, in_batch))
    == "a helper's entries are whole batches"
}

test "an entry has the number of its batch" {
  var session = dated(1, Tally { useful_selections: 60 })
  session.batches = session.entries
  wrong: Int? = each(none, 0, 110)
  if each(true, false) {
    session.entries[0].batch_number = wrong
  } else {
    session.batches[0].batch_number = wrong
  }

  broken = broken_rule("ann", state => {
    save_with_batch(edit state, 60, 60)
    state.sessions.put(("ann", Moment.from_seconds(1)), Private("ann", session))
  })

  expect broken == "an entry has the number of its batch"
}

test "a member has at most 50,000 sessions" {
  expect is_allowed("ann", state => for i in 1..50_000 { add_session(edit state, "ann", i) })
  expect not is_allowed("ann", state => for i in 1..50_001 { add_session(edit state, "ann", i) })
}

test "a member can change only their own results" {
  rule = "a member can change only their own results"
  expect broken_rule("bo", state => state.results.remove(("ann", conditions(0)))) == rule
  expect broken_rule(
    "bo",
    state => state.results.put(("bo", conditions(0)), Private("ann", Pool())),
  ) == rule
}

test "a member has at most 2,000 rows of results" {
  expect is_allowed("ann", state => for i in 1..2_000 { add_results(edit state, "ann", i) })
  expect not is_allowed("ann", state => for i in 1..2_001 { add_results(edit state, "ann", i) })
}

test "only a typist can share her summaries" {
  expect is_allowed("ann", state => add_grant(edit state, "ann", "kim", :keys))
  expect is_allowed("kim", state => state.grants.remove(("ann", "kim")))
  expect not is_allowed("kim", state => add_grant(edit state, "ann", "kim", :keys))
  expect not is_allowed("bo", state => add_grant(edit state, "ann", "bo"))
  expect not is_allowed("bo", state => state.grants.remove(("ann", "kim")))
}

test "a member has at most 100 helpers" {
  expect is_allowed("ann", state => for i in 1..100 { add_grant(edit state, "ann", "{i}") })
  expect not is_allowed("ann", state => for i in 1..101 { add_grant(edit state, "ann", "{i}") })
}

test "a removed member's rows are deleted, and nobody else's are" {
  var state = State {}, tx = saved_state.fake_tx("ann", Moment.epoch())
  for owner in ["ann", "bo"] { add_rows(edit state, owner) }
  add_grant(edit state, "bo", "ann")
  state.remove_member(edit tx, "ann")
  expect state.sessions.keys_in(:all) == [("bo", Moment.epoch())]
  expect state.results.keys_in(:all) == [("bo", conditions(0))]
  expect state.grants.keys_in(:all) == [("bo", "kim")]
}
