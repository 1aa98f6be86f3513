// These tests break each rule in `State.rules` on purpose, which the routes never do.
import ./device { grid }

// Returns whether the rules let `user_id` make this edit, when Ann has one of each kind of row.
fn is_allowed(user_id: Str, make_edit: fn(edit State)) -> Bool {
  var before = State {}
  add_rows(edit before, "ann")
  var after = copy before, tx = saved_state.fake_tx(user_id, Moment.epoch())
  make_edit(edit after)
  saved_state.run_rules(before, after, edit tx)
  tx.broken_rule is none
}

fn add_rows(edit state: State, owner: Str) {
  add_session(edit state, owner, 0)
  add_results(edit state, owner, 0)
  add_grant(edit state, owner, "kim")
}

fn add_grant(edit state: State, typist: Str, helper: Str, summary: Summary = :speeds) {
  state.grants.put((typist, helper), Grant { summaries: [summary] })
}

fn conditions(number: Int) -> Conditions {
  Conditions { setting: grid(1000 + number), from_minute: 0 }
}

fn add_results(edit state: State, owner: Str, number: Int) {
  state.results.put((owner, conditions(number)), Private(owner, Pool()))
}

fn session_of(owner: Str) -> Private<Session> {
  Private(owner, Session { last_setting: grid(1000), total: Tally {} })
}

fn add_session(edit state: State, owner: Str, second: Int) {
  state.sessions.put((owner, Moment.from_seconds(second)), session_of(owner))
}

test "a member can change only their own sessions" {
  expect is_allowed("ann", state => state.sessions.remove(("ann", Moment.epoch())))
  expect not is_allowed("bo", state => state.sessions.remove(("ann", Moment.epoch())))
  expect not is_allowed("bo", state => add_session(edit state, "ann", 1))
  expect not is_allowed(
    "bo",
    state => state.sessions.put(("bo", Moment.epoch()), session_of("ann")),
  )
}

test "a member has at most 50,000 sessions" {
  expect is_allowed("ann", state => for i in 1..50_000 { add_session(edit state, "ann", i) })
  expect not is_allowed("ann", state => for i in 1..50_001 { add_session(edit state, "ann", i) })
}

test "a member can change only their own results" {
  expect not is_allowed("bo", state => state.results.remove(("ann", conditions(0))))
  expect not is_allowed(
    "bo",
    state => state.results.put(("bo", conditions(0)), Private("ann", Pool())),
  )
}

test "a member has at most 2,000 rows of results" {
  expect is_allowed("ann", state => for i in 1..2_000 { add_results(edit state, "ann", i) })
  expect not is_allowed("ann", state => for i in 1..2_001 { add_results(edit state, "ann", i) })
}

test "only a typist can share her summaries" {
  expect is_allowed("ann", state => add_grant(edit state, "ann", "kim", :keys))
  expect is_allowed("kim", state => state.grants.remove(("ann", "kim")))
  expect not is_allowed("kim", state => add_grant(edit state, "ann", "kim", :keys))
  expect not is_allowed("bo", state => add_grant(edit state, "ann", "bo"))
  expect not is_allowed("bo", state => state.grants.remove(("ann", "kim")))
}

test "a member has at most 100 helpers" {
  expect is_allowed("ann", state => for i in 1..100 { add_grant(edit state, "ann", "{i}") })
  expect not is_allowed("ann", state => for i in 1..101 { add_grant(edit state, "ann", "{i}") })
}

test "a removed member's rows are deleted, and nobody else's are" {
  var state = State {}, tx = saved_state.fake_tx("ann", Moment.epoch())
  for owner in ["ann", "bo"] { add_rows(edit state, owner) }
  add_grant(edit state, "bo", "ann")
  state.remove_member(edit tx, "ann")
  expect state.sessions.keys_in(:all) == [("bo", Moment.epoch())]
  expect state.results.keys_in(:all) == [("bo", conditions(0))]
  expect state.grants.keys_in(:all) == [("bo", "kim")]
}
