// Who may read what. Handlers look inside rows only through these functions.
part stored_history

import server/http
import server/private_rows { Private, Reader }
import server/saved_state { Tx }
import ./entries { Entry }
import ./history { Conditions, History, Results, is_in_order }
import ./pool { Pool }
import ./setting { Setting }
import ./state { Session, State }
import ./speeds
import ./summaries { Speeds, Summary }
import ./tally { Measure, Tally }
import ./unnumbered

// The right to read one typist's records. Outside this module, it's always the caller's own.
pub check Viewer { reader: Reader }

pub fn viewer_for(caller: http.SignedIn<Text>) -> Viewer {
  claim result.reader.owner == caller.id

  Viewer { reader: private_rows.read_as(caller.id) }
}

// Who a change is for, which a handler can't set.
pub fn writer_for(tx: Tx) -> Viewer {
  claim result.reader.owner == tx.user_id

  Viewer { reader: private_rows.read_as(tx.user_id) }
}

pub fn Viewer.owner(self) -> Str { @reader.owner }

// Returns none for someone else's row.
pub fn Viewer.own<T>(self, stored: Private<T>) -> read T? { stored.read(@reader) }

// Rows are found under their owner's id, so being given someone else's is a bug.
pub fn Viewer.read<T: Copy>(self, stored: Private<T>) -> T {
  claim stored.owner == @reader.owner

  stored.read(@reader) else panic("the row belongs to someone else")
}

fn Viewer.current_setting(self, state: State) -> Setting? {
  claim is_current(result, state, @owner())

  latest = state.sessions.all().under(@reader.owner).reversed().limit(1).to_list()
  (key, stored) = try latest.first()
  prove is_latest(key.1, state, @owner())
  @read(stored).last_setting
}

fn Viewer.pools(self, state: State) -> List<(Conditions, Pool)> {
  claim every (conditions, pool) in result { saved_pool(state, @owner(), conditions) == pool }
  claim every conditions: Conditions {
    saved_pool(state, @owner(), conditions) is none or result.any(row => row.0 == conditions)
  }

  claim is_in_order(result)

  rows = state.results.all().under(@reader.owner).to_list()
  rows.map((((_, conditions), stored)) => (conditions, @read(stored)))
}

fn entries_left(session: Session) -> List<Entry> {
  claim if session.set_aside { result.is_empty() } else { result == session.entries }

  if session.set_aside { [] } else { session.entries }
}

// What `part` gives for each of her sessions, or nothing if the summary has no use for it.
fn Viewer.dated(
  self,
  state: State,
  summary: Summary,
  part: pure fn(Session) -> List<Entry>,
) -> List<Entry> {
  claim if summary is :mistakes | :keys {
    result.is_empty()
  } else {
    are_saved(result, state, @owner(), part)
  }

  if not summary.uses_entries() { return [] }
  var dated = List<Entry>()
  spec var left = her_sessions(state, @owner())
  for row in state.sessions.all().under(@reader.owner) {
    invariant every key: (Text, Moment) { identical(left.get(key), _rest.rows_left().get(key)) }
    invariant every entry: Entry {
      dated.count_of(entry) + times_in(left, @owner(), part, entry)
        == times_in(her_sessions(state, @owner()), @owner(), part, entry)
    }

    found = row.read(stored => part(@own(stored) else panic("the row belongs to someone else")))
    prove identical(left.get(row.key()), some(row.value()))
    prove row.value().owner == @owner()
    prove left.get(row.key()) is some(saved)
      and @own(saved) is some(session)
      and identical(part(session), found)
    prove every entry: Entry {
      times_in(left, @owner(), part, entry)
        == found.count_of(entry) + times_in(left.without(row.key()), @owner(), part, entry)
    }

    spec left = left.without(row.key())
    dated.append(found)
  }

  dated
}

fn Viewer.entries_set_aside(self, state: State) -> List<Entry> {
  claim every conditions: Conditions, number: Int? {
    result.any(entry => entry.conditions == conditions and entry.batch_number == number)
      == is_any_set_aside(state, @owner(), conditions, number)
  }

  claim every conditions: Conditions, measure: Measure {
    entries.count_under(result, conditions, measure)
      == count_set_aside(her_sessions(state, @owner()), @owner(), conditions, measure)
  }

  var aside = List<Entry>()
  spec var left = her_sessions(state, @owner())
  for row in state.sessions.all_with_key(it => it.set_aside, @reader.owner) {
    invariant every key: (Text, Moment) {
      if _rest.rows_left().has(key) {
        identical(left.get(key), _rest.rows_left().get(key))
      } else {
        not (left.get(key) is some(saved) and @own(saved) is some(session) and session.set_aside)
      }
    }

    invariant every conditions: Conditions, measure: Measure {
      entries.count_under(aside, conditions, measure)
          + count_set_aside(left, @owner(), conditions, measure)
        == count_set_aside(her_sessions(state, @owner()), @owner(), conditions, measure)
    }

    invariant every entry in aside {
      is_any_set_aside(state, @owner(), entry.conditions, entry.batch_number)
    }

    invariant every start: Moment {
      if saved_session(state, @owner(), start) is some(session) and session.set_aside {
        _rest.rows_left().has((@owner(), start)) or session.entries.all(entry => aside.has(entry))
      }
    }

    found = row.read(stored => @own(stored)?.entries else panic("the row belongs to someone else"))
    prove row.key().0 == @owner()
    prove saved_session(state, @owner(), row.key().1) is some(session)
      and session.set_aside
      and identical(session.entries, found)
    prove identical(left.get(row.key()), some(row.value()))
    prove left.get(row.key()) is some(saved)
      and @own(saved) is some(session)
      and session.set_aside
      and identical(session.entries, found)
    prove every conditions: Conditions, measure: Measure {
      count_set_aside(left, @owner(), conditions, measure)
        == entries.count_under(found, conditions, measure)
          + count_set_aside(left.without(row.key()), @owner(), conditions, measure)
    }

    spec left = left.without(row.key())
    aside.append(found)
  }

  prove every row in left.entry_list() {
    not (@own(row.value) is some(session) and session.set_aside)
  }

  prove every conditions: Conditions, measure: Measure {
    count_set_aside(left, @owner(), conditions, measure) == 0
  }

  aside
}

// The batches that no session that's set aside is part of. Taking just that session out of a batch
// would show a helper the totals of fewer than 50 selections, so the whole batch goes.
fn Viewer.batches_left(
  self,
  state: State,
  summary: Summary,
  pools: [(Conditions, Pool)],
) -> List<Entry> {
  claim if summary is :mistakes | :keys {
    result.is_empty()
  } else {
    are_batches_left(result, state, @owner())
  }

  if not summary.uses_entries() { return [] }
  aside = @entries_set_aside(state)
  if aside.is_empty() { return @dated(state, summary, session => session.batches) }

  numbers = Set.of(aside.filter_map(entry => (entry.conditions, try entry.batch_number)))
  suspects = @suspects(state, aside, pools)
  var batches = @dated(state, summary, session => session.batches)
  batches.retain(batch => {
    not (batch.batch_number is some(number) and numbers.has((batch.conditions, number)))
      and not suspects.has((batch.conditions, batch.date))
  })

  batches
}

// The batches that may hold those entries in `aside` that have no batch number.
fn Viewer.suspects(
  self,
  state: State,
  aside: [Entry],
  pools: [(Conditions, Pool)],
) -> Set<(Conditions, Moment)> {
  claim every (conditions, _) in result {
    aside.any(entry => entry.conditions == conditions and entry.batch_number is none)
  }

  wanted =
    aside.filter_map(entry => if entry.batch_number is none { entry.conditions } else { none })
  if wanted.is_empty() { return Set() }
  var parts = unnumbered.Parts(wanted)
  for row in state.sessions.all().under(@reader.owner) {
    row.read(stored => parts.add(@own(stored) else panic("the row belongs to someone else")))
  }

  parts.suspects(pools)
}

// One of the caller's own summaries.
pub fn own_summary(state: State, caller: http.SignedIn<Text>, summary: Summary) -> http.Response {
  // It's made from all of her results.
  claim before Summary.of(asked, past, recorded) {
    asked == summary
      and is_recorded(past, state, caller.id)
      and is_recorded(recorded, state, caller.id)
  }

  claim before Summary.of(_, past, recorded) {
    identical(past, recorded) and is_dated(past, summary, state, caller.id, entries_left)
  }

  claim last Summary.of returned reply and identical(reply, result)
  claim before http.json_of<Speeds>(_, advice) { is_safe_advice(advice, state, caller.id) }

  viewer = viewer_for(caller)
  past = History(
    viewer.current_setting(state),
    pool.all_results(viewer.pools(state)),
    viewer.dated(state, summary, entries_left),
    aside: if summary == :speeds { viewer.entries_set_aside(state) } else { [] },
  )

  summary.of(past, recorded: past)
}

// The only way to another member's records. It returns the finished reply, so that a handler has
// nothing more to show, or none if she hasn't shared this summary with the caller.
pub fn shared_summary(
  state: State,
  caller: http.SignedIn<Text>,
  typist: Str,
  summary: Summary,
) -> http.Response? {
  claim (result is not none)
    == (state.grants.row((typist, caller.id)) is some(chosen) and chosen.summaries.has(summary))

  // It's made from her batches, and all of her results are there to rule out a faster setting.
  claim before Summary.of(asked, past, recorded) {
    asked == summary and is_batched(past, state, typist) and is_recorded(recorded, state, typist)
  }

  claim before Summary.of(_, past, recorded) {
    is_dated_by_batches(past, summary, state, typist)
      and (summary != :speeds or is_dated(recorded, summary, state, typist, entries_left))
  }

  claim if result is some(sent) { last Summary.of returned reply and identical(reply, sent) }
  claim before http.json_of<Speeds>(_, advice) { is_safe_advice(advice, state, typist) }

  grant = try state.grants.get((typist, caller.id))
  if not grant.summaries.has(summary) { return none }
  viewer = Viewer { reader: private_rows.read_as(typist) }
  (current, pools) = (viewer.current_setting(state), viewer.pools(state))
  batches = viewer.batches_left(state, summary, pools)
  batched = History(current, pool.released_results(pools), batches, aside: [])
  hers = if summary == :speeds { viewer.dated(state, summary, entries_left) } else { [] }
  aside = if summary == :speeds { viewer.entries_set_aside(state) } else { [] }

  summary.of(batched, recorded: History(current, pool.all_results(pools), hers, aside))
}
