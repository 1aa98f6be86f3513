// Gathers what a summary is made from, out of one typist's saved rows. It reads them only through
// the Viewer that src/access.stet gives it, and decides nothing about who may have one.
import ./access { Viewer }
import ./entries { BatchId, Entry }
import ./history { Conditions, History, is_in_order }
import ./pool { Pool }
import ./setting { Setting }
import ./state { Session, State }
import ./stored_history {
  are_batches_that_count, are_saved, count_set_aside, her_sessions, is_any_set_aside, is_batched,
  is_current, is_dated, is_dated_by_batches, is_latest, is_recorded, saved_pool, saved_session,
  times_in,
}
import ./summaries { Summary }
import ./tally { Measure }
import ./unnumbered

// How much has to be gathered. Each takes in the one before, and costs more.
type Depth = totals | entries | advice

table depth_of(summary: Summary) -> Depth {
  :mistakes or :keys                           => :totals
  :settings or :time_into_session or :progress => :entries
  :speeds                                      => :advice
}

// What she sees in one of her own summaries.
pub fn for_typist(viewer: Viewer, state: State, summary: Summary) -> History {
  claim is_recorded(result, state, viewer.owner())
  claim is_dated(result, summary, state, viewer.owner(), entries_that_count)

  (current, pools) = (current_setting(viewer, state), saved_pools(viewer, state))
  her_history(viewer, state, current, pools, depth_of(summary))
}

// Returns her batches, which are what a helper sees in a summary, and then her own results. Those
// can only rule out a faster setting, so they're gathered in full only for advice.
pub fn for_helper(viewer: Viewer, state: State, summary: Summary) -> (History, History) {
  claim is_batched(result.0, state, viewer.owner())
  claim is_dated_by_batches(result.0, summary, state, viewer.owner())
  claim is_recorded(result.1, state, viewer.owner())
  claim summary != :speeds or is_dated(result.1, summary, state, viewer.owner(), entries_that_count)

  (current, pools) = (current_setting(viewer, state), saved_pools(viewer, state))
  depth = depth_of(summary)
  batches = if depth == :totals { [] } else { batches_that_count(viewer, state, pools) }
  batched = History(current, pool.released_results(pools), batches)
  her_depth: Depth = if depth == :advice { :advice } else { :totals }
  (batched, her_history(viewer, state, current, pools, her_depth))
}

fn her_history(
  viewer: Viewer,
  state: State,
  current: Setting?,
  pools: [(Conditions, Pool)],
  depth: Depth,
) -> History {
  results = pool.all_results(pools)
  if depth == :totals { return History(current, results, dated: []) }
  counted = dated(viewer, state, entries_that_count)
  if depth == :entries { return History(current, results, counted) }
  not_set_aside = history.less_set_aside(results, entries_set_aside(viewer, state))
  History(current, results, counted, not_set_aside)
}

fn current_setting(viewer: Viewer, state: State) -> Setting? {
  claim is_current(result, state, viewer.owner())

  latest = state.sessions.all().under(viewer.owner()).reversed().limit(1).to_list()
  (key, stored) = try latest.first()
  prove is_latest(key.1, state, viewer.owner())
  viewer.read(stored).last_setting
}

fn saved_pools(viewer: Viewer, state: State) -> List<(Conditions, Pool)> {
  claim every (conditions, pool) in result { saved_pool(state, viewer.owner(), conditions) == pool }
  claim every conditions: Conditions {
    saved_pool(state, viewer.owner(), conditions) is none or result.any(row => row.0 == conditions)
  }

  claim is_in_order(result)

  rows = state.results.all().under(viewer.owner()).to_list()
  rows.map((((_, conditions), stored)) => (conditions, viewer.read(stored)))
}

pub fn entries_that_count(session: Session) -> List<Entry> {
  claim if session.set_aside { result.is_empty() } else { result == session.entries }

  if session.set_aside { [] } else { session.entries }
}

// What `part` gives for each of her sessions.
fn dated(viewer: Viewer, state: State, part: pure fn(Session) -> List<Entry>) -> List<Entry> {
  claim are_saved(result, state, viewer.owner(), part)

  var gathered = List<Entry>()
  spec var unvisited = her_sessions(state, viewer.owner())
  for row in state.sessions.all().under(viewer.owner()) {
    invariant every key: (Text, Moment) {
      identical(unvisited.get(key), _rest.rows_left().get(key))
    }

    invariant every entry: Entry {
      gathered.count_of(entry) + times_in(unvisited, viewer.owner(), part, entry)
        == times_in(her_sessions(state, viewer.owner()), viewer.owner(), part, entry)
    }

    found =
      row.read(stored => part(viewer.own(stored) else panic("the row belongs to someone else")))
    prove identical(unvisited.get(row.key()), some(row.value()))
    prove row.value().owner == viewer.owner()
    prove unvisited.get(row.key()) is some(saved)
      and viewer.own(saved) is some(session)
      and identical(part(session), found)
    prove every entry: Entry {
      times_in(unvisited, viewer.owner(), part, entry)
        == found.count_of(entry)
          + times_in(unvisited.without(row.key()), viewer.owner(), part, entry)
    }

    spec unvisited = unvisited.without(row.key())
    gathered.append(found)
  }

  gathered
}

fn entries_set_aside(viewer: Viewer, state: State) -> List<Entry> {
  claim every conditions: Conditions, number: Int? {
    result.any(entry => entry.conditions == conditions and entry.batch_number == number)
      == is_any_set_aside(state, viewer.owner(), conditions, number)
  }

  claim every conditions: Conditions, measure: Measure {
    entries.count_under(result, conditions, measure)
      == count_set_aside(her_sessions(state, viewer.owner()), viewer.owner(), conditions, measure)
  }

  var aside = List<Entry>()
  spec var unvisited = her_sessions(state, viewer.owner())
  for row in state.sessions.all_with_key(it => it.set_aside, viewer.owner()) {
    invariant every key: (Text, Moment) {
      if _rest.rows_left().has(key) {
        identical(unvisited.get(key), _rest.rows_left().get(key))
      } else {
        not (unvisited.get(key) is some(saved)
          and viewer.own(saved) is some(session)
          and session.set_aside)
      }
    }

    invariant every conditions: Conditions, measure: Measure {
      entries.count_under(aside, conditions, measure)
          + count_set_aside(unvisited, viewer.owner(), conditions, measure)
        == count_set_aside(her_sessions(state, viewer.owner()), viewer.owner(), conditions, measure)
    }

    invariant every entry in aside {
      is_any_set_aside(state, viewer.owner(), entry.conditions, entry.batch_number)
    }

    invariant every start: Moment {
      if saved_session(state, viewer.owner(), start) is some(session) and session.set_aside {
        _rest.rows_left().has((viewer.owner(), start))
          or session.entries.all(entry => aside.has(entry))
      }
    }

    found =
      row.read(stored => viewer.own(stored)?.entries else panic("the row belongs to someone else"))
    prove row.key().0 == viewer.owner()
    prove saved_session(state, viewer.owner(), row.key().1) is some(session)
      and session.set_aside
      and identical(session.entries, found)
    prove identical(unvisited.get(row.key()), some(row.value()))
    prove unvisited.get(row.key()) is some(saved)
      and viewer.own(saved) is some(session)
      and session.set_aside
      and identical(session.entries, found)
    prove every conditions: Conditions, measure: Measure {
      count_set_aside(unvisited, viewer.owner(), conditions, measure)
        == entries.count_under(found, conditions, measure)
          + count_set_aside(unvisited.without(row.key()), viewer.owner(), conditions, measure)
    }

    spec unvisited = unvisited.without(row.key())
    aside.append(found)
  }

  prove every row in unvisited.entry_list() {
    not (viewer.own(row.value) is some(session) and session.set_aside)
  }

  prove every conditions: Conditions, measure: Measure {
    count_set_aside(unvisited, viewer.owner(), conditions, measure) == 0
  }

  aside
}

// The batches that no session that's set aside is part of. Taking just that session out of a batch
// would show a helper the totals of fewer than 50 selections, so the whole batch goes.
fn batches_that_count(viewer: Viewer, state: State, pools: [(Conditions, Pool)]) -> List<Entry> {
  claim are_batches_that_count(result, state, viewer.owner())

  aside = entries_set_aside(viewer, state)
  if aside.is_empty() { return dated(viewer, state, session => session.batches) }

  lost = lost_batches(viewer, state, aside, pools)
  var batches = dated(viewer, state, session => session.batches)
  batches.retain(batch => not lost.has((batch.conditions, batch.batch_id())))
  batches
}

// The batches that a helper loses to the entries in `aside`. An entry that has a number costs them
// just that batch, and one that has none costs them every batch that may hold it.
fn lost_batches(
  viewer: Viewer,
  state: State,
  aside: [Entry],
  pools: [(Conditions, Pool)],
) -> Set<(Conditions, BatchId)> {
  claim every entry in aside {
    if entry.batch_number is some(number) { result.has((entry.conditions, :numbered(number))) }
  }

  claim every (conditions, id) in result {
    any entry in aside {
      entry.conditions == conditions
        and if entry.batch_number is some(number) { id == :numbered(number) }
    }
  }

  var lost = suspects(viewer, state, aside, pools)
  lost.extend(
    aside.filter_map(entry => (entry.conditions, BatchId.numbered(try entry.batch_number)))
  )
  lost
}

// The batches that may hold those entries in `aside` that have no batch number.
fn suspects(
  viewer: Viewer,
  state: State,
  aside: [Entry],
  pools: [(Conditions, Pool)],
) -> Set<(Conditions, BatchId)> {
  claim every (conditions, _) in result {
    aside.any(entry => entry.conditions == conditions and entry.batch_number is none)
  }

  wanted =
    aside.filter_map(entry => if entry.batch_number is none { entry.conditions } else { none })
  if wanted.is_empty() { return Set() }
  var parts = unnumbered.Parts(wanted)
  for row in state.sessions.all().under(viewer.owner()) {
    row.read(stored => parts.add(viewer.own(stored) else panic("the row belongs to someone else")))
  }

  parts.suspects(pools)
}
