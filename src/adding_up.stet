// How a member's results are kept equal to the sum of her sessions.
part of state

// For every member and every count, her results add up to the same as her sessions. `State.rules`
// says that no change can make this false.
spec fn State.adds_up(self) -> Bool {
  @is_filed_by_owner() and every member: Viewer, measure: Measure {
    @sum_of_results(member, measure) == @sum_of_sessions(member, measure)
  }
}

pub proof fn a_new_server_adds_up() { claim State {}.adds_up() }

spec fn State.is_filed_by_owner(self) -> Bool {
  (every key: (Text, Moment) {
    if @sessions.row(key) is some(row) { row.owner == key.0 }
  })
    and every key: (Text, Conditions) {
      if @results.row(key) is some(row) { row.owner == key.0 }
    }
}

spec fn State.sum_of_sessions(self, member: Viewer, measure: Measure) -> Int {
  @sessions.sum(row => session_count(member, row, measure))
}

spec fn State.sum_of_results(self, member: Viewer, measure: Measure) -> Int {
  @results.sum(row => pool_count(member, row, measure))
}

spec fn State.count_under(self, member: Viewer, conditions: Conditions, measure: Measure) -> Int {
  row = @results.row((member.owner(), conditions)) else return 0
  pool_count(member, row, measure)
}

// Saves a new session with its entries and the batches that it completes, and adds what was found
// in it to her results.
pub fn State.add_session(
  edit self,
  viewer: Viewer,
  started_at: Moment,
  session: Session,
  findings: Findings,
) {
  claim every member: Viewer, measure: Measure {
    sessions_gain(old self, self, member, measure) == share(member, viewer, session.total, measure)
      and results_gain(old self, self, member, measure)
        == share(member, viewer, findings.total, measure)
  }

  claim if (old self).adds_up() and session.total == findings.total { @adds_up() }

  // Each setting and stage gains its own part of the session, once.
  claim every conditions: Conditions, measure: Measure {
    @count_under(viewer, conditions, measure)
      == (old self).count_under(viewer, conditions, measure)
        + study.count_under(findings.results, conditions, measure)
  }

  // The session is saved with one entry for each of those parts, and no other.
  claim @sessions.row((viewer.owner(), started_at)) is some(row)
    and viewer.own(row) is some(saved)
    and are_entries_of(saved.entries, started_at, findings)
    and (session.total != findings.total or saved.is_in_entries(started_at))

  // Its batches are whole, and they and its entries have their numbers.
  claim @sessions.row((viewer.owner(), started_at)) is some(row)
    and viewer.own(row) is some(saved)
    and saved.set_aside == session.set_aside
    and saved.is_numbered(old self, viewer)
    and every batch in saved.batches { is_whole_batch(old self, self, viewer, batch) }

  typist = viewer.owner()
  entries = findings.results.map((conditions, results) => Entry {
    date: started_at,
    conditions,
    tally: results.tally,
    batch_number: @next_batch(viewer, conditions),
  })

  var batches = List<Entry>()
  for conditions, results in findings.results {
    invariant every key: (Text, Conditions) {
      identical(@results.row(key), (old @results).row(key))
        or (key.0 == typist
          and @results.row(key) is some(row)
          and row.owner == typist
          and moves_by_batches(viewer, (old @results).row(key), row))
    }

    invariant every member: Viewer, measure: Measure {
      results_gain(old self, self, member, measure)
        == if member.owner() == typist {
          findings.total.of(measure) - _rest.entry_list().sum(part => part.value.tally.of(measure))
        } else {
          0
        }
    }

    invariant every under: Conditions, measure: Measure {
      @count_under(viewer, under, measure)
        == (old self).count_under(viewer, under, measure)
          + if _rest.has(under) { 0 } else { study.count_under(findings.results, under, measure) }
    }

    invariant every under: Conditions {
      if _rest.has(under) {
        identical(@results.row((typist, under)), (old @results).row((typist, under)))
      }
    }

    invariant every batch in batches {
      not _rest.has(batch.conditions) and is_whole_batch(old self, self, viewer, batch)
    }

    invariant every batch in batches {
      batch.batch_number == (old self).next_batch(viewer, batch.conditions)
    }

    prove @released(viewer, conditions) == (old self).released(viewer, conditions)
    batch_number = @next_batch(viewer, conditions)
    if @add_results(viewer, started_at, conditions, results) is some(batch) {
      batches.push(Entry { date: batch.date, conditions, tally: batch.tally, batch_number })
    }
  }

  prove every measure: Measure {
    entries.sum(entry => entry.tally.of(measure)) == findings.total.of(measure)
  }

  @sessions.insert((typist, started_at), Private(typist, Session { ..session, entries, batches }))
  prove every member: Viewer, measure: Measure {
    sessions_gain(old self, self, member, measure)
        == @sum_of_sessions(member, measure) - (old self).sum_of_sessions(member, measure)
      and results_gain(old self, self, member, measure)
        == @sum_of_results(member, measure) - (old self).sum_of_results(member, measure)
  }
}

spec fn are_entries_of(entries: [Entry], started_at: Moment, findings: Findings) -> Bool {
  entries.size == findings.results.size and every conditions, results in findings.results {
    entries.any(
      entry => entry.date == started_at
        and entry.conditions == conditions
        and entry.tally == results.tally
    )
  }
}

fn State.add_results(
  edit self,
  viewer: Viewer,
  started_at: Moment,
  conditions: Conditions,
  results: Results,
) -> Batch? {
  claim every member: Viewer, measure: Measure {
    results_gain(old self, self, member, measure) == share(member, viewer, results.tally, measure)
  }

  claim every under: Conditions, measure: Measure {
    @count_under(viewer, under, measure)
      == (old self).count_under(viewer, under, measure)
        + if under == conditions { results.tally.of(measure) } else { 0 }
  }

  claim if result is some(batch) {
    batch.tally.useful_selections >= 50
      and @released(viewer, conditions) == (old self).released(viewer, conditions).plus(batch.tally)
  }

  claim every under: Conditions {
    under == conditions or @released(viewer, under) == (old self).released(viewer, under)
  }

  key = (viewer.owner(), conditions)
  var pool = if @results.get(key) is some(row) { viewer.read(row) } else { Pool() }
  batch = pool.add(started_at, results)
  @results.put(key, Private(viewer.owner(), pool))
  batch
}

// Sets one of her sessions aside or puts it back, and returns it. It's none if she has no session
// with that start.
pub fn State.mark_session(
  edit self,
  viewer: Viewer,
  started_at: Moment,
  set_aside: Bool,
) -> Session? {
  claim (result is none) == ((old @sessions).row((viewer.owner(), started_at)) is none)
  claim if result is some(marked) {
    marked.set_aside == set_aside
      and @sessions.row((viewer.owner(), started_at)) is some(row)
      and viewer.own(row) == marked
  }

  claim @sessions.differs_only_at(old @sessions, (viewer.owner(), started_at))
  claim identical(@results, old @results)

  key = (viewer.owner(), started_at)
  session = Session { ..viewer.read(try @sessions.get(key)), set_aside }
  @sessions.put(key, Private(viewer.owner(), session))
  session
}

pub fn State.erase_typing(edit self, typist: Str) {
  claim is_erased(old self, self, typist)
  claim if (old self).adds_up() { @adds_up() } by { erasing_adds_up(old self, self, typist) }

  _ = @sessions.remove_range(:under(typist))
  _ = @results.remove_range(:under(typist))
}

// Whether all of her sessions and results are gone, and nobody else's are.
spec fn is_erased(before: State, after: State, typist: Str) -> Bool {
  (every key: (Text, Moment) {
    if key.0 == typist {
      after.sessions.row(key) is none
    } else {
      identical(after.sessions.row(key), before.sessions.row(key))
    }
  })
    and every key: (Text, Conditions) {
      if key.0 == typist {
        after.results.row(key) is none
      } else {
        identical(after.results.row(key), before.results.row(key))
      }
    }
}

// What a tally of the typist's adds to this member's count.
spec fn share(member: Viewer, typist: Viewer, tally: Tally, measure: Measure) -> Int {
  if member.owner() == typist.owner() { tally.of(measure) } else { 0 }
}

// Someone else's row counts for nothing.
fn session_count(member: Viewer, row: Private<Session>, measure: Measure) -> Int {
  if member.own(row) is some(session) { session.total.of(measure) } else { 0 }
}

fn pool_count(member: Viewer, row: Private<Pool>, measure: Measure) -> Int {
  if member.own(row) is some(pool) { pool.all.tally.of(measure) } else { 0 }
}

spec fn sessions_gain(before: State, after: State, member: Viewer, measure: Measure) -> Int? {
  after.sessions.sum_change(before.sessions, row => session_count(member, row, measure))
}

spec fn results_gain(before: State, after: State, member: Viewer, measure: Measure) -> Int? {
  after.results.sum_change(before.results, row => pool_count(member, row, measure))
}

// Whether a change adds as much to her results as it does to her sessions.
fn gains_match(before: State, after: State, member: Viewer, measure: Measure) -> Bool {
  claim if sessions_gain(before, after, member, measure) is some(gain)
      and results_gain(before, after, member, measure) == gain {
    result
  }

  after.sessions.total_change(before.sessions, row => session_count(member, row, measure))
    == after.results.total_change(before.results, row => pool_count(member, row, measure))
}
