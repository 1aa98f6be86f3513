// What a summary has to be made from, in terms of the saved rows. Only claims use this.
import server/private_rows { Private }
import ./entries { Entry }
import ./history { Conditions, History, Results, is_in_order }
import ./pool { Pool }
import ./setting { Setting }
import ./speeds
import ./state { Session, State }
import ./summaries { Speeds, Summary }
import ./tally { Measure, Tally }

// Whether it has her current setting, and all of her results for each setting and stage. Any that
// it has as `not_set_aside` have to be just that.
pub spec fn is_recorded(past: History, state: State, typist: Str) -> Bool {
  is_current(past.current, state, typist)
    and is_in_order(past.results)
    and (every (conditions, results) in past.results {
      saved_pool(state, typist, conditions)?.all == results
    })
    and (every conditions, tally in past.not_set_aside {
      is_less_set_aside(tally, state, typist, conditions)
    })
    and every conditions: Conditions {
      saved_pool(state, typist, conditions) is none or past.results.any(row => row.0 == conditions)
    }
}

// The same for her batches. A setting and stage that has had none isn't even listed.
pub spec fn is_batched(past: History, state: State, typist: Str) -> Bool {
  is_current(past.current, state, typist)
    and is_in_order(past.results)
    and (every (conditions, results) in past.results {
      saved_batches(state, typist, conditions) == results
    })
    and past.not_set_aside.is_empty()
    and every conditions: Conditions {
      saved_batches(state, typist, conditions) is none
        or past.results.any(row => row.0 == conditions)
    }
}

// Whether its entries are what `part` gives for her saved sessions, and its recent results are
// found from those. The two summaries that use no entries are given none.
pub spec fn is_dated(
  past: History,
  summary: Summary,
  state: State,
  typist: Str,
  part: pure fn(Session) -> List<Entry>,
) -> Bool {
  past.has_recent()
    and if summary is :mistakes | :keys {
      past.dated.is_empty()
    } else {
      are_saved(past.dated, state, typist, part)
    }
}

// The same for a helper, whose entries are the batches that count.
pub spec fn is_dated_by_batches(
  past: History,
  summary: Summary,
  state: State,
  typist: Str,
) -> Bool {
  past.has_recent()
    and if summary is :mistakes | :keys {
      past.dated.is_empty()
    } else {
      are_batches_that_count(past.dated, state, typist)
    }
}

// Each is a whole saved batch. It's left out if it has the number of an entry that's set aside, and
// otherwise only if its setting and stage has such an entry with no number.
pub spec fn are_batches_that_count(dated: [Entry], state: State, typist: Str) -> Bool {
  every batch: Entry {
    saved = times_in(her_sessions(state, typist), typist, session => session.batches, batch)
    if batch.batch_number is not none
        and is_any_set_aside(state, typist, batch.conditions, batch.batch_number) {
      dated.count_of(batch) == 0
    } else {
      dated.count_of(batch) == saved
        or (dated.count_of(batch) == 0 and is_any_set_aside(state, typist, batch.conditions, none))
    }
  }
}

pub spec fn is_any_set_aside(
  state: State,
  typist: Str,
  conditions: Conditions,
  batch_number: Int?,
) -> Bool {
  any start: Moment {
    saved_session(state, typist, start) is some(session)
      and session.set_aside
      and session.entries.any(
        entry => entry.conditions == conditions and entry.batch_number == batch_number
      )
  }
}

pub spec fn are_saved(
  dated: [Entry],
  state: State,
  typist: Str,
  part: pure fn(Session) -> List<Entry>,
) -> Bool {
  every entry: Entry {
    dated.count_of(entry) == times_in(her_sessions(state, typist), typist, part, entry)
  }
}

pub spec fn her_sessions(state: State, typist: Str) -> SpecMap<(Text, Moment), Private<Session>> {
  state.sessions.contents().filter((key, _) => key.0 == typist)
}

pub spec fn times_in(
  sessions: SpecMap<(Text, Moment), Private<Session>>,
  typist: Str,
  part: pure fn(Session) -> List<Entry>,
  entry: Entry,
) -> Int {
  sessions.entry_list().sum(row => {
    if row.value.read(private_rows.read_as(typist)) is some(session) {
      part(session).count_of(entry)
    } else {
      0
    }
  })
}

// Whether the advice starts from her current setting, and only goes faster where all of her saved
// results for that stage show that she gets more text for her typing time, and no less for lit
// time. They have to show that without the sessions that are set aside, too.
pub spec fn is_safe_advice(advice: Speeds, state: State, typist: Str) -> Bool {
  is_current(advice.current, state, typist) and every suggestion in advice.suggestions {
    from_minute = suggestion.from_minute
    advice.current is some(current)
      and if suggestion.change_to is some(setting) and setting.step_ms < current.step_ms {
        saved_pool(state, typist, Conditions { setting, from_minute }) is some(new)
          and saved_pool(state, typist, Conditions { setting: current, from_minute }) is some(usual)
          and speeds.is_proven_gain(new.all.tally, usual.all.tally)
          and not speeds.is_worse_while_lit(new.all.tally, usual.all.tally)
          and any new_not_aside: Tally, usual_not_aside: Tally {
            is_less_set_aside(new_not_aside, state, typist, Conditions { setting, from_minute })
              and is_less_set_aside(usual_not_aside, state, typist, Conditions {
                setting: current,
                from_minute,
              })
              and speeds.is_proven_gain(new_not_aside, usual_not_aside)
              and not speeds.is_worse_while_lit(new_not_aside, usual_not_aside)
          }
      } else {
        true
      }
  }
}

// What a summary claims of the histories that it's given then holds of the saved rows.
pub proof fn supported_advice_is_safe(past: History, recorded: History, state: State, typist: Str) {
  require is_current(past.current, state, typist) and is_recorded(recorded, state, typist)

  claim every advice: Speeds {
    if advice.are_supported(past, recorded) { is_safe_advice(advice, state, typist) }
  }
}

// Whether it's all of her results in this setting and stage, less those that are set aside.
spec fn is_less_set_aside(tally: Tally, state: State, typist: Str, conditions: Conditions) -> Bool {
  saved_pool(state, typist, conditions) is some(pool) and every measure: Measure {
    tally.of(measure) + count_set_aside(her_sessions(state, typist), typist, conditions, measure)
      == pool.all.tally.of(measure)
  }
}

pub spec fn count_set_aside(
  sessions: SpecMap<(Text, Moment), Private<Session>>,
  typist: Str,
  conditions: Conditions,
  measure: Measure,
) -> Int {
  sessions.entry_list().sum(row => {
    if row.value.read(private_rows.read_as(typist)) is some(session) and session.set_aside {
      entries.count_under(session.entries, conditions, measure)
    } else {
      0
    }
  })
}

// Whether this is the setting that her latest session ended on, or none if she has no session.
pub spec fn is_current(setting: Setting?, state: State, typist: Str) -> Bool {
  if setting is none {
    return every start: Moment { state.sessions.row((typist, start)) is none }
  }

  any start: Moment {
    is_latest(start, state, typist)
      and state.sessions.row((typist, start)) is some(row)
      and row.read(private_rows.read_as(typist))?.last_setting == setting
  }
}

pub spec fn is_latest(start: Moment, state: State, typist: Str) -> Bool {
  every other: Moment {
    other <= start or state.sessions.row((typist, other)) is none
  }
}

pub spec fn saved_session(state: State, typist: Str, start: Moment) -> Session? {
  (try state.sessions.row((typist, start))).read(private_rows.read_as(typist))
}

pub spec fn saved_pool(state: State, typist: Str, conditions: Conditions) -> Pool? {
  (try state.results.row((typist, conditions))).read(private_rows.read_as(typist))
}

spec fn saved_batches(state: State, typist: Str, conditions: Conditions) -> Results? {
  released = try saved_pool(state, typist, conditions)?.released
  if released.tally.useful_selections > 0 { released } else { none }
}
