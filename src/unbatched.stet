// Proves how little a helper can learn from the results that no batch has taken in yet. `past` is
// the batched results, and `one` and `other` are two things that all of her results might be.
part of summaries

// The reply is the same, byte for byte. The one exception is `speeds`, if a faster setting that the
// helper has figures for passes the `more_text` test on one and not on the other.
pub proof fn helper_cannot_tell(summary: Summary, past: History, one: History, other: History) {
  require history.is_in_order(past.results)
  require history.is_in_order(one.results) and history.is_in_order(other.results)
  require summary != :speeds or have_same_verdicts(past, one, other)

  claim if summary.of(past, one) returns first and summary.of(past, other) returns second {
    identical(first, second)
  }

  if summary == :speeds { same_speeds(past, one, other) }
}

spec fn have_same_verdicts(past: History, one: History, other: History) -> Bool {
  current = past.current else return true
  every (Conditions { setting, from_minute }, _) in past.results {
    setting.step_ms >= current.step_ms
      or does_better(one, from_minute, setting, current)
        == does_better(other, from_minute, setting, current)
  }
}

proof fn same_speeds(past: History, one: History, other: History) {
  require history.is_in_order(past.results)
  require history.is_in_order(one.results) and history.is_in_order(other.results)
  require have_same_verdicts(past, one, other)

  claim if suggest_speeds(past, one) returns first and suggest_speeds(past, other) returns second {
    identical(first, second)
  }

  if past.current is some(current) {
    prove every from_minute in history.stage_starts {
      if suggest_for(from_minute, current, past, one) returns first
          and suggest_for(from_minute, current, past, other) returns second {
        identical(first, second)
      }
    } by {
      same_suggestion(from_minute, current, past, one, other)
    }
  }
}

proof fn same_suggestion(
  from_minute: Int,
  current: Setting,
  past: History,
  one: History,
  other: History,
) {
  require history.is_in_order(past.results)
  require history.is_in_order(one.results) and history.is_in_order(other.results)
  require past.current == current and have_same_verdicts(past, one, other)

  claim if suggest_for(from_minute, current, past, one) returns first
      and suggest_for(from_minute, current, past, other) returns second {
    identical(first, second)
  }

  if tracks_in(past, from_minute) returns shown
      and tracks_in(one, from_minute) returns in_one
      and tracks_in(other, from_minute) returns in_other {
    speeds.only_verdicts_matter(current, shown, in_one, in_other)
  }
}
