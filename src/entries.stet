// Results that have a date. They name no key.
import time { Date }
import ./history { Conditions }
import ./setting { Setting }
import ./tally { Measure, Tally }

// For her, this is one session's part in one setting and stage, dated by its start. For a helper
// it's one batch, dated by the latest start of the sessions that added to it.
pub data Entry {
  date: Moment,
  conditions: Conditions,
  tally: Tally,

  // Which of its setting and stage's batches it is, or is part of. Dates can't say, since batches
  // are cut in the order of posting. It's none if it was saved before batches were numbered.
  batch_number: Int? = none,
}

// Tells a batch from the others of its setting and stage. One that has no number goes by its date,
// which none of the others has.
pub type BatchId = numbered(Int) | unnumbered(Moment)

// For an entry that's a batch.
pub fn Entry.batch_id(self) -> BatchId {
  if @batch_number is some(number) { :numbered(number) } else { :unnumbered(@date) }
}

const longest_age = 2160h  // 90 days

// Whether there's so much here that nothing older is needed.
fn is_full(tally: Tally) -> Bool { tally.selections >= 300 and tally.typing_ms >= 180_000 }

// The recent results of each setting and stage that has any.
pub fn recent(newest_first: [Entry]) -> Map<Conditions, Tally> {
  claim are_recent(result, newest_first)

  var totals = Map<Conditions, Tally>()
  for at, entry in newest_first {
    invariant every conditions: Conditions {
      totals.has(conditions) == has_young(newest_first, at, conditions)
    }

    invariant every conditions: Conditions, measure: Measure {
      (totals.get(conditions)?.of(measure) else 0)
        == recent_count(newest_first, at, conditions, measure)
    }

    if newest_first[0].date - entry.date > longest_age { continue }
    edit total = totals.get_or_insert(entry.conditions, Tally {})
    if not is_full(total) { total = total.plus(entry.tally) }
  }

  totals
}

// Whether `totals` has the settings and stages that have recent results, with just those results.
pub spec fn are_recent(totals: Map<Conditions, Tally>, newest_first: [Entry]) -> Bool {
  every conditions: Conditions, measure: Measure {
    totals.has(conditions) == has_young(newest_first, newest_first.size, conditions)
      and (totals.get(conditions)?.of(measure) else 0)
        == recent_count(newest_first, newest_first.size, conditions, measure)
  }
}

spec fn is_young(entry: Entry, newest: Entry) -> Bool {
  newest.date.micros() - entry.date.micros() <= 90 * 24 * 3_600_000_000
}

spec fn has_young(newest_first: [Entry], end: Int, conditions: Conditions) -> Bool {
  0 < end <= newest_first.size and any at in 0..end {
    newest_first[at].conditions == conditions and is_young(newest_first[at], newest_first[0])
  }
}

// One count, over the entries before `end` that are taken for this setting and stage.
spec fn recent_count(
  newest_first: [Entry],
  end: Int,
  conditions: Conditions,
  measure: Measure,
) -> Int {
  if not (0 < end <= newest_first.size) { return 0 }
  entry = newest_first[end - 1]
  is_taken = entry.conditions == conditions
    and is_young(entry, newest_first[0])
    and (recent_count(newest_first, end - 1, conditions, :selections) < 300
      or recent_count(newest_first, end - 1, conditions, :typing_ms) < 180_000)
  recent_count(newest_first, end - 1, conditions, measure)
    + if is_taken { entry.tally.of(measure) } else { 0 }
}

// The totals over all stages, under each setting and the Monday that starts the week in UTC.
pub fn by_week(dated: [Entry]) -> Map<(Date, Setting), Tally> {
  claim every entry in dated {
    result.has((time.date(entry.date).monday(), entry.conditions.setting))
  }

  claim every (week, setting), _ in result { dated.any(entry => is_in(entry, week, setting)) }
  claim every week: Date, setting: Setting, measure: Measure {
    (result.get((week, setting))?.of(measure) else 0) == count_in(dated, week, setting, measure)
  }

  var totals = Map<(Date, Setting), Tally>()
  for at, entry in dated {
    invariant every week: Date, setting: Setting, measure: Measure {
      (totals.get((week, setting))?.of(measure) else 0)
        == count_in(dated[..at], week, setting, measure)
    }

    edit total =
      totals.get_or_insert((time.date(entry.date).monday(), entry.conditions.setting), Tally {})
    total = total.plus(entry.tally)
  }

  totals
}

pub spec fn is_in(entry: Entry, week: Date, setting: Setting) -> Bool {
  time.date(entry.date).monday() == week and entry.conditions.setting == setting
}

pub spec fn count_in(dated: [Entry], week: Date, setting: Setting, measure: Measure) -> Int {
  dated.sum(entry => if is_in(entry, week, setting) { entry.tally.of(measure) } else { 0 })
}

// The totals of each setting and stage that has any entries.
pub fn by_conditions(dated: [Entry]) -> Map<Conditions, Tally> {
  claim every conditions: Conditions, measure: Measure {
    (result.get(conditions)?.of(measure) else 0) == count_under(dated, conditions, measure)
  }

  var totals = Map<Conditions, Tally>()
  for at, entry in dated {
    invariant every conditions: Conditions, measure: Measure {
      (totals.get(conditions)?.of(measure) else 0) == count_under(dated[..at], conditions, measure)
    }

    edit total = totals.get_or_insert(entry.conditions, Tally {})
    total = total.plus(entry.tally)
  }

  totals
}

pub spec fn count_under(dated: [Entry], conditions: Conditions, measure: Measure) -> Int {
  dated.sum(entry => if entry.conditions == conditions { entry.tally.of(measure) } else { 0 })
}
