// Results that have a date. They name no key.
import time { Date }
import ./history { Conditions }
import ./setting { Setting }
import ./tally { Tally }

// For her, this is one session's part in one setting and stage, dated by its start. For a helper
// it's one batch, dated by the latest start of the sessions that added to it.
pub data Entry { date: Moment, conditions: Conditions, tally: Tally }

const longest_age = 2160h  // 90 days

// Whether there's so much here that nothing older is needed.
fn is_full(tally: Tally) -> Bool { tally.selections >= 300 and tally.typing_ms >= 180_000 }

// The recent results of each setting and stage that has any.
pub fn recent(newest_first: [Entry]) -> Map<Conditions, Tally> {
  var totals = Map<Conditions, Tally>()
  for entry in newest_first {
    if newest_first[0].date - entry.date > longest_age { break }
    edit total = totals.get_or_insert(entry.conditions, Tally {})
    if not is_full(total) { total = total.plus(entry.tally) }
  }

  totals
}

// The totals over all stages, under each setting and the Monday that starts the week in UTC.
pub fn by_week(dated: [Entry]) -> Map<(Date, Setting), Tally> {
  var totals = Map<(Date, Setting), Tally>()
  for entry in dated {
    edit total =
      totals.get_or_insert((time.date(entry.date).monday(), entry.conditions.setting), Tally {})
    total = total.plus(entry.tally)
  }

  totals
}
