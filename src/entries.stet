// Results that have a date. They name no key.
import ./history { Conditions }
import ./tally { Tally }

// For her, this is one session's part in one setting and stage, dated by its start. For a helper
// it's one batch, dated by the latest start of the sessions that added to it.
pub data Entry { date: Moment, conditions: Conditions, tally: Tally }
