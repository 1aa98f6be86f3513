// Results that have a date. They name no key.
import ./history { Conditions }
import ./tally { Tally }

// For her, this is one session's part in one setting and stage.
pub data Entry { date: Moment, conditions: Conditions, tally: Tally }
