// The editions of the rules for reading a session's events. A recorded session keeps the totals
// that its edition gave it, and its events are gone. So to know one that's sent again, the new copy
// is read as that edition would have read it.
//
// If you change what any events add up to, or the setting that they end on:
// 1. Add a row to `Change`, with the next edition. New sessions then get that edition.
// 2. Add its arm to `Change.revert`, which won't compile until you do.
// 3. Test it in editions.tests, and on a folder from the build before in src/scenes/old_data.tests.
import ./mistakes
import ./recording { Action, Event }
import ./state { Session }
import ./tally { Tally }
import ./typing_time

// Each change since edition 1, oldest first, with the edition that first had it.
table Change                | edition: Int {
  knocks_end_no_wait        | 2
  ends_on_last_setting      | 2
  pauses_hide_nothing       | 3
  dark_waits_are_rests      | 4
  lit_time_is_measured      | 4
  words_are_judged_by_place | 5
}

pub const current = Change.all[Change.all.size - 1].edition

// Whether a session that has just been read from `events`, as `actions`, is the one that's stored.
pub fn is_repeat(stored: Session, session: Session, events: [Event], actions: [Action]) -> Bool {
  var reading = copy session
  for change in reverse Change.all {
    if stored.edition < change.edition {
      change.revert(edit reading, stored.total, events, actions)
    }
  }

  reading.total == stored.total and reading.last_setting == stored.last_setting
}

// Makes `reading` what it would have been before this change. A count that can't be worked out
// again is taken from `stored`, so that it isn't compared.
fn Change.revert(self, edit reading: Session, stored: Tally, events: [Event], actions: [Action]) {
  edit total = reading.total
  match self {
    // A knock used to end a wait.
    :knocks_end_no_wait => if actions.any(action => action.is_knock()) {
      Tally { typing_ms, rests, missed_rounds, .. } = stored
      total = Tally { ..total, typing_ms, rests, missed_rounds }
    }

    // A session used to end on the setting of her last press.
    :ends_on_last_setting => if actions.last() is some(last) { reading.last_setting = last.setting }

    // A pause used to hide where the highlight had been.
    :pauses_hide_nothing => if events.any(event => event is :pause(_)) {
      Tally { late_presses, double_presses, missed_rounds, .. } = stored
      total = Tally { ..total, late_presses, double_presses, missed_rounds }
    }

    // Only a long wait used to be a rest.
    :dark_waits_are_rests => for action in actions {
      if action.follows_rest() and not action.follows_long_wait() {
        total.typing_ms += action.waited_ms - typing_time.typing_ms(action)
        total.rests -= 1
        total.missed_rounds = stored.missed_rounds
      }
    }

    :lit_time_is_measured => total.lit_ms = stored.lit_ms

    // The keys of a word that she took back were all judged against her next key, as single ones
    // are.
    :words_are_judged_by_place => {
      blamed = mistakes.find(actions, in_words: Set())
      total.late_presses = blamed.count(mistake => mistake is some(:late_press))
      total.double_presses = blamed.count(mistake => mistake is some(:double_press))
    }
  }
}
