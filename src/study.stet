// Turns a session's actions into counts.
part whole_session

import ./history { Conditions, Results }
import ./mistakes
import ./recording { Action, Recording }
import ./tally { Tally }
import ./timeline
import ./typing_time
import ./undos

// One press can take back a whole word. That arrives as several undos at the same time.
fn is_new_press(actions: [Action], at: Size) -> Bool {
  require at < actions.size

  if at == 0 { return true }
  (earlier, action) = (actions[at - 1], actions[at])
  not (earlier.is_undo and action.is_undo and earlier.at_ms == action.at_ms)
}

// Returns a tally for each action.
fn score(actions: [Action]) -> List<Tally> {
  claim result.size == actions.size
  claim every at, tally in result {
    tally.useful_selections == if undos.stands(actions, at, actions.size) { 1 } else { 0 }
  }

  claim every at, tally in result {
    tally.typing_ms == typing_time.counted_ms(actions[at])
      and tally.rests == if typing_time.is_long_wait(actions[at]) { 1 } else { 0 }
  }

  blamed = mistakes.find(actions)
  kept = Set.of(undos.kept_selections(actions))
  List.filled_by(actions.size, at => Tally {
    presses: one_if(is_new_press(actions, at)),
    selections: one_if(actions[at].is_selection()),
    useful_selections: one_if(kept.has(at)),
    typing_ms: typing_time.typing_ms(actions[at]),
    rests: one_if(actions[at].follows_rest()),
    late_presses: one_if(blamed[at] is some(:late_press)),
    double_presses: one_if(blamed[at] is some(:double_press)),
    missed_rounds: mistakes.missed_rounds(actions[at]),
  })
}

fn one_if(holds: Bool) -> Int {
  if holds { 1 } else { 0 }
}

pub data Findings { total: Tally = Tally {}, results: Map<Conditions, Results> = Map() }

// An undone selection is lost to the conditions that it was made under, even if the undo came
// later.
pub fn examine(actions: [Action]) -> Findings {
  claim result.total.useful_selections
    == range_list(0, actions.size).count(at => undos.stands(actions, at, actions.size))
  claim result.total.typing_ms == actions.sum(action => typing_time.counted_ms(action))
  claim result.total.rests == actions.count(action => typing_time.is_long_wait(action))

  // Sorting them by setting and stage neither adds nor loses any.
  claim result.results.values().sum(part => part.tally.useful_selections)
    == result.total.useful_selections
  claim result.results.values().sum(part => part.tally.typing_ms) == result.total.typing_ms

  var findings = Findings {}
  for at, tally in score(actions) {
    action = actions[at]
    findings.total = findings.total.plus(tally)
    conditions = history.conditions_at(action.setting, action.at_ms)
    edit results = findings.results.get_or_insert(conditions, Results {})
    results.tally = results.tally.plus(tally)
    if action.key() is some(key) and (action.is_undo or tally.useful_selections == 1) {
      results.key_uses.add(key)
    }
  }

  findings
}
