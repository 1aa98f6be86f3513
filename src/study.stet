// Turns a session's actions into counts.
part whole_session

import ./history { Conditions, Results }
import ./mistakes
import ./recording { Action, Recording }
import ./tally { Measure, Tally }
import ./timeline
import ./typing_time
import ./undos

// Returns a tally for each action.
fn score(actions: [Action]) -> List<Tally> {
  claim result.size == actions.size
  claim every at, tally in result {
    tally.useful_selections == if undos.stands(actions, at, actions.size) { 1 } else { 0 }
  }

  claim every at, tally in result {
    tally.typing_ms == typing_time.counted_ms(actions[at])
      and tally.lit_ms == typing_time.counted_lit_ms(actions[at])
      and tally.rests == if typing_time.is_rest(actions[at]) { 1 } else { 0 }
  }

  blamed = mistakes.find(actions, undos.in_words(actions))
  kept = Set.of(undos.kept_selections(actions))
  List.filled_by(actions.size, at => Tally {
    presses: one_if(undos.is_new_press(actions, at)),
    selections: one_if(actions[at].is_selection()),
    useful_selections: one_if(kept.has(at)),
    typing_ms: typing_time.typing_ms(actions[at]),
    lit_ms: typing_time.lit_ms(actions[at]),
    rests: one_if(actions[at].follows_rest()),
    late_presses: one_if(blamed[at] is some(:late_press)),
    double_presses: one_if(blamed[at] is some(:double_press)),
    missed_rounds: mistakes.missed_rounds(actions[at]),
  })
}

fn one_if(holds: Bool) -> Int {
  if holds { 1 } else { 0 }
}

// Whether the actions fall into more than `limit` pairs of a setting and a stage.
pub fn has_more_conditions(actions: [Action], limit: Int) -> Bool {
  var seen = Set<Conditions>()
  for action in actions {
    seen.add(history.conditions_at(action.setting, action.at_ms))
    if seen.size > limit { return true }
  }

  false
}

pub type Findings { pub readonly total: Tally, pub readonly results: Map<Conditions, Results> }
  // Sorting a session by setting and stage neither adds nor loses anything.
  claim every measure: Measure {
    @results.values().sum(part => part.tally.of(measure)) == @total.of(measure)
  }

// The sum of the tallies before `end` whose actions were made under these conditions.
spec fn sum_under(
  conditions: Conditions,
  measure: Measure,
  actions: [Action],
  tallies: [Tally],
  end: Int,
) -> Int {
  if not (0 < end <= actions.size and end <= tallies.size) { return 0 }
  action = actions[end - 1]
  is_under = action.setting == conditions.setting
    and history.stage_at(action.at_ms) == conditions.from_minute
  sum_under(conditions, measure, actions, tallies, end - 1)
    + if is_under { tallies[end - 1].of(measure) } else { 0 }
}

pub spec fn count_under(
  parts: Map<Conditions, Results>,
  conditions: Conditions,
  measure: Measure,
) -> Int {
  if parts.get(conditions) is some(part) { part.tally.of(measure) } else { 0 }
}

// An undone selection is lost to the conditions that it was made under, even if the undo came
// later.
pub fn examine(actions: [Action]) -> Findings {
  claim result.total.useful_selections
    == range_list(0, actions.size).count(at => undos.stands(actions, at, actions.size))
  claim result.total.typing_ms == actions.sum(action => typing_time.counted_ms(action))
  claim result.total.lit_ms == actions.sum(action => typing_time.counted_lit_ms(action))
  claim result.total.rests == actions.count(action => typing_time.is_rest(action))

  // Each action counts toward the setting and the stage that she made it in, and no other.
  claim every conditions: Conditions, measure: Measure {
    count_under(result.results, conditions, measure)
      == sum_under(conditions, measure, actions, score(actions), actions.size)
  }

  tallies = score(actions)
  var total = Tally {}, parts = Map<Conditions, Results>()
  for at, tally in tallies {
    invariant every under: Conditions, measure: Measure {
      count_under(parts, under, measure) == sum_under(under, measure, actions, tallies, at)
    }

    action = actions[at]
    total = total.plus(tally)
    conditions = history.conditions_at(action.setting, action.at_ms)
    edit results = parts.get_or_insert(conditions, Results {})
    results.tally = results.tally.plus(tally)
    if action.key() is some(key) and (action.is_undo or tally.useful_selections == 1) {
      results.key_uses.add(key)
    }
  }

  Findings { total, results: parts }
}
