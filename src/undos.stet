// Which selections end up in the finished text.
import ./recording { Action }

// Her selections minus her undos, over the actions before `end`.
spec fn balance(actions: [Action], end: Int) -> Int {
  if not 0 <= end <= actions.size { return 0 }
  actions[..end].count(action => action.is_selection())
    - actions[..end].count(action => action.is_undo)
}

// Whether the action at `at` is a selection that's still in the text at `now`. That's so if her
// undos since then have never outnumbered her selections since then.
pub spec fn stands(actions: [Action], at: Int, now: Int) -> Bool {
  0 <= at < now <= actions.size
    and actions[at].is_selection()
    and every end in at + 1..=now { balance(actions, end) > balance(actions, at) }
}

// Returns the positions of the selections that she didn't undo. An undo takes back the latest
// selection that still stands, if there is one.
pub fn kept_selections(actions: [Action]) -> List<Size> {
  claim every at in result { stands(actions, at, actions.size) }
  claim every at in 0..actions.size {
    if stands(actions, at, actions.size) { result.has(at) }
  }

  var kept = List<Size>()
  for now, action in actions {
    invariant every depth, at in kept {
      stands(actions, at, now) and balance(actions, now) - balance(actions, at) == kept.size - depth
    }

    invariant every at in 0..now {
      if stands(actions, at, now) { kept.has(at) }
    }

    if action.is_undo { _ = kept.pop() } else if action.is_selection() { kept.push(now) }
  }

  kept
}
