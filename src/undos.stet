// Which selections end up in the finished text, and which undos came together.
import ./recording { Action }

// Her selections minus her undos, over the actions before `end`.
spec fn balance(actions: [Action], end: Int) -> Int {
  if not 0 <= end <= actions.size { return 0 }
  actions[..end].count(action => action.is_selection())
    - actions[..end].count(action => action.is_undo)
}

// Whether the action at `at` is a selection that's still in the text at `now`. That's so if her
// undos since then have never outnumbered her selections since then.
pub spec fn stands(actions: [Action], at: Int, now: Int) -> Bool {
  0 <= at < now <= actions.size
    and actions[at].is_selection()
    and every end in at + 1..=now { balance(actions, end) > balance(actions, at) }
}

// Returns the positions of the selections that she didn't undo. An undo takes back the latest
// selection that still stands, if there is one.
pub fn kept_selections(actions: [Action]) -> List<Size> {
  claim every at in result { stands(actions, at, actions.size) }
  claim every at in 0..actions.size {
    if stands(actions, at, actions.size) { result.has(at) }
  }

  var kept = List<Size>()
  for now, action in actions {
    invariant every depth, at in kept {
      stands(actions, at, now) and balance(actions, now) - balance(actions, at) == kept.size - depth
    }

    invariant every at in 0..now {
      if stands(actions, at, now) { kept.has(at) }
    }

    if action.is_undo { _ = kept.pop() } else if action.is_selection() { kept.push(now) }
  }

  kept
}

// One press can take back a whole word, which arrives as several undos with one `at_ms`. The next
// two functions both look for those, and differ only over a knock that falls between them.

// For counting presses. A knock parts a word's undos here, so the one after it is a press of its
// own, though `in_words` keeps them together.
pub fn is_new_press(actions: [Action], at: Size) -> Bool {
  require at < actions.size

  at == 0 or not are_undos_at_once(actions[at - 1], actions[at])
}

// For blaming mistakes: the positions of the undos that took back a word. A knock doesn't change
// what she meant, so it doesn't part them here, as it does in `is_new_press`.
pub fn in_words(actions: [Action]) -> Set<Size> {
  var found = Set<Size>(), previous: Size? = none
  for at, action in actions {
    if action.is_knock() { continue }
    if previous is some(earlier) and are_undos_at_once(actions[earlier], action) {
      found.extend([earlier, at])
    }

    previous = at
  }

  found
}

fn are_undos_at_once(earlier: Action, later: Action) -> Bool {
  earlier.is_undo and later.is_undo and earlier.at_ms == later.at_ms
}
