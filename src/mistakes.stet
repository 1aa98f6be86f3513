// Likely reasons for the choices that she took back. Timing alone can't tell a slip from a quick,
// deliberate press, so a press is only blamed if she corrected it, or if it chose nothing.
import ./recording { Action }
import ./setting { Key }

pub type Mistake = late_press | double_press

const longest_bounce_ms = 400

// Returns the mistake that each action was, if any. `in_words` has the positions of the undos that
// took back a word.
pub fn find(actions: [Action], in_words: Set<Size>) -> List<Mistake?> {
  var mistakes: List<Mistake?> = List.filled_by(actions.size, at => {
    if actions[at].is_knock() and is_bounce(actions, at) { :double_press } else { none }
  })

  (rows, next_key) = (follow_rows(actions), next_keys(actions))
  for at in rows.abandoned { mistakes[at] = explain(actions, at, meant: next_key[at]) }
  for Undone { selected_at, undone_at, replacement } in follow_text(actions) {
    // A word's keys can't all have been meant for her next key, so each has its own replacement.
    meant = if in_words.has(undone_at) { replacement } else { next_key[undone_at] }

    // A selection is one mistake at most: that of its first press to go astray.
    if rows.opened_for[selected_at] is some(row_at) {
      mistakes[row_at] = explain(actions, row_at, meant)
      if mistakes[row_at] is not none { continue }
    }

    mistakes[selected_at] = explain(actions, selected_at, meant)
  }

  mistakes
}

// The positions of her presses on rows.
data Rows {
  opened_for: List<Size?>,  // For each action on a key, the press that had just opened its row.
  abandoned: List<Size>,    // Those that she didn't follow with a key in that row.
}

fn follow_rows(actions: [Action]) -> Rows {
  var rows = Rows { opened_for: List.filled(actions.size, none), abandoned: [] }
  var open_row: Size? = none
  for at, action in actions {
    if action.is_knock() { continue }
    if open_row.take() is some(row_at) {
      if leads_to(actions[row_at], action.key()) {
        rows.opened_for[at] = row_at
      } else {
        rows.abandoned.push(row_at)
      }
    }

    if not action.is_undo and action.key() is none { open_row = at }
  }

  if open_row is some(row_at) { rows.abandoned.push(row_at) }
  rows
}

// A selection that she took back. Its replacement is the next key that she selected in the same
// place in the text.
data Undone { selected_at: Size, undone_at: Size, replacement: Key? = none }

fn follow_text(actions: [Action]) -> List<Undone> {
  var text = List<Size>(), undone = List<Undone>()

  // Which of `undone` have no replacement yet. She'll reach the last first.
  var gaps = List<Size>()
  for at, action in actions {
    if action.is_undo {
      selected_at = text.pop() else continue
      gaps.push(undone.size)
      undone.push(Undone { selected_at, undone_at: at })
    } else if action.is_selection() {
      if gaps.pop() is some(gap) { undone[gap].replacement = action.key() }
      text.push(at)
    }
  }

  undone
}

// For each action, the first key that she chose after it. That can be the undo key.
fn next_keys(actions: [Action]) -> List<Key?> {
  var keys: List<Key?> = List.filled(actions.size, none)
  for at in reverse 1..actions.size { keys[at - 1] = actions[at].key() else keys[at] }
  keys
}

// What was wrong with a press that she corrected, if anything, given the key that she meant.
fn explain(actions: [Action], at: Size, meant: Key?) -> Mistake? {
  if leads_to(actions[at], meant) { return none }
  if meant is some(key) and just_missed(actions[at], key) { return :late_press }
  if is_bounce(actions, at) { :double_press } else { none }
}

fn leads_to(press: Action, key: Key?) -> Bool {
  press.highlight is some(lit) and key is some(target) and lit.spot.covers(target)
}

// Whether the highlight had left `key`, or its row, less than half a step before.
fn just_missed(press: Action, key: Key) -> Bool {
  lit = press.highlight else return false
  departure = lit.previous else return false
  departure.spot.covers(key) and 2 * (press.at_ms - departure.at_ms) < press.setting.step_ms
}

fn is_bounce(actions: [Action], at: Size) -> Bool {
  at > 0 and actions[at].at_ms - actions[at - 1].at_ms <= longest_bounce_ms
}

// How often she let the highlight pass what she then chose. Rounds during a rest weren't missed.
pub fn missed_rounds(action: Action) -> Int {
  if action.highlight is some(lit) and not action.follows_rest() { lit.passes } else { 0 }
}
