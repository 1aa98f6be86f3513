// Likely reasons for the choices that she took back. Timing alone can't tell a slip from a quick,
// deliberate press, so a press is only blamed if she corrected it, or if it chose nothing.
import ./recording { Action }
import ./setting { Key }

pub type Mistake = late_press | double_press

const longest_bounce_ms = 400

// The positions of the presses that made one choice: on a row, on a key, or on each.
type Choice = List<Size>

// Returns the mistake that each action was, if any. `in_words` has the positions of the undos that
// took back a word.
pub fn find(actions: [Action], in_words: Set<Size>) -> List<Mistake?> {
  var mistakes: List<Mistake?> = List.filled_by(actions.size, _ => none)
  var standing = List<Choice>(), open_row: Size? = none
  var corrected = List<Choice>()  // These wait for her next key, which shows what she meant.

  // Those that went with a word wait for her next key in their own place in the text.
  var by_place = Map<Size, Choice>()
  for at, action in actions {
    if action.highlight is none and not action.is_undo {
      if is_bounce(actions, at) { mistakes[at] = :double_press }
      continue
    }

    var choice: Choice = [at]
    if open_row.take() is some(row_at) {
      if leads_to(actions[row_at], action.key()) {
        choice = [row_at, at]
      } else {
        corrected.push([row_at])
      }
    }

    if action.key() is some(key) {
      blame(actions, replace(edit corrected, []), key, edit mistakes)
    }

    if action.is_undo {
      undone = standing.pop() else continue
      if in_words.has(at) { by_place[standing.size] = undone } else { corrected.push(undone) }
    } else if action.is_selection() {
      if by_place.swap_remove(standing.size) is some(replaced) {
        blame(actions, [replaced], action.key(), edit mistakes)
      }

      standing.push(choice)
    } else {
      open_row = at
    }
  }

  if open_row is some(row_at) { corrected.push([row_at]) }
  blame(actions, corrected + by_place.values(), none, edit mistakes)
  mistakes
}

// Each corrected choice is one mistake at most: that of its first press to go astray.
fn blame(actions: [Action], corrected: [Choice], meant: Key?, edit mistakes: List<Mistake?>) {
  for choice in corrected {
    for at in choice {
      if leads_to(actions[at], meant) { continue }
      mistakes[at] = explain(actions, at, meant)
      if mistakes[at] is not none { break }
    }
  }
}

fn explain(actions: [Action], at: Size, meant: Key?) -> Mistake? {
  if meant is some(key) and just_missed(actions[at], key) { return :late_press }
  if is_bounce(actions, at) { :double_press } else { none }
}

fn leads_to(press: Action, key: Key?) -> Bool {
  press.highlight is some(lit) and key is some(target) and lit.spot.covers(target)
}

// Whether the highlight had left `key`, or its row, less than half a step before.
fn just_missed(press: Action, key: Key) -> Bool {
  lit = press.highlight else return false
  left = lit.previous else return false
  left.spot.covers(key) and 2 * (press.at_ms - left.at_ms) < press.setting.step_ms
}

fn is_bounce(actions: [Action], at: Size) -> Bool {
  at > 0 and actions[at].at_ms - actions[at - 1].at_ms <= longest_bounce_ms
}

// How often she let the highlight pass what she then chose. Rounds during a rest weren't missed.
pub fn missed_rounds(action: Action) -> Int {
  if action.highlight is some(lit) and not action.follows_rest() { lit.passes } else { 0 }
}
