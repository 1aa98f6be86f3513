// Which of a session's time was spent typing, and which with the highlight lit.
import ./recording { Action }

// The typing time that led up to this action. After a rest, that's only the time that the highlight
// needs to reach her choice. Without it, a key after each rest would look infinitely fast.
pub fn typing_ms(action: Action) -> Int {
  claim result == counted_ms(action)
  claim 0 <= result <= action.waited_ms
  claim if is_rest(action) {
    result
      <= max(action.setting.layout.rows, action.setting.layout.columns) * action.setting.step_ms
  } else {
    result == action.waited_ms
  }

  if not action.follows_rest() { return action.waited_ms }
  highlight = action.highlight else return 0
  steps = highlight.spot.column else highlight.spot.row
  reach_ms = steps * action.setting.step_ms + min(highlight.lit_ms, action.setting.step_ms)
  min(reach_ms, action.waited_ms)
}

pub spec fn counted_ms(action: Action) -> Int {
  if not is_rest(action) { return action.waited_ms }
  lit = action.highlight else return 0
  step_ms = action.setting.step_ms
  min((lit.spot.column else lit.spot.row) * step_ms + min(lit.lit_ms, step_ms), action.waited_ms)
}

pub spec fn is_rest(action: Action) -> Bool { is_long_wait(action) or action.dark_ms > 30_000 }

spec fn is_long_wait(action: Action) -> Bool {
  action.waited_ms > 30_000
    and action.waited_ms > 3 * action.setting.layout.rows * action.setting.step_ms
    and action.waited_ms > 3 * action.setting.layout.columns * action.setting.step_ms
}

// Once a rest has lasted a round, that is. On a slow setting, one can be shorter than that.
pub proof fn resting_longer_adds_no_time(short: Action, long: Action) {
  require is_rest(short) and short.waited_ms >= short.setting.round_ms()
  require long.waited_ms >= short.waited_ms
  require is_long_wait(short) or long.dark_ms >= short.dark_ms
  require long.setting == short.setting and long.highlight == short.highlight

  claim typing_ms(long) == typing_ms(short)
}

const longest_lit_ms = 120_000

// The lit time that led up to this action, rest or not. A chase can't be told from a rest with the
// highlight left running, so this counts the first two minutes of either.
pub fn lit_ms(action: Action) -> Int { min(action.waited_ms - action.dark_ms, longest_lit_ms) }

pub spec fn counted_lit_ms(action: Action) -> Int {
  min(action.waited_ms - action.dark_ms, 120_000)
}
