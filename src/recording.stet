// What the device posts, and what she did according to it. A recording gives away what she said,
// so neither it nor its actions are ever saved or logged.
import error
import json { Json }
import ./setting { Key, Place, Setting, Spot }

// Milliseconds from the start of the session, which lasts a day at most.
pub type Millis = Int where 0 <= it <= 86_400_000

pub data Timed { at_ms: Millis }
pub data Step { at_ms: Millis, row: Place, column: Place? = none }
pub data NewSetting { at_ms: Millis, setting: Setting }

pub type Event =
  | step(Step)           // The highlight moved to a row, or to a key.
  | press(Timed)         // She pressed the switch.
  | undo(Timed)          // She took back one selection. It's sent in place of the press.
  | pause(Timed)         // The highlight went out.
  | setting(NewSetting)  // The speed or the layout changed.

pub Event is Json { tag = :member("type") }

pub fn Event.at_ms(self) -> Millis {
  match self {
    :step(step) => step.at_ms
    :press(timed) | :undo(timed) | :pause(timed) => timed.at_ms
    :setting(change) => change.at_ms
  }
}

pub type Events = List<Event> where it.size <= 100_000

pub data Recording { started_at: Moment, setting: Setting, events: Events }
pub Recording is Json

// The setting that the session ended on, whether or not she typed with it.
pub fn Recording.last_setting(self) -> Setting {
  for event in reverse @events {
    if event is :setting(change) { return change.setting }
  }

  @setting
}

// The highlight at the moment that she acted.
pub data Highlight {
  spot: Spot,
  lit_ms: Millis,   // How long it had been there.
  previous: Spot?,  // Where it came from, unless it had just started.
  passes: Size,     // How often it had already gone past this spot.
}

// One press or undo. Each ends a wait, except for a knock, which is a press with nothing lit.
pub data Action {
  at_ms: Millis,
  waited_ms: Millis,  // The wait that it ended, which starts afresh with each setting.
  setting: Setting,
  is_undo: Bool,
  highlight: Highlight?,
} where not (highlight is some(lit) and not setting.layout.has(lit.spot))

// The key that she chose, which for an undo is the undo key.
pub fn Action.key(self) -> Key? { (try @highlight).spot.key() }

pub fn Action.is_selection(self) -> Bool { not @is_undo and @key() is not none }

pub fn Action.is_knock(self) -> Bool { not @is_undo and @highlight is none }

const shortest_rest_ms = 30_000

// On a slow setting, just waiting for the highlight can take half a minute.
pub fn Action.follows_rest(self) -> Bool {
  @waited_ms > max(shortest_rest_ms, 3 * @setting.round_ms())
}

// Follows the device through its events.
type Scanner {
  setting: Setting,
  waiting_since_ms: Millis = 0,
  lit: Step? = none,
  previous: Spot? = none,
  passed: Map<Spot, Int> = Map(),
}

fn Scanner.move(edit self, step: Step) {
  @previous = @lit?.spot()
  if @previous is some(spot) { @passed.increment(spot) }
  @lit = step
}

fn Scanner.act(edit self, at_ms: Millis, is_undo: Bool) -> Action {
  // What follows a press with nothing lit is read as if it hadn't been sent.
  claim if old @lit is none and not is_undo {
    identical(self, old self) and result.waited_ms == 0
  } else {
    result.waited_ms == at_ms - old @waiting_since_ms and @waiting_since_ms == at_ms
  }

  if @lit is none and not is_undo {
    return Action { at_ms, waited_ms: 0, setting: @setting, is_undo, highlight: none }
  }

  highlight = @lit.take().map(step => Highlight {
    spot: step.spot(),
    lit_ms: at_ms - step.at_ms,
    previous: @previous,
    passes: @passed.get(step.spot()) else 0,
  })

  action = Action {
    at_ms,
    waited_ms: at_ms - @waiting_since_ms,
    setting: @setting,
    is_undo,
    highlight,
  }

  @waiting_since_ms = at_ms

  // If a row closes and she opens it again, she's still after a key that went by.
  is_same_key = not is_undo and action.key() is none and not action.follows_rest()
  @passed.retain((spot, _) => is_same_key and spot.column is not none)
  action
}

fn Step.spot(self) -> Spot { Spot { row: @row, column: @column } }

// Fails with 400 if the events can't have happened. The error is logged, so it names no key.
pub fn Recording.actions(self) -> List<Action> {
  var scanner = Scanner { setting: @setting }, actions = List<Action>()
  for index, event in @events {
    if index > 0 and event.at_ms() < @events[index - 1].at_ms() {
      fail error.bad_request("event {index} is earlier than the one before", code: "out_of_order")
    }

    match event {
      :step(step) => {
        if not scanner.setting.layout.has(step.spot()) {
          fail error.bad_request("event {index} is outside the layout", code: "outside_layout")
        }

        scanner.move(step)
      }
      :press(press) => actions.push(scanner.act(press.at_ms, is_undo: false))
      :undo(undo) => actions.push(scanner.act(undo.at_ms, is_undo: true))
      :pause(_) => scanner.lit = none
      :setting(change) => scanner = Scanner {
        setting: change.setting,
        waiting_since_ms: change.at_ms,
      }
    }
  }

  actions
}
