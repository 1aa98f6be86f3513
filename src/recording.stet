// What the device posts, and what she did according to it. A recording gives away what she said,
// so neither it nor its actions are ever saved or logged.
import error
import json { Json }
import ./setting { Key, Place, Setting, Spot }
import ./timeline

// Milliseconds from the start of the session, which lasts a day at most.
pub type Millis = Int where 0 <= it <= 86_400_000

pub data Timed { at_ms: Millis }
pub data Step { at_ms: Millis, row: Place, column: Place? = none }
pub data NewSetting { at_ms: Millis, setting: Setting }

pub type Event =
  | step(Step)           // The highlight moved to a row, or to a key.
  | press(Timed)         // She pressed the switch.
  | undo(Timed)          // She took back one selection. It's sent in place of the press.
  | pause(Timed)         // The highlight went out.
  | setting(NewSetting)  // The speed or the layout changed.

pub Event is Json { tag = :member("type") }

pub fn Event.at_ms(self) -> Millis {
  match self {
    :step(step) => step.at_ms
    :press(timed) | :undo(timed) | :pause(timed) => timed.at_ms
    :setting(change) => change.at_ms
  }
}

pub type Events = List<Event> where it.size <= 100_000

pub data Recording { started_at: Moment, setting: Setting, events: Events }
pub Recording is Json

// Reads a start just as a recording's is read, which can be in years that `time.parse` refuses.
pub fn parse_start(text: Str) -> Moment? { json.try_decode<Moment>(json.quote(text)) }

// The setting that the session ended on, whether or not she typed with it.
pub fn Recording.last_setting(self) -> Setting {
  claim result == timeline.setting_before(self, @events.size)

  for event in reverse @events {
    if event is :setting(change) { return change.setting }
  }

  @setting
}

// A spot that the highlight left, by moving on or by going out.
pub data Departure { spot: Spot, at_ms: Millis }

// The highlight at the moment that she acted.
pub data Highlight {
  spot: Spot,
  lit_ms: Millis,        // How long it had been there.
  previous: Departure?,  // Where it came from, unless it had just started.
  passes: Size,          // How often it had already gone past this spot.
}

// One press or undo. Each ends a wait, except for a knock, which is a press with nothing lit.
pub data Action {
  at_ms: Millis,
  waited_ms: Millis,  // The wait that it ended, which starts afresh with each setting.
  dark_ms: Millis,    // How long the highlight was out in that wait, in all.
  setting: Setting,
  is_undo: Bool,
  highlight: Highlight?,
} where dark_ms <= waited_ms and not (highlight is some(lit) and not setting.layout.has(lit.spot))

// The key that she chose, which for an undo is the undo key.
pub fn Action.key(self) -> Key? { (try @highlight).spot.key() }

pub fn Action.is_selection(self) -> Bool {
  // Neither a press on a whole row nor one on the undo key is a selection.
  claim result == (not @is_undo and @highlight is some(lit) and lit.spot.column is not none)

  not @is_undo and @key() is not none
}

pub fn Action.is_knock(self) -> Bool { not @is_undo and @highlight is none }

const shortest_rest_ms = 30_000

// On a slow setting, just waiting for the highlight can take half a minute.
pub fn Action.follows_long_wait(self) -> Bool {
  @waited_ms > max(shortest_rest_ms, 3 * @setting.round_ms())
}

pub fn Action.follows_rest(self) -> Bool { @follows_long_wait() or @dark_ms > shortest_rest_ms }

// Follows the device through its events.
type Scanner {
  setting: Setting,
  waiting_since_ms: Millis = 0,
  lit: Step? = none,
  was_lit_ms: Millis = 0,       // How long it was lit in this wait, before the step that's lit now.
  went_out: Departure? = none,  // Where a pause put it out, unless she has acted since.
  previous: Departure? = none,
  passed: Map<Spot, Int> = Map(),
}

fn Scanner.move(edit self, step: Step) {
  // Coming back on in the same place isn't a move.
  if @went_out?.spot != step.spot() {
    @go_out(step.at_ms)
    @previous = @went_out
    if @previous is some(departure) { @passed.increment(departure.spot) }
  }

  @went_out = none
  @lit = step
}

fn Scanner.go_out(edit self, at_ms: Millis) {
  step = @lit.take() else return
  @was_lit_ms += at_ms - step.at_ms
  @went_out = Departure { spot: step.spot(), at_ms }
}

fn Scanner.act(edit self, at_ms: Millis, is_undo: Bool) -> Action {
  // What follows a press with nothing lit is read as if it hadn't been sent.
  claim if old @lit is none and not is_undo {
    identical(self, old self) and result.waited_ms == 0
  } else {
    result.waited_ms == at_ms - old @waiting_since_ms and @waiting_since_ms == at_ms
  }

  if @lit is none and not is_undo {
    return Action { at_ms, waited_ms: 0, dark_ms: 0, setting: @setting, is_undo, highlight: none }
  }

  highlight = @lit.take().map(step => Highlight {
    spot: step.spot(),
    lit_ms: at_ms - step.at_ms,
    previous: @previous,
    passes: @passed.get(step.spot()) else 0,
  })

  waited_ms = at_ms - @waiting_since_ms
  dark_ms = waited_ms - @was_lit_ms - (highlight?.lit_ms else 0)
  action = Action { at_ms, waited_ms, dark_ms, setting: @setting, is_undo, highlight }

  @waiting_since_ms = at_ms
  @was_lit_ms = 0
  @went_out = none

  // If a row closes and she opens it again, she's still after a key that went by.
  is_same_key = not is_undo and action.key() is none and not action.follows_rest()
  @passed.retain((spot, _) => is_same_key and spot.column is not none)
  action
}

fn Step.spot(self) -> Spot { Spot { row: @row, column: @column } }

// Whether `action` is a true account of the press or undo at this position in the events.
pub spec fn Action.is_event(self, recording: Recording, at: Int) -> Bool {
  events = recording.events
  0 <= at < events.size
    and @at_ms == timeline.time_of(events[at])
    and @is_undo == (events[at] is :undo(_))
    and @waited_ms == timeline.waited_ms(events, at)
    and @dark_ms == timeline.dark_ms(events, at)
    and @setting == timeline.setting_before(recording, at)
    and match timeline.lit_before(events, at) {
      none => @highlight is none
      some(step) => @highlight is some(lit)
        and lit.spot.row == step.row
        and lit.spot.column == step.column
        and lit.lit_ms == @at_ms - step.at_ms
    }
}

// Whether there's one action for each press or undo before `end`, in order, and no other.
pub spec fn are_read_from(actions: [Action], recording: Recording, end: Int) -> Bool {
  positions = timeline.acted_at(recording.events, end)
  actions.size == positions.size
    and every nth, action in actions { action.is_event(recording, positions[nth]) }
}

// Fails with 400 if the events can't have happened. The error is logged, so it names no key.
pub fn Recording.actions(self) -> List<Action> {
  claim succeeds == every at in 0..@events.size { timeline.is_possible(self, at) }
  claim if succeeds { are_read_from(result, self, @events.size) }

  // No moment is in two waits, so together they're no longer than the session.
  claim if succeeds {
    result.sum(action => action.waited_ms) <= (@events.last().map(timeline.time_of) else 0)
  }

  var scanner = Scanner { setting: @setting }, actions = List<Action>()
  for index, event in @events {
    invariant every at in 0..index { timeline.is_possible(self, at) }
    invariant scanner.setting == timeline.setting_before(self, index)
    invariant scanner.lit == timeline.lit_before(@events, index)
    invariant scanner.waiting_since_ms == timeline.wait_start(@events, index)
    invariant scanner.lit is none or scanner.went_out is none
    invariant scanner.waiting_since_ms
        + scanner.was_lit_ms
        + timeline.dark_ms_before(@events, index)
      == if index == 0 { 0 } else { timeline.time_of(@events[index - 1]) }

    invariant are_read_from(actions, self, index)
    invariant actions.sum(action => action.waited_ms) <= scanner.waiting_since_ms
    invariant scanner.waiting_since_ms
      <= if index == 0 { 0 } else { timeline.time_of(@events[index - 1]) }

    if index > 0 and event.at_ms() < @events[index - 1].at_ms() {
      fail error.bad_request("event {index} is earlier than the one before", code: "out_of_order")
    }

    match event {
      :step(step) => {
        if not scanner.setting.layout.has(step.spot()) {
          fail error.bad_request("event {index} is outside the layout", code: "outside_layout")
        }

        scanner.move(step)
      }
      :press(press) => actions.push(scanner.act(press.at_ms, is_undo: false))
      :undo(undo) => actions.push(scanner.act(undo.at_ms, is_undo: true))
      :pause(pause) => scanner.go_out(pause.at_ms)
      :setting(change) => scanner = Scanner {
        setting: change.setting,
        waiting_since_ms: change.at_ms,
      }
    }
  }

  actions
}
