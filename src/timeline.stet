// What a session's events mean, as README.md puts it. Each answer is found by looking back from one
// event, and not by following the device. Only claims use this, so keep it apart from `Scanner`.
import ./recording { Event, Recording, Step }
import ./setting { Setting }

pub spec fn time_of(event: Event) -> Int {
  match event {
    :step(step) => step.at_ms
    :press(timed) | :undo(timed) | :pause(timed) => timed.at_ms
    :setting(change) => change.at_ms
  }
}

// The setting that the events before `at` left her on.
pub spec fn setting_before(recording: Recording, at: Int) -> Setting {
  if not 0 < at <= recording.events.size { return recording.setting }
  if recording.events[at - 1] is :setting(change) { return change.setting }
  setting_before(recording, at - 1)
}

// The highlight is lit from a step until the next event of another type.
pub spec fn lit_before(events: [Event], at: Int) -> Step? {
  if 0 < at <= events.size and events[at - 1] is :step(step) { step } else { none }
}

// A wait ends at a press while the highlight is lit, or at any undo.
pub spec fn ends_wait(events: [Event], at: Int) -> Bool {
  0 <= at < events.size
    and (events[at] is :undo(_) or (events[at] is :press(_) and lit_before(events, at) is not none))
}

// When the wait that was under way at `at` began: as the last one ended, at a change of setting, or
// with the session.
pub spec fn wait_start(events: [Event], at: Int) -> Int {
  if not 0 < at <= events.size { return 0 }
  if ends_wait(events, at - 1) or events[at - 1] is :setting(_) { return time_of(events[at - 1]) }
  wait_start(events, at - 1)
}

// The length of the wait that this event ends, or 0 if it ends none.
pub spec fn waited_ms(events: [Event], at: Int) -> Int {
  if ends_wait(events, at) { time_of(events[at]) - wait_start(events, at) } else { 0 }
}

// How long the highlight was out between this event and the one before it.
pub spec fn dark_gap_ms(events: [Event], at: Int) -> Int {
  if not 0 <= at < events.size or lit_before(events, at) is not none { return 0 }
  time_of(events[at]) - if at == 0 { 0 } else { time_of(events[at - 1]) }
}

// How long it had been out in the wait that was under way at `at`, as of the event before.
pub spec fn dark_ms_before(events: [Event], at: Int) -> Int {
  if not 0 < at <= events.size { return 0 }
  if ends_wait(events, at - 1) or events[at - 1] is :setting(_) { return 0 }
  dark_ms_before(events, at - 1) + dark_gap_ms(events, at - 1)
}

// How long it was out, in all, in the wait that this event ends, or 0 if it ends none.
pub spec fn dark_ms(events: [Event], at: Int) -> Int {
  if ends_wait(events, at) { dark_ms_before(events, at) + dark_gap_ms(events, at) } else { 0 }
}

// The positions of her presses and undos, among the events before `end`.
pub spec fn acted_at(events: [Event], end: Int) -> [Int] {
  claim every at in result { 0 <= at < end and at < events.size }

  if not 0 < end <= events.size { return [] }
  earlier = acted_at(events, end - 1)
  if events[end - 1] is :press(_) | :undo(_) { earlier + [end - 1] } else { earlier }
}

// Whether this event is in order, and inside the layout that she had then.
pub spec fn is_possible(recording: Recording, at: Int) -> Bool {
  events = recording.events
  if not 0 <= at < events.size { return false }
  if at > 0 and time_of(events[at]) < time_of(events[at - 1]) { return false }
  :step(step) = events[at] else return true
  layout = setting_before(recording, at).layout
  step.row < layout.rows and (step.column else 0) < layout.columns
}

// A longer wait than this is a rest.
pub spec fn longest_wait_ms(setting: Setting) -> Int {
  max(30_000, 3 * max(setting.layout.rows, setting.layout.columns) * setting.step_ms)
}

pub spec fn ends_rest(recording: Recording, at: Int) -> Bool {
  waited_ms(recording.events, at) > longest_wait_ms(setting_before(recording, at))
    or dark_ms(recording.events, at) > 30_000
}

// The typing time in the wait that this event ends. Of a rest, that's the steps that lead to her
// choice, and up to one step on it, but no more than the wait.
pub spec fn typing_ms(recording: Recording, at: Int) -> Int {
  events = recording.events
  if not ends_rest(recording, at) { return waited_ms(events, at) }
  step = lit_before(events, at) else return 0
  step_ms = setting_before(recording, at).step_ms
  on_it_ms = min(time_of(events[at]) - step.at_ms, step_ms)
  min((step.column else step.row) * step_ms + on_it_ms, waited_ms(events, at))
}

// The typing time in all the waits that ended before `end`.
pub spec fn typing_ms_before(recording: Recording, end: Int) -> Int {
  if not 0 < end <= recording.events.size { return 0 }
  typing_ms_before(recording, end - 1) + typing_ms(recording, end - 1)
}

// The lit time in those waits, which is up to two minutes of each.
pub spec fn lit_ms_before(events: [Event], end: Int) -> Int {
  if not 0 < end <= events.size { return 0 }
  lit_ms_before(events, end - 1)
    + min(waited_ms(events, end - 1) - dark_ms(events, end - 1), 120_000)
}

pub spec fn rests_before(recording: Recording, end: Int) -> Int {
  if not 0 < end <= recording.events.size { return 0 }
  rests_before(recording, end - 1) + if ends_rest(recording, end - 1) { 1 } else { 0 }
}
