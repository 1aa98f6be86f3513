// A pretend device, which records the events of someone who is typing on it.
import json
import ./recording { Action, Event, NewSetting, Recording, Step, Timed }
import ./setting { Layout, Setting }

pub fn grid(step_ms: Int, name: Str = "abc") -> Setting {
  Setting { layout: Layout { name, rows: 5, columns: 6 }, step_ms }
}

pub type Device {
  first_setting: Setting,
  pub step_ms: Int,
  pub now_ms: Int = 0,
  events: List<Event> = [],
}

pub fn Device.new(setting: Setting = grid(1000)) -> Device {
  Device { first_setting: setting, step_ms: setting.step_ms }
}

pub fn Device.wait(edit self, ms: Int) { @now_ms += ms }

pub fn Device.light(edit self, row: Int, column: Int? = none) {
  @events.push(:step(Step { at_ms: @now_ms, row, column }))
}

// Lets the highlight pass this many rows.
pub fn Device.pass_rows(edit self, count: Int) {
  for row in 0..count {
    @light(row % 5)
    @wait(@step_ms)
  }
}

pub fn Device.pass_keys(edit self, row: Int, count: Int) {
  for column in 0..count {
    @light(row, column % 6)
    @wait(@step_ms)
  }
}

pub fn Device.press_after(edit self, ms: Int) {
  @wait(ms)
  @events.push(:press(Timed { at_ms: @now_ms }))
}

pub fn Device.undo_after(edit self, ms: Int) {
  @wait(ms)
  @events.push(:undo(Timed { at_ms: @now_ms }))
}

// Unless she's told otherwise, she presses three quarters of the way through a step.
pub fn Device.open_row(edit self, row: Int, delay_ms: Int? = none) {
  @pass_rows(row)
  @light(row)
  @press_after(delay_ms else (@step_ms * 3 / 4))
}

pub fn Device.pick_key(edit self, row: Int, column: Int, delay_ms: Int? = none) {
  @pass_keys(row, column)
  @light(row, column)
  @press_after(delay_ms else (@step_ms * 3 / 4))
}

// This takes row + column + 1.5 steps.
pub fn Device.select(edit self, row: Int, column: Int, times: Int = 1) {
  for _ in 0..times {
    @open_row(row)
    @pick_key(row, column)
  }
}

// Scans to the undo key, which is the first of the last row, in 5.5 steps.
pub fn Device.undo(edit self) {
  @open_row(4)
  @light(4, 0)
  @undo_after(@step_ms * 3 / 4)
}

// Selects row 1, column 2, with each press half way through a step. That takes four steps.
pub fn Device.type_keys(edit self, count: Int) {
  for _ in 0..count {
    @open_row(1, @step_ms / 2)
    @pick_key(1, 2, @step_ms / 2)
  }
}

// Follows each of those keys with an undo at row 2, column 1, which also takes four steps.
pub fn Device.type_and_undo(edit self, count: Int) {
  for _ in 0..count {
    @type_keys(1)
    @open_row(2, @step_ms / 2)
    @pass_keys(2, 1)
    @light(2, 1)
    @undo_after(@step_ms / 2)
  }
}

// Selects each key with presses that come after 450 ms, which is too slow to be a double press.
pub fn Device.tap(edit self, keys: [(Int, Int)]) {
  for (row, column) in keys {
    @open_row(row, delay_ms: 450)
    @pick_key(row, column, delay_ms: 450)
  }
}

// Presses the undo key in the same way, and that one press sends this many undos.
pub fn Device.take_back(edit self, count: Int, undo_row: Int = 4) {
  @open_row(undo_row, delay_ms: 450)
  @light(undo_row, 0)
  @wait(450)
  for _ in 0..count { @undo_after(0) }
}

// Types a word, takes it back with presses of this many undos, and types it with another last key.
pub fn Device.retype_word(edit self, undos_each: Int = 4) {
  @tap([(1, 2), (2, 1), (2, 3), (3, 4)])
  for _ in 0..4 / undos_each { @take_back(undos_each) }
  @tap([(1, 2), (2, 1), (2, 3), (3, 1)])
}

pub fn Device.pause(edit self) { @events.push(:pause(Timed { at_ms: @now_ms })) }

pub fn Device.change_to(edit self, setting: Setting) {
  @events.push(:setting(NewSetting { at_ms: @now_ms, setting }))
  @step_ms = setting.step_ms
}

// Day 0 is Monday 2024-01-01, and this is 16:00 UTC. A test server starts on 2027-03-01.
pub fn afternoon(on_day: Int) -> Moment { Moment.from_seconds(1_704_124_800 + on_day * 86_400) }

pub fn Device.recording(self, started_at: Moment = afternoon(0)) -> Recording {
  Recording { started_at, setting: @first_setting, events: @events }
}

pub fn Device.actions(self) -> List<Action> { @recording().actions() }

pub fn Device.body(self, started_at: Moment) -> Text { json.encode(@recording(started_at)) }

// A session of keys that she keeps, and then keys that she undoes at once.
pub fn typed(step_ms: Int, kept: Int = 0, undone: Int = 0) -> Device {
  var device = Device(grid(step_ms))
  device.type_keys(kept)
  device.type_and_undo(undone)
  device
}

// These two take as long as each other, but a bad day gives half the text.
pub fn good(step_ms: Int) -> Device { typed(step_ms, kept: 100) }

pub fn bad(step_ms: Int) -> Device { typed(step_ms, kept: 50, undone: 25) }

// A key at 3,000 ms and a pause, and then a key that starts at this time. In between, the highlight
// may come back on for a second.
pub fn with_a_break(until_ms: Int, flickers: Bool = false) -> Device {
  var device = Device(grid(3000))
  device.type_keys(1)
  device.pause()
  if flickers {
    device.wait(16_000)
    device.light(0)
    device.wait(1000)
    device.pause()
  }

  device.wait(until_ms - device.now_ms)
  device.type_keys(1)
  device
}

// Three words, each of which she takes back and types again with another last key.
pub fn three_words(undos_each: Int = 4) -> Device {
  var device = Device()
  for _ in 0..3 { device.retype_word(undos_each) }
  device
}

// Keys at 500 ms, with extra rounds before the last of each `once_in`.
pub fn chasing(keys: Int, rounds: Int, once_in: Int) -> Device {
  var device = Device(grid(500))
  for key in 1..=keys {
    if key % once_in == 0 { device.pass_rows(5 * rounds) }
    device.type_keys(1)
  }

  device
}
