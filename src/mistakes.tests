import ./device { Device, grid }
import ./study

// Returns the counts of late presses, double presses and missed rounds.
fn found(device: Device) -> (Int, Int, Int) {
  total = study.examine(device.actions()).total
  (total.late_presses, total.double_presses, total.missed_rounds)
}

test "a key is late if it's pressed early in its step, undone, and replaced by the one before" {
  (delay_ms, next_column, late) = each((80, 2, 1), (499, 2, 1), (500, 2, 0), (80, 1, 0), (80, 3, 0))
  var device = Device()
  device.open_row(1)
  device.pick_key(1, 3, delay_ms)
  device.undo()
  device.select(1, next_column)
  expect found(device) == (late, 0, 0)
}

test "a late key is found behind keys that she undid to reach it" {
  var device = Device()
  device.open_row(1)
  device.pick_key(1, 3, delay_ms: 80)
  device.select(2, 2, times: 2)
  for _ in 0..3 { device.undo() }
  device.select(1, 2)
  expect found(device) == (1, 0, 0)
}

test "a late key in a word that she takes back is found once she selects another in its place" {
  var device = Device()
  device.tap([(0, 2)])
  device.open_row(2, delay_ms: 450)
  device.pick_key(2, 4, delay_ms: 80)
  device.tap([(3, 1)])
  device.take_back(3)
  device.tap([(0, 2)])
  expect found(device) == (0, 0, 0)
  device.tap([(2, 3), (3, 1)])
  expect found(device) == (1, 0, 0)
}

test "a quick key in such a word is a double press unless she selects the same in its place" {
  var device = Device()
  device.tap([(0, 2)])
  device.open_row(2, delay_ms: 450)
  device.pick_key(2, 0, delay_ms: 100)
  device.take_back(2)
  device.tap([(0, 2)])
  expect found(device) == (0, 1, 0)
  (column, doubles) = each((0, 0), (3, 1))
  device.tap([(2, column)])
  expect found(device) == (0, doubles, 0)
}

test "a late row is found whether she waits it out or picks a key and undoes that" {
  var device = Device()
  device.open_row(2, delay_ms: 80)
  if each(true, false) {
    device.pass_keys(2, 6)
  } else {
    device.pick_key(2, 0)
    device.undo()
  }

  device.select(1, 4)
  expect found(device) == (1, 0, 0)
}

test "early and quick presses that she keeps aren't mistakes" {
  var device = Device()
  device.open_row(2, delay_ms: 80)
  device.pick_key(2, 0, delay_ms: 150)
  device.open_row(0, delay_ms: 150)
  device.pick_key(0, 3, delay_ms: 80)
  device.select(0, 2)
  expect found(device) == (0, 0, 0)
}

test "a second press is a double if it's quick and picks a key that she undoes" {
  (delay_ms, doubles) = each((0, 1), (400, 1), (401, 0))
  var device = Device()
  device.open_row(2)
  device.pick_key(2, 0, delay_ms)
  device.undo()
  if each(true, false) { device.select(2, 3) }
  expect found(device) == (0, doubles, 0)
}

test "a second press is a double if it opens a row that she leaves, or chooses nothing" {
  var device = Device()
  device.select(1, 1)
  device.open_row(0, delay_ms: 100)
  device.pass_keys(0, 6)
  device.select(2, 2)
  device.press_after(100)
  expect found(device) == (0, 2, 0)
}

test "a wrong row just after a knock is a double press, and its key isn't also late" {
  var device = Device()
  knocks = each(true, false)
  if knocks { device.press_after(0) }
  device.open_row(0, delay_ms: 0)
  device.light(1, 0)
  device.light(0, 0)
  device.press_after(0)
  device.undo_after(0)
  device.light(1, 0)
  device.undo_after(0)
  expect found(device) == if knocks { (0, 1, 0) } else { (1, 0, 0) }
}

test "a quick press on the right row isn't blamed for a wrong key" {
  var device = Device()
  device.select(1, 1)
  device.open_row(0, delay_ms: 100)
  device.pick_key(0, 3)
  device.undo()
  device.select(0, 5)
  expect found(device) == (0, 0, 0)
}

test "each time the highlight passes her row or her key is a missed round" {
  var device = Device()
  device.pass_rows(10)
  device.open_row(1)
  device.pass_keys(1, 6)
  device.pick_key(1, 2)
  device.select(1, 2)
  expect found(device) == (0, 0, 3)
}

test "a key is missed if its row closes and she has to open it again" {
  var device = Device()
  device.open_row(1)
  device.pass_keys(1, 6)
  device.select(1, 2)
  expect found(device) == (0, 0, 1)
}

test "a knock doesn't hide a missed round" {
  var device = Device()
  device.pass_rows(5)
  device.pause()
  device.press_after(1000)
  device.select(1, 2)
  expect found(device) == (0, 0, 1)
}

test "rounds that go by before or during a rest aren't missed" {
  var device = Device()
  device.open_row(1)
  device.pass_keys(1, 6)
  device.pass_rows(100)
  device.select(1, 2)
  expect found(device) == (0, 0, 0)
}

test "nor are they missed if it's a rest because the highlight was out" {
  (dark_ms, missed) = each((30_000, 2), (30_001, 0))
  var device = Device(grid(10_000))
  device.open_row(1)
  device.pass_keys(1, 6)
  device.pass_rows(5)
  device.pause()
  device.wait(dark_ms)
  device.select(1, 2)
  expect found(device) == (0, 0, missed)
}

// Many scanners stop at the end of a round, until she presses to start them again.
test "the last row or key of a round is missed too, if the highlight then goes out" {
  var device = Device()
  if each(true, false) {
    device.pass_rows(5)
  } else {
    device.open_row(4)
    device.pass_keys(4, 6)
  }

  device.pause()
  device.press_after(500)
  device.select(4, 5)
  expect found(device) == (0, 0, 1)
}

test "a press is late across a blink of the highlight, and not once half a step has gone" {
  (dark_ms, late) = each((0, 1), (419, 1), (420, 0))
  var device = Device()
  device.pass_rows(2)
  device.pause()
  device.wait(dark_ms)
  device.light(2)
  device.press_after(80)
  device.pass_keys(2, 6)
  device.select(1, 4)
  expect found(device) == (late, 0, 0)
}

test "a highlight that goes out and comes back in the same place hasn't passed it" {
  var device = Device()
  device.pass_rows(1)
  device.light(1)
  device.wait(300)
  device.pause()
  device.wait(5000)
  device.light(1)
  device.press_after(500)
  device.pick_key(1, 2)
  expect found(device) == (0, 0, 0)
}

// The ways that a scanner may put its highlight out, none of which is her doing.
type Habit = never_stops | stops_after_a_round | blinks | is_interrupted

type Row = Int where 0 <= it < 5
type Column = Int where 0 <= it < 6
type Rounds = Int where 0 <= it <= 2

// A key that she's after, and how she gets on. If she's late, she opens the next row first.
data Try { row: Row, column: Column, row_misses: Rounds, key_misses: Rounds, is_late: Bool }

const quick_step_ms = 500  // No wait is then long enough to be a rest.

// Moves the highlight this many times, over the rows or along one, and leaves it on the next place.
fn scan(edit device: Device, habit: Habit, steps: Int, along: Row? = none) {
  size = if along is none { 5 } else { 6 }
  for step in 0..=steps {
    (row, column) = (along else (step % size), along.map(_ => step % size))
    device.light(row, column)
    if habit == :is_interrupted {
      device.pause()
      device.wait(20)
      device.light(row, column)
    }

    if step == steps { return }
    device.wait(quick_step_ms)
    if habit == :blinks or (habit == :stops_after_a_round and step % size == size - 1) {
      device.pause()
      device.wait(50)
    }
  }
}

test "her misses and late presses are all found, wherever the key is and however it scans" (
  habit: Habit,
  tries: List<Try>,
) {
  var device = Device(grid(quick_step_ms)), late = 0, missed = 0
  for Try { row, column, row_misses, key_misses, is_late } in tries.first_items(20) {
    if is_late {
      // After the last row comes the first, which has then gone by once.
      scan(edit device, habit, row + 1)
      device.press_after(80)
      scan(edit device, habit, 5, along: (row + 1) % 5)
      device.wait(quick_step_ms)
      late += 1
      if row == 4 { missed += 1 }
    }

    scan(edit device, habit, 5 * row_misses + row)
    device.press_after(450)
    scan(edit device, habit, 6 * key_misses + column, along: row)
    device.press_after(450)
    missed += row_misses + key_misses
  }

  expect found(device) == (late, 0, missed)
}
