import ./device { Device, grid }
import ./study

// Returns the counts of late presses, double presses and missed rounds.
fn found(device: Device) -> (Int, Int, Int) {
  total = study.examine(device.actions()).total
  (total.late_presses, total.double_presses, total.missed_rounds)
}

test "a key is late if it's pressed early in its step, undone, and replaced by the one before" {
  (delay_ms, next_column, late) = each((80, 2, 1), (499, 2, 1), (500, 2, 0), (80, 1, 0), (80, 3, 0))
  var device = Device()
  device.open_row(1)
  device.pick_key(1, 3, delay_ms)
  device.undo()
  device.select(1, next_column)
  expect found(device) == (late, 0, 0)
}

test "a late key is found behind keys that she undid to reach it" {
  var device = Device()
  device.open_row(1)
  device.pick_key(1, 3, delay_ms: 80)
  device.select(2, 2, times: 2)
  for _ in 0..3 { device.undo() }
  device.select(1, 2)
  expect found(device) == (1, 0, 0)
}

test "a late key in a word that she takes back is found once she selects another in its place" {
  var device = Device()
  device.tap([(0, 2)])
  device.open_row(2, delay_ms: 450)
  device.pick_key(2, 4, delay_ms: 80)
  device.tap([(3, 1)])
  device.take_back(3)
  device.tap([(0, 2)])
  expect found(device) == (0, 0, 0)
  device.tap([(2, 3), (3, 1)])
  expect found(device) == (1, 0, 0)
}

test "a quick key in such a word is a double press unless she selects the same in its place" {
  var device = Device()
  device.tap([(0, 2)])
  device.open_row(2, delay_ms: 450)
  device.pick_key(2, 0, delay_ms: 100)
  device.take_back(2)
  device.tap([(0, 2)])
  expect found(device) == (0, 1, 0)
  (column, doubles) = each((0, 0), (3, 1))
  device.tap([(2, column)])
  expect found(device) == (0, doubles, 0)
}

test "a knock among a word's undos doesn't make single undos of them" {
  var device = Device()
  device.light(0)
  device.light(0, 1)
  device.press_after(0)
  device.undo_after(0)
  device.press_after(0)
  device.light(0, 0)
  device.undo_after(0)
  expect found(device) == (0, 1, 0)
}

test "a late row is found whether she waits it out or picks a key and undoes that" {
  var device = Device()
  device.open_row(2, delay_ms: 80)
  if each(true, false) {
    device.pass_keys(2, 6)
  } else {
    device.pick_key(2, 0)
    device.undo()
  }

  device.select(1, 4)
  expect found(device) == (1, 0, 0)
}

test "early and quick presses that she keeps aren't mistakes" {
  var device = Device()
  device.open_row(2, delay_ms: 80)
  device.pick_key(2, 0, delay_ms: 150)
  device.open_row(0, delay_ms: 150)
  device.pick_key(0, 3, delay_ms: 80)
  device.select(0, 2)
  expect found(device) == (0, 0, 0)
}

test "a second press is a double if it's quick and picks a key that she undoes" {
  (delay_ms, doubles) = each((0, 1), (400, 1), (401, 0))
  var device = Device()
  device.open_row(2)
  device.pick_key(2, 0, delay_ms)
  device.undo()
  if each(true, false) { device.select(2, 3) }
  expect found(device) == (0, doubles, 0)
}

test "a second press is a double if it opens a row that she leaves, or chooses nothing" {
  var device = Device()
  device.select(1, 1)
  device.open_row(0, delay_ms: 100)
  device.pass_keys(0, 6)
  device.select(2, 2)
  device.press_after(100)
  expect found(device) == (0, 2, 0)
}

test "a wrong row just after a knock is a double press, and its key isn't also late" {
  var device = Device()
  knocks = each(true, false)
  if knocks { device.press_after(0) }
  device.open_row(0, delay_ms: 0)
  device.light(1, 0)
  device.light(0, 0)
  device.press_after(0)
  device.undo_after(0)
  device.light(1, 0)
  device.undo_after(1)
  expect found(device) == if knocks { (0, 1, 0) } else { (1, 0, 0) }
}

test "a quick press on the right row isn't blamed for a wrong key" {
  var device = Device()
  device.select(1, 1)
  device.open_row(0, delay_ms: 100)
  device.pick_key(0, 3)
  device.undo()
  device.select(0, 5)
  expect found(device) == (0, 0, 0)
}

test "each time the highlight passes her row or her key is a missed round" {
  var device = Device()
  device.pass_rows(10)
  device.open_row(1)
  device.pass_keys(1, 6)
  device.pick_key(1, 2)
  device.select(1, 2)
  expect found(device) == (0, 0, 3)
}

test "a key is missed if its row closes and she has to open it again" {
  var device = Device()
  device.open_row(1)
  device.pass_keys(1, 6)
  device.select(1, 2)
  expect found(device) == (0, 0, 1)
}

test "a knock doesn't hide a missed round" {
  var device = Device()
  device.pass_rows(5)
  device.pause()
  device.press_after(1000)
  device.select(1, 2)
  expect found(device) == (0, 0, 1)
}

test "rounds that go by before or during a rest aren't missed" {
  var device = Device()
  device.open_row(1)
  device.pass_keys(1, 6)
  device.pass_rows(100)
  device.select(1, 2)
  expect found(device) == (0, 0, 0)
}

test "nor are they missed if it's a rest because the highlight was out" {
  (dark_ms, missed) = each((30_000, 2), (30_001, 0))
  var device = Device(grid(10_000))
  device.open_row(1)
  device.pass_keys(1, 6)
  device.pass_rows(5)
  device.pause()
  device.wait(dark_ms)
  device.select(1, 2)
  expect found(device) == (0, 0, missed)
}

// Many scanners stop at the end of a round, until she presses to start them again.
test "the last row or key of a round is missed too, if the highlight then goes out" {
  var device = Device()
  if each(true, false) {
    device.pass_rows(5)
  } else {
    device.open_row(4)
    device.pass_keys(4, 6)
  }

  device.pause()
  device.press_after(500)
  device.select(4, 5)
  expect found(device) == (0, 0, 1)
}

test "a press is late across a blink of the highlight, and not once half a step has gone" {
  (dark_ms, late) = each((0, 1), (419, 1), (420, 0))
  var device = Device()
  device.pass_rows(2)
  device.pause()
  device.wait(dark_ms)
  device.light(2)
  device.press_after(80)
  device.pass_keys(2, 6)
  device.select(1, 4)
  expect found(device) == (late, 0, 0)
}

test "a highlight that goes out and comes back in the same place hasn't passed it" {
  var device = Device()
  device.pass_rows(1)
  device.light(1)
  device.wait(300)
  device.pause()
  device.wait(5000)
  device.light(1)
  device.press_after(500)
  device.pick_key(1, 2)
  expect found(device) == (0, 0, 0)
}

// The ways that a scanner may put its highlight out, none of which is her doing.
type Habit = never_stops | stops_after_a_round | blinks | is_interrupted

type Row = Int where 0 <= it < 5
type Column = Int where 0 <= it < 6
type Rounds = Int where 0 <= it <= 2

// A key that she's after, and how she gets on. If she's late, she opens the next row first.
data Try { row: Row, column: Column, row_misses: Rounds, key_misses: Rounds, is_late: Bool }

const quick_step_ms = 500  // No wait is then long enough to be a rest.

// Moves the highlight this many times, over the rows or along one, and leaves it on the next place.
fn scan(edit device: Device, habit: Habit, steps: Int, along: Row? = none) {
  size = if along is none { 5 } else { 6 }
  for step in 0..=steps {
    (row, column) = (along else (step % size), along.map(_ => step % size))
    device.light(row, column)
    if habit == :is_interrupted {
      device.pause()
      device.wait(20)
      device.light(row, column)
    }

    if step == steps { return }
    device.wait(quick_step_ms)
    if habit == :blinks or (habit == :stops_after_a_round and step % size == size - 1) {
      device.pause()
      device.wait(50)
    }
  }
}

test "her misses and late presses are all found, wherever the key is and however it scans" (
  habit: Habit,
  tries: List<Try>,
) {
  var device = Device(grid(quick_step_ms)), late = 0, missed = 0
  for Try { row, column, row_misses, key_misses, is_late } in tries.first_items(20) {
    if is_late {
      // After the last row comes the first, which has then gone by once.
      scan(edit device, habit, row + 1)
      device.press_after(80)
      scan(edit device, habit, 5, along: (row + 1) % 5)
      device.wait(quick_step_ms)
      late += 1
      if row == 4 { missed += 1 }
    }

    scan(edit device, habit, 5 * row_misses + row)
    device.press_after(450)
    scan(edit device, habit, 6 * key_misses + column, along: row)
    device.press_after(450)
    missed += row_misses + key_misses
  }

  expect found(device) == (late, 0, missed)
}

type Delay = Int where 0 <= it < 1000
data Stroke { row: Row, column: Column, row_delay_ms: Delay, key_delay_ms: Delay }

fn strike(edit device: Device, strokes: [Stroke]) {
  for stroke in strokes {
    device.open_row(stroke.row, stroke.row_delay_ms)
    device.pick_key(stroke.row, stroke.column, stroke.key_delay_ms)
  }
}

test "a word that she takes back and types again has no mistakes, however she timed it" (
  kept: List<Stroke>,
  word: [Stroke; 5],
) {
  var device = Device()
  size = each(2..=5)
  strike(edit device, kept.first_items(5))
  strike(edit device, word[..size])
  device.take_back(size)
  strike(edit device, word[..size])
  expect found(device) == (0, 0, 0)
}

// The keys are close together, so that one is often just after another. A quick press comes after
// 80 ms, and any other after 600.
type NearRow = Int where 1 <= it <= 2
type NearColumn = Int where 0 <= it <= 2
data Typed { row: NearRow, column: NearColumn, is_row_quick: Bool, is_key_quick: Bool }
type Undos = Int where 1 <= it <= 4
type Edit = key(Typed) | two_keys(Typed, Typed) | take_back(Undos)

// What a key that she took back was, given the one that she meant. Returns (late, double).
fn judge(taken: Typed, meant: Typed?) -> (Int, Int) {
  if meant is some(key) {
    if key.row == taken.row and key.column == taken.column { return (0, 0) }
    if taken.is_row_quick and key.row == taken.row - 1 { return (1, 0) }
    if taken.is_key_quick and key.row == taken.row and key.column == taken.column - 1 {
      return (1, 0)
    }
  }

  if taken.is_key_quick and taken.column == 0 { (0, 1) } else { (0, 0) }
}

test "any editing agrees with a plain history of the text" (edits: List<Edit>) {
  // Each press on a key or the undo key, with the key if it's one, and the text that it left.
  var device = Device(), presses = List<(Typed?, List<Typed>)>(), text = List<Typed>()
  var taken = List<(Typed, Int, Int?)>()  // A key, the press that took it, and its place in a word.
  for change in edits.first_items(30) {
    keys: List<Typed> = match change {
      :key(key) => [key]
      :two_keys(first, second) => [first, second]
      :take_back(_) => []
    }

    for key in keys {
      device.open_row(key.row, if key.is_row_quick { 80 } else { 600 })
      device.pick_key(key.row, key.column, if key.is_key_quick { 80 } else { 600 })
      text.push(key)
      presses.push((key, text))
    }

    :take_back(undos) = change else continue
    device.take_back(undos)
    for _ in 0..undos {
      key = text.pop() else break
      taken.push((key, presses.size, if undos > 1 { text.size } else { none }))
    }

    presses.push((none, text))
  }

  verdicts = taken.map(((key, press, place)) => {
    next = presses[press + 1..].first_where(((typed, left)) => {
      place is none or (typed is not none and place == left.size - 1)
    })

    judge(key, next?.0)
  })

  expect found(device) == (verdicts.sum(one => one.0), verdicts.sum(one => one.1), 0)
}
