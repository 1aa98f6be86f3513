import random
import ./device { Device, grid }
import ./key_uses { KeyUses }
import ./setting { Key, StepMs }

fn totals(device: Device) -> Tally { examine(device.actions()).total }

test "a key takes a press on its row and a press on itself" {
  var device = Device()
  device.select(1, 2, times: 3)
  expect totals(device) is Tally { presses: 6, selections: 3, .. }
}

test "a press selects nothing once the highlight has gone" {
  var device = Device()
  device.light(0, 1)
  match each("press", "pause", "setting") {
    "press" => device.undo_after(600)
    "pause" => device.pause()
    else => device.change_to(grid(800))
  }

  device.press_after(600)
  expect totals(device).selections == 0
}

test "the undo key isn't a selection, and undos at one time are one press" {
  var device = Device()
  device.select(1, 2, times: 2)
  device.undo()
  device.undo_after(0)
  expect totals(device) is Tally { presses: 6, selections: 2, .. }
}

test "undone selections aren't useful, however far back the undos go" {
  var device = Device()
  device.select(1, 2, times: 5)
  for _ in 0..3 { device.undo() }
  device.select(0, 0)
  expect totals(device) is Tally { selections: 6, useful_selections: 3, .. }
}

test "an undo with nothing to take back doesn't cost a later selection" {
  var device = Device()
  device.select(1, 2)
  for _ in 0..3 { device.undo() }
  device.select(1, 2)
  expect totals(device) is Tally { presses: 10, selections: 2, useful_selections: 1, .. }
}

test "typing time runs from the start to her last press, and includes undoing" {
  var device = Device()
  device.select(1, 2, times: 2)
  device.undo()
  device.pass_rows(4)
  expect totals(device) is Tally { typing_ms: 14_500, rests: 0, .. }
}

test "a rest adds no typing time, whether or not the highlight keeps moving" {
  var device = Device()
  device.select(1, 2)
  seconds = each(35, 600, 36_000)
  if each(true, false) { device.pass_rows(seconds) } else { device.wait(seconds * 1000) }
  device.select(1, 2)
  expect totals(device) is Tally { typing_ms: 9_000, rests: 1, .. }
}

test "a lit wait is a rest once it's over both 30 seconds and three rounds" {
  (step_ms, longest_wait_ms) = each((1000, 30_000), (4000, 72_000))
  var device = Device(grid(step_ms))
  is_undo = each(true, false)
  for ms in [longest_wait_ms, longest_wait_ms + 1] {
    device.light(1)
    device.wait(ms)
    if is_undo { device.pause() } else { device.light(0) }
    if is_undo { device.undo_after(0) } else { device.press_after(0) }
  }

  expect totals(device).typing_ms == longest_wait_ms and totals(device).rests == 1
}

test "a dark wait is a rest once it's over 30 seconds, however slow the setting" {
  var device = Device(grid(each(1000, 4000, 10_000)))
  is_undo = each(true, false)
  for ms in [30_000, 30_001] {
    device.wait(ms)
    if not is_undo { device.light(0) }
    if is_undo { device.undo_after(0) } else { device.press_after(0) }
  }

  expect totals(device).typing_ms == 30_000 and totals(device).rests == 1
}

test "a rest never counts for more than the wait, if the highlight comes back far along" {
  (dark_ms, typing_ms) = each((31_000, 32_000), (45_000, 41_000))
  var device = Device(grid(10_000))
  device.wait(dark_ms)
  device.light(4)
  device.press_after(1000)
  expect totals(device).typing_ms == typing_ms and totals(device).rests == 1
}

// She types a key, the highlight goes out at 4,000 ms, and she knocks the switch at these times.
fn knocks_at(times_ms: [Int]) -> Device {
  var device = Device()
  device.type_keys(1)
  device.pause()
  for at_ms in times_ms { device.press_after(at_ms - device.now_ms) }
  device
}

test "knocking the switch doesn't turn a rest into typing time" {
  var device = knocks_at(List.filled_by(30, i => (i + 1) * 20_000))
  device.wait(610_000 - device.now_ms)
  device.type_keys(1)
  expect totals(device) == Tally {
    presses: 34,
    selections: 2,
    useful_selections: 2,
    typing_ms: 8_000,
    lit_ms: 8_000,
    rests: 1,
  }
}

test "a short wait with knocks in it counts in full, and a quick knock is a double press" {
  var device = knocks_at([4_200, 10_000])
  device.wait(12_000 - device.now_ms)
  device.type_keys(1)
  expect totals(device) == Tally {
    presses: 6,
    selections: 2,
    useful_selections: 2,
    typing_ms: 16_000,
    lit_ms: 8_000,
    double_presses: 1,
  }
}

test "knocks after her last key add no typing time" {
  expect totals(knocks_at([20_000, 40_000]))
    == Tally { presses: 4, selections: 1, useful_selections: 1, typing_ms: 4_000, lit_ms: 4_000 }
}

test "time spent changing the setting isn't typing" {
  var device = Device()
  device.select(1, 2)
  device.wait(20_000)
  device.change_to(grid(2000))
  device.select(1, 2)
  expect totals(device).typing_ms == 4_500 + 9_000
}

test "a wait's lit time is two minutes at most, and goes to the stage that the wait ended in" {
  (lit_s, counted_ms) = each((0, 1_500), (118, 119_500), (119, 120_000), (590, 120_000))
  var device = Device()
  device.type_keys(1)
  device.pass_rows(lit_s)
  device.pause()
  device.wait(600_000 - device.now_ms)
  device.type_keys(1)
  parts = examine(device.actions()).results.values()
  expect parts.map(part => part.tally.lit_ms) == [4_000, counted_ms + 2_500]
}

test "a wait that's cut off has no lit time" {
  var device = Device()
  device.pass_rows(40)
  device.change_to(grid(2000))
  device.type_keys(1)
  device.pass_rows(40)
  expect totals(device).lit_ms == 8_000
}

test "an undo takes a selection from the setting and the stage that it was made in" {
  var device = Device()
  device.select(1, 2, times: 2)
  device.wait(600_000)
  device.change_to(grid(800))
  device.undo()
  results = examine(device.actions()).results
  made = results.get(Conditions { setting: grid(1000), from_minute: 0 })
  undone = results.get(Conditions { setting: grid(800), from_minute: 10 })
  expect made?.tally is some(Tally { selections: 2, useful_selections: 1, typing_ms: 9_000, .. })
  expect undone?.tally is some(Tally { selections: 0, presses: 2, typing_ms: 4_400, .. })
}

test "a stage begins on its minute" {
  (at_ms, from_minute) =
    each((0, 0), (599_999, 0), (600_000, 10), (3_599_999, 30), (86_400_000, 60))
  expect history.conditions_at(grid(1000), at_ms).from_minute == from_minute
}

test "the keys that are counted are those she kept, and the undo key" {
  var device = Device()
  device.select(1, 2, times: 2)
  device.select(3, 3)
  device.undo()
  uses = examine(device.actions()).results.values()[0].key_uses
  expect uses.total() == 3
  expect uses.of(Key { row: 1, column: 2 }) == 2 and uses.of(Key { row: 4, column: 0 }) == 1
}

test "what's stored is the same in whatever order the keys came" (drawn: [u8; 12], seed: u8) {
  var keys = drawn.map(number => (Int(number) % 5, Int(number) % 6)), rng = random.new(seed)
  first = findings_of(keys)
  rng.shuffle(edit keys)
  expect findings_of(keys) == first
}

// As text, since `==` wouldn't notice the order of a Map.
fn findings_of(keys: [(Int, Int)]) -> Text {
  var device = Device()
  for (row, column) in keys { device.select(row, column) }
  findings = examine(device.actions())
  "{findings.total} {findings.results}"
}

type Row = Int where 0 <= it < 5
type Column = Int where 0 <= it < 6
type Gap = u16

// Anything that a device could send, whether or not a scanner would.
type Move = row(Row) | key(Row, Column) | press | undo | pause | change_speed | wait(Gap)

fn make_move(edit device: Device, move: Move) {
  match move {
    :row(row) => device.light(row)
    :key(row, column) => device.light(row, column)
    :press => device.press_after(0)
    :undo => device.undo_after(0)
    :pause => device.pause()
    :change_speed => device.change_to(grid(1500 - device.step_ms))
    :wait(ms) => device.wait(ms)
  }
}

test "any events agree with a plain text editor and a stopwatch" (moves: List<Move>) {
  var device = Device(), text = List<Key>(), undo_keys = List<Key>(), lit: Key? = none
  var is_lit = false, last_ms = 0, short_waits_ms = 0, rests = 0
  for move in moves.first_items(1000) {
    make_move(edit device, move)
    if move is :wait(_) { continue }

    if move is :press and lit is some(key) { text.push(key) }
    if move is :undo {
      _ = text.pop()
      if lit is some(key) { undo_keys.push(key) }
    }

    lit = if move is :key(row, column) { Key { row, column } } else { none }
    ends_wait = move is :undo or (move is :press and is_lit)
    is_lit = move is :row(_) | :key(_, _)
    if ends_wait {
      if device.now_ms - last_ms > 30_000 {
        rests += 1
      } else {
        short_waits_ms += device.now_ms - last_ms
      }
    }

    if ends_wait or move is :change_speed { last_ms = device.now_ms }
  }

  findings = examine(device.actions())
  total = findings.total
  expect total.useful_selections == text.size and total.rests == rests
  expect short_waits_ms <= total.typing_ms <= short_waits_ms + rests * 6_000
  expect total.late_presses + total.double_presses <= total.presses

  var uses = KeyUses {}
  for _, results in findings.results { uses.add_all(results.key_uses) }
  used = text + undo_keys
  expect uses.total() == used.size
    and used.all(key => uses.of(key) == used.count(other => other == key))
}

type Stretch = lit(Gap) | out(Gap) | knock(Gap)

// One wait, which ends at a press on the second row. Returns how long the highlight was out in it.
fn wait_through(edit device: Device, stretches: [Stretch]) -> Int {
  var dark_ms = 0
  for stretch in stretches {
    :lit(ms) | :out(ms) | :knock(ms) = stretch
    if stretch is :lit(_) { device.light(0) } else { device.pause() }
    if stretch is :knock(_) { device.press_after(0) }
    if stretch is not :lit(_) { dark_ms += ms }
    device.wait(ms)
  }

  device.light(1)
  device.press_after(0)
  dark_ms
}

test "at any speed, a wait is a rest if the highlight was out for over 30 seconds of it" (
  step_ms: StepMs,
  waits: List<List<Stretch>>,
) {
  var device = Device(grid(step_ms)), typing_ms = 0, lit_ms = 0, rests = 0
  for stretches in waits.first_items(20) {
    start_ms = device.now_ms
    dark_ms = wait_through(edit device, stretches.first_items(8))
    waited_ms = device.now_ms - start_ms
    is_rest = dark_ms > 30_000 or waited_ms > max(30_000, 18 * step_ms)
    typing_ms += if is_rest { step_ms } else { waited_ms }
    lit_ms += min(waited_ms - dark_ms, 120_000)
    if is_rest { rests += 1 }
  }

  expect totals(device).rests == rests and totals(device).typing_ms == typing_ms
  expect totals(device).lit_ms == lit_ms
}

// Each setting and stage that has more than presses, with all of its results but those.
fn apart_from_presses(device: Device) -> Map<Conditions, Results> {
  var results = examine(device.actions()).results
  for _, edit part in results {
    part.tally = Tally { ..part.tally, presses: 0, late_presses: 0, double_presses: 0 }
  }

  results.retain((_, part) => part != Results {})
  results
}

// She knocks the switch after each move that's marked, if the highlight is out then.
test "presses while the highlight is out change nothing but the counts of presses" (
  moves: List<(Move, Bool)>,
) {
  var restless = Device(), still = Device(), is_lit = false
  for (move, knocks) in moves.first_items(1000) {
    make_move(edit restless, move)
    if is_lit or move is not :press { make_move(edit still, move) }
    if move is not :wait(_) { is_lit = move is :row(_) | :key(_, _) }
    if knocks and not is_lit { restless.press_after(0) }
  }

  expect apart_from_presses(restless) == apart_from_presses(still)

  // A press just after a knock may be a double press, and then its choice isn't also late.
  (knocked, plain) = (totals(restless), totals(still))
  expect 0
    <= plain.late_presses - knocked.late_presses
    <= knocked.double_presses - plain.double_presses
}
