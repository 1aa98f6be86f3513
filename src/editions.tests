import ./device { Device, grid }
import ./study

fn repeats(stored: Session, device: Device) -> Bool {
  actions = device.actions()
  session = Session {
    last_setting: device.recording().last_setting(),
    total: study.examine(actions).total,
    edition: current,
  }

  is_repeat(stored, session, device.recording().events, actions)
}

// The current edition is read from the last row, and changes are reverted from there.
expect Change.all.map(change => change.edition).is_sorted()

const one_key = Tally { presses: 2, selections: 1, useful_selections: 1, typing_ms: 4_000 }

test "a session from the first edition is known again, though its knocks now count differently" {
  var device = Device()
  device.type_keys(1)
  device.press_after(20_000)
  total = Tally { ..one_key, presses: 3, typing_ms: 24_000 }
  stored = Session { last_setting: grid(1000), total }
  expect repeats(stored, device)
  expect not repeats(Session { ..stored, edition: current }, device)
  device.type_keys(1)
  expect not repeats(stored, device)
}

test "a session from the first edition is known again, though it now ends on another setting" {
  var device = Device()
  device.type_keys(1)
  device.change_to(grid(1500))
  stored = Session { last_setting: grid(1000), total: one_key }
  expect repeats(stored, device)
  expect not repeats(Session { ..stored, edition: current }, device)
  expect not repeats(Session { ..stored, last_setting: grid(800) }, device)
  expect not repeats(Session { ..stored, total: Tally { ..one_key, typing_ms: 4_001 } }, device)
}

test "an earlier edition's session is known again, though a pause no longer hides its mistakes" {
  var device = Device()
  device.pass_rows(5)
  device.pause()
  device.select(4, 0)
  total = Tally { ..one_key, typing_ms: 10_500 }
  stored = Session { last_setting: grid(1000), total, edition: each(1, 2) }
  expect repeats(stored, device)
  expect not repeats(Session { ..stored, edition: each(3..=current) }, device)
  expect not repeats(Session { ..stored, last_setting: grid(800) }, device)
  expect not repeats(Session { ..stored, total: Tally { ..total, typing_ms: 10_501 } }, device)
}

test "a session from the second edition is compared exactly, if it has no pause" {
  var device = Device()
  device.type_keys(1)
  device.press_after(20_000)
  device.change_to(grid(1500))
  total = Tally { ..one_key, presses: 3 }
  stored = Session { last_setting: grid(1500), total, edition: 2 }
  expect repeats(stored, device)
  expect not repeats(Session { ..stored, last_setting: grid(1000) }, device)
  expect not repeats(Session { ..stored, total: Tally { ..total, missed_rounds: 1 } }, device)
}

test "an earlier edition's session is known again, though a break in it is now a rest" {
  var device = Device(grid(3000))
  device.pass_rows(5)
  if each(true, false) { device.pause() } else { device.press_after(0) }
  device.wait(31_000)
  device.type_keys(1)
  now = study.examine(device.actions()).total
  total = Tally { ..now, typing_ms: 58_000, rests: 0, missed_rounds: 1 }
  stored = Session { last_setting: grid(3000), total, edition: each(1, 2, 3) }
  expect now.rests == 1 and repeats(stored, device)
  expect not repeats(Session { ..stored, edition: each(4..=current) }, device)
  expect not repeats(Session { ..stored, total: Tally { ..total, typing_ms: 58_001 } }, device)
  expect not repeats(Session { ..stored, total: Tally { ..total, rests: 1 } }, device)
}

test "an earlier edition's session is known again, though its words are now judged by place" {
  var device = Device()
  device.retype_word()
  device.open_row(2)
  device.pick_key(2, 0, delay_ms: 100)
  device.take_back(2)
  device.tap([(3, 1), (2, 0)])
  now = study.examine(device.actions()).total
  total = Tally { ..now, late_presses: 2, double_presses: 1 }
  stored = Session { last_setting: grid(1000), total, edition: each(1..=4) }
  expect now.late_presses == 0 and now.double_presses == 0 and repeats(stored, device)
  expect not repeats(Session { ..stored, edition: current }, device)
  expect not repeats(Session { ..stored, total: Tally { ..total, late_presses: 3 } }, device)
  expect not repeats(Session { ..stored, total: Tally { ..total, double_presses: 0 } }, device)
}

test "a session from the fourth edition is compared on its lit time too" {
  var device = Device()
  device.type_keys(1)
  stored = Session {
    last_setting: grid(1000),
    total: Tally { ..one_key, lit_ms: 4_000 },
    edition: 4,
  }

  expect repeats(stored, device)
  expect not repeats(Session { ..stored, total: Tally { ..one_key, lit_ms: 3_999 } }, device)
}
