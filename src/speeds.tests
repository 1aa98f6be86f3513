import ./device { grid }

// Ten minutes of typing with no mistakes.
fn sample(step_ms: Int, useful: Int, layout: Str = "abc") -> Sample {
  tally = Tally {
    presses: 2 * useful,
    selections: useful,
    useful_selections: useful,
    typing_ms: 600_000,
    lit_ms: 600_000,
  }

  Sample { setting: grid(step_ms, layout), tally }
}

fn compare(current: Sample, other: Sample) -> Advice { advise(current, [current, other]) }

test "a faster speed needs 5% more text" {
  expect compare(sample(1000, 200), sample(800, 210)) == :more_text(grid(800))
  expect compare(sample(1000, 200), sample(800, 209)) == :keep
}

test "perfect typing alone is no reason to go faster" {
  expect advise(sample(1000, 200), [sample(1000, 200)]) == :keep
}

test "a faster speed needs enough results on both sides" {
  var brief = sample(800, 99)
  brief.tally.typing_ms = 180_000
  brief.tally.lit_ms = 180_000
  expect compare(sample(1000, 100), brief) == :keep
  brief = sample(800, 100)
  brief.tally.typing_ms = 179_999
  expect compare(sample(1000, 100), brief) == :keep
  brief.tally.typing_ms = 180_000
  expect compare(sample(1000, 100), brief) == :more_text(grid(800))
  expect compare(sample(1000, 99), brief) == :not_enough_results
}

test "a faster speed mustn't cost many more presses, missed rounds or rests" {
  var fast = sample(800, 300)
  over = each(0, 1)
  match each("presses", "missed", "rests") {
    "presses" => fast.tally.presses = 660 + over
    "missed" => fast.tally.missed_rounds = 30 + over
    else => fast.tally.rests = 30 + over
  }

  expect compare(sample(1000, 200), fast) == if over == 0 { :more_text(grid(800)) } else { :keep }
}

test "a faster speed that's worse for its lit time, by however little, gives way to the next best" {
  var fast = sample(600, 300)
  over = each(0, 1)
  fast.tally.lit_ms = 900_000 + over
  expect advise(sample(1000, 200), [fast, sample(800, 220), sample(1000, 200)])
    == :more_text(grid(if over == 0 { 600 } else { 800 }))
}

test "lit time isn't held against a setting that's no faster" {
  var other = sample(each(1000, 1200), 300, "frequent")
  other.tally.lit_ms = 6_000_000
  expect compare(sample(1000, 200), other) == :more_text(other.setting)
}

test "no lit time at all counts as the best rate for it" {
  var usual = sample(1000, 200), fast = sample(800, 300)
  usual.tally.lit_ms = 0
  expect compare(usual, fast) == :keep
  fast.tally.lit_ms = 0
  expect compare(usual, fast) == :more_text(grid(800))
  expect compare(sample(1000, 200), fast) == :more_text(grid(800))
}

test "a speed at which she undid everything is never suggested" {
  var usual = sample(1000, 200), fast = sample(800, 300)
  usual.tally.useful_selections = 0
  fast.tally.useful_selections = 0
  expect compare(usual, fast) == :try_slower(grid(1250))
}

test "the most productive of the better settings is suggested, whatever its layout" {
  samples = [sample(800, 220), sample(1000, 260, "frequent"), sample(1000, 200), sample(600, 240)]
  expect advise(sample(1000, 200), samples) == :more_text(grid(1000, "frequent"))
}

test "a slower speed is easier if it loses nothing, or saves many presses and loses little" {
  var fast = sample(800, 200)
  expect compare(fast, sample(1000, 200)) == :easier(grid(1000))
  expect compare(fast, sample(1000, 199)) == :keep
  fast.tally.presses = 450
  expect compare(fast, sample(1000, 180)) == :easier(grid(1000))
  expect compare(fast, sample(1000, 179)) == :keep
}

test "if she's often late, she's asked to try slower until she has" {
  var current = sample(800, 200)
  current.tally.late_presses = 30
  current.tally.missed_rounds = 9
  expect advise(current, [current]) == :keep
  current.tally.missed_rounds = 10
  expect advise(current, [current]) == :try_slower(grid(1000))
  expect compare(current, sample(1000, 150)) == :keep
  current.setting = grid(slowest_step_ms)
  expect advise(current, [current]) == :keep
}

test "almost no text takes 3 minutes, 40 presses and six for each useful selection" {
  (typing_ms, presses, useful_selections, is_asked) = each(
    (180_000, 40, 0, true),
    (179_999, 40, 0, false),
    (180_000, 39, 0, false),
    (180_000, 42, 7, true),
    (180_000, 41, 7, false),
  )

  tally = Tally { typing_ms, presses, selections: useful_selections, useful_selections }
  current = Sample { setting: grid(800), tally }
  expect advise(current, [current])
    == if is_asked { :try_slower(grid(1000)) } else { :not_enough_results }
}

type Few = Int where 0 <= it <= 50

test "almost no text gives way to other advice just as late presses do" (
  selections: u8,
  useful: Few,
  other_useful: u8,
) {
  var current = sample(each(800, 9_000, slowest_step_ms), useful)
  current.tally.selections += selections + 20
  current.tally.presses = 6 * useful + 2 * (Int(selections) + 20)
  var late = copy current
  late.tally.late_presses = late.tally.selections
  other = sample(each(700, 1000), other_useful, each("abc", "other"))
  expect compare(current, other) == compare(late, other)
}

// The same settings, with these as their recent results, as all of them, and as those not set
// aside.
fn track_records(recent: [Sample], all: [Sample], not_set_aside: [Sample]) -> List<TrackRecord> {
  List.filled_by(recent.size, at => TrackRecord {
    setting: recent[at].setting,
    recent: recent[at].tally,
    all: all[at].tally,
    not_set_aside: not_set_aside[at].tally,
  })
}

test "a faster speed has to pass each part of the test, recently, in all and without what's set aside, on the batches and on hers" {
  shown: List<Sample> = [sample(800, 300), sample(1000, 200)]
  var fast = shown[0], usual = shown[1]
  over = each(0, 1)
  match each("rate", "usual rate", "lit rate", "presses", "missed", "rests") {
    "rate" => fast.tally.typing_ms = 857_142 + over
    "usual rate" => usual = sample(1000, 285 + over)
    "lit rate" => fast.tally.lit_ms = 900_000 + over
    "presses" => fast.tally.presses = 660 + over
    "missed" => fast.tally.missed_rounds = 30 + over
    else => fast.tally.rests = 30 + over
  }

  var five = List.filled(5, shown)
  five[each(0..5)] = [fast, usual]
  expect suggest(
    grid(1000),
    track_records(five[0], five[1], five[1]),
    track_records(five[2], five[3], five[4]),
  ) == if over == 0 { :more_text(grid(800)) } else { :keep }
}

type Useful = Int where 90 <= it <= 130

// Three speeds are faster than 1000, one is as fast on another layout, and one is slower.
fn samples_of(useful: [Useful; 6]) -> List<Sample> {
  List.filled_by(6, at => {
    (step_ms, layout) =
      [(700, "abc"), (800, "new"), (900, "abc"), (1000, "abc"), (1000, "new"), (1200, "abc")][at]
    sample(step_ms, useful[at], layout)
  })
}

test "older results, and those outside the batches, only ever take a faster offer away" (
  recent: [Useful; 6],
  others: [[Useful; 6]; 4],
) {
  (shown, checks) = (samples_of(recent), others.map(useful => samples_of(useful)))
  alike = track_records(shown, shown, shown)
  unchecked = advise(shown[3], shown)
  expect suggest(grid(1000), alike, alike) == unchecked

  advice = suggest(
    grid(1000),
    track_records(shown, checks[0], checks[0]),
    track_records(checks[1], checks[2], checks[3]),
  )
  if unchecked.new_setting() is some(setting) and setting.step_ms < 1000 {
    rest = shown.filter(
      sample => sample.setting.step_ms >= 1000 or checks.all(check => {
        advise(check[3], check.filter(other => other.setting == sample.setting)) is :more_text(_)
      })
    )

    expect advice == advise(shown[3], rest)
  } else {
    expect advice == unchecked
  }
}

test "having enough results, and being asked to try slower, go by recent results" {
  (clean, slower) = (sample(800, 200), sample(1000, 150))
  var late = clean
  late.tally.late_presses = 40
  (no_fast, no_slow) = (sample(800, 0), sample(1000, 0))
  for (recent, all, expected) in [
    ([no_fast, slower], [late, slower], Advice.not_enough_results),
    ([clean, no_slow], [late, no_slow], Advice.keep),
    ([late, no_slow], [clean, slower], Advice.try_slower(grid(1000))),
  ] {
    expect suggest(grid(800), track_records(recent, all, all), track_records(recent, all, all))
      == expected
  }
}
