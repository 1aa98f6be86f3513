// Counts that can be added up, for one action or for years of them. They name no key.
import json { Json }
import server/store

pub type Count = Int where it >= 0

pub data Tally {
  presses: Count = 0,
  selections: Count = 0,
  useful_selections: Count = 0,  // those that she didn't undo
  typing_ms: Count = 0,
  lit_ms: Count = 0,
  rests: Count = 0,
  late_presses: Count = 0,
  double_presses: Count = 0,
  missed_rounds: Count = 0,
}

pub Tally is Json { skip lit_ms }  // Only the summaries show lit time, as a rate.

pub Tally is store.Row {
  version = 2

  // Lit time wasn't always recorded. Where it wasn't, it's taken to be the typing time.
  fn upgrade(take old: TallyV1) -> Tally {
    Tally {
      presses: old.presses,
      selections: old.selections,
      useful_selections: old.useful_selections,
      typing_ms: old.typing_ms,
      lit_ms: old.typing_ms,
      rests: old.rests,
      late_presses: old.late_presses,
      double_presses: old.double_presses,
      missed_rounds: old.missed_rounds,
    }
  }
}

data TallyV1 {
  presses: Count = 0,
  selections: Count = 0,
  useful_selections: Count = 0,
  typing_ms: Count = 0,
  rests: Count = 0,
  late_presses: Count = 0,
  double_presses: Count = 0,
  missed_rounds: Count = 0,
}

pub TallyV1 is store.Row

// One of a tally's counts, so that a rule can be about all of them.
pub type Measure =
  | presses
  | selections
  | useful_selections
  | typing_ms
  | lit_ms
  | rests
  | late_presses
  | double_presses
  | missed_rounds

pub fn Tally.of(self, measure: Measure) -> Count {
  // A new count won't compile until it's listed here.
  Tally {
    presses,
    selections,
    useful_selections,
    typing_ms,
    lit_ms,
    rests,
    late_presses,
    double_presses,
    missed_rounds,
  } = self

  match measure {
    :presses => presses
    :selections => selections
    :useful_selections => useful_selections
    :typing_ms => typing_ms
    :lit_ms => lit_ms
    :rests => rests
    :late_presses => late_presses
    :double_presses => double_presses
    :missed_rounds => missed_rounds
  }
}

pub fn Tally.plus(self, other: Tally) -> Tally {
  claim every measure: Measure { result.of(measure) == @of(measure) + other.of(measure) }

  Tally {
    presses: @presses + other.presses,
    selections: @selections + other.selections,
    useful_selections: @useful_selections + other.useful_selections,
    typing_ms: @typing_ms + other.typing_ms,
    lit_ms: @lit_ms + other.lit_ms,
    rests: @rests + other.rests,
    late_presses: @late_presses + other.late_presses,
    double_presses: @double_presses + other.double_presses,
    missed_rounds: @missed_rounds + other.missed_rounds,
  }
}

// What has been added since it was `earlier`.
pub fn Tally.minus(self, earlier: Tally) -> Tally {
  claim every measure: Measure { result.of(measure) == @of(measure) - earlier.of(measure) }

  Tally {
    presses: @presses - earlier.presses,
    selections: @selections - earlier.selections,
    useful_selections: @useful_selections - earlier.useful_selections,
    typing_ms: @typing_ms - earlier.typing_ms,
    lit_ms: @lit_ms - earlier.lit_ms,
    rests: @rests - earlier.rests,
    late_presses: @late_presses - earlier.late_presses,
    double_presses: @double_presses - earlier.double_presses,
    missed_rounds: @missed_rounds - earlier.missed_rounds,
  }
}

// Whether there's enough here to judge a setting by.
pub fn Tally.is_enough(self) -> Bool { @selections >= 100 and @typing_ms >= 180_000 }

pub type Ratio = Decimal(2)

// Rounds to the nearest hundredth, and returns none if `whole` is 0.
pub fn ratio(part: Int, whole: Count) -> Ratio? {
  claim (result is none) == (whole == 0)
  claim if part >= 0 and result is some(rounded) {
    2 * (rounded.units * whole - 100 * part).abs() <= whole
  }

  if whole == 0 { none } else { Ratio.units((200 * part + whole) / (2 * whole)) }
}

pub fn Tally.useful_per_minute(self) -> Ratio? { ratio(@useful_selections * 60_000, @typing_ms) }

pub fn Tally.useful_per_lit_minute(self) -> Ratio? { ratio(@useful_selections * 60_000, @lit_ms) }

// Her effort. With no mistakes it's 2: a press for the row, and one for the key.
pub fn Tally.presses_per_useful(self) -> Ratio? { ratio(@presses, @useful_selections) }
