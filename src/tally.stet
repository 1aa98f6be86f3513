// Counts that can be added up, for one action or for years of them. They name no key.
import json { Json }

pub type Count = Int where it >= 0

pub data Tally {
  presses: Count = 0,
  selections: Count = 0,
  useful_selections: Count = 0,  // those that she didn't undo
  typing_ms: Count = 0,
  rests: Count = 0,
  late_presses: Count = 0,
  double_presses: Count = 0,
  missed_rounds: Count = 0,
}

pub Tally is Json

pub fn Tally.plus(self, other: Tally) -> Tally {
  Tally {
    presses: @presses + other.presses,
    selections: @selections + other.selections,
    useful_selections: @useful_selections + other.useful_selections,
    typing_ms: @typing_ms + other.typing_ms,
    rests: @rests + other.rests,
    late_presses: @late_presses + other.late_presses,
    double_presses: @double_presses + other.double_presses,
    missed_rounds: @missed_rounds + other.missed_rounds,
  }
}
