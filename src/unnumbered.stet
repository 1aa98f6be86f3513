// Which batches may hold a set-aside session that was saved before batches were numbered. The order
// of posting wasn't saved either, so this is worked out from dates and counts of presses. It's
// exact if such sessions were posted in order, and otherwise it can name too many batches.
import ./history { Conditions }
import ./pool { Pool }
import ./state { Session }

// One session's part in a setting and stage.
data Part { date: Moment, presses: Int, batch_number: Int?, set_aside: Bool, completed: Completed? }

data Completed { date: Moment, presses: Int }  // The batch that a part completed.

pub type Parts { by_conditions: Map<Conditions, List<Part>> }

// It will keep just the parts in these settings and stages.
pub fn Parts.new(wanted: [Conditions]) -> Parts {
  Parts { by_conditions: Map.of(wanted, conditions => (conditions, List<Part>())) }
}

pub fn Parts.add(edit self, session: Session) {
  completed = Map.of(session.batches, batch => {
    (batch.conditions, Completed { date: batch.date, presses: batch.tally.presses })
  })

  for entry in session.entries {
    edit parts = @by_conditions.get(entry.conditions) else continue
    parts.push(Part {
      date: entry.date,
      presses: entry.tally.presses,
      batch_number: entry.batch_number,
      set_aside: session.set_aside,
      completed: completed.get(entry.conditions),
    })
  }
}

// Each batch is named by its date, which no other batch of its setting and stage has.
pub fn Parts.suspects(self, pools: [(Conditions, Pool)]) -> Set<(Conditions, Moment)> {
  var found = Set<(Conditions, Moment)>()
  for (conditions, pool) in pools {
    parts = @by_conditions.get(conditions) else continue
    for date in suspect_dates(parts, pool) { found.add((conditions, date)) }
  }

  found
}

// A part that was left waiting, or a batch that took in presses that were waiting.
data Move { date: Moment, is_batch: Bool, presses: Int, set_aside: Bool = false }

fn suspect_dates(parts: [Part], pool: Pool) -> List<Moment> {
  var dates = List<Moment>(), moves = List<Move>()
  for part in parts {
    if part.batch_number is not none { continue }
    if part.completed is some(batch) {
      if part.set_aside { dates.push(batch.date) }
      presses = batch.presses - part.presses
      if presses > 0 {
        moves.push(Move { date: batch.date, is_batch: true, presses })
      }
    } else {
      Part { date, presses, set_aside, .. } = part
      moves.push(Move { date, is_batch: false, presses, set_aside })
    }
  }

  // No batch is dated before a part of it. So once the batches up to some date have taken in as
  // many presses as were left waiting up to then, no later batch holds any of those.
  moves.sort_by(move => (move.date, move.is_batch))
  var waiting = undated_presses(parts, pool), is_in_doubt = false
  for move in moves {
    waiting += if move.is_batch { -move.presses } else { move.presses }
    if move.set_aside { is_in_doubt = true }
    if move.is_batch and is_in_doubt { dates.push(move.date) }
    if waiting == 0 { is_in_doubt = false }
  }

  // What was still waiting went into the first batch that has a number.
  if is_in_doubt {
    numbered = parts.filter_map(part => (try part.batch_number, try part.completed?.date))
    if numbered.min() is some((_, date)) { dates.push(date) }
  }

  dates
}

// The presses that were waiting for a batch when results began to be dated.
fn undated_presses(parts: [Part], pool: Pool) -> Int {
  pool.all.tally.presses
    - pool.released.tally.presses
    + parts.sum(part => (part.completed?.presses else 0) - part.presses)
}
