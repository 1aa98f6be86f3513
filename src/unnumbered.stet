// Which batches may hold a set-aside session that was saved before batches were numbered. The order
// of posting wasn't saved either, so this is worked out from dates and counts of presses. It's
// exact if such sessions were posted in order, and otherwise it can name too many batches.
import ./entries { BatchId }
import ./history { Conditions }
import ./pool { Pool }
import ./state { Session }

// One session's part in a setting and stage.
data Part { date: Moment, presses: Int, batch_number: Int?, set_aside: Bool, completed: Completed? }

// The batch that a part completed.
data Completed { id: BatchId, date: Moment, presses: Int }

pub type Parts { by_conditions: Map<Conditions, List<Part>> }

// It will keep just the parts in these settings and stages.
pub fn Parts.new(wanted: [Conditions]) -> Parts {
  Parts { by_conditions: Map.of(wanted, conditions => (conditions, List<Part>())) }
}

pub fn Parts.add(edit self, session: Session) {
  completed = Map.of(session.batches, batch => {
    (
      batch.conditions,
      Completed { id: batch.batch_id(), date: batch.date, presses: batch.tally.presses },
    )
  })

  for entry in session.entries {
    edit parts = @by_conditions.get(entry.conditions) else continue
    parts.push(Part {
      date: entry.date,
      presses: entry.tally.presses,
      batch_number: entry.batch_number,
      set_aside: session.set_aside,
      completed: completed.get(entry.conditions),
    })
  }
}

pub fn Parts.suspects(self, pools: [(Conditions, Pool)]) -> Set<(Conditions, BatchId)> {
  var found = Set<(Conditions, BatchId)>()
  for (conditions, pool) in pools {
    parts = @by_conditions.get(conditions) else continue
    for id in suspect_batches(parts, pool) { found.add((conditions, id)) }
  }

  found
}

// What changes the count of presses that are waiting for a batch.
type Flow =
  | waits(presses: Int, set_aside: Bool)    // A part that completed no batch.
  | takes_in(presses: Int, batch: BatchId)  // A batch that took in presses that were waiting.

fn suspect_batches(parts: [Part], pool: Pool) -> List<BatchId> {
  // A part that completed a batch is certainly in it.
  var suspects = parts.filter_map(part => {
    if part.batch_number is none and part.set_aside { part.completed?.id } else { none }
  })

  // No batch is dated before a part of it. So once the batches up to some date have taken in as
  // many presses as were left waiting up to then, no later batch holds any of those.
  var waiting = undated_presses(parts, pool), is_in_doubt = false
  for (_, flow) in flows_by_date(parts) {
    match flow {
      :waits(presses, set_aside) => {
        waiting += presses
        if set_aside { is_in_doubt = true }
      }
      :takes_in(presses, batch) => {
        waiting -= presses
        if is_in_doubt { suspects.push(batch) }
      }
    }

    if waiting == 0 { is_in_doubt = false }
  }

  // What was still waiting went into the first batch that has a number.
  if is_in_doubt {
    numbers =
      parts.filter_map(part => if part.completed is none { none } else { part.batch_number })
    if numbers.min() is some(first) { suspects.push(:numbered(first)) }
  }

  suspects
}

// The flows of the parts that have no number. A batch comes after the part that gave it its date.
fn flows_by_date(parts: [Part]) -> List<(Moment, Flow)> {
  var flows = List<(Moment, Flow)>()
  for part in parts {
    if part.batch_number is not none { continue }
    if part.completed is some(batch) {
      presses = batch.presses - part.presses
      if presses > 0 { flows.push((batch.date, :takes_in(presses, batch.id))) }
    } else {
      flows.push((part.date, :waits(part.presses, part.set_aside)))
    }
  }

  flows.sort_by(((date, flow)) => (date, flow is :takes_in(_, _)))
  flows
}

// The presses that were waiting for a batch when results began to be dated.
fn undated_presses(parts: [Part], pool: Pool) -> Int {
  pool.all.tally.presses
    - pool.released.tally.presses
    + parts.sum(part => (part.completed?.presses else 0) - part.presses)
}
