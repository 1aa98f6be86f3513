// Results that helpers see only in batches. How long one selection took gives away which key it
// was, so someone who watched live totals could read short messages from the differences.
import server/store
import ./history { Conditions, Results }
import ./tally { Tally }

const smallest_batch = 50

pub type Pool {
  pub readonly all: Results = Results {},
  pub readonly released: Results = Results {},  // `all`, as it was after the latest batch.

  // The latest start of the sessions since then, apart from any that were recorded undated.
  pub readonly latest_waiting: Moment? = none,
}

pub Pool is store.Row, Equal

pub fn Pool.new() -> Pool { Pool {} }

pub data Batch { date: Moment, tally: Tally }

// Adds one session's results, and returns the batch that they complete, if any.
pub fn Pool.add(edit self, started_at: Moment, results: Results) -> Batch? {
  // What a helper sees stays just as it was, or takes in at least 50 useful selections at once.
  claim identical(@released, old @released)
    or @released.tally.useful_selections >= old @released.tally.useful_selections + 50

  // A batch takes in everything so far.
  claim identical(@released, old @released) or identical(@released, @all)

  // A helper is never a whole batch behind.
  claim @all.tally.useful_selections < @released.tally.useful_selections + 50
  claim @all.tally == (old @all.tally).plus(results.tally)

  // A batch is just what was released, and is dated by the latest session that added to it.
  claim if result is some(batch) {
    batch.tally.useful_selections >= 50
      and @released.tally == (old @released.tally).plus(batch.tally)
      and @latest_waiting is none
  } else {
    identical(@released, old @released)
  }

  claim (result?.date else @latest_waiting)
    == if old @latest_waiting is some(other) and other > started_at { other } else { started_at }

  @all.add(results)
  date = max(@latest_waiting else started_at, started_at)
  waiting = @all.tally.minus(@released.tally)
  if waiting.useful_selections < smallest_batch {
    @latest_waiting = date
    return none
  }

  @released = @all
  @latest_waiting = none
  Batch { date, tally: waiting }
}

pub fn all_results(pools: [(Conditions, Pool)]) -> List<(Conditions, Results)> {
  pools.map(((conditions, pool)) => (conditions, pool.all))
}

// Leaves out the conditions that have had no batch yet.
pub fn released_results(pools: [(Conditions, Pool)]) -> List<(Conditions, Results)> {
  claim every (conditions, results) in result {
    results.tally.useful_selections > 0
      and pools.any(row => row.0 == conditions and row.1.released == results)
  }

  claim every (conditions, pool) in pools {
    pool.released.tally.useful_selections == 0 or result.any(row => row.0 == conditions)
  }

  claim if history.is_in_order(pools) { history.is_in_order(result) }

  pools.filter_map(((conditions, pool)) => {
    if pool.released.tally.useful_selections == 0 { return none }
    (conditions, pool.released)
  })
}
