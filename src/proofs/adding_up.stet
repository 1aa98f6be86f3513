// Why erasing one member's rows leaves everyone's results adding up.
part of state

proof fn erasing_adds_up(before: State, after: State, typist: Str) {
  require is_erased(before, after, typist) and before.adds_up()

  claim after.adds_up()

  prove every member: Viewer, measure: Measure {
    after.sum_of_results(member, measure) == after.sum_of_sessions(member, measure)
  } by {
    sums_after_erasing(before, after, typist, member, measure)
  }
}

proof fn sums_after_erasing(
  before: State,
  after: State,
  typist: Str,
  member: Viewer,
  measure: Measure,
) {
  require is_erased(before, after, typist) and before.is_filed_by_owner()

  claim if member.owner() == typist {
    after.sum_of_sessions(member, measure) == 0 and after.sum_of_results(member, measure) == 0
  } else {
    after.sum_of_sessions(member, measure) == before.sum_of_sessions(member, measure)
      and after.sum_of_results(member, measure) == before.sum_of_results(member, measure)
  }

  (sessions, results) = (after.sessions.contents(), after.results.contents())
  if member.owner() == typist {
    sum_ignores_zeros(sessions, SpecMap(), row => session_count(member, row, measure))
    sum_ignores_zeros(results, SpecMap(), row => pool_count(member, row, measure))
  } else {
    sum_ignores_zeros(
      before.sessions.contents(),
      sessions,
      row => session_count(member, row, measure),
    )
    sum_ignores_zeros(before.results.contents(), results, row => pool_count(member, row, measure))
  }
}

// Rows that count for nothing can be removed without changing a sum.
proof fn sum_ignores_zeros<K: Key, V>(
  all: SpecMap<K, V>,
  kept: SpecMap<K, V>,
  count: fn(V) -> Int,
) {
  require every key: K {
    identical(kept.get(key), all.get(key))
      or (kept.get(key) is none and all.get(key) is some(row) and count(row) == 0)
  }

  decreases all.size()

  claim kept.entry_list().sum(entry => count(entry.value))
    == all.entry_list().sum(entry => count(entry.value))

  if all.entry_list().first() is some(first) {
    sum_ignores_zeros(all.without(first.key), kept.without(first.key), count)
  }
}
