const small = Layout { name: "small", rows: 3, columns: 3 }

// The counts go row by row.
fn uses_of(counts: [Int]) -> KeyUses {
  var uses = KeyUses {}
  for at, count in counts { uses.add(Key { row: at / 3, column: at % 3 }, count) }
  uses
}

test "a busy, distant key swaps with an idle, close one" {
  expect suggest(small, uses_of([40, 0, 10, 20, 0, 0, 0, 0, 30])) == [
    Swap {
      move: Key { row: 2, column: 2 },
      swap_with: Key { row: 0, column: 1 },
      steps_saved_per_100_keys: 90,
    },
  ]
}

test "nothing is suggested on few uses, or for a tiny gain" {
  expect suggest(small, uses_of([0, 0, 99])) is none
  expect suggest(small, uses_of([48, 52])) == []
  expect suggest(small, uses_of([95, 105]))?.size == 1
}

test "making the swaps saves the steps that they promise" (drawn: [u8; 9]) {
  var counts = drawn.map(count => Int(count)), moved = Set<Int>()
  for swap in suggest(small, uses_of(counts)) else [] {
    (far, near) =
      (swap.move.row * 3 + swap.move.column, swap.swap_with.row * 3 + swap.swap_with.column)
    expect counts[far] > counts[near] and not moved.has(far) and not moved.has(near)
    moved.extend([far, near])
    before = all_steps(counts)
    counts.swap(far, near)
    saved = before - all_steps(counts)
    expect saved > 0
    expect swap.steps_saved_per_100_keys.units == (saved * 20_000 / counts.sum() + 1) / 2
  }
}

fn all_steps(counts: [Int]) -> Int {
  List.filled_by(9, at => (at / 3 + at % 3) * counts[at]).sum()
}
