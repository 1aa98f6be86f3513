// How often each key was used.
import ./setting { Key, max_side }
import ./tally { Count }

// The counts go row by row. A Map would remember the order in which keys were first used, and so
// spell out the start of what she said.
pub data KeyUses { counts: List<Count> = [] }

fn position(key: Key) -> Size { key.row * max_side + key.column }

pub fn KeyUses.of(self, key: Key) -> Count { @counts.get(position(key)) else 0 }

pub fn KeyUses.total(self) -> Count { @counts.sum() }

pub fn KeyUses.add(edit self, key: Key, times: Count = 1) {
  @counts.grow_to(position(key) + 1, 0)
  @counts[position(key)] += times
}

pub fn KeyUses.add_all(edit self, other: KeyUses) {
  @counts.grow_to(other.counts.size, 0)
  for at, count in other.counts { @counts[at] += count }
}
