// Which keys are worth moving closer to where the scan starts.
import json { Json }
import ./key_uses { KeyUses }
import ./setting { Key, Layout }
import ./tally { Ratio }

const fewest_uses = 100
const most_swaps = 5

pub data Swap { move: Key, swap_with: Key, steps_saved_per_100_keys: Ratio }
pub Swap is Json

// The steps that the highlight takes to get there.
fn distance(key: Key) -> Int { key.row + key.column }

fn steps_saved(far: Key, near: Key, uses: KeyUses) -> Int {
  (uses.of(far) - uses.of(near)) * (distance(far) - distance(near))
}

fn best_swap(keys: [Key], uses: KeyUses) -> (Key, Key)? {
  var best: (Key, Key)? = none, most_saved = 0
  for far in keys {
    for near in keys {
      if distance(near) >= distance(far) { continue }
      saved = steps_saved(far, near, uses)
      if saved > most_saved {
        best = (far, near)
        most_saved = saved
      }
    }
  }

  best
}

// Returns the best swaps first, or none if she hasn't used the layout enough. No key is in two
// swaps, so she can make any of them by itself.
pub fn suggest(layout: Layout, uses: KeyUses) -> List<Swap>? {
  total = uses.total()
  if total < fewest_uses { return none }
  var keys = List<Key>(), swaps = List<Swap>()
  for row in 0..layout.rows {
    for column in 0..layout.columns { keys.push(Key { row, column }) }
  }

  while swaps.size < most_swaps {
    (far, near) = best_swap(keys, uses) else break
    saved = steps_saved(far, near, uses)

    // She has to learn where a key went, which isn't worth less than a step in 20 keys.
    if 20 * saved < total { break }
    steps_saved_per_100_keys = tally.ratio(100 * saved, total) else panic("there are uses")
    swaps.push(Swap { move: far, swap_with: near, steps_saved_per_100_keys })
    keys.retain(key => key != far and key != near)
  }

  swaps
}
