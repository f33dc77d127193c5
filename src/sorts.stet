// Sorts a batch of slots by keys of any ordered type, and finds the runs that share a key.

import ./filters { is_nan }

// Slots in order of their keys, and where each run of equal keys ends. NaNs make one run, the last.
pub data Runs { slots: List<Size>, ends: List<Size> }

// Slots that have equal keys stay in the order that they were given in.
pub fn sorted_runs<K: Owned + Ordered + Copy>(slots: [Size], key_at: pure fn(Size) -> K) -> Runs {
  var sorted = copy slots
  ends = sort_part(edit sorted, 0, key_at)
  Runs { slots: sorted, ends }
}

// Returns where each run ends, in a list whose first `start` slots come before these.
fn sort_part<K: Owned + Ordered + Copy>(
  edit slots: [Size],
  start: Size,
  key_at: pure fn(Size) -> K,
) -> List<Size> {
  var keyed = slots.map(slot => (key_at(slot), slot)), ends = List<Size>()
  keyed.sort_by(pair => pair.0)
  ends.reserve(slots.size)
  for at, pair in keyed {
    slots[at] = pair.1
    if at + 1 == keyed.size or not is_tie(pair.0, keyed[at + 1].0) { ends.push(start + at + 1) }
  }

  ends
}

fn is_tie<K: Ordered>(a: K, b: K) -> Bool { a == b or (is_nan(a) and is_nan(b)) }
