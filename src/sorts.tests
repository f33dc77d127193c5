import random

const nan = 0.0 / 0.0

// The model is std's stable sort, which also puts NaNs last.
fn check<K: Owned + Ordered + Copy>(keys: [K]) {
  slots = List.filled_by(keys.size, slot => Size(slot))
  runs = sorted_runs(slots, _ => {}, slot => keys[slot])
  ordinary = slots.filter(slot => keys[slot] == keys[slot]).sorted_by(slot => keys[slot])
  nans = slots.filter(slot => keys[slot] != keys[slot])
  expect runs.slots == ordinary + nans

  var ends = List<Size>(), end = 0
  for run in ordinary.chunks_by(slot => keys[slot]) {
    end += run.size
    ends.push(end)
  }

  if not nans.is_empty() { ends.push(slots.size) }
  expect runs.ends == ends
}

test "a batch of any size is sorted stably, however many of its keys differ" {
  var rng = random.new(1)
  (size, spread) = (each(0, 1, 127, 128, 3000), each(1, 2, 50, 1_000_000))
  numbers = List.filled_by(size, _ => rng.below(rng.below(spread) + 1))
  check(numbers)
  check(numbers.sorted())
  check(numbers.map(number => "{number}"))
  check(numbers.map(number => if number % 7 == 0 { nan } else { F64(number % 5 - 2) * 0.0 }))
  check(numbers.map(number => (number / 3, if number % 3 == 1 { nan } else { F64(number) })))
}

test "a batch with more distinct keys than there can be splitters is sorted" {
  check(List.filled_by(40_000, number => number * 7919 % 30_011))
}
