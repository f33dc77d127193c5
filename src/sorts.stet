// Sorts a batch of slots by keys of any ordered type, and finds the runs that share a key.
//
// It's a sample sort. Some of the keys are picked as splitters, and each slot goes in the bucket
// for the splitter that it equals, or for the gap between two. Only the gaps then need sorting, so
// a dimension with few distinct keys costs one short search for each record.

import parallel
import ./filters { is_nan }

// A batch that's smaller than this isn't worth sampling.
const least_sampled = 128
const most_splitters = 1023

// Each thread takes this many slots at a time.
const chunk_size = 512

// Each record is fetched this many records before it's needed.
const lookahead = 16

// Gap g is bucket 2g, the splitter after it is bucket 2g + 1, and the last bucket is for NaNs.
type Bucket = u16

// Slots in order of their keys, and where each run of equal keys ends. NaNs make one run, the last.
pub data Runs { slots: List<Size>, ends: List<Size> }

// Slots that have equal keys stay in the order that they were given in. `fetch` is told of a slot
// whose key will soon be needed.
pub fn sorted_runs<K: Owned + Ordered + Copy>(
  slots: [Size],
  fetch: pure fn(Size),
  key_at: pure fn(Size) -> K,
) -> Runs {
  splitters = if slots.size < least_sampled { List<K>() } else { splitters_of(slots, key_at) }
  if splitters.is_empty() {
    var sorted = copy slots
    ends = sort_part(edit sorted, 0, fetch, key_at)
    return Runs { slots: sorted, ends }
  }

  var buckets = List.filled(slots.size, Bucket(0))
  buckets.parallel_chunks(chunk_size, (start, edit chunk) => {
    for at, edit bucket in chunk {
      if start + at + lookahead < slots.size { fetch(slots[start + at + lookahead]) }
      bucket = bucket_of(key_at(slots[start + at]), splitters)
    }
  })

  var sorted = List<Size>.filled(slots.size, 0)
  bounds = distribute(slots, buckets, 2 * splitters.size + 2, edit sorted)
  ends = parallel.map_parts(edit sorted, bounds, (bucket, edit part) => {
    if part.is_empty() { return List<Size>() }
    if bucket % 2 == 1 {
      [bounds[bucket + 1]]
    } else {
      sort_part(edit part, bounds[bucket], fetch, key_at)
    }
  })

  Runs { slots: sorted, ends: ends.flatten() }
}

// Returns the distinct keys of an evenly spaced sample, in order.
fn splitters_of<K: Owned + Ordered + Copy>(slots: [Size], key_at: pure fn(Size) -> K) -> List<K> {
  count = min(slots.size / 16, most_splitters)
  var splitters =
    List.filled_by(count, at => key_at(slots[(2 * at + 1) * slots.size / (2 * count)]))
  splitters.retain(key => not is_nan(key))
  splitters.sort()
  splitters.dedup()
  splitters
}

inline fn bucket_of<K: Owned + Ordered>(key: K, splitters: [K]) -> Bucket {
  if is_nan(key) { return Bucket(2 * splitters.size + 1) }
  gap = splitters.partition_point(splitter => splitter < key)
  Bucket(2 * gap + Int(gap < splitters.size and splitters[gap] == key))
}

// Copies the slots bucket by bucket, and returns where each bucket starts and where the last ends.
fn distribute(
  slots: [Size],
  buckets: [Bucket],
  bucket_count: Size,
  edit sorted: [Size],
) -> List<Int> {
  var bounds = List.filled(bucket_count + 1, 0)
  for bucket in buckets { bounds[Int(bucket) + 1] += 1 }
  for bucket in 0..bucket_count { bounds[bucket + 1] += bounds[bucket] }

  var next = copy bounds
  for at, bucket in buckets {
    sorted[next[bucket]] = slots[at]
    next[bucket] += 1
  }

  bounds
}

// Returns where each run ends, in a list whose first `start` slots come before these.
fn sort_part<K: Owned + Ordered + Copy>(
  edit slots: [Size],
  start: Size,
  fetch: pure fn(Size),
  key_at: pure fn(Size) -> K,
) -> List<Size> {
  for slot in slots.first_items(4 * lookahead) { fetch(slot) }
  var keyed = slots.map(slot => (key_at(slot), slot)), ends = List<Size>()
  keyed.sort_by(pair => pair.0)
  ends.reserve(slots.size)
  for at, pair in keyed {
    slots[at] = pair.1
    if at + 1 == keyed.size or not is_tie(pair.0, keyed[at + 1].0) { ends.push(start + at + 1) }
  }

  ends
}

fn is_tie<K: Ordered>(a: K, b: K) -> Bool { a == b or (is_nan(a) and is_nan(b)) }
