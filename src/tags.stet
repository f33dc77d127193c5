// Every key of every record on one tag dimension, in order. Each is called a tag here, and is kept
// as a slot and a place in that record's list, so that nothing has to name the keys' type.

import ./columns { Column }
import ./filters { Cut }
import ./orders { BlockSize, Order, Position }
import ./rankings { is_no_later }
import ./records { Records }
import ./sorts { sorted_runs }

// The searches for a batch are divided into shares, for threads to take.
const share_count = 16
const least_share = 256

// A list of keys that's longer than this is worth keeping between the looks of some searches.
const longest_short_list = 16

pub type Tags {
  // The tags' numbers by key, with NaNs last, and then by arrival.
  pub readonly order: Order,

  // The slots whose records have no keys, in order of arrival.
  pub readonly keyless: Order,

  slots: Column = Column.new(),
  places: Column = Column.new(),
  next_number: Size = 0,
  vacant: List<Size> = [],
}

pub fn Tags.new(block_size: BlockSize) -> Tags {
  Tags { order: Order.new([], block_size), keyless: Order.new([], block_size) }
}

pub inline fn Tags.slot_of(self, tag: Size) -> Size { @slots.at(tag) }

// Adds slots that are listed in order of arrival, and that arrived after all those it has.
pub fn Tags.insert<Record: Owned, K: Owned + Ordered + Copy>(
  edit self,
  records: Records<Record>,
  keys_of: pure fn(Record) -> List<K>,
  slots: [Size],
) {
  var keys = List<K>(), tags = List<Size>(), keyless = List<Size>()
  for slot in slots {
    own = keys_of(records.at(slot))
    if own.is_empty() { keyless.push(slot) }
    for place in 0..own.size { tags.push(@add_tag(slot, place)) }
    keys.append(own)
  }

  indexes = List.filled_by(keys.size, at => Size(at))
  runs = sorted_runs(indexes, at => keys.prefetch(at), at => keys[at])
  var positions = List.filled(runs.ends.size, @order.end())
  positions.parallel_chunks(max(positions.size / share_count, least_share), (first, edit share) => {
    var long_lists = Map<Size, List<K>>()
    for at, edit position in share {
      new_key = keys[runs.slots[runs.ends[first + at] - 1]]
      position = @search(records, keys_of, edit long_lists, key => is_no_later(key, new_key))
    }
  })

  @order.insert_runs(runs.slots.map(at => tags[at]), runs.ends, positions)
  if not keyless.is_empty() {
    @keyless.insert_runs(keyless, [keyless.size], [@keyless.end()])
  }
}

fn Tags.add_tag(edit self, slot: Size, place: Size) -> Size {
  tag = @vacant.pop() else @next_number
  if tag == @next_number { @next_number += 1 }
  @slots.set(tag, slot)
  @places.set(tag, place)
  tag
}

// Removes the slots that fail a test.
pub fn Tags.retain(edit self, keep: pure fn(Size) -> Bool) {
  @keyless.retain(0, Size.largest(), keep)
  leaving = @order.list().filter(tag => not keep(@slots.at(tag)))
  low = leaving.min() else return
  high = leaving.max() else return
  @order.retain(low, high, tag => keep(@slots.at(tag)))
  @vacant.append(leaving)
}

// Returns where each cut falls in the order.
pub fn Tags.positions_of<Record: Owned, K: Owned + Ordered>(
  self,
  records: Records<Record>,
  keys_of: fn(Record) -> List<K>,
  cuts: [Cut<K>],
) -> List<Position> {
  var long_lists = Map<Size, List<K>>()
  cuts.map(cut => @search(records, keys_of, edit long_lists, key => cut.follows(key)))
}

// Returns the position of the first tag whose key fails the test. A look at one key makes its
// record's whole list, so without `long_lists` a search for each of them would take quadratic time.
fn Tags.search<Record: Owned, K: Owned>(
  self,
  records: Records<Record>,
  keys_of: fn(Record) -> List<K>,
  edit long_lists: Map<Size, List<K>>,
  is_early: fn(K) -> Bool,
) -> Position {
  @order.partition_point(tag => {
    (slot, place) = (@slots.at(tag), @places.at(tag))
    if long_lists.get(slot) is some(known) { return is_early(known[place]) }
    keys = keys_of(records.at(slot))
    answer = is_early(keys[place])
    if keys.size > longest_short_list { long_lists[slot] = keys }
    answer
  })
}
