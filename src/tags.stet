// Every key of every record on one tag dimension, in order. Each is called a tag here, and is kept
// as a slot and a place in that record's list, so that nothing has to name the keys' type.

import ./columns { Column }
import ./filters { Cut }
import ./orders { BlockSize, Order, Passage, Position, Span, one_run_each }
import ./rankings { is_no_later }
import ./records { Records }
import ./sorts { Runs, sorted_runs }

// The searches for a batch are divided into shares, for threads to take.
const share_count = 16
const least_share = 256

// A list of keys that's longer than this is worth keeping between the looks of some searches.
const longest_short_list = 16

pub type Tags {
  // The tags' numbers by key, with NaNs last, and then by arrival.
  pub readonly order: Order,

  // The slots whose records have no keys, in order of arrival.
  pub readonly keyless: Order,

  slots: Column = Column.new(),
  places: Column = Column.new(),
  next_number: Size = 0,
  vacant: List<Size> = [],
}

pub fn Tags.new(block_size: BlockSize) -> Tags {
  Tags { order: Order.new([], block_size), keyless: Order.new([], block_size) }
}

pub inline fn Tags.slot_of(self, tag: Size) -> Size { @slots.at(tag) }

// Adds slots that are listed in order of arrival, and that arrived after all those it has.
pub fn Tags.insert<Record: Owned, K: Owned + Ordered + Copy>(
  edit self,
  records: Records<Record>,
  keys_of: pure fn(Record) -> List<K>,
  slots: [Size],
) {
  batch = @new_tags(records, keys_of, slots)
  positions = @search_each(records, keys_of, batch, (key, new) => is_no_later(key, new))
  @order.insert_runs(batch.sorted_tags(), batch.runs.ends, positions)
  if not batch.keyless.is_empty() {
    @keyless.insert_runs(batch.keyless, [batch.keyless.size], [@keyless.end()])
  }
}

// Like `insert`, for slots that may have arrived before some that it has. Keys are slow to look at,
// so it finds the ties of each different one first, and then searches those just by arrival.
pub fn Tags.insert_among_ties<Record: Owned, K: Owned + Ordered + Copy>(
  edit self,
  records: Records<Record>,
  keys_of: pure fn(Record) -> List<K>,
  slots: [Size],
) {
  batch = @new_tags(records, keys_of, slots)
  starts = @search_each(records, keys_of, batch, (key, new) => not is_no_later(new, key))
  ends = @search_each(records, keys_of, batch, (key, new) => is_no_later(key, new))
  insert_by_arrival(
    edit @order,
    batch.sorted_tags(),
    tag => records.serial_at(@slots.at(tag)),
    at => {
      run = batch.runs.ends.partition_point(end => end <= at)
      Span { start: starts[run], end: ends[run] }
    },
  )

  whole = @keyless.whole()
  insert_by_arrival(edit @keyless, batch.keyless, slot => records.serial_at(slot), _ => whole)
}

// `ties_at` gives the span of the order that an item belongs in, by its index.
fn insert_by_arrival(
  edit order: Order,
  items: [Size],
  serial_of: pure fn(Size) -> Int,
  ties_at: pure fn(Size) -> Span,
) {
  var positions = List.filled(items.size, order.end())
  positions.parallel_chunks(least_share, (first, edit share) => {
    for at, edit position in share {
      serial = serial_of(items[first + at])
      position = order.partition_point_in(ties_at(first + at), tie => serial_of(tie) <= serial)
    }
  })

  order.insert_runs(items, one_run_each(items.size), positions)
}

// Tags that aren't in the order yet, and their keys. The runs are of indexes in those two lists.
data Batch<K: Owned> { tags: List<Size>, keys: List<K>, runs: Runs, keyless: List<Size> }

fn Batch.sorted_tags(self) -> List<Size> { @runs.slots.map(at => @tags[at]) }

fn Tags.new_tags<Record: Owned, K: Owned + Ordered + Copy>(
  edit self,
  records: Records<Record>,
  keys_of: pure fn(Record) -> List<K>,
  slots: [Size],
) -> Batch<K> {
  var keys = List<K>(), tags = List<Size>(), keyless = List<Size>()
  for slot in slots {
    own = keys_of(records.at(slot))
    if own.is_empty() { keyless.push(slot) }
    for place in 0..own.size { tags.push(@add_tag(slot, place)) }
    keys.append(own)
  }

  indexes = List.filled_by(keys.size, at => Size(at))
  runs = sorted_runs(indexes, at => keys.prefetch(at), at => keys[at])
  Batch { tags, keys, runs, keyless }
}

// Returns where a test of the tags' keys against each run's key begins to fail.
fn Tags.search_each<Record: Owned, K: Owned>(
  self,
  records: Records<Record>,
  keys_of: pure fn(Record) -> List<K>,
  batch: Batch<K>,
  is_early: pure fn(K, K) -> Bool,
) -> List<Position> {
  runs = batch.runs
  var positions = List.filled(runs.ends.size, @order.end())
  positions.parallel_chunks(max(positions.size / share_count, least_share), (first, edit share) => {
    var long_lists = Map<Size, List<K>>()
    for at, edit position in share {
      new_key = batch.keys[runs.slots[runs.ends[first + at] - 1]]
      position = @search(records, keys_of, edit long_lists, key => is_early(key, new_key))
    }
  })

  positions
}

fn Tags.add_tag(edit self, slot: Size, place: Size) -> Size {
  tag = @vacant.pop() else @next_number
  if tag == @next_number { @next_number += 1 }
  @slots.set(tag, slot)
  @places.set(tag, place)
  tag
}

// Takes out the removed records.
pub fn Tags.sweep<Record: Owned>(edit self, records: Records<Record>) {
  @keyless.sweep(0, Size.largest(), slot => records.survives(slot))
  leaving = @order.list().filter(tag => not records.survives(@slots.at(tag)))
  low = leaving.min() else return
  high = leaving.max() else return
  @order.sweep(low, high, tag => records.survives(@slots.at(tag)))
  @vacant.append(leaving)
}

// Takes out the tags of removed records that are near a move, if they crowd it.
pub fn Tags.sweep_if_crowded<Record: Owned>(edit self, records: Records<Record>, passage: Passage) {
  @vacant.append(@order.sweep_if_crowded(passage, tag => records.survives(@slots.at(tag))))
}

// The same for a move that passes over the records with no keys.
pub fn Tags.sweep_keyless_if_crowded<Record: Owned>(
  edit self,
  records: Records<Record>,
  passage: Passage,
) {
  _ = @keyless.sweep_if_crowded(passage, slot => records.survives(slot))
}

// Returns the slot of each tag in some spans, even if its record has been removed.
pub fn Tags.slots_in(self, spans: [Span]) -> List<Size> {
  var slots = List<Size>()
  @order.each_in(spans, tag => slots.push(@slots.at(tag)))
  slots
}

// Returns where each cut falls in the order.
pub fn Tags.positions_of<Record: Owned, K: Owned + Ordered>(
  self,
  records: Records<Record>,
  keys_of: fn(Record) -> List<K>,
  cuts: [Cut<K>],
) -> List<Position> {
  var long_lists = Map<Size, List<K>>()
  cuts.map(cut => @search(records, keys_of, edit long_lists, key => cut.follows(key)))
}

// Returns the position of the first tag whose key fails the test. A look at one key makes its
// record's whole list, so without `long_lists` a search for each of them would take quadratic time.
fn Tags.search<Record: Owned, K: Owned>(
  self,
  records: Records<Record>,
  keys_of: fn(Record) -> List<K>,
  edit long_lists: Map<Size, List<K>>,
  is_early: fn(K) -> Bool,
) -> Position {
  @order.partition_point(tag => {
    (slot, place) = (@slots.at(tag), @places.at(tag))
    if long_lists.get(slot) is some(known) { return is_early(known[place]) }
    keys = keys_of(records.at(slot))
    answer = is_early(keys[place])
    if keys.size > longest_short_list { long_lists[slot] = keys }
    answer
  })
}
