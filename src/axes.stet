// What a crossfilter keeps for one dimension: its slots in the order of their keys, and its filter.
//
// An Axis doesn't name its key's type, which is how dimensions of different types share one list.
// Each job that needs a key is a stored function, made by generic code that does know the type.

import ./filters { Cut, Filter, is_nan }
import ./orders { BlockSize, Order, Position, Span, spans_between }
import ./records { Records }

// The order is by key, with NaNs last, and then by arrival.
pub type Axis<Record: Owned> {
  pub readonly order: Order,
  sort: fn(Records<Record>, [Size]) -> List<Size>,
  locate: fn(Records<Record>, Order, Size) -> Position,
  passes: fn(Record) -> Bool,
  edges: fn(Records<Record>, Order) -> List<Position>,
}

pub type Direction = ascending | descending

// Makes an axis that has no slots, and whose filter passes everything.
pub fn Axis.new<Record: Owned, K: Owned + Ordered + Copy>(
  take key: fn(Record) -> K,
  block_size: BlockSize,
) -> Axis<Record> {
  everything = Filter<K>.all
  Axis {
    order: Order.new([], block_size),
    sort: sorted_slots(key, _, _),
    locate: position_of(key, _, _, _),
    passes: key_passes(key, everything, _),
    edges: positions_of_cuts(key, everything.cuts(), _, _),
  }
}

// Whether this is the key that the axis was made with.
pub fn Axis.has_key<Record: Owned, K: Owned + Ordered + Copy>(
  self,
  take key: fn(Record) -> K,
) -> Bool {
  @sort == sorted_slots(key, _, _)
}

pub fn Axis.accepts(self, record: Record) -> Bool { @passes(record) }

// Replaces the filter, and returns the spans of the order whose records cross it.
pub fn Axis.set_filter<Record: Owned, K: Owned + Ordered + Copy>(
  edit self,
  records: Records<Record>,
  take key: fn(Record) -> K,
  take filter: Filter<K>,
) -> List<Span> {
  old_edges = @edges(records, @order)
  @edges = positions_of_cuts(key, filter.cuts(), _, _)
  @passes = key_passes(key, filter, _)
  spans_between(old_edges, @edges(records, @order))
}

// Returns the first few slots that pass both the axis's filter and a test, counting from one end.
pub fn Axis.first_slots(
  self,
  records: Records<Record>,
  direction: Direction,
  count: Size,
  test: fn(Size) -> Bool,
) -> List<Size> {
  var runs = spans_between([], @edges(records, @order)).flat_map(span => @order.runs(span))
  if direction is :descending { runs.reverse() }

  var found = List<Size>()
  for run in runs {
    for step in 0..run.size {
      if found.size == count { return found }
      slot = run[if direction is :descending { run.size - 1 - step } else { step }]
      if test(slot) { found.push(slot) }
    }
  }

  found
}

// Adds slots that are listed in order of arrival, and that arrived after all those it has.
pub fn Axis.insert(edit self, records: Records<Record>, slots: [Size]) {
  // A search for one record costs several times as much as that record's share of a sort.
  if slots.size > records.slot_count() / 8 {
    @order = Order.new(@sort(records, @order.list() + slots), @order.block_size)
  } else {
    for slot in slots { @order.insert(@locate(records, @order, slot), slot) }
  }
}

pub fn Axis.remove(edit self, records: Records<Record>, slot: Size) {
  if @order.remove(@locate(records, @order, slot)) != slot { panic("a record's key never changes") }
}

// Removes the slots that fail a test.
pub fn Axis.retain(edit self, keep: fn(Size) -> Bool) {
  var slots = @order.list()
  slots.retain(keep)
  @order = Order.new(slots, @order.block_size)
}

// Slots that have equal keys stay in the order that they were given in.
fn sorted_slots<Record: Owned, K: Owned + Ordered>(
  key: fn(Record) -> K,
  records: Records<Record>,
  slots: [Size],
) -> List<Size> {
  var keyed = List<(K, Size)>(), nans = List<Size>()
  keyed.reserve(slots.size)
  for slot in slots {
    value = key(records.at(slot))
    if is_nan(value) { nans.push(slot) } else { keyed.push((value, slot)) }
  }

  keyed.sort_with((a, b) => a.0 < b.0)
  keyed.map(pair => pair.1) + nans
}

// Returns where a slot is in the order, or where it belongs.
fn position_of<Record: Owned, K: Owned + Ordered>(
  key: fn(Record) -> K,
  records: Records<Record>,
  order: Order,
  slot: Size,
) -> Position {
  value = key(records.at(slot))
  serial = records.serial_at(slot)
  order.partition_point(other => {
    is_before(key(records.at(other)), records.serial_at(other), value, serial)
  })
}

fn is_before<K: Ordered>(a: K, a_serial: Int, b: K, b_serial: Int) -> Bool {
  if is_nan(a) != is_nan(b) { return is_nan(b) }
  if is_nan(a) or a == b { a_serial < b_serial } else { a < b }
}

fn key_passes<Record: Owned, K: Owned + Ordered>(
  key: fn(Record) -> K,
  filter: Filter<K>,
  record: Record,
) -> Bool {
  filter.accepts(key(record))
}

fn positions_of_cuts<Record: Owned, K: Owned + Ordered>(
  key: fn(Record) -> K,
  cuts: [Cut<K>],
  records: Records<Record>,
  order: Order,
) -> List<Position> {
  cuts.map(cut => order.partition_point(slot => cut.follows(key(records.at(slot)))))
}
