// What a crossfilter keeps for one dimension: its slots in the order of their keys, and its filter.
//
// An Axis doesn't name its key's type, which is how dimensions of different types share one list.
// Each job that needs a key is a stored function, made by generic code that does know the type.

import ./filters { Cut, Filter }
import ./orders { BlockSize, Direction, Order, Position, Span, lane_count, spans_between }
import ./rankings { is_no_later }
import ./records { Records }
import ./sorts { Runs, sorted_runs }

// Stands for a key of any type. Two are equal if they have the same function and bound arguments.
pub type KeyName<Record: Owned> = fn(Record)

pub fn name_of<Record: Owned, K: Owned>(take key: fn(Record) -> K) -> KeyName<Record> {
  ignore(key, _)
}

fn ignore<Record: Owned, K: Owned>(_key: fn(Record) -> K, _record: Record) {}

// The order is by key, with NaNs last, and then by arrival. It has removed records too, until
// they're swept out.
pub type Axis<Record: Owned> {
  pub readonly order: Order,
  pub readonly key_name: KeyName<Record>,
  sort: fn(Records<Record>, [Size]) -> Runs,
  locate_runs: fn(Records<Record>, Order, Runs) -> List<Position>,
  locate: fn(Records<Record>, Order, Size) -> Position,
  passes: fn(Record) -> Bool,
  edges: fn(Records<Record>, Order) -> List<Position>,
}

// Makes an axis that has no slots, and whose filter passes everything.
pub fn Axis.new<Record: Owned, K: Owned + Ordered + Copy>(
  take key: fn(Record) -> K,
  block_size: BlockSize,
) -> Axis<Record> {
  everything = Filter<K>.all
  Axis {
    order: Order.new([], block_size),
    key_name: name_of(key),
    sort: runs_of(key, _, _),
    locate_runs: positions_of_runs(key, _, _, _),
    locate: position_of(key, _, _, _),
    passes: key_passes(key, everything, _),
    edges: positions_of_cuts(key, everything.cuts(), _, _),
  }
}

pub fn Axis.accepts(self, record: Record) -> Bool { @passes(record) }

// Replaces the filter, and returns the spans of the order whose records cross it.
pub fn Axis.set_filter<Record: Owned, K: Owned + Ordered + Copy>(
  edit self,
  records: Records<Record>,
  take key: fn(Record) -> K,
  take filter: Filter<K>,
) -> List<Span> {
  old_edges = @edges(records, @order)
  @edges = positions_of_cuts(key, filter.cuts(), _, _)
  @passes = key_passes(key, filter, _)
  spans_between(old_edges, @edges(records, @order))
}

// Returns the spans of the order whose records pass the filter.
pub fn Axis.passing_spans(self, records: Records<Record>) -> List<Span> {
  spans_between([], @edges(records, @order))
}

// Returns the first few slots that pass both the axis's filter and a test, counting from one end.
// Returns none if more than `patience` slots on the way fail the test.
pub fn Axis.first_slots(
  self,
  records: Records<Record>,
  direction: Direction,
  count: Size,
  patience: Size,
  test: fn(Size) -> Bool,
) -> List<Size>? {
  if count == 0 { return List<Size>() }
  var spans = @passing_spans(records), found = List<Size>(), passed_over = 0
  if direction is :descending { spans.reverse() }
  for span in spans {
    is_unfinished = @order.walk(span, direction, slot => {
      if test(slot) {
        found.push(slot)
        found.size < count
      } else {
        passed_over += 1
        passed_over <= patience
      }
    })

    if not is_unfinished { break }
  }

  if passed_over > patience { none } else { found }
}

// Sorts any slots by the axis's key. Those that tie stay in the order that they were given in.
pub fn Axis.sorted(self, records: Records<Record>, slots: [Size]) -> List<Size> {
  @sort(records, slots).slots
}

// Adds slots that are listed in order of arrival, and that arrived after all those it has.
pub fn Axis.insert(edit self, records: Records<Record>, slots: [Size]) {
  if slots is [slot] {
    @order.insert(@locate(records, @order, slot), slot)
  } else {
    runs = @sort(records, slots)
    var positions = @locate_runs(records, @order, runs), ends = take runs.ends

    // The rest all go at the end, so they're inserted as one run.
    if positions.size < ends.size {
      ends.truncate(positions.size)
      ends.push(slots.size)
      positions.push(@order.end())
    }

    @order.insert_runs(runs.slots, ends, positions)
  }
}

// Removes the slots from `low` to `high` that fail a test.
pub fn Axis.retain(edit self, low: Size, high: Size, keep: pure fn(Size) -> Bool) {
  @order.retain(low, high, keep)
}

fn runs_of<Record: Owned, K: Owned + Ordered + Copy>(
  key: fn(Record) -> K,
  records: Records<Record>,
  slots: [Size],
) -> Runs {
  sorted_runs(slots, slot => records.prefetch(slot), slot => key(records.at(slot)))
}

// Returns where each run of new slots belongs, apart from those that come after the whole order.
// That takes one search, however long the run is.
fn positions_of_runs<Record: Owned, K: Owned + Ordered>(
  key: fn(Record) -> K,
  records: Records<Record>,
  order: Order,
  runs: Runs,
) -> List<Position> {
  last = order.last() else return []
  last_key = key(records.at(last))
  count = runs.ends.partition_point(
    end => not is_no_later(last_key, key(records.at(runs.slots[end - 1])))
  )

  var positions = List<Position>()
  positions.reserve_exact(count + 1)
  positions.grow_to(count, order.end())
  positions.parallel_chunks(lane_count, (first, edit chunk) => {
    ends = runs.ends[first..first + chunk.size]
    for end in ends { records.prefetch(runs.slots[end - 1]) }
    keys = ends.map(end => key(records.at(runs.slots[end - 1])))
    order.partition_points(
      keys,
      edit chunk,
      slot => records.prefetch(slot),
      (slot, new_key) => { is_no_later(key(records.at(slot)), new_key) },
    )
  })

  positions
}

// Returns where a new slot belongs.
fn position_of<Record: Owned, K: Owned + Ordered>(
  key: fn(Record) -> K,
  records: Records<Record>,
  order: Order,
  slot: Size,
) -> Position {
  new_key = key(records.at(slot))
  order.partition_point(other => is_no_later(key(records.at(other)), new_key))
}

fn key_passes<Record: Owned, K: Owned + Ordered>(
  key: fn(Record) -> K,
  filter: Filter<K>,
  record: Record,
) -> Bool {
  filter.accepts(key(record))
}

fn positions_of_cuts<Record: Owned, K: Owned + Ordered>(
  key: fn(Record) -> K,
  cuts: [Cut<K>],
  records: Records<Record>,
  order: Order,
) -> List<Position> {
  cuts.map(cut => order.partition_point(slot => cut.follows(key(records.at(slot)))))
}
