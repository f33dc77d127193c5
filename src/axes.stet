// What a crossfilter keeps for one dimension: its slots in the order of their keys, and its filter.
//
// An Axis doesn't name its key's type, which is how dimensions of different types share one list.
// Each job that needs a key is a stored function, made by generic code that does know the type.

part proofs/axes

import ./filters { Cut, Filter, is_enclosed }
import ./histories { Mark }
import ./orders {
  BlockSize, Direction, Order, Passage, Position, Span, are_ends_of, fits_at, is_inside,
  is_sorted_by, lane_count, one_run_each, places_are_in_order, positions_compare, spans_between,
  stays_sorted,
}
import ./rankings { is_earlier_or, is_no_later }
import ./records { Records }
import ./sorts { Runs, sorted_runs }
import ./tokens { Token }

// A large table may be bound to a key, so everything that keeps the key shares one copy.
pub type SharedKey<Record: Owned, K: Owned> = Frozen<fn(Record) -> K>

// Stands for a key of any type. A list is ordered, so one function can be the key of both kinds of
// dimension. The mark is of its crossfilter's history when it was added.
pub data KeyName { key: Token, is_tagged: Bool, mark: Mark }

// Whether two keys were added after the same history, and aren't known to differ. Equal keys may
// still give other answers, as when two Sets have another order. One that holds a NaN isn't even
// equal to itself.
pub fn KeyName.matches(self, other: KeyName) -> Bool {
  @mark == other.mark
    and @is_tagged == other.is_tagged
    and (@key == other.key or (@key != @key and other.key != other.key))
}

// The order is by key, with NaNs last, and then by arrival. It has removed records too, until
// they're swept out.
pub type Axis<Record: Owned> {
  pub readonly order: Order,
  pub readonly key_name: KeyName,
  sort: fn(Records<Record>, [Size]) -> Runs,
  place_runs: fn(edit Order, Records<Record>, take Runs),
  place: fn(edit Order, Records<Record>, Size),
  place_among_ties: fn(edit Order, Records<Record>, [Size]),
  passes: fn(Record) -> Bool,
  edges: EdgeFinder<Record>,
}

type EdgeFinder<Record: Owned> = fn(Records<Record>, Order) -> List<Position>

// Makes an axis that has no slots, and whose filter passes everything.
pub fn Axis.new<Record: Owned, K: Owned + Ordered + Copy>(
  take key: SharedKey<Record, K>,
  mark: Mark,
  block_size: BlockSize,
) -> Axis<Record> {
  everything = Filter<K>.all
  Axis {
    order: Order.new([], block_size),
    key_name: KeyName { key: Token.of(key), is_tagged: false, mark },
    sort: runs_of(key, _, _),
    place_runs: insert_runs_by(key, _, _, _),
    place: insert_by(key, _, _, _),
    place_among_ties: insert_among_ties_by(key, _, _, _),
    passes: key_passes(key, everything.cuts(), _),
    edges: edge_finder(key, everything),
  }
}

pub fn Axis.accepts(self, record: Record) -> Bool { @passes(record) }

// Replaces the filter, and returns the spans of the order whose records cross it.
pub fn Axis.set_filter<Record: Owned, K: Owned + Ordered + Copy>(
  edit self,
  records: Records<Record>,
  take key: SharedKey<Record, K>,
  take filter: Filter<K>,
) -> List<Span> {
  claim identical(@edges, edge_finder(key, filter)) and @order == old @order

  // A record is in one span if just one of the two filters accepts it, and otherwise it's in none.
  claim every earlier: Filter<K> {
    if identical(old @edges, edge_finder(key, earlier))
        and is_sorted(@order.slots(), key, records) {
      every at: Position {
        if key_at(@order, at, key, records) is some(its_key) {
          result.count(span => span.start <= at and at < span.end)
            == Int(earlier.accepts(its_key) != filter.accepts(its_key))
        }
      }
    }
  }

  old_edges = @edges(records, @order)

  // Without this step, the search for a proof takes over a minute.
  prove every earlier: Filter<K> {
    if identical(@edges, edge_finder(key, earlier)) and is_sorted(@order.slots(), key, records) {
      every at: Position {
        if key_at(@order, at, key, records) is some(its_key) {
          is_inside(old_edges, at) == earlier.accepts(its_key)
        }
      }
    }
  }

  @edges = edge_finder(key, filter)
  @passes = key_passes(key, filter.cuts(), _)
  spans_between(old_edges, @edges(records, @order))
}

// Returns the spans of the order whose records pass the filter.
pub fn Axis.passing_spans(self, records: Records<Record>) -> List<Span> {
  spans_between([], @edges(records, @order))
}

// Returns the first few slots that pass both the axis's filter and a test, counting from one end.
// Returns none if more than `patience` slots on the way fail the test.
pub fn Axis.first_slots(
  self,
  records: Records<Record>,
  direction: Direction,
  count: Size,
  patience: Size,
  test: fn(Size) -> Bool,
) -> List<Size>? {
  if count == 0 { return List<Size>() }
  var spans = @passing_spans(records), found = List<Size>(), passed_over = 0
  if direction is :descending { spans.reverse() }
  for span in spans {
    is_unfinished = @order.walk(span, direction, slot => {
      if test(slot) {
        found.push(slot)
        found.size < count
      } else {
        passed_over += 1
        passed_over <= patience
      }
    })

    if not is_unfinished { break }
  }

  if passed_over > patience { none } else { found }
}

// Sorts any slots by the axis's key. Those that tie stay in the order that they were given in.
pub fn Axis.sorted(self, records: Records<Record>, slots: [Size]) -> List<Size> {
  @sort(records, slots).slots
}

// Adds slots that are listed in order of arrival, and that arrived after all those it has.
pub fn Axis.insert(edit self, records: Records<Record>, slots: [Size]) {
  if slots is [slot] {
    @place(edit @order, records, slot)
  } else {
    @place_runs(edit @order, records, @sort(records, slots))
  }
}

// Like `insert`, for slots that may have arrived before some that it has.
pub fn Axis.insert_among_ties(edit self, records: Records<Record>, slots: [Size]) {
  @place_among_ties(edit @order, records, @sorted(records, slots))
}

// Takes out the removed records, whose slots are all from `low` to `high`.
pub fn Axis.sweep(edit self, records: Records<Record>, low: Size, high: Size) {
  @order.sweep(low, high, slot => records.survives(slot))
}

// Takes out the removed records that are near a move, if they crowd it.
pub fn Axis.sweep_if_crowded(edit self, records: Records<Record>, passage: Passage) {
  _ = @order.sweep_if_crowded(passage, slot => records.survives(slot))
}

fn runs_of<Record: Owned, K: Owned + Ordered + Copy>(
  key: SharedKey<Record, K>,
  records: Records<Record>,
  slots: [Size],
) -> Runs {
  tested claim are_sorted(result, key, records) and is_permutation(result.slots, slots)

  key_of = key.value
  sorted_runs(slots, slot => records.prefetch(slot), slot => key_of(records.at(slot)))
}

// Returns where each run of new slots belongs, apart from those that come after the whole order.
// That takes one search, however long the run is.
fn positions_of_runs<Record: Owned, K: Owned + Ordered>(
  key: fn(Record) -> K,
  records: Records<Record>,
  order: Order,
  runs: Runs,
) -> List<Position> {
  spec is_fair = is_sorted(order.slots(), key, records) and are_sorted(runs, key, records)

  claim result.size <= runs.ends.size
  claim if is_fair {
    every run, end in runs.ends {
      order.is_place_of(
        result.get(run) else order.end(),
        runs.slots[end - 1],
        (a, b) => may_precede(a, b, key, records),
      )
    }
  }

  last = order.last() else return []
  last_key = key(records.at(last))
  count = runs.ends.partition_point(
    end => not is_no_later(last_key, key(records.at(runs.slots[end - 1])))
  )

  var positions = List<Position>()
  positions.reserve_exact(count + 1)
  positions.grow_to(count, order.end())
  positions.parallel_chunks(lane_count, (first, edit chunk) => {
    invariant positions.size == count
    invariant if is_fair {
      every run in 0..min(first, count) {
        order.is_place_of(
          positions[run],
          runs.slots[runs.ends[run] - 1],
          (a, b) => may_precede(a, b, key, records),
        )
      }
    }

    locate(key, records, order, runs.slots, runs.ends[first..first + chunk.size], edit chunk)
  })

  positions
}

// Finds where each of a few runs belongs, by its last slot.
inline fn locate<Record: Owned, K: Owned + Ordered>(
  key: fn(Record) -> K,
  records: Records<Record>,
  order: Order,
  slots: [Size],
  ends: [Size],
  edit positions: [Position],
) {
  spec is_fair = is_sorted(order.slots(), key, records)
    and every j in 0..ends.size { 1 <= ends[j] <= slots.size }
    and every j in 0..ends.size {
      every i in 0..j + 1 {
        may_precede(slots[ends[i] - 1], slots[ends[j] - 1], key, records)
      }
    }

  claim if is_fair {
    every run, end in ends {
      order.is_place_of(positions[run], slots[end - 1], (a, b) => may_precede(a, b, key, records))
    }
  }

  for end in ends { records.prefetch(slots[end - 1]) }
  keys = ends.map(end => key(records.at(slots[end - 1])))

  order.partition_points(
    keys,
    edit positions,
    slot => records.prefetch(slot),
    (slot, new_key) => is_no_later(key(records.at(slot)), new_key),
  )
}

fn insert_by<Record: Owned, K: Owned + Ordered>(
  key: SharedKey<Record, K>,
  edit order: Order,
  records: Records<Record>,
  slot: Size,
) {
  // The dimension stays sorted, and loses no slot.
  claim if is_sorted((old order).slots(), key, records) and is_sorted([slot], key, records) {
    is_sorted(order.slots(), key, records)
      and is_permutation(order.slots(), (old order).slots() + [slot])
  }

  key_of = key.value
  new_key = key_of(records.at(slot))
  at = order.partition_point(other => is_no_later(key_of(records.at(other)), new_key))

  order.insert(at, slot)
}

fn insert_runs_by<Record: Owned, K: Owned + Ordered>(
  key: SharedKey<Record, K>,
  edit order: Order,
  records: Records<Record>,
  take runs: Runs,
) {
  spec is_fair = is_sorted((old order).slots(), key, records) and are_sorted(old runs, key, records)

  // The dimension stays sorted, and loses no slot.
  claim if is_fair {
    is_sorted(order.slots(), key, records)
      and is_permutation(order.slots(), (old order).slots() + runs.slots)
  }

  var positions = positions_of_runs(key, records, order, runs), ends = take runs.ends

  // The rest all go at the end, so they're inserted as one run.
  if positions.size < ends.size {
    ends.truncate(positions.size)
    ends.push(runs.slots.size)
    positions.push(order.end())
  }

  proof if is_fair {
    prove every run, at in positions {
      order.is_place_of(
        at,
        (old runs).slots[(old runs).ends[run] - 1],
        (a, b) => may_precede(a, b, key, records),
      )
    }

    prove every j in 0..positions.size {
      every i in 0..j { positions[i] <= positions[j] }
    } by {
      (early, late) =
        ((old runs).slots[(old runs).ends[i] - 1], (old runs).slots[(old runs).ends[j] - 1])
      places_are_in_order(
        order,
        positions[i],
        early,
        positions[j],
        late,
        (a, b) => may_precede(a, b, key, records),
      )
    }

    stays_sorted(
      order,
      (old runs).slots,
      ends,
      positions,
      (a, b) => may_precede(a, b, key, records),
    )
  }

  order.insert_runs(runs.slots, ends, positions)
}

// The slots are in order of key, and then of arrival. Each takes a search of its own.
fn insert_among_ties_by<Record: Owned, K: Owned + Ordered>(
  key: SharedKey<Record, K>,
  edit order: Order,
  records: Records<Record>,
  slots: [Size],
) {
  spec is_fair = is_listed((old order).slots(), key, records) and is_listed(slots, key, records)

  // The dimension stays in order of key and then of arrival, and loses no slot.
  claim if is_fair {
    is_listed(order.slots(), key, records)
      and is_permutation(order.slots(), (old order).slots() + slots)
  }

  var positions = List.filled(slots.size, order.end())
  positions.parallel_chunks(lane_count, (first, edit chunk) => {
    invariant positions.size == slots.size
    invariant if is_fair {
      every at in 0..min(first, slots.size) {
        order.is_place_of(positions[at], slots[at], (a, b) => is_listed_first(a, b, key, records))
      }
    }

    locate_among_ties(key, records, order, slots[first..first + chunk.size], edit chunk)
  })

  ends = one_run_each(slots.size)
  proof if is_fair {
    prove every j in 0..positions.size {
      every i in 0..j { positions[i] <= positions[j] }
    } by {
      places_are_in_order(
        order,
        positions[i],
        slots[i],
        positions[j],
        slots[j],
        (a, b) => is_listed_first(a, b, key, records),
      )
    }

    stays_sorted(order, slots, ends, positions, (a, b) => is_listed_first(a, b, key, records))
  }

  order.insert_runs(slots, ends, positions)
}

inline fn locate_among_ties<Record: Owned, K: Owned + Ordered>(
  key: fn(Record) -> K,
  records: Records<Record>,
  order: Order,
  slots: [Size],
  edit positions: [Position],
) {
  claim if is_listed(order.slots(), key, records) and is_listed(slots, key, records) {
    every at, slot in slots {
      order.is_place_of(positions[at], slot, (a, b) => is_listed_first(a, b, key, records))
    }
  }

  places = slots.map(slot => (key(records.at(slot)), records.serial_at(slot)))
  order.partition_points(
    places,
    edit positions,
    slot => records.prefetch(slot),
    (slot, place) => {
      is_earlier_or(key(records.at(slot)), place.0, () => records.serial_at(slot) <= place.1)
    },
  )
}

fn key_passes<Record: Owned, K: Owned + Ordered>(
  key: SharedKey<Record, K>,
  cuts: [Cut<K>],
  record: Record,
) -> Bool {
  key_of = key.value
  is_enclosed(key_of(record), cuts)
}

fn edge_finder<Record: Owned, K: Owned + Ordered + Copy>(
  take key: SharedKey<Record, K>,
  take filter: Filter<K>,
) -> EdgeFinder<Record> {
  edges_of(key, filter, _, _)
}

fn edges_of<Record: Owned, K: Owned + Ordered + Copy>(
  key: SharedKey<Record, K>,
  filter: Filter<K>,
  records: Records<Record>,
  order: Order,
) -> List<Position> {
  claim if is_sorted(order.slots(), key, records) {
    every at: Position {
      if key_at(order, at, key, records) is some(its_key) {
        is_inside(result, at) == filter.accepts(its_key)
      }
    }
  }

  filter.cuts().map(cut => position_of_cut(key, cut, records, order))
}

fn position_of_cut<Record: Owned, K: Owned + Ordered>(
  key: fn(Record) -> K,
  cut: Cut<K>,
  records: Records<Record>,
  order: Order,
) -> Position {
  claim if is_sorted(order.slots(), key, records) {
    every at: Position {
      if key_at(order, at, key, records) is some(its_key) { (at < result) == cut.follows(its_key) }
    }
  }

  edge = order.partition_point(slot => cut.follows(key(records.at(slot))))
  proof if is_sorted(order.slots(), key, records) { edge_is_cut(order, edge, cut, key, records) }

  edge
}
