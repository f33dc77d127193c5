// Why an order stays sorted when runs are inserted at the right places.

part of orders

// Whether each slot may come before all that follow it.
pub spec fn is_sorted_by(slots: [Size], is_no_later: fn(Size, Size) -> Bool) -> Bool {
  every j in 0..slots.size {
    every i in 0..j + 1 { is_no_later(slots[i], slots[j]) }
  }
}

// Whether a slot may go after the first `index` of some others, and before the rest.
pub spec fn fits_at(
  slots: [Size],
  index: Int,
  slot: Size,
  is_no_later: fn(Size, Size) -> Bool,
) -> Bool {
  every at, other in slots {
    if at < index { is_no_later(other, slot) } else { is_no_later(slot, other) }
  }
}

// Whether a position follows just the slots that may come before this one.
pub spec fn Order.is_place_of(
  self,
  at: Position,
  slot: Size,
  is_no_later: fn(Size, Size) -> Bool,
) -> Bool {
  @has(at)
    and @index_of(at) <= @slots().size
    and every index, other in @slots() { is_no_later(other, slot) == (index < @index_of(at)) }
}

// If whatever may come before one slot may also come before another, so may the first one's place.
pub proof fn places_are_in_order(
  order: Order,
  a: Position,
  early: Size,
  b: Position,
  late: Size,
  is_no_later: fn(Size, Size) -> Bool,
) {
  require order.is_place_of(a, early, is_no_later), order.is_place_of(b, late, is_no_later)
  require every other in order.slots() { is_no_later(other, late) or not is_no_later(other, early) }

  claim a <= b

  positions_compare(order, b, a)
  if b < a { prove is_no_later(order.slots()[order.index_of(b)], early) }
}

pub proof fn stays_sorted(
  order: Order,
  slots: [Size],
  ends: [Size],
  positions: [Position],
  is_no_later: fn(Size, Size) -> Bool,
) {
  require ends.size == positions.size, are_ends_of(ends, slots), order.has_ascending(positions)
  require is_sorted_by(order.slots(), is_no_later), is_sorted_by(slots, is_no_later)
  require every run, end in ends {
    start = ends.get(run - 1) else 0
    start < end and every at in start..end {
      fits_at(order.slots(), order.index_of(positions[run]), slots[at], is_no_later)
    }
  }

  claim is_sorted_by(order.slots_with(slots, ends, positions), is_no_later)
  claim is_permutation(order.slots_with(slots, ends, positions), order.slots() + slots)

  prove every run in 1..ends.size {
    order.index_of(positions[run - 1]) <= order.index_of(positions[run])
  } by {
    positions_compare(order, positions[run], positions[run - 1])
  }

  start_stays_sorted(order, slots, ends, positions, is_no_later, ends.size, order.slots().size)
}

// The same for the first `count` runs, in the order's first `size` slots.
proof fn start_stays_sorted(
  order: Order,
  slots: [Size],
  ends: [Size],
  positions: [Position],
  is_no_later: fn(Size, Size) -> Bool,
  count: Int,
  size: Int,
) {
  spec own = order.slots()
  spec runs = runs_in(slots, 0, ends, positions)
  spec merged = inserted(own[..size], runs[..count], order.blocks)

  require 0 <= count <= ends.size == positions.size, 0 <= size <= own.size, are_ends_of(ends, slots)
  require count == 0 or order.index_of(positions[count - 1]) <= size
  require every run in 1..ends.size {
    order.index_of(positions[run - 1]) <= order.index_of(positions[run])
  }

  require is_sorted_by(own, is_no_later), is_sorted_by(slots, is_no_later)
  require every run, end in ends {
    start = ends.get(run - 1) else 0
    start < end and every at in start..end {
      fits_at(own, order.index_of(positions[run]), slots[at], is_no_later)
    }
  }

  decreases count

  claim is_sorted_by(merged, is_no_later)
  claim is_permutation(merged, own[..size] + slots[..ends.get(count - 1) else 0])
  claim every at in 0..(ends.get(count - 1) else 0) {
    every later in size..own.size { is_no_later(slots[at], own[later]) }
  }

  if count == 0 { return }
  index = order.index_of(positions[count - 1])
  (start, end) = (ends.get(count - 2) else 0, ends[count - 1])
  start_stays_sorted(order, slots, ends, positions, is_no_later, count - 1, index)
  front = inserted(own[..index], runs[..count - 1], order.blocks)
  prove merged == front + slots[start..end] + own[index..size]
  one_more_run(front, own[..size], slots[..end], index, start, is_no_later)
}

proof fn one_more_run(
  front: [Size],
  own: [Size],
  slots: [Size],
  index: Int,
  start: Int,
  is_no_later: fn(Size, Size) -> Bool,
) {
  require 0 <= index <= own.size, 0 <= start < slots.size
  require is_sorted_by(front, is_no_later),
    is_sorted_by(own, is_no_later),
    is_sorted_by(slots, is_no_later)
  require is_permutation(front, own[..index] + slots[..start])
  require every at in 0..start {
    every later in index..own.size { is_no_later(slots[at], own[later]) }
  }

  require every at in start..slots.size { fits_at(own, index, slots[at], is_no_later) }

  claim is_sorted_by(front + slots[start..] + own[index..], is_no_later)
  claim is_permutation(front + slots[start..] + own[index..], own + slots)

  // The front comes before the remaining arrivals.
  prove every early in front {
    every at in start..slots.size { is_no_later(early, slots[at]) }
  }

  // It comes before the rest of the order's own slots, too.
  prove every early in front {
    every at in index..own.size { is_no_later(early, own[at]) }
  }
}
