// The terms that the claims on an axis use, and their lemmas.

part of axes

// To a proof, this is none if the slot is vacant or the key panics.
fn known_key<Record: Owned, K: Owned>(
  slot: Size,
  key: fn(Record) -> K,
  records: Records<Record>,
) -> K? {
  some(key(records.at(slot)))
}

spec fn may_precede<Record: Owned, K: Owned + Ordered>(
  a: Size,
  b: Size,
  key: fn(Record) -> K,
  records: Records<Record>,
) -> Bool {
  known_key(a, key, records) is some(early)
    and known_key(b, key, records) is some(late)
    and (late != late or early <= late and early == early)
}

// Whether slots are in the order of their keys, with NaNs last.
spec fn is_sorted<Record: Owned, K: Owned + Ordered>(
  slots: [Size],
  key: fn(Record) -> K,
  records: Records<Record>,
) -> Bool {
  is_sorted_by(slots, (a, b) => may_precede(a, b, key, records))
}

// Whether runs are sorted, and each has some slots that all tie.
spec fn are_sorted<Record: Owned, K: Owned + Ordered>(
  runs: Runs,
  key: fn(Record) -> K,
  records: Records<Record>,
) -> Bool {
  is_sorted(runs.slots, key, records)
    and are_ends_of(runs.ends, runs.slots)
    and every run, end in runs.ends {
      start = runs.ends.get(run - 1) else 0
      start < end and may_precede(runs.slots[end - 1], runs.slots[start], key, records)
    }
}

// Whether one slot may come before another in a list from the low end.
spec fn is_listed_first<Record: Owned, K: Owned + Ordered>(
  a: Size,
  b: Size,
  key: fn(Record) -> K,
  records: Records<Record>,
) -> Bool {
  may_precede(a, b, key, records)
    and (not may_precede(b, a, key, records) or records.serial_at(a) <= records.serial_at(b))
}

// Whether slots are in the order of their keys, and those that tie are in order of arrival.
spec fn is_listed<Record: Owned, K: Owned + Ordered>(
  slots: [Size],
  key: fn(Record) -> K,
  records: Records<Record>,
) -> Bool {
  is_sorted_by(slots, (a, b) => is_listed_first(a, b, key, records))
}

// The key of the record at a position, if there's one there.
spec fn key_at<Record: Owned, K: Owned>(
  order: Order,
  at: Position,
  key: fn(Record) -> K,
  records: Records<Record>,
) -> K? {
  if order.has(at) and order.slots().get(order.index_of(at)) is some(slot) {
    known_key(slot, key, records)
  } else {
    none
  }
}

proof fn edge_is_cut<Record: Owned, K: Owned + Ordered>(
  order: Order,
  edge: Position,
  cut: Cut<K>,
  key: fn(Record) -> K,
  records: Records<Record>,
) {
  spec index = order.index_of(edge)
  spec slots = order.slots()

  require is_sorted(slots, key, records), order.has(edge), index <= slots.size
  require index == 0
    or (known_key(slots[index - 1], key, records) is some(early) and cut.follows(early))
  require index == slots.size
    or (known_key(slots[index], key, records) is some(late) and not cut.follows(late))

  claim every at: Position {
    if key_at(order, at, key, records) is some(its_key) { (at < edge) == cut.follows(its_key) }
  } by {
    positions_compare(order, at, edge)
  }
}
