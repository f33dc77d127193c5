// The records that already count, but aren't in the axes yet. Many cost much less to sort in
// together than one at a time.

import ./any_axes { AnyAxis }
import ./records { Records }

// A batch that's smaller than this isn't worth sharing among threads.
const least_shared = 64

pub type Waiting {
  // These are in order, and each arrived after every record that's in the axes.
  pub readonly arrivals: List<Size> = [],

  // Each of these may have first arrived before any other record.
  replacements: List<Size> = [],
}

pub fn Waiting.new() -> Waiting { Waiting {} }

pub fn Waiting.size(self) -> Size { @arrivals.size + @replacements.size }

pub fn Waiting.has_replacements(self) -> Bool { not @replacements.is_empty() }

pub fn Waiting.slots(self) -> List<Size> { @arrivals + @replacements }

// Has new records wait, unless more than `limit` would be waiting. Then they're sorted in.
pub fn Waiting.add_arrivals<Record: Owned>(
  edit self,
  edit axes: [AnyAxis<Record>],
  records: Records<Record>,
  slots: [Size],
  limit: Size,
) {
  // A large batch needn't be copied first, unless it has to follow earlier arrivals.
  if @arrivals.is_empty() and slots.size > limit {
    edit_each(edit axes, slots.size, (edit axis) => axis.insert(records, slots))
    return
  }

  @arrivals.extend(slots)
  if @size() > limit { @sort_into(edit axes, records) }
}

// The same for a record that has replaced another.
pub fn Waiting.add_replacement<Record: Owned>(
  edit self,
  edit axes: [AnyAxis<Record>],
  records: Records<Record>,
  slot: Size,
  limit: Size,
) {
  @replacements.push(slot)
  if @size() > limit { @sort_into(edit axes, records) }
}

// Puts the records in every axis, which leaves none waiting.
pub fn Waiting.sort_into<Record: Owned>(
  edit self,
  edit axes: [AnyAxis<Record>],
  records: Records<Record>,
) {
  @sweep(records)
  if not @arrivals.is_empty() {
    edit_each(edit axes, @arrivals.size, (edit axis) => axis.insert(records, @arrivals))
    @arrivals = []
  }

  // These go in second, since a new record is put after all its ties.
  if not @replacements.is_empty() {
    slots = records.in_order_of_arrival(@replacements.take())
    edit_each(edit axes, slots.size, (edit axis) => axis.insert_among_ties(records, slots))
  }
}

// A record that's removed or replaced while it waits never has to go in the axes.
pub fn Waiting.sweep<Record: Owned>(edit self, records: Records<Record>) {
  @arrivals.retain(slot => records.survives(slot))
  @replacements.retain(slot => records.survives(slot))
}

inline fn edit_each<Record: Owned>(
  edit axes: [AnyAxis<Record>],
  slot_count: Size,
  change: pure fn(edit AnyAxis<Record>),
) {
  if slot_count < least_shared {
    for edit axis in axes { change(edit axis) }
  } else {
    axes.parallel_each((_, edit axis) => change(edit axis))
  }
}
