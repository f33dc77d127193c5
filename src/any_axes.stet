// An axis of either kind, and the jobs that both do.

import ./axes { Axis, KeyName }
import ./orders { Direction, Span }
import ./records { Records }
import ./tag_axes { TagAxis }

pub type AnyAxis<Record: Owned> = ordinary(Axis<Record>) | tagged(TagAxis<Record>)

pub inline fn AnyAxis.as_ordinary(self) -> edit Axis<Record> {
  if edit self is :ordinary(axis) { axis } else { panic("a key's name says what kind its axis is") }
}

pub inline fn AnyAxis.as_tagged(self) -> edit TagAxis<Record> {
  if edit self is :tagged(axis) { axis } else { panic("a key's name says what kind its axis is") }
}

pub fn AnyAxis.key_name(self) -> read KeyName {
  match self {
    :ordinary(axis) => axis.key_name
    :tagged(axis) => axis.key_name
  }
}

pub inline fn AnyAxis.accepts(self, record: Record) -> Bool {
  match self {
    :ordinary(axis) => axis.accepts(record)
    :tagged(axis) => axis.accepts(record)
  }
}

// Adds slots that are listed in order of arrival, and that arrived after all those it has.
pub fn AnyAxis.insert(edit self, records: Records<Record>, slots: [Size]) {
  match edit self {
    :ordinary(axis) => axis.insert(records, slots)
    :tagged(axis) => axis.insert(records, slots)
  }
}

// Like `insert`, for slots that may have arrived before some that it has.
pub fn AnyAxis.insert_among_ties(edit self, records: Records<Record>, slots: [Size]) {
  match edit self {
    :ordinary(axis) => axis.insert_among_ties(records, slots)
    :tagged(axis) => axis.insert_among_ties(records, slots)
  }
}

// Takes out the removed records, whose slots are all from `low` to `high`.
pub fn AnyAxis.sweep(edit self, records: Records<Record>, low: Size, high: Size) {
  match edit self {
    :ordinary(axis) => axis.sweep(records, low, high)
    :tagged(axis) => axis.sweep(records)
  }
}

// Returns the first few selected slots, counting from one end, or none if it runs out of patience.
pub fn AnyAxis.first_slots(
  self,
  records: Records<Record>,
  direction: Direction,
  count: Size,
  patience: Size,
  is_selected: fn(Size) -> Bool,
) -> List<Size>? {
  match self {
    :ordinary(axis) => axis.first_slots(records, direction, count, patience, is_selected)
    :tagged(axis) => axis.first_slots(records, direction, count, patience, is_selected)
  }
}

// The records that cross a filter. On an ordinary axis they fill spans of its order, but on a tag
// axis they have to be listed, since a record doesn't always cross when one of its keys does.
pub type Crossers = spans(List<Span>) | slots(List<Size>)

pub fn Crossers.count<Record: Owned>(self, axis: AnyAxis<Record>) -> Size {
  match self {
    :spans(spans) => axis.as_ordinary().order.count_in(spans)
    :slots(slots) => slots.size
  }
}

pub inline fn Crossers.each<Record: Owned>(self, axis: AnyAxis<Record>, visit: fn(Size)) {
  match self {
    :spans(spans) => axis.as_ordinary().order.each_in(spans, visit)
    :slots(slots) => for slot in slots { visit(slot) }
  }
}

// Returns the records that pass the filter, if it's quick to tell that there are fewer than
// `count`.
pub fn AnyAxis.passing_if_fewer(self, records: Records<Record>, count: Size) -> Crossers? {
  :ordinary(axis) = self else return none
  spans = axis.passing_spans(records)
  if axis.order.count_in(spans) < count { Crossers.spans(spans) } else { none }
}
