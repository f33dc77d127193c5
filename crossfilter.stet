// Filters records along many dimensions at once, and keeps grouped totals for each dimension that
// reflect every filter except its own. Moving a boundary revisits only the records that cross it.

pub module

part totals

import ./src/axes { Axis }
import ./src/filters
import ./src/journals { Journal, cross }
import ./src/masks { Bit, Masks, absent }
import ./src/orders { BlockSize, Direction }
import ./src/records { Records, slot_of }

// Says which of a dimension's keys pass, as in `:range(10, 20)` or `:one_of(["north", "east"])`.
pub type Filter<K: Owned> = filters.Filter<K>

// Refers to one record, in the crossfilter that it came from.
pub type Id = records.Id

// Holds records, and a filter for each of their dimensions. Once a copy is changed, it counts as
// another crossfilter, so copy its totals along with it. It isn't `unique`, because a web page
// couldn't then keep one.
pub type Crossfilter<Record: Owned> {
  records: Records<Record> = Records.new(),
  masks: Masks = Masks.new(),
  axes: List<Axis<Record>> = [],
  journal: Journal = Journal.new(),
  block_size: BlockSize = 512,

  // The number of records.
  pub readonly size: Size = 0,

  // The number of records that pass every filter.
  pub readonly selected_count: Size = 0,
}

// One way to order and filter the records, by a key of type K. Use it only with the crossfilter
// that it came from.
pub type Dimension<Record: Owned, K: Owned> { index: Size, key: fn(Record) -> K }

// A record and its id.
pub data Row<Record: Owned> { id: Id, record: read Record }

pub fn Crossfilter.new() -> Crossfilter<Record> { Crossfilter {} }

// Adds a dimension, which passes every record until it's filtered. The key is a named function,
// and may have arguments bound to it, as in `price_in(_, currency)`.
pub fn Crossfilter.dimension<Record: Owned, K: Owned + Ordered + Copy>(
  edit self,
  take key: fn(Record) -> K,
) -> Dimension<Record, K> {
  var axis = Axis<Record>.new(key, @block_size)
  var slots = @slots_passing(_ => true)
  slots.sort_by_int(slot => @records.serial_at(slot))
  axis.insert(@records, slots)

  index = @axes.size
  @masks.make_room(bit_of(index))
  @axes.push(axis)
  Dimension { index, key }
}

// Adds a record, which is subject to the current filters at once.
pub fn Crossfilter.add(edit self, take record: Record) -> ignorable Id {
  id = @admit(record)
  for edit axis in @axes { axis.insert(@records, [slot_of(id)]) }
  @trim_journal()
  id
}

// Adds records, and returns their ids in the same order. For a large batch, this is several times
// as fast as adding each.
pub fn Crossfilter.add_all(edit self, take batch: List<Record>) -> ignorable List<Id> {
  var ids = List<Id>()
  for record in take batch { ids.push(@admit(record)) }

  slots = ids.map(slot_of)
  for edit axis in @axes { axis.insert(@records, slots) }
  @trim_journal()
  ids
}

// Removes a record. Returns false if it had already been removed.
pub fn Crossfilter.remove(edit self, id: Id) -> ignorable Bool {
  if @get(id) is none { return false }
  for edit axis in @axes { axis.remove(@records, slot_of(id)) }
  @evict(slot_of(id))
  @trim_journal()
  true
}

// Removes the records that match, whether or not they pass the filters, and returns how many there
// were. It looks at every record.
pub fn Crossfilter.remove_where(edit self, matches: fn(Record) -> Bool) -> ignorable Size {
  slots = @slots_passing(slot => matches(@records.at(slot)))
  if slots.is_empty() { return 0 }
  for slot in slots { @evict(slot) }
  for edit axis in @axes { axis.retain(slot => not @masks.has(slot, absent)) }
  @trim_journal()
  slots.size
}

// Replaces a dimension's filter. To clear it, pass `:all`.
pub fn Crossfilter.filter<Record: Owned, K: Owned + Ordered + Copy>(
  edit self,
  dimension: Dimension<Record, K>,
  take filter: Filter<K>,
) {
  index = @index_of(dimension)
  bit = bit_of(index)
  for span in @axes[index].set_filter(@records, dimension.key, filter) {
    _ = @axes[index].order.walk(span, :ascending, slot => {
      @selected_count += note_crossing(edit @masks, edit @journal, slot, bit)
      true
    })
  }

  @trim_journal()
}

// Returns a record, whether or not it passes the filters.
pub fn Crossfilter.get(self, id: Id) -> read Record? { @records.get(id) }

// Returns the records that pass every filter, in no particular order. It looks at every record.
pub fn Crossfilter.selected(self) -> List<Row<Record>> {
  @slots_passing(slot => @masks.passes(slot, none)).map(slot => @row_at(slot))
}

// Returns at most `count` of the records that pass every filter, starting from the lowest key. Ties
// are in order of arrival, and a NaN counts as higher than any other key.
pub fn Crossfilter.lowest<Record: Owned, K: Owned + Ordered + Copy>(
  self,
  dimension: Dimension<Record, K>,
  count: Size,
) -> List<Row<Record>> {
  from self

  @first_rows(@index_of(dimension), :ascending, count)
}

// Like `lowest`, but in the opposite order.
pub fn Crossfilter.highest<Record: Owned, K: Owned + Ordered + Copy>(
  self,
  dimension: Dimension<Record, K>,
  count: Size,
) -> List<Row<Record>> {
  from self

  @first_rows(@index_of(dimension), :descending, count)
}

fn Crossfilter.first_rows(
  self,
  axis: Size,
  direction: Direction,
  count: Size,
) -> List<Row<Record>> {
  slots = @axes[axis].first_slots(@records, direction, count, slot => @masks.passes(slot, none))
  slots.map(slot => @row_at(slot))
}

// This catches a dimension from another crossfilter, unless it has the same key and index. It isn't
// a `require`, since no caller could prove it, and each would be warned of its cost.
fn Crossfilter.index_of<Record: Owned, K: Owned + Ordered + Copy>(
  self,
  dimension: Dimension<Record, K>,
) -> Size {
  if not (@axes.get(dimension.index) is some(axis) and axis.has_key(dimension.key)) {
    panic("this dimension belongs to another crossfilter")
  }

  dimension.index
}

// Stores a record and works out its mask. The caller still has to put it in each axis.
fn Crossfilter.admit(edit self, take record: Record) -> Id {
  id = @records.add(record)
  slot = slot_of(id)
  if slot == @masks.slot_count() { @masks.add_slot() }
  for index, axis in @axes {
    @masks.set(slot, bit_of(index), not axis.accepts(@records.at(slot)))
  }

  @size += 1
  @selected_count += note_crossing(edit @masks, edit @journal, slot, absent)
  id
}

// Stops a record from counting. The caller has to take it out of each axis.
fn Crossfilter.evict(edit self, slot: Size) {
  @size -= 1
  @selected_count += note_crossing(edit @masks, edit @journal, slot, absent)
  @journal.push_removal(slot)
  @records.remove(slot)
}

// Takes a record across one filter, and returns the change in how many records pass every filter.
fn note_crossing(edit masks: Masks, edit journal: Journal, slot: Size, bit: Bit) -> Int {
  change = cross(edit masks, slot, bit) else return 0
  journal.push(change)
  if not change.concerns(none) { 0 } else if change.enters { 1 } else { -1 }
}

// Keeps as many changes as there are records. That's room for any one move of a filter, and totals
// that are further behind have less to do if they recount.
fn Crossfilter.trim_journal(edit self) { @journal.trim(@size, slot => @records.release(slot)) }

// Returns the slots that have a record and pass a test.
fn Crossfilter.slots_passing(self, test: fn(Size) -> Bool) -> List<Size> {
  var slots = List<Size>()
  for slot in 0..@records.slot_count() {
    if not @masks.has(slot, absent) and test(slot) { slots.push(slot) }
  }

  slots
}

fn Crossfilter.row_at(self, slot: Size) -> Row<Record> {
  Row { id: @records.id_at(slot), record: @records.at(slot) }
}

// The dimensions' bits follow the absent bit.
fn bit_of(dimension_index: Size) -> Bit { Bit(dimension_index + 1) }
