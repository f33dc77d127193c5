// Holds the records, each in a numbered slot that the other modules refer to it by.

import ./bits { has_slot, set_slot, word_of, words_for }
import ./columns { Column }
import ./handles { Handles }
import ./histories { Mark }
import ./sparse_columns { SparseColumn }

// Each record of a batch is fetched this many records before it's stored.
const lookahead = 32

// Refers to one record. The mark is of its crossfilter's history when it arrived, so it finds
// nothing in one that had another.
pub type Id { handle: Size, serial: Int, mark: Mark }
Id is Equal

// A removed record stays until it's released, since totals may still have to subtract it.
pub type Records<Record: Owned> {
  slots: List<Record?> = [],
  marks: List<Mark> = [],
  handles: Handles = Handles.new(),
  vacant: List<Size> = [],

  // A record's serial counts those that arrived before it, so no two have the same id. This is how
  // far each serial is ahead of its slot, which is 0 and takes no room until a slot is reused.
  leads: Column = Column.new(),
  arrivals: Size = 0,

  // A replacement has the serial of the record that it replaced. This is one more than that, or 0
  // if the slot's record isn't a replacement.
  inherited: SparseColumn = SparseColumn.new(),

  is_removed: List<u64> = [],

  // The slots whose records have been removed but not released, oldest first.
  removed: List<Size> = [],
  released_count: Int = 0,
}
  claim @marks.size == @slots.size and @slots.size <= @arrivals
  claim every slot in 0..@slots.size { @serial_at(slot) < @arrivals }
  claim every slot: Size {
    slot < @slots.size
      or (@leads.at(slot) == 0
        and @handles.at(slot) == slot
        and @inherited.at(slot) == 0
        and not @is_marked_removed(slot))
  }
  claim every slot in @vacant { slot < @slots.size and @slots[slot] is none }
  claim every i in 0..@vacant.size {
    every j in 0..i { @vacant[i] != @vacant[j] }
  }

pub fn Records.new() -> Records<Record> { Records {} }

pub fn Records.slot_count(self) -> Size { @slots.size }

pub fn Records.vacant_count(self) -> Size { @vacant.size }

// How many records have been removed but not released.
pub fn Records.removed_count(self) -> Size { @removed.size }

// How many records have ever been removed.
pub fn Records.removals(self) -> Int { @released_count + @removed.size }

// Returns the slots that were removed after the first `count`, or none if any has been released.
pub fn Records.removed_since(self, count: Int) -> [Size]? {
  if count < @released_count { none } else { @removed[count - @released_count..] }
}

pub inline fn Records.add(edit self, take record: Record, mark: Mark) -> Id {
  claim result.serial == old @arrivals and @arrivals == old @arrivals + 1

  claim identical(@get(result), some(old record))
  claim (old self).get(result) is none and not (old self).has_expired(result)
  claim every id: Id { id == result or identical(@get(id), (old self).get(id)) }
  claim every id: Id {
    if (old self).has_expired(id) { @has_expired(id) }
  }

  serial = @arrivals
  @arrivals += 1
  slot = @vacant.pop() else @slots.size
  if slot == @slots.size {
    @slots.push(some(record))
    @marks.push(mark)
  } else {
    @slots[slot] = some(record)
    @marks[slot] = mark
    @inherited.set(slot, 0)
  }

  if word_of(slot) < @is_removed.size { set_slot(edit @is_removed, slot, false) }
  @leads.set(slot, serial - slot)
  Id { handle: @handles.at(slot), serial, mark }
}

// Adds records as `add` would, and returns their ids in the same order.
pub fn Records.add_all(edit self, take batch: List<Record>, mark: Mark) -> List<Id> {
  // Each id finds its own record of the batch, and is unlike any that has been given before.
  claim result.size == batch.size
  claim every at, id in result { identical(@get(id), some(batch[at])) }
  claim every at, id in result { id.serial == old @arrivals + at and id.mark == mark }
  claim every id in result {
    (old self).get(id) is none and not (old self).has_expired(id)
  }

  claim every id: Id {
    (old self).get(id) is none or identical(@get(id), (old self).get(id))
  }

  claim every id: Id {
    if (old self).has_expired(id) { @has_expired(id) }
  }

  var first = take batch, rest = List<Record>(), ids = List<Id>()
  ids.reserve_exact(first.size)
  if @vacant.is_empty() {
    swap(edit first, edit rest)
  } else if @vacant.size < first.size {
    rest = first.split_off(@vacant.size)
  }

  for at, record in take first {
    invariant ids.size == at and @arrivals == old @arrivals + at
    invariant every i, id in ids {
      identical(@get(id), some((old batch)[i])) and id.serial == old @arrivals + i
    }

    ids.push(@add(record, mark))
  }

  (start, lead) = (@slots.size, @arrivals - @slots.size)
  @append(rest, mark)
  for slot in start..@slots.size { ids.push(Id { handle: slot, serial: slot + lead, mark }) }
  ids
}

// Puts records in new slots. It moves them from the back, since a loop from the front would begin
// by reversing them all.
fn Records.append(edit self, take batch: List<Record>, mark: Mark) {
  claim @slots.size == old @slots.size + batch.size and @arrivals == old @arrivals + batch.size
  claim every slot in old @slots.size..@slots.size {
    identical(@slots[slot], some(batch[slot - old @slots.size]))
      and not @is_marked_removed(slot)
      and @serial_at(slot) == slot + old @arrivals - old @slots.size
      and @marks[slot] == mark
  }

  claim every id: Id {
    (old self).get(id) is none or identical(@get(id), (old self).get(id))
  }

  claim every id: Id {
    if (old self).has_expired(id) { @has_expired(id) }
  }

  var rest = take batch
  (start, end, lead) = (@slots.size, @slots.size + rest.size, @arrivals - @slots.size)
  @arrivals += rest.size
  @marks.grow_to(end, mark)
  @slots.reserve(rest.size)
  for _ in start..end { @slots.push(none) }

  while rest.pop() is some(record) {
    invariant @slots.size == end and identical(@slots[..start], old @slots)
    invariant every slot in start + rest.size..end {
      identical(@slots[slot], some((old batch)[slot - start]))
    }

    rest.prefetch(rest.size - lookahead)
    @slots.prefetch(start + rest.size - lookahead)
    @slots[start + rest.size] = some(record)
  }

  if lead > 0 {
    for slot in start..end {
      invariant every other: Size {
        @leads.at(other) == if start <= other < slot { lead } else { (old self).leads.at(other) }
      }

      @leads.set(slot, lead)
    }
  }
}

// Makes a record's id find nothing. The record can still be read by its slot.
pub fn Records.remove(edit self, slot: Size) {
  claim every id: Id {
    if @slot_of(id) != slot { identical(@get(id), (old self).get(id)) } else { @get(id) is none }
  }

  claim every id: Id {
    if (old self).has_expired(id) or (@slot_of(id) == slot and (old self).get(id) is not none) {
      @has_expired(id)
    }
  }

  if not @is_current(slot) { panic("a record is removed once") }
  @is_removed.grow_to(words_for(slot + 1), 0)
  set_slot(edit @is_removed, slot, true)
  @removed.push(slot)
}

// Stores a record that takes over another's id, and returns its slot. The other is left in its own
// slot, as if it had been removed.
pub fn Records.replace(edit self, slot: Size, take record: Record) -> Size {
  spec own = (old self).id_at(slot)

  claim identical(@get(own), some(old record)) and @id_at(result) == own
  claim every id: Id { id == own or identical(@get(id), (old self).get(id)) }
  claim every id: Id {
    if (old self).has_expired(id) { @has_expired(id) }
  }

  id = @id_at(slot)
  @remove(slot)
  spare = @add(record, id.mark)
  new_slot = @slot_of(spare)
  @hand_over(id, spare)
  new_slot
}

// Has the id of a record that's been removed find the record of another id, which then finds
// nothing.
fn Records.hand_over(edit self, id: Id, spare: Id) {
  proved require @get(spare) is not none and spare.mark == id.mark
  proved require @slot_of(id) < @slots.size and not @is_current(@slot_of(id))
  proved require 0 <= id.serial < @arrivals

  claim identical(@get(id), (old self).get(spare)) and @get(spare) is none
  claim @id_at((old self).slot_of(spare)) == id and @arrivals == old @arrivals
  claim every other: Id {
    other == id or other == spare or identical(@get(other), (old self).get(other))
  }

  (slot, new_slot) = (@slot_of(id), @slot_of(spare))
  @inherited.set(new_slot, id.serial + 1)
  @handles.swap(slot, new_slot)
}

// Releases the removed records, apart from the last few.
pub fn Records.release_all_but(edit self, kept: Size) {
  claim every id: Id { identical(@get(id), (old self).get(id)) }
  claim every id: Id {
    if (old self).has_expired(id) { @has_expired(id) }
  }

  count = @removed.size - kept
  for at in reverse 0..count { @release(@removed[at]) }
  @removed.remove_range(0, count)
  @released_count += count
}

// Drops a removed record, and lets another have its slot.
pub fn Records.release(edit self, slot: Size) {
  require @slots[slot] is not none, not @is_current(slot)

  claim every id: Id { identical(@get(id), (old self).get(id)) }
  claim every id: Id {
    if (old self).has_expired(id) { @has_expired(id) }
  }

  @slots[slot] = none
  @vacant.push(slot)
}

pub inline fn Records.get(self, id: Id) -> read Record? {
  slot = @slot_of(id)
  is_found = @is_current(slot) and @serial_at(slot) == id.serial and @marks[slot] == id.mark
  if is_found { @at(slot) } else { none }
}

// Where an id's record is, if it finds one.
pub inline fn Records.slot_of(self, id: Id) -> Size { @handles.slot_of(id.handle) }

// Whether a slot has a record, even one that has been removed.
pub fn Records.is_stored(self, slot: Size) -> Bool { @slots.get(slot) is some(some(_)) }

// Whether a slot has a record that hasn't been removed.
fn Records.is_current(self, slot: Size) -> Bool {
  @is_stored(slot) and not @is_marked_removed(slot)
}

// Whether a sweep keeps a slot that has a record. This reads just one bit, and not the record.
pub inline fn Records.survives(self, slot: Size) -> Bool { not @is_marked_removed(slot) }

fn Records.is_marked_removed(self, slot: Size) -> Bool {
  word_of(slot) < @is_removed.size and has_slot(@is_removed, slot)
}

pub inline fn Records.at(self, slot: Size) -> read Record {
  if @slots[slot] is some(record) { record } else { panic("nothing refers to a vacant slot") }
}

// Starts loading a slot into the cache.
pub fn Records.prefetch(self, slot: Size) { @slots.prefetch(slot) }

// A loop over many records fetches the next stretch of this many while it works on one.
pub const stretch = 256

// Returns which step's record to fetch at this step of such a loop. It goes through four parts of
// the next stretch in turn, since memory is about a fifth faster at several places than at one.
pub inline fn step_to_fetch(step: Size) -> Size {
  offset = step % stretch
  step - offset + stretch + offset % 4 * (stretch / 4) + offset / 4
}

pub fn Records.id_at(self, slot: Size) -> Id {
  Id { handle: @handles.at(slot), serial: @serial_at(slot), mark: @marks[slot] }
}

pub fn Records.serial_at(self, slot: Size) -> Int {
  inherited = @inherited.at(slot)
  if inherited > 0 { inherited - 1 } else { slot + @leads.at(slot) }
}

pub fn Records.in_order_of_arrival(self, take slots: List<Size>) -> List<Size> {
  var sorted = take slots
  if not sorted.is_sorted_by(slot => @serial_at(slot)) {
    sorted.sort_by_int(slot => @serial_at(slot))
  }

  sorted
}

// Whether an id finds nothing, and is too old to be given to a record that's added later.
pub spec fn Records.has_expired(self, id: Id) -> Bool { id.serial < @arrivals and @get(id) is none }

// Whether a record that was removed after the first `count` has been released.
pub spec fn Records.has_released_since(self, count: Int) -> Bool { count < @released_count }
