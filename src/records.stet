// Holds the records, each in a numbered slot that the other modules refer to it by.

// Refers to one record. Nothing ties it to one crossfilter, so use it only with the one that it
// came from.
pub type Id { slot: Size, serial: Int }
Id is Equal

// This isn't a field or a method, since the package's users would see those.
pub fn slot_of(id: Id) -> Size { id.slot }

// The serial counts the records that arrived before this one, so no two have the same id. A removed
// record stays until no totals could still have to subtract it.
type Slot<Record: Owned> = present(serial: Int, record: Record) | removed(Record) | vacant

pub type Records<Record: Owned> {
  slots: List<Slot<Record>> = [],
  vacant: List<Size> = [],
  arrivals: Int = 0,

  // The slots whose records have been removed but not released, oldest first.
  removed: List<Size> = [],
  released_count: Int = 0,
}
  claim every slot in @slots {
    if slot is :present(serial, _) { serial < @arrivals }
  }
  claim every slot in @vacant { slot < @slots.size and @slots[slot] is :vacant }
  claim every i in 0..@vacant.size {
    every j in 0..i { @vacant[i] != @vacant[j] }
  }

pub fn Records.new() -> Records<Record> { Records {} }

pub fn Records.slot_count(self) -> Size { @slots.size }

pub fn Records.vacant_count(self) -> Size { @vacant.size }

// How many records have been removed but not released.
pub fn Records.removed_count(self) -> Size { @removed.size }

// How many records have ever been removed.
pub fn Records.removals(self) -> Int { @released_count + @removed.size }

// Returns the slots that were removed after the first `count`, or none if any has been released.
pub fn Records.removed_since(self, count: Int) -> [Size]? {
  if count < @released_count { none } else { @removed[count - @released_count..] }
}

pub fn Records.add(edit self, take record: Record) -> Id {
  claim identical(@get(result), some(old record))
  claim (old self).get(result) is none and not (old self).has_expired(result)
  claim every id: Id { id == result or identical(@get(id), (old self).get(id)) }
  claim every id: Id {
    if (old self).has_expired(id) { @has_expired(id) }
  }

  serial = @arrivals
  @arrivals += 1
  if @vacant.pop() is some(slot) {
    @slots[slot] = :present(serial, record)
    return Id { slot, serial }
  }

  @slots.push(:present(serial, record))
  Id { slot: @slots.size - 1, serial }
}

// Makes a record's id find nothing. The record can still be read by its slot.
pub fn Records.remove(edit self, slot: Size) {
  claim every id: Id {
    if id.slot != slot { identical(@get(id), (old self).get(id)) } else { @get(id) is none }
  }

  claim every id: Id {
    if (old self).has_expired(id) or (id.slot == slot and (old self).get(id) is not none) {
      @has_expired(id)
    }
  }

  :present(_, record) = replace(edit @slots[slot], :vacant) else panic("a record is removed once")
  @slots[slot] = :removed(record)
  @removed.push(slot)
}

// Releases the removed records, apart from the last few.
pub fn Records.release_all_but(edit self, kept: Size) {
  count = @removed.size - kept
  for at in reverse 0..count { @release(@removed[at]) }
  @removed.remove_range(0, count)
  @released_count += count
}

// Drops a removed record, and lets another have its slot.
pub fn Records.release(edit self, slot: Size) {
  require @slots[slot] is :removed(_)

  claim every id: Id { identical(@get(id), (old self).get(id)) }
  claim every id: Id {
    if (old self).has_expired(id) { @has_expired(id) }
  }

  @slots[slot] = :vacant
  @vacant.push(slot)
}

pub fn Records.get(self, id: Id) -> read Record? {
  if @slots.get(id.slot) is some(:present(serial, record)) and serial == id.serial {
    record
  } else {
    none
  }
}

pub fn Records.at(self, slot: Size) -> read Record {
  match @slots[slot] {
    :present(_, record) | :removed(record) => record
    :vacant => panic("nothing refers to a vacant slot")
  }
}

// Starts loading a slot into the cache.
pub fn Records.prefetch(self, slot: Size) { @slots.prefetch(slot) }

pub fn Records.id_at(self, slot: Size) -> Id { Id { slot, serial: @serial_at(slot) } }

pub fn Records.serial_at(self, slot: Size) -> Int {
  :present(serial, _) = @slots[slot] else panic("a removed record is in no order")
  serial
}

// Whether an id finds nothing, and is too old to be given to a record that's added later.
pub spec fn Records.has_expired(self, id: Id) -> Bool { id.serial < @arrivals and @get(id) is none }
