// Holds the records, each in a numbered slot that the other modules refer to it by.

// Refers to one record. Nothing ties it to one crossfilter, so use it only with the one that it
// came from.
pub type Id { slot: Size, serial: Int }
Id is Equal

// This isn't a field or a method, since the package's users would see those.
pub fn slot_of(id: Id) -> Size { id.slot }

// The serial counts the records that arrived before this one.
type Slot<Record: Owned> { serial: Int, record: Record? }

pub type Records<Record: Owned> { slots: List<Slot<Record>>, arrivals: Int }

pub fn Records.new() -> Records<Record> { Records { slots: [], arrivals: 0 } }

pub fn Records.slot_count(self) -> Size { @slots.size }

pub fn Records.add(edit self, take record: Record) -> Id {
  serial = @arrivals
  @arrivals += 1
  @slots.push(Slot { serial, record })
  Id { slot: @slots.size - 1, serial }
}

pub fn Records.get(self, id: Id) -> read Record? {
  slot = try @slots.get(id.slot)
  if slot.serial == id.serial { try slot.record } else { none }
}

pub fn Records.at(self, slot: Size) -> read Record {
  @slots[slot].record else panic("nothing refers to a vacant slot")
}

pub fn Records.id_at(self, slot: Size) -> Id { Id { slot, serial: @slots[slot].serial } }

pub fn Records.serial_at(self, slot: Size) -> Int { @slots[slot].serial }
