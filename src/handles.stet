// Pairs each slot with a handle, which is what an id has. A replacement goes in another slot, and
// takes the old record's handle there. Until that happens, a slot is its own handle.

import ./sparse_columns { SparseColumn }

// Each column has one more than the partner, or 0 for a number that has never been swapped.
pub type Handles { by_slot: SparseColumn, by_handle: SparseColumn }
  claim every slot: Size { @slot_of(@at(slot)) == slot }
  claim every handle: Size { @at(@slot_of(handle)) == handle }

pub fn Handles.new() -> Handles {
  claim every slot: Size { result.at(slot) == slot }

  Handles { by_slot: SparseColumn.new(), by_handle: SparseColumn.new() }
}

pub inline fn Handles.at(self, slot: Size) -> Size { partner_in(@by_slot, slot) }
pub inline fn Handles.slot_of(self, handle: Size) -> Size { partner_in(@by_handle, handle) }

inline fn partner_in(column: SparseColumn, number: Size) -> Size {
  stored = column.at(number)
  if stored == 0 { number } else { stored - 1 }
}

// Gives each of two slots the other's handle.
pub fn Handles.swap(edit self, a: Size, b: Size) {
  claim every slot: Size {
    @at(slot) == (old self).at(if slot == a { b } else if slot == b { a } else { slot })
  }

  claim every handle: Size {
    was = (old self).slot_of(handle)
    @slot_of(handle) == if was == a { b } else if was == b { a } else { was }
  }

  (from_a, from_b) = (@at(a), @at(b))
  @by_slot.set(a, from_b + 1)
  @by_slot.set(b, from_a + 1)
  @by_handle.set(from_b, a + 1)
  @by_handle.set(from_a, b + 1)
}
