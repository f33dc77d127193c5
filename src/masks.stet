// For each slot, a mask of the filters that its record fails.

// Stands for one filter in every mask.
pub type Bit = u32

// This bit is set while a slot has no record that counts. It acts as a filter that no total
// ignores, so a record arrives or leaves just as it crosses a boundary.
pub const absent: Bit = 0

const plane_bits = 16

// Each plane has 16 bits of every slot's mask. A few dimensions then need little enough memory to
// stay in the cache, and there can still be any number of them.
pub type Masks { planes: List<List<u16>> }

// The filters that a record fails, in as much detail as any total needs.
pub type Failures = nothing | one(Bit) | several

pub fn Masks.new() -> Masks { Masks { planes: [[]] } }

// Adds a mask that has only the absent bit.
pub fn Masks.add_slot(edit self) {
  for edit plane in @planes { plane.push(0) }
  @flip(@slot_count() - 1, absent)
}

pub fn Masks.slot_count(self) -> Size { @planes[0].size }

// Makes sure that every mask has room for a bit. New bits are clear.
pub fn Masks.make_room(edit self, bit: Bit) {
  while bit / plane_bits >= @planes.size { @planes.push(List.filled(@slot_count(), u16(0))) }
}

pub fn Masks.has(self, slot: Size, bit: Bit) -> Bool {
  (@planes[bit / plane_bits][slot] & flag(bit)) != 0
}

pub fn Masks.flip(edit self, slot: Size, bit: Bit) { @planes[bit / plane_bits][slot] ^= flag(bit) }

pub fn Masks.set(edit self, slot: Size, bit: Bit, value: Bool) {
  if @has(slot, bit) != value { @flip(slot, bit) }
}

// Says which filters a slot fails, apart from one that's ignored.
pub fn Masks.failures(self, slot: Size, ignored: Bit?) -> Failures {
  var found: Failures = :nothing
  for index, plane in @planes {
    var word = plane[slot]
    if ignored is some(bit) and bit / plane_bits == index { word &= ~flag(bit) }
    if word == 0 { continue }
    if found is not :nothing or (word & (word - 1)) != 0 { return :several }
    found = :one(Bit(index * plane_bits + word.trailing_zeros()))
  }

  found
}

// Whether a slot's record counts toward totals that ignore one filter, or none.
pub fn Masks.passes(self, slot: Size, ignored: Bit?) -> Bool {
  @failures(slot, ignored) is :nothing
}

fn flag(bit: Bit) -> u16 { u16(1) << (bit % plane_bits) }
