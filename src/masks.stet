// For each slot, a mask of the filters that its record fails.

// Stands for one filter in every mask.
pub type Bit = u32

// This bit is set while a slot has no record that counts. It acts as a filter that no total
// ignores, so a record arrives or leaves just as it crosses a boundary.
pub const absent: Bit = 0

const plane_bits = 16

// Each plane has 16 bits of every slot's mask. A few dimensions then need little enough memory to
// stay in the cache, and there can still be any number of them.
pub type Masks { planes: List<List<u16>> }

// The filters that a record fails, in as much detail as any total needs.
pub type Failures = nothing | one(Bit) | several

pub fn Masks.new() -> Masks { Masks { planes: [[]] } }

// Adds a mask that has only the absent bit.
pub fn Masks.add_slot(edit self) {
  for edit plane in @planes { plane.push(0) }
  @flip(@slot_count() - 1, absent)
}

pub fn Masks.slot_count(self) -> Size { @planes[0].size }

// Makes sure that every mask has room for a bit. New bits are clear.
pub fn Masks.make_room(edit self, bit: Bit) {
  while bit / plane_bits >= @planes.size { @planes.push(List.filled(@slot_count(), u16(0))) }
}

pub fn Masks.has(self, slot: Size, bit: Bit) -> Bool {
  claim result == @is_set(slot, bit)

  (@planes[bit / plane_bits][slot] & flag(bit)) != 0
}

pub fn Masks.flip(edit self, slot: Size, bit: Bit) { @planes[bit / plane_bits][slot] ^= flag(bit) }

pub fn Masks.set(edit self, slot: Size, bit: Bit, value: Bool) {
  if @has(slot, bit) != value { @flip(slot, bit) }
}

// Says which filters a slot fails, apart from one that's ignored.
pub fn Masks.failures(self, slot: Size, ignored: Bit?) -> Failures {
  claim match result {
    :nothing => every bit: Bit { not @fails_on(slot, bit, ignored) }
    :one(only) => every bit: Bit { @fails_on(slot, bit, ignored) == (bit == only) }
    :several => any a in 0..plane_bits * @planes.size {
      @fails_on(slot, a, ignored) and any b in 0..a { @fails_on(slot, b, ignored) }
    }
  }

  var found: Failures = :nothing
  for index in 0..@planes.size {
    invariant match found {
      :nothing => every bit in 0..plane_bits * index { not @fails_on(slot, bit, ignored) }
      :one(only) => only < plane_bits * index
        and @fails_on(slot, only, ignored)
        and every bit in 0..plane_bits * index { bit == only or not @fails_on(slot, bit, ignored) }
      :several => false
    }

    word = @failed_in_plane(index, slot, ignored)
    if word == 0 { continue }
    first = index * plane_bits + lowest_bit(word)
    if found is not :nothing { return :several }
    if has_several_bits(word) { return :several }

    found = :one(Bit(first))
  }

  found
}

fn Masks.failed_in_plane(self, index: Size, slot: Size, ignored: Bit?) -> u16 {
  claim every bit in plane_bits * index..plane_bits * (index + 1) {
    @fails_on(slot, bit, ignored) == word_has(result, bit - plane_bits * index)
  }

  word = @planes[index][slot]
  if ignored is some(bit) and bit / plane_bits == index { word & ~flag(bit) } else { word }
}

fn lowest_bit(word: u16) -> Int {
  require word != 0

  claim 0 <= result < plane_bits and word_has(word, result)

  word.trailing_zeros()
}

fn has_several_bits(word: u16) -> Bool {
  require word != 0

  claim if result {
    second = lowest_bit(word & (word - 1))
    second > lowest_bit(word) and word_has(word, second)
  } else {
    every bit in 0..16 { word_has(word, bit) == (bit == lowest_bit(word)) }
  }

  (word & (word - 1)) != 0
}

// Whether a slot's record counts toward totals that ignore one filter, or none.
pub fn Masks.passes(self, slot: Size, ignored: Bit?) -> Bool {
  claim result == @counts(slot, ignored)

  @failures(slot, ignored) is :nothing
}

fn flag(bit: Bit) -> u16 { u16(1) << (bit % plane_bits) }

// Whether a bit is set. Bits and slots that there's no room for are clear.
pub spec fn Masks.is_set(self, slot: Int, bit: Int) -> Bool {
  0 <= bit < 16 * @planes.size
    and 0 <= slot < @planes[bit / 16].size
    and word_has(@planes[bit / 16][slot], bit % 16)
}

pub spec fn Masks.fails_on(self, slot: Int, bit: Int, ignored: Bit?) -> Bool {
  @is_set(slot, bit) and not (ignored is some(skipped) and skipped == bit)
}

spec fn word_has(word: u16, bit: Int) -> Bool { 0 <= bit < 16 and ((word >> bit) & 1) == 1 }

// Whether a slot fails no filter but the ignored one.
pub spec fn Masks.counts(self, slot: Int, ignored: Bit?) -> Bool {
  every bit in 0..16 * @planes.size { not @fails_on(slot, bit, ignored) }
}
