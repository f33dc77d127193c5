// Sets of slots, with a bit for each slot and 64 slots to a word.

pub const word_bits = 64

pub inline fn word_of(slot: Size) -> Size { slot / word_bits }
pub inline fn flag_of(slot: Size) -> u64 { u64(1) << (slot % word_bits) }

// How many words it takes to hold this many slots.
pub fn words_for(slot_count: Size) -> Size { slot_count.ceil_div(word_bits) }

pub inline fn has_slot(words: [u64], slot: Size) -> Bool {
  (words[word_of(slot)] & flag_of(slot)) != 0
}

pub inline fn set_slot(edit words: [u64], slot: Size, value: Bool) {
  claim every other: Size {
    holds(words, other) == if other == slot { value } else { holds(old words, other) }
  }

  edit word = words[word_of(slot)]
  word = (word & ~flag_of(slot)) | (u64(value) << (slot % word_bits))
}

// Visits the slots whose bits are set, in ascending order.
pub inline fn each_slot(word: Size, bits: u64, visit: fn(Size)) {
  var rest = bits
  while rest != 0 { visit(word * word_bits + pop_bit(edit rest)) }
}

// Adds the slots whose bits are set to a list, in ascending order.
pub inline fn push_slots(edit slots: List<Size>, word: Size, bits: u64) {
  claim every slot: Size {
    slots.count_of(slot) == (old slots).count_of(slot) + Int(word_holds(word, bits, slot))
  }

  var rest = bits
  while rest != 0 {
    invariant every slot: Size {
      slots.count_of(slot) + Int(word_holds(word, rest, slot))
        == (old slots).count_of(slot) + Int(word_holds(word, bits, slot))
    }

    slots.push(word * word_bits + pop_bit(edit rest))
  }
}

// Clears the lowest bit that's set, and returns which it was.
inline fn pop_bit(edit bits: u64) -> Int {
  require bits != 0

  claim has_bit(old bits, result)
  claim every bit in 0..64 {
    has_bit(bits, bit) == (has_bit(old bits, bit) and bit != result)
  }

  lowest = bits.trailing_zeros()
  bits &= bits - 1
  lowest
}

// Lists the slots whose bits are clear. It's quick to pass over words that have none.
pub simd fn clear_slots(words: [u64]) -> List<Size> {
  var slots = List<Size>(), start = 0
  while start < words.size {
    end = min(start + 32, words.size)
    var all = ~u64(0)
    for bits in words[start..end] { all &= bits }
    if all != ~u64(0) {
      for word in start..end { push_slots(edit slots, word, ~words[word]) }
    }

    start = end
  }

  slots
}

// Sorts slots, which may be anywhere in this many words, and drops the repeats.
pub fn sort_distinct(edit slots: List<Size>, word_count: Size) {
  if slots.size <= word_count / 2 {
    slots.sort()
    slots.dedup()
  } else {
    var missing = List.filled(word_count, ~u64(0))
    for slot in slots { set_slot(edit missing, slot, false) }
    slots = clear_slots(missing)
  }
}

// Gathers slots that come one after another and share a word, so that they're handled together.
pub type Gatherer { word: Size = 0, bits: u64 = 0 }

pub fn Gatherer.new() -> Gatherer { Gatherer {} }

pub inline fn Gatherer.add(edit self, slot: Size, handle: fn(Size, u64)) {
  if word_of(slot) != @word {
    @finish(handle)
    @word = word_of(slot)
  }

  @bits |= flag_of(slot)
}

pub inline fn Gatherer.finish(edit self, handle: fn(Size, u64)) {
  if @bits != 0 { handle(@word, replace(edit @bits, 0)) }
}

// Whether a set has a slot. It has none that there's no room for.
pub spec fn holds(words: [u64], slot: Int) -> Bool {
  0 <= slot < 64 * words.size and has_bit(words[slot / 64], slot % 64)
}

// Whether a slot is among some bits of one word.
pub spec fn word_holds(word: Int, bits: u64, slot: Int) -> Bool {
  slot >= 0 and slot / 64 == word and has_bit(bits, slot % 64)
}
