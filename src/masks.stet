// For each slot, a mask of the filters that its record fails. The masks are stored by filter, in
// planes that have a bit for each slot, so that 64 records are handled at a time.

import ./bits { clear_slots, set_slot, has_slot }

// A dimension has no plane while it has no filter.
type Plane = List<u64>?

// `absent` has the slots with no record that counts. It acts as two filters that no total ignores,
// so a record arrives or leaves much as it crosses a boundary.
pub type Masks { planes: List<Plane> = [], absent: List<u64> = [], summary: Summary = Summary {} }
  tested claim @summary.is_of(@absent, @planes)

// The slots that fail at least one filter, and at least two. That's as much as any total needs.
type Summary { fails_one: List<u64> = [], fails_two: List<u64> = [], selected_count: Size = 0 }

pub fn Masks.new() -> Masks { Masks {} }

pub fn Masks.word_count(self) -> Size { @absent.size }

// The number of slots that fail nothing.
pub fn Masks.selected_count(self) -> Size { @summary.selected_count }

pub fn Masks.add_dimension(edit self) { @planes.push(none) }

// New slots are absent.
pub fn Masks.grow_to(edit self, word_count: Size) {
  if word_count <= @word_count() { return }
  @absent.grow_to(word_count, ~u64(0))
  @summary.fails_one.grow_to(word_count, ~u64(0))
  @summary.fails_two.grow_to(word_count, ~u64(0))
  for edit plane in @planes {
    if edit plane is some(words) { words.grow_to(word_count, 0) }
  }
}

// The slots in a word that have a record.
pub fn Masks.present(self, word: Size) -> u64 { ~@absent[word] }

pub fn Masks.is_present(self, slot: Size) -> Bool { not has_slot(@absent, slot) }

pub fn Masks.present_slots(self) -> List<Size> { clear_slots(@absent) }

// The slots that pass every filter.
pub fn Masks.selected_slots(self) -> List<Size> { clear_slots(@summary.fails_one) }

pub fn Masks.is_selected(self, slot: Size) -> Bool { not has_slot(@summary.fails_one, slot) }

// Which slots count toward totals that ignore one dimension's filter, or none.
pub type Counting { fails_one: [u64], fails_two: [u64], ignored: [u64]? }

pub fn Masks.counting(self, ignored: Size?) -> Counting {
  plane: [u64]? = if ignored is some(index) and @planes.get(index) is some(some(words)) {
    words[..]
  } else {
    none
  }

  Counting { fails_one: @summary.fails_one, fails_two: @summary.fails_two, ignored: plane }
}

pub inline fn Counting.at(self, word: Size) -> u64 {
  plane = @ignored else return ~@fails_one[word]
  ~@fails_one[word] | (plane[word] & ~@fails_two[word])
}

pub fn Masks.is_filtered(self, dimension: Size) -> Bool { @planes[dimension] is not none }

// Gives a dimension a plane, in which nothing fails, unless it has one.
pub fn Masks.start_filtering(edit self, dimension: Size) {
  if @planes[dimension] is none { @planes[dimension] = List.filled(@word_count(), u64(0)) }
}

inline fn plane_at(planes: [Plane], dimension: Size) -> edit [u64] {
  if edit planes[dimension] is some(words) { words[..] } else { panic("a filter has a plane") }
}

// Says whether a slot that's still absent fails a filter.
pub inline fn Masks.prepare(edit self, dimension: Size, slot: Size, has_failed: Bool) {
  require not @is_present(slot)

  set_slot(edit plane_at(edit @planes, dimension), slot, has_failed)
}

// Takes some of a word's slots across one filter's boundary. Returns false if that affects no
// totals.
pub inline fn Masks.cross(edit self, dimension: Size, word: Size, bits: u64) -> Bool {
  // Totals hear of the word if any of its records begins or ceases to count for them.
  tested claim result or @counting(none).at(word) == (old self).counting(none).at(word)
  tested claim result or every ignored in 0..@planes.size {
    @counting(ignored).at(word) == (old self).counting(ignored).at(word)
  }

  // A filter never affects the totals of its own dimension, or any other record.
  tested claim @counting(dimension).at(word) == (old self).counting(dimension).at(word)
  tested claim every ignored in 0..@planes.size {
    every other in 0..@word_count() {
      changed = @counting(ignored).at(other) ^ (old self).counting(ignored).at(other)
      (changed & if other == word { ~bits } else { ~u64(0) }) == 0
    }
  }

  plane_at(edit @planes, dimension)[word] ^= bits
  @summary.update(@absent, @planes, word)
}

// Like `cross`, for records that arrive or leave.
pub fn Masks.arrive_or_leave(edit self, word: Size, bits: u64) -> Bool {
  @absent[word] ^= bits
  @summary.update(@absent, @planes, word)
}

// Changes a plane in any way, and then goes over every word. That's for when many slots cross.
pub inline fn Masks.rewrite(edit self, dimension: Size, change: fn(edit [u64])) {
  change(edit plane_at(edit @planes, dimension))
  @summary.update_all(@absent, @planes)
}

pub fn Masks.stop_filtering(edit self, dimension: Size) {
  @planes[dimension] = none
  @summary.update_all(@absent, @planes)
}

// Returns whether the word's summary changed.
inline fn Summary.update(edit self, absent: [u64], planes: [Plane], word: Size) -> Bool {
  var one = absent[word], two = one
  for plane in planes {
    if plane is some(words) {
      two |= one & words[word]
      one |= words[word]
    }
  }

  (old_one, old_two) = (replace(edit @fails_one[word], one), replace(edit @fails_two[word], two))
  @selected_count += old_one.count_ones() - one.count_ones()
  (one != old_one) | (two != old_two)
}

simd fn Summary.update_all(edit self, absent: [u64], planes: [Plane]) {
  @fails_one.copy_from(absent)
  @fails_two.copy_from(absent)
  for plane in planes {
    if plane is some(words) { add_failures(edit @fails_one, edit @fails_two, words) }
  }

  var count = 0
  for word in @fails_one { count += (~word).count_ones() }
  @selected_count = count
}

inline fn add_failures(edit one: [u64], edit two: [u64], plane: [u64]) {
  require one.size == plane.size, two.size == plane.size

  for word in 0..plane.size {
    two[word] |= one[word] & plane[word]
    one[word] |= plane[word]
  }
}

spec fn has_bit(bits: u64, bit: Int) -> Bool { 0 <= bit < 64 and ((bits >> bit) & 1) == 1 }

spec fn fails_on(plane: Plane, word: Int, bit: Int) -> Bool {
  plane is some(words) and 0 <= word < words.size and has_bit(words[word], bit)
}

spec fn Summary.is_of(self, absent: [u64], planes: [Plane]) -> Bool {
  @fails_one.size == absent.size
    and @fails_two.size == absent.size
    and planes.all(plane => plane is none or plane?.size == absent.size)
    and every word in 0..absent.size {
      every bit in 0..64 {
        failures = planes.count(plane => fails_on(plane, word, bit))
        has_bit(@fails_one[word], bit) == (has_bit(absent[word], bit) or failures >= 1)
          and has_bit(@fails_two[word], bit) == (has_bit(absent[word], bit) or failures >= 2)
      }
    }
}
