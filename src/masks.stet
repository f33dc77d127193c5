// For each slot, a mask of the filters that its record fails. The masks are stored by filter, in
// planes that have a bit for each slot, so that 64 records are handled at a time.

import ./bits { clear_slots, has_slot, holds, set_slot, word_holds }

// A dimension has no plane while it has no filter.
type Plane = List<u64>?

// `absent` has the slots with no record that counts. It acts as two filters that no total ignores,
// so a record arrives or leaves much as it crosses a boundary.
pub type Masks { planes: List<Plane> = [], absent: List<u64> = [], summary: Summary = Summary {} }
  claim @summary.is_of(@absent, @planes)

// The slots that fail at least one filter, and at least two. That's as much as any total needs.
type Summary { fails_one: List<u64> = [], fails_two: List<u64> = [], selected_count: Size = 0 }

pub fn Masks.new() -> Masks { Masks {} }

pub fn Masks.word_count(self) -> Size { @absent.size }

// The number of slots that fail nothing.
pub fn Masks.selected_count(self) -> Size { @summary.selected_count }

pub fn Masks.add_dimension(edit self) {
  claim @counts_as(old self)

  @planes.push(none)
}

// New slots are absent.
pub fn Masks.grow_to(edit self, word_count: Size) {
  claim @counts_as(old self)

  if word_count <= @word_count() { return }
  @absent.grow_to(word_count, ~u64(0))
  @summary.fails_one.grow_to(word_count, ~u64(0))
  @summary.fails_two.grow_to(word_count, ~u64(0))
  for edit plane in @planes {
    if edit plane is some(words) { words.grow_to(word_count, 0) }
  }
}

// The slots in a word that have a record.
pub fn Masks.present(self, word: Size) -> u64 { ~@absent[word] }

pub fn Masks.is_present(self, slot: Size) -> Bool {
  claim result == @has(slot)

  not has_slot(@absent, slot)
}

pub fn Masks.present_slots(self) -> List<Size> { clear_slots(@absent) }

// The slots that pass every filter.
pub fn Masks.selected_slots(self) -> List<Size> { clear_slots(@summary.fails_one) }

pub fn Masks.is_selected(self, slot: Size) -> Bool {
  claim result == @counts(slot, none)

  not has_slot(@summary.fails_one, slot)
}

// Which slots count toward totals that ignore one dimension's filter, or none.
pub type Counting { fails_one: [u64], fails_two: [u64], ignored: [u64]? }

pub fn Masks.counting(self, ignored: Size?) -> Counting {
  // A record counts for a chart exactly when it fails no other filter.
  claim every slot in 0..64 * @word_count() {
    has_bit(result.at(slot / 64), slot % 64) == @counts(slot, ignored)
  }

  plane: [u64]? = if ignored is some(index) and @planes.get(index) is some(some(words)) {
    words[..]
  } else {
    none
  }

  Counting { fails_one: @summary.fails_one, fails_two: @summary.fails_two, ignored: plane }
}

pub inline fn Counting.at(self, word: Size) -> u64 {
  plane = @ignored else return ~@fails_one[word]
  ~@fails_one[word] | (plane[word] & ~@fails_two[word])
}

pub fn Masks.is_filtered(self, dimension: Size) -> Bool { @planes[dimension] is not none }

// Gives a dimension a plane, in which nothing fails, unless it has one.
pub fn Masks.start_filtering(edit self, dimension: Size) {
  claim @counts_as(old self)

  if @planes[dimension] is none { @planes[dimension] = List.filled(@word_count(), u64(0)) }
}

inline fn plane_at(planes: [Plane], dimension: Size) -> edit [u64] {
  if edit planes[dimension] is some(words) { words[..] } else { panic("a filter has a plane") }
}

// Whether a slot fails the filter of a dimension that has a plane.
pub inline fn Masks.has_failed(self, dimension: Size, slot: Size) -> Bool {
  claim result == @is_failing(dimension, slot)

  has_slot(plane_at(@planes, dimension), slot)
}

// Says whether a slot that's still absent fails a filter.
pub inline fn Masks.prepare(edit self, dimension: Size, slot: Size, has_failed: Bool) {
  require not @is_present(slot)

  claim @counts_as(old self)
  claim every which: Size {
    every other: Size {
      @is_failing(which, other)
        == if which == dimension and other == slot {
          has_failed
        } else {
          (old self).is_failing(which, other)
        }
    }
  }

  set_slot(edit plane_at(edit @planes, dimension), slot, has_failed)
}

// Takes some of a word's slots across one filter's boundary. Returns false if that affects no
// totals.
pub inline fn Masks.cross(edit self, dimension: Size, word: Size, bits: u64) -> Bool {
  // Just that filter's bit flips, for just those slots.
  claim every which: Size {
    every slot: Size {
      (@is_failing(which, slot) != (old self).is_failing(which, slot))
        == (which == dimension and word_holds(word, bits, slot))
    }
  }

  claim @absent == old @absent and @planes.size == old @planes.size

  // Totals hear of the word if any of its records begins or ceases to count for them. A filter
  // never affects the totals of its own dimension, or any other record.
  claim every ignored: Size? {
    every slot: Size {
      if @counts(slot, ignored) != (old self).counts(slot, ignored) {
        result and ignored != dimension and word_holds(word, bits, slot)
      }
    }
  }

  plane_at(edit @planes, dimension)[word] ^= bits
  @summary.update(@absent, @planes, word)
}

// Like `cross`, for records that arrive or leave.
pub fn Masks.arrive_or_leave(edit self, word: Size, bits: u64) -> Bool {
  claim every slot: Size {
    (@has(slot) != (old self).has(slot)) == word_holds(word, bits, slot)
  }

  claim @planes == old @planes and @absent.size == old @absent.size
  claim every ignored: Size? {
    every slot: Size {
      if @counts(slot, ignored) != (old self).counts(slot, ignored) {
        result and word_holds(word, bits, slot)
      }
    }
  } by {
    // The summary decides what counts.
    summary_decides(self, ignored)

    // It did before, too.
    summary_decides(old self, ignored)
  }

  @absent[word] ^= bits
  @summary.update(@absent, @planes, word)
}

// Changes a plane in any way, and then goes over every word. That's for when many slots cross.
pub inline fn Masks.rewrite(edit self, dimension: Size, change: fn(edit [u64])) {
  change(edit plane_at(edit @planes, dimension))
  @summary.update_all(@absent, @planes)
}

pub fn Masks.stop_filtering(edit self, dimension: Size) {
  claim @absent == old @absent
  claim every which: Size {
    every slot: Size {
      @is_failing(which, slot) == (which != dimension and (old self).is_failing(which, slot))
    }
  }

  @planes[dimension] = none
  @summary.update_all(@absent, @planes)
}

// Returns whether the word's summary changed.
inline fn Summary.update(edit self, absent: [u64], planes: [Plane], word: Size) -> Bool {
  claim @fails_one.size == old @fails_one.size and @fails_two.size == old @fails_two.size
  claim word < @fails_one.size and word < @fails_two.size and word < absent.size
  claim @fails_one == (old @fails_one).with_item_at(word, @fails_one[word])
  claim @fails_two == (old @fails_two).with_item_at(word, @fails_two[word])
  claim sums_up(@fails_one[word], @fails_two[word], absent[word], planes, word)
  claim result
    == (@fails_one[word] != old @fails_one[word] or @fails_two[word] != old @fails_two[word])

  var one = absent[word], two = one
  for done, plane in planes {
    // These have the slots that fail at least one of the planes so far, and at least two.
    invariant sums_up(one, two, absent[word], planes[..done], word)

    if plane is some(words) {
      two |= one & words[word]
      one |= words[word]
    }
  }

  (old_one, old_two) = (replace(edit @fails_one[word], one), replace(edit @fails_two[word], two))
  @selected_count += old_one.count_ones() - one.count_ones()
  (one != old_one) | (two != old_two)
}

simd fn Summary.update_all(edit self, absent: [u64], planes: [Plane]) {
  claim @is_of(absent, planes)

  @fails_one.copy_from(absent)
  @fails_two.copy_from(absent)
  for done, plane in planes {
    invariant @is_of(absent, planes[..done])

    if plane is some(words) { add_failures(edit @fails_one, edit @fails_two, words) }
  }

  var count = 0
  for word in @fails_one { count += (~word).count_ones() }
  @selected_count = count
}

inline fn add_failures(edit one: [u64], edit two: [u64], plane: [u64]) {
  require one.size == plane.size, two.size == plane.size

  claim every word in 0..plane.size {
    one[word] == (old one)[word] | plane[word]
      and two[word] == (old two)[word] | ((old one)[word] & plane[word])
  }

  for word in 0..plane.size {
    two[word] |= one[word] & plane[word]
    one[word] |= plane[word]
  }
}

// Whether a slot has a record.
pub spec fn Masks.has(self, slot: Int) -> Bool {
  0 <= slot < 64 * @absent.size and not holds(@absent, slot)
}

// Whether a slot's mask has the bit for one dimension's filter.
pub spec fn Masks.is_failing(self, dimension: Int, slot: Int) -> Bool {
  0 <= dimension < @planes.size and slot >= 0 and fails_on(@planes[dimension], slot / 64, slot % 64)
}

// Whether a slot has a record that fails no filter but the ignored one.
pub spec fn Masks.counts(self, slot: Int, ignored: Size?) -> Bool {
  @has(slot) and every dimension in 0..@planes.size {
    (ignored is some(own) and own == dimension) or not @is_failing(dimension, slot)
  }
}

// Whether the same slots count toward all totals, and there's room for at least as many.
pub spec fn Masks.counts_as(self, other: Masks) -> Bool {
  @absent.size >= other.absent.size and every ignored: Size? {
    every slot: Size { @counts(slot, ignored) == other.counts(slot, ignored) }
  }
}

spec fn fails_on(plane: Plane, word: Int, bit: Int) -> Bool {
  plane is some(words) and 0 <= word < words.size and has_bit(words[word], bit)
}

spec fn sums_up(one: u64, two: u64, absent: u64, planes: [Plane], word: Int) -> Bool {
  every bit in 0..64 {
    failures = planes.count(plane => fails_on(plane, word, bit))
    has_bit(one, bit) == (has_bit(absent, bit) or failures >= 1)
      and has_bit(two, bit) == (has_bit(absent, bit) or failures >= 2)
  }
}

spec fn Summary.is_of(self, absent: [u64], planes: [Plane]) -> Bool {
  @fails_one.size == absent.size
    and @fails_two.size == absent.size
    and planes.all(plane => plane is none or plane?.size == absent.size)
    and every word in 0..absent.size {
      sums_up(@fails_one[word], @fails_two[word], absent[word], planes, word)
    }
}

proof fn summary_decides(masks: Masks, ignored: Size?) {
  claim every slot in 0..64 * masks.absent.size {
    is_excused = ignored is some(own) and masks.is_failing(own, slot)
    masks.counts(slot, ignored)
      == not holds(if is_excused { masks.summary.fails_two } else { masks.summary.fails_one }, slot)
  }
}
