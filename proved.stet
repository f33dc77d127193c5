// This file is only here for its claims. It has no "pub module" line, so the package's users can't
// import it.

import ./src/histories { Mark }
import ./src/masks { Masks }
import ./src/records { Id, Records, slot_of }

// Records that cross a boundary and cross back count toward the same totals as before.
pub fn cross_and_return(edit masks: Masks, dimension: Size, word: Size, bits: u64) {
  claim masks.counts_as(old masks)

  _ = masks.cross(dimension, word, bits)
  _ = masks.cross(dimension, word, bits)
}

// It doesn't matter which of two boundaries records cross first.
pub fn cross_in_both_orders(
  masks: Masks,
  word: Size,
  a: (Size, u64),
  b: (Size, u64),
) -> (Masks, Masks) {
  claim result.0.counts_as(result.1)

  var a_first = copy masks, b_first = copy masks
  _ = a_first.cross(a.0, word, a.1)
  _ = a_first.cross(b.0, word, b.1)
  _ = b_first.cross(b.0, word, b.1)
  _ = b_first.cross(a.0, word, a.1)
  (a_first, b_first)
}

pub type Step = add(Text, Mark) | add_all(List<Text>, Mark) | remove(Size) | release(Size)

// A removed record's id finds nothing, whatever arrives or leaves later.
pub fn remove_then_change(edit records: Records<Text>, id: Id, steps: [Step]) {
  claim records.get(id) is none or (old records).get(id) is none

  if records.get(id) is none { return }
  records.remove(slot_of(id))
  for step in steps {
    invariant records.has_expired(id)

    match step {
      :add(record, mark) => _ = records.add(record, mark)
      :add_all(batch, mark) => _ = records.add_all(batch, mark)
      :remove(slot) => records.remove(slot)
      :release(kept) => records.release_all_but(kept)
    }
  }
}
