// This file is only here for its proofs. It has no "pub module" line, so the package's users can't
// import it.

import ./src/journals { cross }
import ./src/masks { Bit, Masks }
import ./src/records { Id, Records, slot_of }

// A record that crosses a boundary and crosses back counts toward the same totals as before.
pub fn cross_and_return(edit masks: Masks, slot: Size, bit: Bit) {
  claim every ignored: Bit? {
    masks.counts(slot, ignored) == (old masks).counts(slot, ignored)
  }

  _ = cross(edit masks, slot, bit)
  _ = cross(edit masks, slot, bit)
}

// It doesn't matter which of two boundaries a record crosses first.
pub fn cross_in_both_orders(masks: Masks, slot: Size, a: Bit, b: Bit, ignored: Bit?) -> Bool {
  claim result

  var a_first = copy masks, b_first = copy masks
  _ = cross(edit a_first, slot, a)
  _ = cross(edit a_first, slot, b)
  _ = cross(edit b_first, slot, b)
  _ = cross(edit b_first, slot, a)
  a_first.passes(slot, ignored) == b_first.passes(slot, ignored)
}

pub type Step = add(Text) | remove(Size) | release(Size)

// A removed record's id finds nothing, whatever arrives or leaves later.
pub fn remove_then_change(edit records: Records<Text>, id: Id, steps: [Step]) {
  claim records.get(id) is none or (old records).get(id) is none

  if records.get(id) is none { return }
  records.remove(slot_of(id))
  for step in steps {
    invariant records.has_expired(id)

    match step {
      :add(record) => _ = records.add(record)
      :remove(slot) => records.remove(slot)
      :release(slot) => records.release(slot)
    }
  }
}
