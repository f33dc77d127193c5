// The recent crossings of filters' boundaries, for totals to catch up from when they're next read.

import ./masks { Bit, Masks, absent }

// A record began or ceased to count toward some totals. Totals are known here by the filter that
// they ignore, and the audience is those that ignore `bit`, or else all the others.
pub data Change { slot: Size, bit: Bit, audience: Audience, enters: Bool }
pub type Audience = only | all_but | nobody

pub fn Change.concerns(self, ignored: Bit?) -> Bool {
  match @audience {
    :only => ignored == @bit
    :all_but => ignored != @bit
    :nobody => false
  }
}

// Takes a record across one filter's boundary. Returns none if that affects no totals.
pub fn cross(edit masks: Masks, slot: Size, bit: Bit) -> Change? {
  claim every other: Bit {
    masks.is_set(slot, other) == ((old masks).is_set(slot, other) != (other == bit))
  }

  // Totals hear of the record exactly when it begins or ceases to count for them.
  claim every ignored: Bit? {
    if result is some(change) and change.concerns(ignored) {
      change.slot == slot
        and masks.counts(slot, ignored) == change.enters
        and (old masks).counts(slot, ignored) != change.enters
    } else {
      masks.counts(slot, ignored) == (old masks).counts(slot, ignored)
    }
  }

  // A filter never affects the totals of its own dimension, or any other record.
  claim if result is some(change) { not change.concerns(bit) }
  claim every other: Size {
    every ignored: Bit? {
      other == slot or masks.counts(other, ignored) == (old masks).counts(other, ignored)
    }
  }

  enters = masks.has(slot, bit)
  masks.flip(slot, bit)
  match masks.failures(slot, bit) {
    :nothing => Change { slot, bit, audience: :all_but, enters }
    :one(other) => Change { slot, bit: other, audience: :only, enters }
    :several => none
  }
}

// Changes are numbered from 0, and those before `start` have been forgotten.
pub type Journal { changes: Deque<Change>, pub readonly start: Int }

pub fn Journal.new() -> Journal { Journal { changes: Deque(), start: 0 } }

// The number that the next change will have.
pub fn Journal.end(self) -> Int { @start + @changes.size }

pub fn Journal.at(self, number: Int) -> Change { @changes[number - @start] }

pub fn Journal.push(edit self, change: Change) { @changes.push_back(change) }

// Notes that no later change will refer to the record in a slot.
pub fn Journal.push_removal(edit self, slot: Size) {
  @push(Change { slot, bit: absent, audience: :nobody, enters: false })
}

// Forgets the oldest changes, until at most `count` are left. It calls `release` with the slot of
// each removal that it forgets.
pub fn Journal.trim(edit self, count: Size, release: fn(Size)) {
  while @changes.size > count and @changes.pop_front() is some(change) {
    @start += 1
    if change.audience is :nobody { release(change.slot) }
  }
}
