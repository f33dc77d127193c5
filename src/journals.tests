test "a crossing concerns just the totals that it changes" {
  var masks = Masks.new()
  masks.make_room(17)
  masks.add_slot()
  bits: List<Bit> = [absent, 1, 2, 17]
  for bit in bits { masks.set(0, bit, each(false, true)) }

  before = copy masks
  change = cross(edit masks, 0, bits[each(0..4)])
  observers: List<Bit?> = [none, 1, 2, 3, 17]
  for ignored in observers {
    if change is some(found) and found.concerns(ignored) {
      expect masks.passes(0, ignored) == found.enters and before.passes(0, ignored) != found.enters
    } else {
      expect masks.passes(0, ignored) == before.passes(0, ignored)
    }
  }
}

test "changes keep their numbers when older ones are forgotten" {
  var journal = Journal.new()
  for slot in 0..5 {
    journal.push(Change { slot, bit: 1, audience: :only, enters: true })
  }

  journal.trim(2, _ => panic("nothing was removed"))
  expect journal.start == 3 and journal.end() == 5 and journal.at(4).slot == 4
}

test "a slot is released once its removal is forgotten" {
  var journal = Journal.new(), released = List<Size>()
  for slot in [7, 8, 9] { journal.push_removal(slot) }
  journal.trim(1, slot => released.push(slot))
  expect released == [7, 8]
}
