// These are at both ends of three planes.
const bits: List<Bit> = [0, 1, 15, 16, 31, 32, 47]

type Pick = Int where 0 <= it < 7

test "a new slot fails only by being absent, whenever it was added" {
  var masks = Masks.new()
  masks.add_slot()
  masks.make_room(47)
  masks.add_slot()
  slot = each(0, 1)
  expect masks.failures(slot, none) == :one(absent) and masks.passes(slot, absent)
}

test "a mask behaves like a set of bits" (steps: List<(Pick, Bool)>) {
  var masks = Masks.new(), model = Set<Bit>.of([absent])
  masks.make_room(47)
  for _ in 0..3 { masks.add_slot() }

  for (pick, value) in steps {
    masks.set(1, bits[pick], value)
    if value { model.add(bits[pick]) } else { _ = model.swap_remove(bits[pick]) }

    expect masks.failures(1, none) == summary(model.keys())
    for bit in bits {
      expect masks.has(1, bit) == model.has(bit)
      expect masks.failures(1, bit) == summary(model.keys().filter(other => other != bit))
    }
  }

  expect masks.failures(0, none) == :one(absent) and masks.failures(2, none) == :one(absent)
}

fn summary(failed: [Bit]) -> Failures {
  match failed {
    [] => :nothing
    [bit] => :one(bit)
    else => :several
  }
}
