// A number for each slot, which is 0 until it's set. The numbers are stored in the narrowest type
// that has held them all.

pub type Column { numbers: Numbers }

type Numbers = tiny(List<u8>) | short(List<u16>) | medium(List<u32>) | long(List<Size>)

pub fn Column.new() -> Column { Column { numbers: :tiny([]) } }

pub inline fn Column.at(self, slot: Size) -> Size {
  match @numbers {
    :tiny(list) => list.get(slot) else 0
    :short(list) => list.get(slot) else 0
    :medium(list) => list.get(slot) else 0
    :long(list) => list.get(slot) else 0
  }
}

// Starts loading a slot's number into the cache.
pub inline fn Column.prefetch(self, slot: Size) {
  match @numbers {
    :tiny(list) => list.prefetch(slot)
    :short(list) => list.prefetch(slot)
    :medium(list) => list.prefetch(slot)
    :long(list) => list.prefetch(slot)
  }
}

pub inline fn Column.set(edit self, slot: Size, number: Size) {
  claim every other: Size {
    @at(other) == if other == slot { number } else { (old self).at(other) }
  }

  if not @has_room(slot, number) {
    if number == 0 { return }
    @make_room(slot, number)
  }

  match edit @numbers {
    :tiny(list) => list[slot] = u8(number)
    :short(list) => list[slot] = u16(number)
    :medium(list) => list[slot] = u32(number)
    :long(list) => list[slot] = number
  }
}

inline fn Column.has_room(self, slot: Size, number: Size) -> Bool {
  match @numbers {
    :tiny(list) => slot < list.size and number < 1 << 8
    :short(list) => slot < list.size and number < 1 << 16
    :medium(list) => slot < list.size and number < 1 << 32
    :long(list) => slot < list.size
  }
}

fn Column.make_room(edit self, slot: Size, number: Size) {
  if number >= 1 << 8 and @numbers is :tiny(list) { @numbers = :short(list.map(u16)) }
  if number >= 1 << 16 and @numbers is :short(list) { @numbers = :medium(list.map(u32)) }
  if number >= 1 << 32 and @numbers is :medium(list) { @numbers = :long(list.map(Size)) }

  // Slots tend to be set in order, so this makes room for the next few too.
  size = (slot + 1).round_up(64)
  match edit @numbers {
    :tiny(list) => list.grow_to(size, 0)
    :short(list) => list.grow_to(size, 0)
    :medium(list) => list.grow_to(size, 0)
    :long(list) => list.grow_to(size, 0)
  }
}
