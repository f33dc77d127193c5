// A list of numbers for each slot that has been given one. The lists are stored end to end.

import ./columns { Column }

pub type ListColumn {
  // One more than where each slot's list starts, or 0 if it has none.
  starts: Column = Column.new(),
  sizes: Column = Column.new(),
  items: Column = Column.new(),
  item_count: Size = 0,
  forgotten_count: Size = 0,
}
  claim every slot: Size { @starts.at(slot) - 1 + @sizes.at(slot) <= @item_count }

pub fn ListColumn.new() -> ListColumn {
  claim every slot: Size { not result.has(slot) }

  ListColumn {}
}

pub inline fn ListColumn.has(self, slot: Size) -> Bool { @starts.at(slot) > 0 }

// These two are for a slot that has a list.
pub inline fn ListColumn.size_at(self, slot: Size) -> Size { @sizes.at(slot) }

pub inline fn ListColumn.item_at(self, slot: Size, place: Size) -> Size {
  @items.at(@starts.at(slot) - 1 + place)
}

pub fn ListColumn.set(edit self, slot: Size, list: [Size]) {
  claim @has(slot) and @list_at(slot) == list
  claim every other: Size { other == slot or @agrees_at(other, old self) }

  for place, item in list { @items.set(@item_count + place, item) }
  @starts.set(slot, @item_count + 1)
  @sizes.set(slot, list.size)
  @item_count += list.size
}

// This doesn't free the list's room.
pub inline fn ListColumn.forget(edit self, slot: Size) {
  claim not @has(slot) and every other: Size { other == slot or @agrees_at(other, old self) }

  if not @has(slot) { return }
  @forgotten_count += @size_at(slot)
  @starts.set(slot, 0)
}

// Whether the forgotten lists' items outnumber the others by more than `allowance`.
pub fn ListColumn.is_wasteful(self, allowance: Size) -> Bool {
  2 * @forgotten_count > @item_count + allowance
}

// This is empty if the slot has no list.
pub spec fn ListColumn.list_at(self, slot: Size) -> [Size] {
  opaque

  claim result.size == if @has(slot) { @size_at(slot) } else { 0 }
  claim every place, item in result { item == @item_at(slot, place) }

  if @has(slot) {
    range_list(0, @size_at(slot)).map(place => @item_at(slot, place))
  } else {
    []
  }
}

pub spec fn ListColumn.agrees_at(self, slot: Size, other: ListColumn) -> Bool {
  @has(slot) == other.has(slot) and @list_at(slot) == other.list_at(slot)
}
