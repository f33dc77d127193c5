test "each slot has the list that it was last given" (steps: List<(u8, List<Size>?)>) {
  var column = ListColumn.new(), model = Map<Size, List<Size>>()
  for (slot, given) in steps {
    column.forget(slot)
    _ = model.swap_remove(slot)
    if given is some(list) {
      column.set(slot, list)
      model[slot] = list
    }
  }

  for slot in 0..256 { expect column.has(slot) == model.has(slot) }
  for slot, list in model {
    expect List.filled_by(column.size_at(slot), place => column.item_at(slot, place)) == list
  }
}

test "it's wasteful once most of its items are forgotten" {
  var column = ListColumn.new()
  column.set(0, [1, 2, 3])
  column.set(1, [4])
  expect not column.is_wasteful(0)
  column.forget(0)
  expect column.is_wasteful(1) and not column.is_wasteful(2)
}
