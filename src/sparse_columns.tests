// These are at both ends of some pages.
const slots: List<Size> = [0, 1, 1023, 1024, 1025, 2047, 5120, 1_000_000]

type Pick = Int where 0 <= it < 8

test "it behaves like a map whose numbers start at 0" (steps: List<(Pick, u32)>) {
  var column = SparseColumn.new(), model = Map<Int, Size>()
  for (pick, number) in steps {
    column.set(slots[pick], number)
    model[slots[pick]] = number
  }

  for slot in slots + [2, 2048, 1 << 40] { expect column.at(slot) == (model.get(slot) else 0) }
}

test "it takes no room until a number is more than 0" {
  var column = SparseColumn.new()
  for slot in slots { column.set(slot, 0) }
  expect column.pages.is_empty()
}
