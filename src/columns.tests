// These are at both ends of each width.
const numbers: List<Size> = [0, 255, 256, 65_535, 65_536, (1 << 32) - 1, 1 << 32, 1 << 56]

type Pick = Int where 0 <= it < 8

test "it behaves like a map whose numbers start at 0" (steps: List<(u8, Pick)>) {
  var column = Column.new(), model = Map<Int, Size>()
  for (slot, pick) in steps {
    column.set(slot, numbers[pick])
    model[slot] = numbers[pick]
  }

  for slot in 0..400 { expect column.at(slot) == (model.get(slot) else 0) }
}
