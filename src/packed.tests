// These are at both ends of several widths.
const numbers: List<Size> = [
  0,
  1,
  255,
  256,
  65_535,
  65_536,
  70_000,
  1 << 24,
  (1 << 32) - 1,
  1 << 32,
  1 << 40,
  (1 << 56) - 1,
]

type Pick = Int where 0 <= it < 12
type Step = set(u8, Pick) | push(Pick) | truncate(u8) | shift(u8, u8) | remove(Pick)

fn Packed.list(self) -> List<Size> { List.filled_by(@size, index => @at(index)) }

test "it behaves like a list, whatever the numbers" (first: List<Pick>, steps: List<Step>) {
  var model = first.map(pick => numbers[pick])
  var packed = Packed.of(model)
  for step in steps {
    match step {
      :set(at, pick) => if not model.is_empty() {
        packed.set(Int(at) % model.size, numbers[pick])
        model[Int(at) % model.size] = numbers[pick]
      }
      :push(pick) => {
        packed.resize(packed.size + 1)
        packed.set(packed.size - 1, numbers[pick])
        model.push(numbers[pick])
      }
      :truncate(size) => {
        model.truncate(size)
        packed.resize(model.size)
      }
      :remove(pick) => {
        expect packed.may_have(numbers[pick], numbers[pick]) or not model.has(numbers[pick])
        packed.retain(number => number != numbers[pick])
        model.retain(number => number != numbers[pick])
      }
      :shift(a, b) => {
        (start, to) = (Int(a) % (model.size + 1), Int(b) % (model.size + 1))
        count = model.size - max(start, to)
        packed.shift(start, start + count, to)
        model.copy_items(start, to, count)
      }
    }

    expect packed.list() == model
  }
}

test "large numbers that are close together take few bytes" {
  expect Packed.of([1 << 40, (1 << 40) + 255]).width == 1
  expect Packed.of([1 << 40, (1 << 40) + 256]).width == 2
  expect Packed.of([7, 7, 7]).width == 0
}
