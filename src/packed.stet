// A list of numbers that uses only as many bytes for each as their spread needs. Slots that are
// close together take one or two, and there's still no limit on how large a slot can be.

type Width = Int where 0 <= it <= 7

// Every number is read as eight bytes, so the last one is followed by this many spare ones.
const padding = 8

// Each number is stored as its distance from `base`.
pub type Packed { bytes: List<u8>, width: Width, base: Size, pub readonly size: Size }
  claim @bytes.size == @size * @width + padding

pub fn Packed.of(numbers: [Size]) -> Packed {
  claim result.numbers() == numbers

  var low = numbers.first() else 0, high = low
  for done, number in numbers {
    invariant every at in 0..done { low <= numbers[at] <= high }

    (low, high) = (min(low, number), max(high, number))
  }

  packed_from(low, width_of(high - low), numbers.size, index => numbers[index])
}

inline fn packed_from(base: Size, width: Width, size: Size, number_at: fn(Size) -> Size) -> Packed {
  claim result.size == size and result.base == base and result.width == width
  claim every index in 0..size {
    if number_at(index) - base < 1 << (8 * width) { result.number_at(index) == number_at(index) }
  }

  var bytes = List.filled(size * width + padding, u8(0))

  // Each store spills zeros over the numbers that are still to come.
  for index in 0..size {
    invariant every done in 0..index {
      if number_at(done) - base < 1 << (8 * width) {
        distance_at(bytes, width, done) == number_at(done) - base
      }
    }

    spec before = bytes
    bytes.store_le64(index * width, u64(number_at(index) - base))
    proof loads_distance(bytes, width, index)
    prove every done in 0..index {
      distance_at(bytes, width, done) == distance_at(before, width, done)
    } by {
      same_distance(bytes, done, before, done, width)
    }
  }

  Packed { bytes, width, base, size }
}

fn width_of(distance: Size) -> Width {
  claim distance < 1 << (8 * result)

  distance.bit_width().ceil_div(8)
}

// The greatest distance that fits.
inline fn Packed.reach(self) -> u64 { (u64(1) << (8 * @width)) - 1 }

pub inline fn Packed.at(self, index: Size) -> Size {
  require index < @size

  claim result == @number_at(index) by { loads_distance(@bytes, @width, index) }

  @base + Int(@bytes.load_le64(index * @width) & @reach())
}

// Starts loading a number into the cache.
pub inline fn Packed.prefetch(self, index: Size) { @bytes.prefetch(index * @width) }

// The same for all the numbers from one on.
pub inline fn Packed.prefetch_from(self, index: Size) {
  for at in index * @width..@bytes.size by 64 { @bytes.prefetch(at) }
}

pub inline fn Packed.set(edit self, index: Size, number: Size) {
  require index < @size

  claim @numbers() == (old self).numbers().with_item_at(index, number)

  if not 0 <= number - @base <= Int(@reach()) { @widen(number) }
  distance = u64(number - @base)
  start = index * @width
  spec before = @bytes

  // A load that overlaps the last store would stall, so the usual widths don't use one.
  match @width {
    1 => @bytes[start] = u8(distance)
    2 => @bytes.store_le16(start, u16(distance))
    3 => {
      @bytes.store_le16(start, u16.wrap(distance))
      @bytes[start + 2] = u8(distance >> 16)
    }
    else => @bytes.store_le64(start, (@bytes.load_le64(start) & ~@reach()) | distance)
  }

  prove distance_at(@bytes, @width, index) == distance by { loads_distance(@bytes, @width, index) }

  prove every other in 0..@size {
    if other != index {
      distance_at(@bytes, @width, other) == distance_at(before, @width, other)
    }
  }
}

// The base only ever drops to zero and the width only grows, so this can't happen often.
fn Packed.widen(edit self, number: Size) {
  claim @numbers() == (old self).numbers()
  claim 0 <= number - @base < 1 << (8 * @width)

  var high = number
  for index in 0..@size {
    invariant number <= high and every done in 0..index { @number_at(done) <= high }

    high = max(high, @at(index))
  }

  base = if number < @base { 0 } else { @base }
  self = packed_from(base, max(@width, width_of(high - base)), @size, index => @at(index))
}

// Changes the size. The caller has to set each new place.
pub fn Packed.resize(edit self, size: Size) {
  claim @size == size
  claim every index in 0..min(size, old @size) { @number_at(index) == (old self).number_at(index) }

  byte_count = size * @width + padding
  if size < @size {
    @bytes.truncate(byte_count)
  } else {
    // A List would double its room. This one grows by an eighth at most.
    step = 1 << max(byte_count.bit_width() - 4, 4)
    @bytes.reserve_exact(byte_count.round_up(step) - @bytes.size)
    @bytes.grow_to(byte_count, 0)
  }

  @size = size
}

// Copies the numbers from `start` up to `end`, so that they begin at `to`.
pub inline fn Packed.shift(edit self, start: Size, end: Size, to: Size) {
  require start <= end <= @size, to + end - start <= @size

  claim @size == old @size
  claim every index in 0..@size {
    @number_at(index) == (old self).number_at(
      if to <= index < to + end - start { index - to + start } else { index }
    )
  }

  @bytes.copy_items(start * @width, to * @width, (end - start) * @width)
}

// If this is false, no number is from `low` to `high`.
pub fn Packed.may_have(self, low: Size, high: Size) -> Bool {
  claim result or every number in @numbers() { number < low or number > high }

  @base <= high and low <= @base + Int(@reach())
}

// Removes the numbers that fail a test, which are expected to be few.
pub inline fn Packed.retain(edit self, keep: fn(Size) -> Bool) {
  claim @numbers() == (old self).numbers().filter(number => keep(number))

  var kept = 0, run_start = 0
  for index in 0..@size {
    invariant @size == old @size and 0 <= kept <= run_start <= index
    invariant every later in run_start..@size { @number_at(later) == (old self).number_at(later) }
    invariant @numbers()[..kept] + @numbers()[run_start..index]
      == (old self).numbers()[..index].filter(number => keep(number))

    if keep(@at(index)) { continue }
    @shift(run_start, index, kept)
    kept += index - run_start
    run_start = index + 1
  }

  if run_start == 0 { return }
  @shift(run_start, @size, kept)
  @resize(kept + @size - run_start)
}

// A place that hasn't been set may hold more than a Size, which `at` would refuse to read.
pub spec fn Packed.number_at(self, index: Int) -> Size {
  min(@base + distance_at(@bytes, @width, index), Size.largest())
}

pub spec fn Packed.numbers(self) -> [Size] {
  claim result.size == @size
  claim every index in 0..@size { result[index] == @number_at(index) }

  range_list(0, @size).map(index => @number_at(index))
}

spec fn distance_at(bytes: [u8], width: Width, index: Int) -> Int {
  opaque

  claim 0 <= result < 1 << (8 * width)

  start = index * width
  if 0 <= start <= bytes.size - width { little_endian(bytes[start..start + width]) } else { 0 }
}

proof fn loads_distance(bytes: [u8], width: Width, index: Int) {
  require 0 <= index, index * width + 8 <= bytes.size

  claim distance_at(bytes, width, index)
    == (bytes.load_le64(index * width) & ((u64(1) << (8 * width)) - 1))

  start = index * width
  loads_64(bytes, start)
}

// A distance depends only on its own bytes.
proof fn same_distance(a: [u8], i: Int, b: [u8], j: Int, width: Width) {
  require 0 <= i, i * width + width <= a.size, 0 <= j, j * width + width <= b.size
  require every k in 0..width { a[i * width + k] == b[j * width + k] }

  claim distance_at(a, width, i) == distance_at(b, width, j)
}
