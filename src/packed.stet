// A list of numbers that uses only as many bytes for each as their spread needs. Slots that are
// close together take one or two, and there's still no limit on how large a slot can be.

type Width = Int where 0 <= it <= 7

// Every number is read as eight bytes, so the last one is followed by this many spare ones.
const padding = 8

// Each number is stored as its distance from `base`.
pub type Packed { bytes: List<u8>, width: Width, base: Size, pub readonly size: Size }
  claim @bytes.size == @size * @width + padding

pub fn Packed.new() -> Packed { Packed.of([]) }

pub fn Packed.of(numbers: [Size]) -> Packed {
  var low = numbers.first() else 0, high = low
  for number in numbers { (low, high) = (min(low, number), max(high, number)) }
  packed_from(low, width_of(high - low), numbers.size, index => numbers[index])
}

inline fn packed_from(base: Size, width: Width, size: Size, number_at: fn(Size) -> Size) -> Packed {
  var bytes = List.filled(size * width + padding, u8(0))

  // Each store spills zeros over the numbers that are still to come.
  for index in 0..size {
    bytes.store_le64(index * width, u64(number_at(index) - base))
  }

  Packed { bytes, width, base, size }
}

fn width_of(distance: Size) -> Width { distance.bit_width().ceil_div(8) }

// The greatest distance that fits.
inline fn Packed.reach(self) -> u64 { (u64(1) << (8 * @width)) - 1 }

pub inline fn Packed.at(self, index: Size) -> Size {
  require index < @size

  @base + Int(@bytes.load_le64(index * @width) & @reach())
}

// Starts loading a number into the cache.
pub inline fn Packed.prefetch(self, index: Size) { @bytes.prefetch(index * @width) }

// The same for all the numbers from one on.
pub inline fn Packed.prefetch_from(self, index: Size) {
  for at in index * @width..@bytes.size by 64 { @bytes.prefetch(at) }
}

pub inline fn Packed.set(edit self, index: Size, number: Size) {
  require index < @size

  if not 0 <= number - @base <= Int(@reach()) { @widen(number) }
  distance = u64(number - @base)
  start = index * @width

  // A load that overlaps the last store would stall, so the usual widths don't use one.
  match @width {
    1 => @bytes[start] = u8(distance)
    2 => @bytes.store_le16(start, u16(distance))
    3 => {
      @bytes.store_le16(start, u16.wrap(distance))
      @bytes[start + 2] = u8(distance >> 16)
    }
    else => @bytes.store_le64(start, (@bytes.load_le64(start) & ~@reach()) | distance)
  }
}

// The base only ever drops to zero and the width only grows, so this can't happen often.
fn Packed.widen(edit self, number: Size) {
  var high = number
  for index in 0..@size { high = max(high, @at(index)) }
  base = if number < @base { 0 } else { @base }
  self = packed_from(base, max(@width, width_of(high - base)), @size, index => @at(index))
}

// Changes the size. The caller has to set each new place.
pub fn Packed.resize(edit self, size: Size) {
  byte_count = size * @width + padding
  if size < @size {
    @bytes.truncate(byte_count)
  } else {
    // A List would double its room. This one grows by an eighth at most.
    step = 1 << max(byte_count.bit_width() - 4, 4)
    @bytes.reserve_exact(byte_count.round_up(step) - @bytes.size)
    @bytes.grow_to(byte_count, 0)
  }

  @size = size
}

// Copies the numbers from `start` up to `end`, so that they begin at `to`.
pub inline fn Packed.shift(edit self, start: Size, end: Size, to: Size) {
  require start <= end <= @size, to + end - start <= @size

  @bytes.copy_items(start * @width, to * @width, (end - start) * @width)
}

// If this is false, no number is from `low` to `high`.
pub fn Packed.may_have(self, low: Size, high: Size) -> Bool {
  @base <= high and low <= @base + Int(@reach())
}

// Removes the numbers that fail a test, which are expected to be few.
pub inline fn Packed.retain(edit self, keep: fn(Size) -> Bool) {
  var kept = 0, run_start = 0
  for index in 0..@size {
    if keep(@at(index)) { continue }
    @shift(run_start, index, kept)
    kept += index - run_start
    run_start = index + 1
  }

  if run_start == 0 { return }
  @shift(run_start, @size, kept)
  @resize(kept + @size - run_start)
}
