// A list of slots that its user keeps sorted. It's stored in blocks, so that inserting or removing
// a slot shifts the rest of one block and not the rest of the list.

part proofs/insertions, proofs/orders, proofs/sortedness

import parallel
import ./packed { Packed }

// An insertion of at least this many runs is divided into shares, for threads to take.
const least_shared = 128
const share_count = 16

// The searches for a span's ends cost more than passing over this many slots does.
const allowance_per_span = 16

// The most slots that a block holds.
pub type BlockSize = Int where 2 <= it <= 1 << 20

pub type Order { blocks: List<Block>, pub readonly block_size: BlockSize }
  claim are_sound(@blocks, @block_size)

// The last slot is repeated here, so that a search needn't open the blocks that it passes over.
type Block { slots: Packed, last: Size }

// Where a slot is, until the order next changes. The end is at offset 0 of a block past the last.
pub data Position { block: Size, offset: Size }
Position is Ordered

// The positions from `start` up to, but not including, `end`.
pub data Span { start: Position, end: Position }

pub type Direction = ascending | descending

pub fn Order.new(slots: [Size], block_size: BlockSize) -> Order {
  claim result.slots() == slots

  Order { blocks: blocks_of(slots, block_size), block_size }
}

// Divides slots evenly among as few blocks as will hold them.
fn blocks_of(slots: [Size], block_size: BlockSize) -> List<Block> {
  claim are_sound(result, block_size)
  claim joined(result) == slots

  count = slots.size.ceil_div(block_size)
  List.filled_by(
    count,
    at => Block.of(slots[at * slots.size / count..(at + 1) * slots.size / count]),
  )
}

fn Block.of(slots: [Size]) -> Block {
  claim result.slots.numbers() == slots and result.is_sound(slots.size)

  Block { slots: Packed.of(slots), last: slots[slots.size - 1] }
}

fn Block.list(self) -> List<Size> {
  claim result == @slots.numbers()

  List.filled_by(@slots.size, offset => @slots.at(offset))
}

pub fn Order.list(self) -> List<Size> {
  claim result == @slots()

  @blocks.flat_map(block => block.list())
}

pub fn Order.end(self) -> Position { Position { block: @blocks.size, offset: 0 } }

pub fn Order.whole(self) -> Span {
  Span { start: Position { block: 0, offset: 0 }, end: @end() }
}

pub fn Order.last(self) -> Size? {
  claim result == @slots().last()

  @blocks.last()?.last
}

// Returns the position of the first slot that fails the test, by binary search. All the slots that
// pass must come before the rest.
pub fn Order.partition_point(self, is_early: fn(Size) -> Bool) -> Position {
  spec can_test = every slot in @slots() { is_early(slot) returns _ }

  claim @has(result) and @index_of(result) <= @slots().size
  claim if can_test {
    index = @index_of(result)
    (index == 0 or is_early(@slots()[index - 1]))
      and (index == @slots().size or not is_early(@slots()[index]))
  }

  proof blocks_are_in(self)
  block = @blocks.partition_point(each => is_early(each.last))
  proof slots_beside(self, @end())
  if block == @blocks.size { return @end() }

  slots = @blocks[block].slots
  var low = 0, high = slots.size - 1
  while low < high {
    invariant 0 <= low <= high < slots.size
    invariant if can_test {
      (low == 0 or is_early(slots.number_at(low - 1))) and not is_early(slots.number_at(high))
    }

    middle = (low + high) / 2
    if is_early(slots.at(middle)) { low = middle + 1 } else { high = middle }
  }

  proof slots_beside(self, Position { block, offset: low })
  Position { block, offset: low }
}

// The same within a span. It tests no slot outside it, and returns its end if they all pass.
pub fn Order.partition_point_in(self, span: Span, is_early: fn(Size) -> Bool) -> Position {
  ending_inside = @blocks[span.start.block..span.end.block]
  block = span.start.block + ending_inside.partition_point(each => is_early(each.last))
  if block == @blocks.size { return @end() }

  slots = @blocks[block].slots
  (start, end) = @offsets_in(span, block)
  var low = start, high = end
  while low < high {
    middle = (low + high) / 2
    if is_early(slots.at(middle)) { low = middle + 1 } else { high = middle }
  }

  Position { block, offset: low }
}

// How many searches `partition_points` makes side by side.
pub const lane_count = 256

// Finds the partition point for each of a few ascending keys. The searches take turns, and each
// says which slot it'll look at next by calling `fetch`, so that they wait for memory together.
pub inline fn Order.partition_points<K>(
  self,
  keys: [K],
  edit positions: [Position],
  fetch: fn(Size),
  is_early: fn(Size, K) -> Bool,
) {
  require keys.size == positions.size, keys.size <= lane_count

  spec is_fair = every j in 0..keys.size {
    (every slot in @slots() { is_early(slot, keys[j]) returns _ })
  }
    and every j in 0..keys.size {
      every i in 0..j {
        every slot in @slots() { is_early(slot, keys[j]) or not is_early(slot, keys[i]) }
      }
    }

  claim if is_fair {
    every lane, key in keys { @is_edge(positions[lane], slot => is_early(slot, key)) }
  }

  positions.fill(@end())
  proof blocks_are_in(self)
  proof slots_beside(self, @end())
  final = @blocks.last() else return
  count = keys.partition_point(key => not is_early(final.last, key))
  if count == 0 { return }

  first = @blocks.partition_point(block => is_early(block.last, keys[0]))
  last = first + count_before(@blocks[first..], block => is_early(block.last, keys[count - 1]))
  var blocks = [first; lane_count], offsets = [0; lane_count], probes = [Size(0); lane_count]
  for level in reverse 0..(last - first).bit_width() {
    invariant if is_fair {
      every lane in 0..count {
        @is_near_block(blocks[lane], 1 << level, last, slot => is_early(slot, keys[lane]))
      }
    }

    for lane in 0..count {
      invariant if is_fair {
        every done in 0..lane {
          probes[done] == @blocks[min(blocks[done] + (1 << level) - 1, last)].last
        }
      }

      probes[lane] = @blocks[min(blocks[lane] + (1 << level) - 1, last)].last
      fetch(probes[lane])
    }

    for lane in 0..count {
      invariant if is_fair {
        every each in 0..count {
          @is_near_block(
            blocks[each],
            if each < lane { 1 << level } else { 2 * (1 << level) },
            last,
            slot => is_early(slot, keys[each]),
          )
            and (each < lane
              or probes[each] == @blocks[min(blocks[each] + (1 << level) - 1, last)].last)
        }
      }

      blocks[lane] += Int(is_early(probes[lane], keys[lane])) << level
    }
  }

  for level in reverse 0..(@block_size - 1).bit_width() {
    invariant if is_fair {
      every lane in 0..count {
        @is_near(blocks[lane], offsets[lane], 1 << level, slot => is_early(slot, keys[lane]))
      }
    }

    for lane in 0..count {
      invariant if is_fair {
        every done in 0..lane {
          probes[done] == @blocks[blocks[done]].slot_before(offsets[done] + (1 << level))
        }
      }

      slots = @blocks[blocks[lane]].slots
      probes[lane] = slots.at(min(offsets[lane] + (1 << level), slots.size) - 1)
      fetch(probes[lane])
    }

    for lane in 0..count {
      invariant if is_fair {
        every each in 0..count {
          @is_near(
            blocks[each],
            offsets[each],
            if each < lane { 1 << level } else { 2 * (1 << level) },
            slot => is_early(slot, keys[each]),
          )
            and (each < lane
              or probes[each] == @blocks[blocks[each]].slot_before(offsets[each] + (1 << level)))
        }
      }

      offsets[lane] += Int(is_early(probes[lane], keys[lane])) << level
      @blocks[blocks[lane]].slots.prefetch(offsets[lane] + (1 << level) / 2)
    }
  }

  for lane in 0..count {
    invariant if is_fair {
      every each, key in keys {
        lane <= each < count or @is_edge(positions[each], slot => is_early(slot, key))
      }
    }

    positions[lane] = Position { block: blocks[lane], offset: offsets[lane] }
    proof if is_fair { slots_beside(self, positions[lane]) }
  }
}

// A partition point that's quick to find if it's near the start.
inline fn count_before(blocks: [Block], is_early: fn(Block) -> Bool) -> Size {
  claim if every block in blocks { is_early(block) returns _ } {
    result <= blocks.size
      and (result == 0 or is_early(blocks[result - 1]))
      and (result == blocks.size or not is_early(blocks[result]))
  }

  var end = 1
  while end < blocks.size and is_early(blocks[end - 1]) { end *= 2 }

  end / 2 + blocks[end / 2..min(end, blocks.size)].partition_point(is_early)
}

// Passes each slot in a span to `visit`, until that returns false. Returns whether it never did.
pub inline fn Order.walk(self, span: Span, direction: Direction, visit: fn(Size) -> Bool) -> Bool {
  (first, last) = (span.start.block, min(span.end.block, @blocks.size - 1))
  for step in 0..=last - first {
    block = if direction is :ascending { first + step } else { last - step }
    (start, end) = @offsets_in(span, block)
    slots = @blocks[block].slots
    for passed in 0..end - start {
      offset = if direction is :ascending { start + passed } else { end - 1 - passed }
      if not visit(slots.at(offset)) { return false }
    }
  }

  true
}

pub inline fn Order.each_in(self, spans: [Span], visit: fn(Size)) {
  for span in spans {
    _ = @walk(span, :ascending, slot => {
      visit(slot)
      true
    })
  }
}

// The number of slots in some spans.
pub fn Order.count_in(self, spans: [Span]) -> Size {
  var count = 0
  for span in spans {
    for block in span.start.block..min(span.end.block + 1, @blocks.size) {
      (start, end) = @offsets_in(span, block)
      count += end - start
    }
  }

  count
}

// Returns where a span starts and ends in one of the blocks that it touches.
fn Order.offsets_in(self, span: Span, block: Size) -> (Size, Size) {
  start = if block == span.start.block { span.start.offset } else { 0 }
  (start, if block == span.end.block { span.end.offset } else { @blocks[block].slots.size })
}

// Puts a slot before the one that's at a position, or at the end.
pub fn Order.insert(edit self, at: Position, slot: Size) {
  spec index = (old self).index_of(at)

  claim if (old self).has(at) {
    @slots() == (old self).slots()[..index] + [slot] + (old self).slots()[index..]
  }

  proof if at.block < @blocks.size { places_grow(@blocks, at.block, @blocks.size) }
  @insert_runs([slot], [1], [at])
}

// The ends of this many runs, if each has one slot.
pub fn one_run_each(count: Size) -> List<Size> { List.filled_by(count, at => Size(at + 1)) }

// Puts each run of slots before the slot that's now at its position, or at the end. `ends` says
// where each run ends, and the positions are in ascending order.
pub fn Order.insert_runs(edit self, slots: [Size], ends: [Size], positions: [Position]) {
  require ends.size == positions.size

  spec is_fair = are_ends_of(ends, slots) and (old self).has_ascending(positions)

  claim if is_fair { @slots() == (old self).slots_with(slots, ends, positions) }

  arrivals = Arrivals { slots, start: 0, ends, positions }
  if @blocks.is_empty() {
    proof if is_fair { inserted_in_nothing(arrivals, @blocks, ends.size) }
    @blocks = blocks_of(slots, @block_size)
    return
  }

  splits = if positions.size < least_shared {
    insert_in(edit @blocks, 0, @blocks.size, @block_size, arrivals)
  } else {
    insert_by_shares(edit @blocks, @block_size, arrivals)
  }

  proof if is_fair {
    inserted_by_blocks(old @blocks, @blocks, splits, arrivals.runs(), @blocks.size, ends.size)
  }

  apply_splits(edit @blocks, splits)
}

// Does what `insert_in` would for all the blocks, on several threads.
fn insert_by_shares(
  edit blocks: [Block],
  block_size: BlockSize,
  arrivals: Arrivals,
) -> List<Split> {
  require arrivals.ends.size == arrivals.positions.size

  claim if are_sound(old blocks, block_size) { all_sound(blocks, result, block_size) }
  claim if are_ascending(arrivals.runs()) {
    has_grown(blocks, result, old blocks, arrivals.runs(), 0, blocks.size)
  }

  block_count = blocks.size
  bounds = List.filled_by(share_count + 1, share => share * block_count / share_count)
  splits = parallel.map_parts(edit blocks, bounds, (share, edit part) => {
    insert_share(edit part, bounds[share], block_count, block_size, arrivals)
  })

  prove every share in 0..share_count {
    (low, high) = (bounds[share], bounds[share + 1])
    if are_ascending(arrivals.runs()) {
      has_grown(
        blocks[low..high],
        splits[share],
        (old blocks)[low..high],
        arrivals.runs(),
        low,
        block_count,
      )
    }
  }

  prove every share in 0..share_count {
    if are_sound(old blocks, block_size) {
      all_sound(blocks[bounds[share]..bounds[share + 1]], splits[share], block_size)
    }
  }

  var all_splits = List<Split>()
  for share, some_splits in take splits {
    // No block or piece of the shares so far is empty or too large.
    invariant if are_sound(old blocks, block_size) {
      all_sound(blocks[..bounds[share]], all_splits, block_size)
    }

    invariant if are_ascending(arrivals.runs()) {
      has_grown(
        blocks[..bounds[share]],
        all_splits,
        (old blocks)[..bounds[share]],
        arrivals.runs(),
        0,
        block_count,
      )
    }

    all_splits.append(some_splits)
  }

  all_splits
}

// Inserts those of the runs that belong in the blocks from number `base` on.
fn insert_share(
  edit blocks: [Block],
  base: Size,
  block_count: Size,
  block_size: BlockSize,
  arrivals: Arrivals,
) -> List<Split> {
  require arrivals.ends.size == arrivals.positions.size

  spec runs = arrivals.runs()

  claim if are_sound(old blocks, block_size) { all_sound(blocks, result, block_size) }
  claim if are_ascending(runs) {
    has_grown(blocks, result, old blocks, runs, base, block_count)
  }

  first = arrivals.positions.partition_point(at => block_at(at, block_count) < base)
  end = arrivals.positions.partition_point(at => block_at(at, block_count) < base + blocks.size)
  own = arrivals.part(first, end)
  proof if are_ascending(runs) {
    prove every at, block in blocks {
      grown(block, runs, base + at, block_count) == grown(block, own.runs(), base + at, block_count)
    } by {
      grown_by_part(block, runs, first, end, base + at, block_count)
    }
  }

  insert_in(edit blocks, base, block_count, block_size, own)
}

// The end of the order counts as the end of its last block.
inline fn block_at(position: Position, block_count: Size) -> Size {
  min(position.block, block_count - 1)
}

// Inserts runs in the blocks from number `base` on. Those that would overflow are left as they
// were.
fn insert_in(
  edit blocks: [Block],
  base: Size,
  block_count: Size,
  block_size: BlockSize,
  arrivals: Arrivals,
) -> List<Split> {
  require arrivals.ends.size == arrivals.positions.size

  spec runs = arrivals.runs()

  claim if are_sound(old blocks, block_size) { all_sound(blocks, result, block_size) }
  claim if are_ascending(runs) {
    has_grown(blocks, result, old blocks, runs, base, block_count)
  }

  positions = arrivals.positions
  var splits = List<Split>(), first = 0
  while first < positions.size {
    invariant if are_ascending(runs) {
      is_growing(blocks, splits, old blocks, runs, first, base, block_count)
    }

    index = block_at(positions[first], block_count)
    var end = first + 1
    while end < positions.size and block_at(positions[end], block_count) == index { end += 1 }

    if positions.get(end) is some(next) {
      blocks[block_at(next, block_count) - base].slots.prefetch_from(next.offset)
    }

    spec (earlier_blocks, earlier_splits) = (blocks, splits)
    edit block = blocks[index - base]
    own = arrivals.part(first, end)
    if block.slots.size + own.slot_count() <= block_size {
      block.take_in(own, index)
    } else {
      splits.push(Split { index, pieces: blocks_of(block.merged(own, index), block_size) })
    }

    proof if are_ascending(runs) {
      grows_next(
        earlier_blocks,
        earlier_splits,
        blocks,
        splits,
        old blocks,
        runs,
        first,
        end,
        base,
        block_count,
      )
    }

    first = end
  }

  splits
}

// Runs of slots, and where each goes. The first of them begins at `start`.
data Arrivals { slots: [Size], start: Size, ends: [Size], positions: [Position] }

inline fn Arrivals.start_of(self, run: Size) -> Size {
  if run == 0 { @start } else { @ends[run - 1] }
}

inline fn Arrivals.run(self, run: Size) -> [Size] { @slots[@start_of(run)..@ends[run]] }

inline fn Arrivals.slot_count(self) -> Size { @start_of(@ends.size) - @start }

inline fn Arrivals.part(self, first: Size, end: Size) -> Arrivals {
  claim first <= end <= @runs().size and result.runs() == @runs()[first..end]

  Arrivals {
    slots: @slots,
    start: @start_of(first),
    ends: @ends[first..end],
    positions: @positions[first..end],
  }
}

inline fn Arrivals.offset(self, run: Size, block: Size, block_size: Size) -> Size {
  if @positions[run].block == block { @positions[run].offset } else { block_size }
}

// This works from the back, so that each slot is shifted just once.
fn Block.take_in(edit self, arrivals: Arrivals, index: Size) {
  require arrivals.ends.size == arrivals.positions.size

  spec own = (old self).slots.numbers()
  spec runs = arrivals.runs()

  claim @is_sound(old @slots.size + arrivals.slot_count())
  claim @slots.numbers() == woven(own, runs, index)

  old_size = @slots.size
  var unmoved = old_size, gap = arrivals.slot_count()
  @slots.resize(old_size + gap)
  for run in reverse 0..arrivals.ends.size {
    invariant gap == arrivals.start_of(run) - arrivals.start and 0 <= unmoved + gap <= @slots.size
    invariant if gap >= 0 { @slots.numbers()[..unmoved] == own[..unmoved] }
    invariant if gap >= 0 {
      woven(own[..unmoved], runs[..run], index) + @slots.numbers()[unmoved + gap..]
        == woven(own, runs, index)
    }

    offset = arrivals.offset(run, index, old_size)
    slots = arrivals.run(run)
    gap -= slots.size
    put_before(edit @slots, slots, offset, unmoved, offset + gap)

    unmoved = offset
  }

  @last = @slots.at(@slots.size - 1)
}

// Writes a run at `to`, followed by the numbers that were from `start` up to `end`.
inline fn put_before(edit packed: Packed, run: [Size], start: Size, end: Size, to: Size) {
  spec numbers = (old packed).numbers()

  claim start <= end <= packed.size == old packed.size
    and to + run.size + end - start <= packed.size
  claim packed.numbers()[..to] == numbers[..to]
  claim packed.numbers()[to..] == run + numbers[start..end] + numbers[to + run.size + end - start..]

  packed.shift(start, end, to + run.size)
  spec shifted = packed
  for at, slot in run {
    invariant every index in 0..packed.size {
      packed.number_at(index)
        == if to <= index < to + at { run[index - to] } else { shifted.number_at(index) }
    }

    packed.set(to + at, slot)
  }
}

fn Block.merged(self, arrivals: Arrivals, index: Size) -> List<Size> {
  require arrivals.ends.size == arrivals.positions.size

  claim result == woven(@slots.numbers(), arrivals.runs(), index)

  var merged = List<Size>(), done = 0
  own = @list()
  merged.reserve(own.size + arrivals.slot_count())
  for run in 0..arrivals.ends.size {
    invariant every end in done..own.size + 1 {
      merged + own[done..end] == woven(own[..end], arrivals.runs()[..run], index)
    }

    offset = arrivals.offset(run, index, own.size)
    merged.extend(own[done..offset])
    merged.extend(arrivals.run(run))
    done = offset
  }

  merged.extend(own[done..])
  merged
}

// The blocks that replace one that overflowed.
data Split { index: Size, pieces: List<Block> }

// The splits are in ascending order. A few are cheaper to make by shifting the later blocks.
fn apply_splits(edit blocks: List<Block>, take splits: List<Split>) {
  spec is_fair = are_between(old splits, 0, old blocks.size)

  claim if is_fair { blocks == replaced(old blocks, splits) }

  claim every size: BlockSize {
    if all_sound(old blocks, splits, size) { are_sound(blocks, size) }
  }

  if splits.size <= 4 {
    spec var unsplit = blocks.size
    while splits.pop() is some(split) {
      invariant if is_fair {
        0 <= unsplit <= blocks.size
          and are_between(splits, 0, unsplit)
          and replaced(blocks[..unsplit], splits) + blocks[unsplit..]
            == replaced(old blocks, old splits)
      }

      spec unsplit = split.index
      blocks.replace_range(split.index, split.index + 1, split.pieces)
    }

    return
  }

  var rebuilt = List<Block>()
  rebuilt.reserve_exact(blocks.size + splits.sum(split => split.pieces.size - 1))
  splits.reverse()
  earlier = blocks.take()
  for index, block in take earlier {
    invariant splits.size <= old splits.size and splits == (old splits).reversed()[..splits.size]
    invariant if is_fair {
      made = old splits.size - splits.size
      rebuilt == replaced((old blocks)[..index], (old splits)[..made])
        and every at, split in old splits { (at < made) == (split.index < index) }
    }

    if splits.last()?.index == index and splits.pop() is some(split) {
      rebuilt.append(split.pieces)
    } else {
      rebuilt.push(block)
    }
  }

  blocks = rebuilt
}

// Removes the slots that fail a test, all of which are from `low` to `high`. A block that can't
// have any of those isn't opened.
pub fn Order.sweep(edit self, low: Size, high: Size, keep: pure fn(Size) -> Bool) {
  claim @slots() == survivors((old self).slots(), low, high, keep)

  @blocks.parallel_chunks(64, (start, edit blocks) => {
    invariant every at in 0..@blocks.size {
      if at < start {
        is_swept(@blocks[at], (old @blocks)[at], low, high, keep)
      } else {
        @blocks[at] == (old @blocks)[at]
      }
    }

    sweep_blocks(edit blocks, low, high, keep)
  })

  proof joined_sweep(@blocks, old @blocks, low, high, keep)
  join_small(edit @blocks, @block_size)
}

// The spans that a move has passed over, how many slots they hold, and at most how many of those
// are waiting to be swept out.
pub data Passage { spans: [Span], slot_count: Size, most_removed: Int }

// Removed slots crowd a move if they outnumber the others, by more than a few for each span.
fn Passage.is_crowded_by(self, removed_count: Int) -> Bool {
  removed_count - (@slot_count - removed_count) > allowance_per_span * @spans.size
}

// If the slots that fail a test crowd a move, this removes those and any others nearby that do, and
// returns them. So on average, a move costs little more than the slots that pass.
pub fn Order.sweep_if_crowded(edit self, passage: Passage, keep: fn(Size) -> Bool) -> List<Size> {
  // For most moves this settles it, without a look at any slot.
  if not passage.is_crowded_by(passage.most_removed) { return [] }

  var removed_count = 0
  @each_in(passage.spans, slot => removed_count += Int(not keep(slot)))
  if passage.is_crowded_by(removed_count) { @sweep_near(passage.spans, keep) } else { [] }
}

// Removes the slots that fail a test from each block that a span touches, and returns them.
fn Order.sweep_near(edit self, spans: [Span], keep: fn(Size) -> Bool) -> List<Size> {
  // Just those slots leave, and the rest keep their order.
  claim @slots() == survivors_near(old @blocks, spans, keep)

  var leaving = List<Size>(), has_emptied = false
  for done, span in spans {
    invariant @blocks.size == old @blocks.size
    invariant every block in @blocks {
      block.is_sound(@block_size) or (has_emptied and block.slots.size == 0)
    }

    invariant every index, block in @blocks {
      block.slots.numbers() == (old @blocks)[index].left(touches(spans[..done], index), keep)
    }

    for at in span.start.block..min(span.end.block + 1, @blocks.size) {
      invariant @blocks.size == old @blocks.size
      invariant every block in @blocks {
        block.is_sound(@block_size) or (has_emptied and block.slots.size == 0)
      }

      invariant every index, block in @blocks {
        is_touched = touches(spans[..done], index) or span.start.block <= index < at
        block.slots.numbers() == (old @blocks)[index].left(is_touched, keep)
      }

      edit block = @blocks[at]
      leaving.append(block.list().filter(slot => not keep(slot)))
      block.sweep(0, Size.largest(), keep)
      if block.slots.size == 0 { has_emptied = true }
    }
  }

  proof joined_near(@blocks, old @blocks, spans, keep)

  // This goes over every block, so those that are merely small wait for it.
  if has_emptied { join_small(edit @blocks, @block_size) }
  leaving
}

// This may leave a block empty.
inline fn sweep_blocks(edit blocks: [Block], low: Size, high: Size, keep: fn(Size) -> Bool) {
  claim every at, block in blocks { is_swept(block, (old blocks)[at], low, high, keep) }

  for edit block in blocks { block.sweep(low, high, keep) }
}

inline fn Block.sweep(edit self, low: Size, high: Size, keep: fn(Size) -> Bool) {
  claim is_swept(self, old self, low, high, keep)

  if not @slots.may_have(low, high) { return }
  @slots.retain(slot => (slot < low) | (slot > high) or keep(slot))
  if @slots.size > 0 { @last = @slots.at(@slots.size - 1) }
}

// Drops empty blocks and joins small ones, so that a few scattered survivors don't each keep a
// block's memory.
fn join_small(edit blocks: List<Block>, block_size: BlockSize) {
  proved require every block in blocks { block.slots.size == 0 or block.is_sound(block_size) }

  claim are_sound(blocks, block_size)
  claim joined(blocks) == joined(old blocks)

  var kept = 0
  for index in 0..blocks.size {
    invariant blocks[index..] == (old blocks)[index..]

    // No block that's kept is empty or too large.
    invariant are_sound(blocks[..kept], block_size)

    // The blocks that are kept have all the slots of those that have been passed.
    invariant joined(blocks[..kept]) == joined((old blocks)[..index])

    if blocks[index].slots.size == 0 { continue }
    if kept > 0 and blocks[kept - 1].slots.size + blocks[index].slots.size <= block_size / 2 {
      proof joined_next(blocks, kept - 1)
      blocks[kept - 1] = Block.of(blocks[kept - 1].list() + blocks[index].list())
    } else {
      blocks.swap(kept, index)
      kept += 1
    }

    proof joined_next(blocks, kept - 1)
  }

  blocks.truncate(kept)
}

// Takes the edges of two filters, and returns in order the spans that pass just one of them. A
// position passes a filter if an odd number of that filter's edges follow it.
pub fn spans_between(old_edges: [Position], new_edges: [Position]) -> List<Span> {
  require old_edges.size % 2 == 0, new_edges.size % 2 == 0

  // Each position that crosses is in one span, and no other is in any.
  claim every at: Position {
    result.count(span => span.start <= at and at < span.end)
      == Int(is_inside(old_edges, at) != is_inside(new_edges, at))
  }

  var edges = old_edges + new_edges
  edges.sort()

  var spans = List<Span>()
  for pair in 0..edges.size / 2 {
    invariant every at: Position {
      spans.count(span => span.start <= at and at < span.end)
        == Int(is_inside(edges[..2 * pair], at))
    }

    spans.push(Span { start: edges[2 * pair], end: edges[2 * pair + 1] })
  }

  spans
}

pub spec fn is_inside(edges: [Position], at: Position) -> Bool {
  edges.count(edge => at < edge) % 2 == 1
}

spec fn Block.is_sound(self, block_size: Int) -> Bool {
  1 <= @slots.size <= block_size and @last == @slots.number_at(@slots.size - 1)
}

spec fn are_sound(blocks: [Block], block_size: Int) -> Bool {
  every block in blocks { block.is_sound(block_size) }
}

spec fn joined(blocks: [Block]) -> [Size] { blocks.flat_map(block => block.slots.numbers()) }

pub spec fn survivors(slots: [Size], low: Size, high: Size, keep: fn(Size) -> Bool) -> [Size] {
  slots.filter(slot => slot < low or slot > high or keep(slot))
}

// The same, if only the blocks that some spans touch are swept.
spec fn survivors_near(blocks: [Block], spans: [Span], keep: fn(Size) -> Bool) -> [Size] {
  decreases blocks.size

  last = blocks.size - 1
  if last < 0 { return [] }
  survivors_near(blocks[..last], spans, keep) + blocks[last].left(touches(spans, last), keep)
}

spec fn touches(spans: [Span], block: Int) -> Bool {
  any span in spans { span.start.block <= block <= span.end.block }
}

spec fn Block.left(self, is_touched: Bool, keep: fn(Size) -> Bool) -> [Size] {
  if is_touched { survivors(@slots.numbers(), 0, Size.largest(), keep) } else { @slots.numbers() }
}

pub spec fn Order.slots(self) -> [Size] { joined(@blocks) }

// Whether a position is that of a slot, or the end.
pub spec fn Order.has(self, at: Position) -> Bool { is_in(@blocks, at) }

// How many slots come before a position.
pub spec fn Order.index_of(self, at: Position) -> Int { index_in(@blocks, at) }

// Whether the slot before a position passes a test, and the one at it fails, if there are such
// slots.
pub spec fn Order.is_edge(self, at: Position, is_early: fn(Size) -> Bool) -> Bool {
  index = @index_of(at)
  @has(at)
    and index <= @slots().size
    and (index == 0 or is_early(@slots()[index - 1]))
    and (index == @slots().size or not is_early(@slots()[index]))
}

spec fn is_in(blocks: [Block], at: Position) -> Bool {
  if at.block < blocks.size {
    at.offset < blocks[at.block].slots.size
  } else {
    at.block == blocks.size and at.offset == 0
  }
}

spec fn index_in(blocks: [Block], at: Position) -> Int { start_of(blocks, at.block) + at.offset }

spec fn start_of(blocks: [Block], block: Int) -> Int {
  joined(blocks[..min(max(block, 0), blocks.size)]).size
}

// Whether `ends` divides all of some slots into runs.
pub spec fn are_ends_of(ends: [Size], slots: [Size]) -> Bool {
  (ends.last() else 0) == slots.size and every j in 0..ends.size {
    ends[j] <= slots.size and every i in 0..j { ends[i] <= ends[j] }
  }
}

pub spec fn Order.has_ascending(self, positions: [Position]) -> Bool {
  every j in 0..positions.size {
    @has(positions[j]) and every i in 0..j { positions[i] <= positions[j] }
  }
}

// The order's slots, with each run put before the slot that's at its position.
pub spec fn Order.slots_with(self, slots: [Size], ends: [Size], positions: [Position]) -> [Size] {
  inserted(@slots(), runs_in(slots, 0, ends, positions), @blocks)
}

spec data Run { at: Position, slots: List<Size> }

spec fn inserted(slots: [Size], runs: [Run], blocks: [Block]) -> [Size] {
  decreases runs.size

  last = runs.last() else return slots
  index = min(index_in(blocks, last.at), slots.size)
  inserted(slots[..index], runs[..runs.size - 1], blocks) + last.slots + slots[index..]
}

spec fn runs_in(slots: [Size], start: Size, ends: [Size], positions: [Position]) -> [Run] {
  opaque

  claim result.size == min(ends.size, positions.size)
  claim every run, each in result {
    each.at == positions[run] and each.slots == run_in(slots, start, ends, run)
  }

  range_list(0, min(ends.size, positions.size))
    .map(run => Run { at: positions[run], slots: run_in(slots, start, ends, run) })
}

spec fn run_in(slots: [Size], start: Size, ends: [Size], run: Int) -> [Size] {
  (low, high) = (ends.get(run - 1) else start, ends.get(run) else 0)
  if low <= high <= slots.size { slots[low..high] } else { [] }
}

spec fn Arrivals.runs(self) -> [Run] { runs_in(@slots, @start, @ends, @positions) }
