// Why inserting runs block by block, and then splitting the blocks that overflowed, is the same as
// inserting them in one long list.

part of orders

// What inserting runs makes of the slots of block number `index`.
spec fn woven(own: [Size], runs: [Run], index: Int) -> [Size] {
  decreases runs.size

  last = runs.last() else return own
  offset = if last.at.block == index { min(last.at.offset, own.size) } else { own.size }
  woven(own[..offset], runs[..runs.size - 1], index) + last.slots + own[offset..]
}

spec fn Run.block(self, block_count: Int) -> Int { min(@at.block, block_count - 1) }

spec fn runs_for(runs: [Run], index: Int, block_count: Int) -> [Run] {
  runs.filter(run => run.block(block_count) == index)
}

// What inserting all the runs makes of one block's slots.
spec fn grown(block: Block, runs: [Run], index: Int, block_count: Int) -> [Size] {
  opaque

  woven(block.slots.numbers(), runs_for(runs, index, block_count), index)
}

spec fn are_ascending(runs: [Run]) -> Bool {
  every j in 0..runs.size {
    every i in 0..j { runs[i].at <= runs[j].at }
  }
}

// Whether splits are of different blocks from `low` up to `high`, in order.
spec fn are_between(splits: [Split], low: Int, high: Int) -> Bool {
  (every split in splits { low <= split.index < high }) and every j in 0..splits.size {
    every i in 0..j { splits[i].index < splits[j].index }
  }
}

// The slots that block number `index` will have once the splits are made.
spec fn outcome(block: Block, splits: [Split], index: Int) -> [Size] {
  if splits.find_where(split => split.index == index) is some(at) {
    joined(splits[at].pieces)
  } else {
    block.slots.numbers()
  }
}

// Whether the blocks from number `base` on have taken in their runs, or have splits that will.
spec fn has_grown(
  after: [Block],
  splits: [Split],
  before: [Block],
  runs: [Run],
  base: Int,
  block_count: Int,
) -> Bool {
  after.size == before.size
    and are_between(splits, base, base + after.size)
    and every at in 0..after.size {
      outcome(after[at], splits, base + at) == grown(before[at], runs, base + at, block_count)
    }
}

spec fn replaced(blocks: [Block], splits: [Split]) -> [Block] {
  decreases splits.size

  last = splits.last() else return blocks
  if last.index >= blocks.size { return blocks }
  replaced(blocks[..last.index], splits[..splits.size - 1]) + last.pieces + blocks[last.index + 1..]
}

// A block is only affected by a stretch of the runs that has all of its own.
proof fn grown_by_part(
  block: Block,
  runs: [Run],
  first: Int,
  end: Int,
  index: Int,
  block_count: Int,
) {
  require 0 <= first <= end <= runs.size
  require every at, run in runs { first <= at < end or run.block(block_count) != index }

  claim grown(block, runs, index, block_count) == grown(block, runs[first..end], index, block_count)
  claim if every at in first..end { runs[at].block(block_count) == index } {
    grown(block, runs, index, block_count) == woven(block.slots.numbers(), runs[first..end], index)
  }

  prove runs_for(runs, index, block_count) == runs_for(runs[first..end], index, block_count)
}

// Like `has_grown` for the first `done` runs, where the blocks of the rest are still untouched.
spec fn is_growing(
  after: [Block],
  splits: [Split],
  before: [Block],
  runs: [Run],
  done: Int,
  base: Int,
  block_count: Int,
) -> Bool {
  0 <= done <= runs.size
    and has_grown(after, splits, before, runs[..done], base, block_count)
    and (done == runs.size or is_untouched(after, splits, before, runs, done, base, block_count))
}

spec fn is_untouched(
  after: [Block],
  splits: [Split],
  before: [Block],
  runs: [Run],
  done: Int,
  base: Int,
  block_count: Int,
) -> Bool {
  require 0 <= done < runs.size, after.size == before.size

  next = runs[done].block(block_count)
  (every at in 0..done { runs[at].block(block_count) < next })
    and (every split in splits { split.index < next })
    and every at in 0..after.size { base + at < next or after[at] == before[at] }
}

proof fn grows_next(
  blocks: [Block],
  splits: [Split],
  after: [Block],
  more: [Split],
  before: [Block],
  runs: [Run],
  first: Int,
  end: Int,
  base: Int,
  block_count: Int,
) {
  spec index = runs[first].block(block_count)
  spec slots = woven(blocks[index - base].slots.numbers(), runs[first..end], index)

  require 0 <= first < end <= runs.size,
    are_ascending(runs),
    0 <= index - base < blocks.size == after.size
  require is_growing(blocks, splits, before, runs, first, base, block_count)
  require every at in first..end { runs[at].block(block_count) == index }
  require end == runs.size or runs[end].block(block_count) != index
  require every at in 0..after.size { at == index - base or after[at] == blocks[at] }
  require (more == splits and after[index - base].slots.numbers() == slots)
    or (more.last() is some(last)
      and more == splits + [last]
      and last.index == index
      and joined(last.pieces) == slots)

  claim is_growing(after, more, before, runs, end, base, block_count)

  prove every at in 0..after.size {
    outcome(after[at], more, base + at) == grown(before[at], runs[..end], base + at, block_count)
  }
}

proof fn places_grow(blocks: [Block], low: Int, high: Int) {
  require 0 <= low < high <= blocks.size

  claim start_of(blocks, low) + blocks[low].slots.size <= start_of(blocks, high)
  claim start_of(blocks, low) + blocks[low].slots.size == start_of(blocks, low + 1)

  if low + 1 < high { places_grow(blocks, low, high - 1) }
}

// Inserting in a list's last block, of which `own` is the start, leaves what's before it to the
// earlier runs.
proof fn inserted_in_last(
  blocks: [Block],
  index: Int,
  before: [Size],
  own: [Size],
  runs: [Run],
  first: Int,
) {
  require 0 <= first <= runs.size
  require every at in 0..first { index_in(blocks, runs[at].at) <= before.size }
  require every at in first..runs.size {
    position = runs[at].at
    if position.block == index {
      index_in(blocks, position) == before.size + position.offset
    } else {
      index_in(blocks, position) >= before.size + own.size
    }
  }

  decreases runs.size

  claim inserted(before + own, runs, blocks)
    == inserted(before, runs[..first], blocks) + woven(own, runs[first..], index)

  if first < runs.size {
    last = runs[runs.size - 1]
    offset = if last.at.block == index { min(last.at.offset, own.size) } else { own.size }
    earlier = runs[..runs.size - 1]
    inserted_in_last(blocks, index, before, own[..offset], earlier, first)
  }
}

// The first `count` blocks, whose runs are the first `end`.
proof fn inserted_by_blocks(
  before: [Block],
  after: [Block],
  splits: [Split],
  runs: [Run],
  count: Int,
  end: Int,
) {
  require 0 <= count <= before.size, 0 < before.size == after.size, 0 <= end <= runs.size
  require are_ascending(runs), every run in runs { is_in(before, run.at) }
  require every at, run in runs { (at < end) == (run.block(before.size) < count) }
  require are_between(splits, 0, count)
  require every index in 0..count {
    outcome(after[index], splits, index) == grown(before[index], runs, index, before.size)
  }

  decreases count

  claim joined(replaced(after[..count], splits))
    == inserted(joined(before[..count]), runs[..end], before)

  if count == 0 { return }

  index = count - 1
  first = runs[..end].find_where(run => run.block(before.size) == index) else end
  earlier = if splits.last() is some(last) and last.index == index {
    splits[..splits.size - 1]
  } else {
    splits
  }

  inserted_by_blocks(before, after, earlier, runs, index, first)

  prove joined(replaced(after[..count], splits))
    == joined(replaced(after[..index], earlier)) + outcome(after[index], splits, index)
  inserted_next(before, runs, index, first, end)
}

proof fn inserted_next(blocks: [Block], runs: [Run], index: Int, first: Int, end: Int) {
  require 0 <= index < blocks.size, 0 <= first <= end <= runs.size
  require every run in runs { is_in(blocks, run.at) }
  require every at, run in runs { (at < first) == (run.block(blocks.size) < index) }
  require every at, run in runs { (at < end) == (run.block(blocks.size) <= index) }

  claim inserted(joined(blocks[..index + 1]), runs[..end], blocks)
    == inserted(joined(blocks[..index]), runs[..first], blocks)
      + grown(blocks[index], runs, index, blocks.size)

  grown_by_part(blocks[index], runs, first, end, index, blocks.size)
  joined_next(blocks, index)

  inserted_in_last(
    blocks,
    index,
    joined(blocks[..index]),
    blocks[index].slots.numbers(),
    runs[..end],
    first,
  )
}

proof fn inserted_in_nothing(arrivals: Arrivals, blocks: [Block], count: Int) {
  require 0 <= count <= arrivals.ends.size == arrivals.positions.size, arrivals.start == 0
  require are_ends_of(arrivals.ends, arrivals.slots)

  claim inserted([], arrivals.runs()[..count], blocks)
    == arrivals.slots[..if count == 0 { 0 } else { arrivals.ends[count - 1] }]

  if count > 0 { inserted_in_nothing(arrivals, blocks, count - 1) }
}
