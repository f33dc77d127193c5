// A list of slots that its user keeps sorted. It's stored in blocks, so that inserting or removing
// a slot shifts the rest of one block and not the rest of the list.

// The most slots that a block holds.
pub type BlockSize = Int where 2 <= it <= 1 << 20

pub type Order { blocks: List<List<Size>>, pub readonly block_size: BlockSize }
  claim every block in @blocks { 1 <= block.size <= @block_size }

// Where a slot is, until the order next changes. The end is at offset 0 of a block past the last.
pub data Position { block: Size, offset: Size }
Position is Ordered

// The positions from `start` up to, but not including, `end`.
pub data Span { start: Position, end: Position }

pub fn Order.new(slots: [Size], block_size: BlockSize) -> Order {
  claim result.slots() == slots

  var blocks = List<List<Size>>(), start = 0
  while start < slots.size {
    end = min(start + block_size, slots.size)
    blocks.push(copy slots[start..end])
    start = end
  }

  Order { blocks, block_size }
}

pub fn Order.list(self) -> List<Size> {
  claim result == @slots()

  var slots = List<Size>()
  for block in @blocks { slots.extend(block) }
  slots
}

// Returns the position of the first slot that fails the test, by binary search. All the slots that
// pass must come before the rest.
pub fn Order.partition_point(self, is_early: fn(Size) -> Bool) -> Position {
  block = @blocks.partition_point(slots => is_early(slots[slots.size - 1]))
  if block == @blocks.size { return Position { block, offset: 0 } }
  Position { block, offset: @blocks[block].partition_point(is_early) }
}

// Returns the slots in a span, as a slice from each block that it touches.
pub fn Order.runs(self, span: Span) -> List<[Size]> {
  var runs = List<[Size]>()
  for block in span.start.block..min(span.end.block + 1, @blocks.size) {
    start = if block == span.start.block { span.start.offset } else { 0 }
    end = if block == span.end.block { span.end.offset } else { @blocks[block].size }
    runs.push(@blocks[block][start..end])
  }

  runs
}

// Puts a slot before the one that's at a position, or at the end.
pub fn Order.insert(edit self, at: Position, slot: Size) {
  claim @slots() == (old self).slots_before(at) + [slot] + (old self).slots_from(at)

  if at.block == @blocks.size {
    // Keys such as times arrive in order, and this leaves their blocks full.
    if edit @blocks.last() is some(last) and last.size < @block_size {
      last.push(slot)
    } else {
      @blocks.push([slot])
    }

    return
  }

  edit block = @blocks[at.block]
  block.insert(at.offset, slot)
  if block.size > @block_size {
    second_half = block.split_off(block.size / 2)
    @blocks.insert(at.block + 1, second_half)
  }
}

// Removes the slot that's at a position, and returns it.
pub fn Order.remove(edit self, at: Position) -> Size {
  claim result == (old self).slot_at(at)
  claim @slots() == (old self).slots_before(at) + (old self).slots_from(at)[1..]

  slot = @blocks[at.block].remove(at.offset)
  if @blocks[at.block].is_empty() {
    _ = @blocks.remove(at.block)
  } else {
    @join_if_small(at.block)
    if at.block > 0 { @join_if_small(at.block - 1) }
  }

  slot
}

// Joins a block with the next, so that a few scattered survivors don't each keep a block's memory.
fn Order.join_if_small(edit self, block: Size) {
  claim @slots() == (old self).slots()

  if block + 1 < @blocks.size and @blocks[block].size + @blocks[block + 1].size <= @block_size / 2 {
    spec before = @blocks
    next = @blocks.remove(block + 1)
    @blocks[block].extend(next)
    proof joined_around(before, block)
    proof joined_around(before[block + 1..], 0)
    proof joined_around(@blocks, block)
  }
}

// Takes the edges of two filters, and returns in order the spans that pass just one of them. A
// position passes a filter if an odd number of that filter's edges follow it.
pub fn spans_between(old_edges: [Position], new_edges: [Position]) -> List<Span> {
  require old_edges.size % 2 == 0, new_edges.size % 2 == 0

  // Each position that crosses is in one span, and no other is in any.
  claim every at: Position {
    result.count(span => span.start <= at and at < span.end)
      == Int(is_inside(old_edges, at) != is_inside(new_edges, at))
  }

  var edges = old_edges + new_edges
  edges.sort()

  var spans = List<Span>()
  for pair in 0..edges.size / 2 {
    invariant every at: Position {
      spans.count(span => span.start <= at and at < span.end)
        == Int(is_inside(edges[..2 * pair], at))
    }

    spans.push(Span { start: edges[2 * pair], end: edges[2 * pair + 1] })
  }

  spans
}

pub spec fn is_inside(edges: [Position], at: Position) -> Bool {
  edges.count(edge => at < edge) % 2 == 1
}

spec fn joined(blocks: [List<Size>]) -> [Size] { blocks.flat_map(block => block) }

pub spec fn Order.slots(self) -> [Size] { joined(@blocks) }

pub spec fn Order.slot_at(self, at: Position) -> Size { @blocks[at.block][at.offset] }

pub spec fn Order.slots_before(self, at: Position) -> [Size] {
  if at.block < @blocks.size {
    joined(@blocks[..at.block]) + @blocks[at.block][..at.offset]
  } else {
    @slots()
  }
}

pub spec fn Order.slots_from(self, at: Position) -> [Size] {
  if at.block < @blocks.size {
    @blocks[at.block][at.offset..] + joined(@blocks[at.block + 1..])
  } else {
    []
  }
}

proof fn joined_around(blocks: [List<Size>], at: Int) {
  require 0 <= at < blocks.size

  claim joined(blocks) == joined(blocks[..at]) + blocks[at] + joined(blocks[at + 1..])
}
