// Lemmas about an order's blocks.

part of orders

proof fn joined_next(blocks: [Block], at: Int) {
  require 0 <= at < blocks.size

  claim joined(blocks[..at + 1]) == joined(blocks[..at]) + blocks[at].slots.numbers()
}

proof fn joined_sweep(
  swept: [Block],
  blocks: [Block],
  low: Size,
  high: Size,
  keep: fn(Size) -> Bool,
) {
  require swept.size == blocks.size
  require every at, block in blocks {
    swept[at].slots.numbers() == survivors(block.slots.numbers(), low, high, keep)
  }

  claim joined(swept) == survivors(joined(blocks), low, high, keep)

  last = blocks.size - 1
  if last >= 0 { joined_sweep(swept[..last], blocks[..last], low, high, keep) }
}

proof fn joined_near(swept: [Block], blocks: [Block], spans: [Span], keep: fn(Size) -> Bool) {
  require swept.size == blocks.size
  require every at, block in blocks {
    swept[at].slots.numbers() == block.left(touches(spans, at), keep)
  }

  claim joined(swept) == survivors_near(blocks, spans, keep)

  last = blocks.size - 1
  if last >= 0 { joined_near(swept[..last], blocks[..last], spans, keep) }
}

spec fn is_swept(
  swept: Block,
  block: Block,
  low: Size,
  high: Size,
  keep: fn(Size) -> Bool,
) -> Bool {
  swept.slots.numbers() == survivors(block.slots.numbers(), low, high, keep)
    and (swept == block or swept.slots.size == 0 or swept.is_sound(block.slots.size))
}

spec fn all_sound(blocks: [Block], splits: [Split], block_size: Int) -> Bool {
  are_sound(blocks, block_size) and every split in splits { are_sound(split.pieces, block_size) }
}

// Which slots are on each side of a position.
proof fn slots_beside(order: Order, at: Position) {
  spec blocks = order.blocks
  spec index = order.index_of(at)

  require order.has(at)

  claim if at.block < blocks.size {
    index < order.slots().size
      and order.slots()[index] == blocks[at.block].slots.number_at(at.offset)
  } else {
    index == order.slots().size
  }

  claim if at.offset > 0 {
    order.slots()[index - 1] == blocks[at.block].slots.number_at(at.offset - 1)
  } else if at.block > 0 {
    index > 0 and order.slots()[index - 1] == blocks[at.block - 1].last
  } else {
    index == 0
  }

  if at.block < blocks.size {
    prove joined(blocks) == joined(blocks[..at.block + 1]) + joined(blocks[at.block + 1..])
  }
}

// Positions compare as the numbers of slots before them do.
pub proof fn positions_compare(order: Order, a: Position, b: Position) {
  require order.has(a), order.has(b)

  claim (a < b) == (order.index_of(a) < order.index_of(b))

  if a.block < b.block { places_grow(order.blocks, a.block, b.block) }
  if b.block < a.block { places_grow(order.blocks, b.block, a.block) }
}

// Whether a search has narrowed to the `reach` blocks from this one on, and to none after `last`.
spec fn Order.is_near_block(
  self,
  block: Int,
  reach: Int,
  last: Int,
  is_early: fn(Size) -> Bool,
) -> Bool {
  0 <= block <= last < @blocks.size
    and reach > 0
    and (block == 0 or is_early(@blocks[block - 1].last))
    and not is_early(@blocks[min(block + reach - 1, last)].last)
}

// Whether it has narrowed to the `reach` slots from an offset on.
spec fn Order.is_near(
  self,
  block: Int,
  offset: Int,
  reach: Int,
  is_early: fn(Size) -> Bool,
) -> Bool {
  @is_near_block(block, 1, block, is_early)
    and 0 <= offset < @blocks[block].slots.size
    and (offset == 0 or is_early(@blocks[block].slot_before(offset)))
    and not is_early(@blocks[block].slot_before(offset + reach))
}

spec fn Block.slot_before(self, offset: Int) -> Size {
  @slots.number_at(min(offset, @slots.size) - 1)
}

proof fn blocks_are_in(order: Order) {
  claim every at, block in order.blocks {
    every offset in 0..block.slots.size { order.slots().has(block.slots.number_at(offset)) }
  } by {
    slots_beside(order, Position { block: at, offset })
  }

  claim every block in order.blocks { order.slots().has(block.last) }
}
