// Lemmas about an order's blocks.

part of orders

proof fn joined_next(blocks: [Block], at: Int) {
  require 0 <= at < blocks.size

  claim joined(blocks[..at + 1]) == joined(blocks[..at]) + blocks[at].slots.numbers()
}

proof fn joined_sweep(
  swept: [Block],
  blocks: [Block],
  low: Size,
  high: Size,
  keep: fn(Size) -> Bool,
) {
  require swept.size == blocks.size
  require every at, block in blocks {
    swept[at].slots.numbers() == survivors(block.slots.numbers(), low, high, keep)
  }

  claim joined(swept) == survivors(joined(blocks), low, high, keep)

  last = blocks.size - 1
  if last >= 0 {
    joined_sweep(swept[..last], blocks[..last], low, high, keep)
    joined_next(swept, last)
    joined_next(blocks, last)
  }
}

proof fn even_share(size: Int, count: Int, most: Int, at: Int) {
  require 0 <= at < count <= size, size <= count * most

  claim 0 <= at * size / count and (at + 1) * size / count <= size
  claim 1 <= (at + 1) * size / count - at * size / count <= most
}

spec fn is_swept(
  swept: Block,
  block: Block,
  low: Size,
  high: Size,
  keep: fn(Size) -> Bool,
) -> Bool {
  swept.slots.numbers() == survivors(block.slots.numbers(), low, high, keep)
    and (swept == block or swept.slots.size == 0 or swept.is_sound(block.slots.size))
}

spec fn all_sound(blocks: [Block], splits: [Split], block_size: Int) -> Bool {
  are_sound(blocks, block_size) and every split in splits { are_sound(split.pieces, block_size) }
}
