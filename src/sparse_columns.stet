// A number for each slot, which is 0 until it's set. A Column makes room for every slot up to the
// one that's set, but this only does for the few that share its page.

import ./columns { Column }

const page_size = 1024

pub type SparseColumn { pages: List<Column> }

pub fn SparseColumn.new() -> SparseColumn { SparseColumn { pages: [] } }

pub inline fn SparseColumn.at(self, slot: Size) -> Size {
  if @pages.get(slot / page_size) is some(page) { page.at(slot % page_size) } else { 0 }
}

pub inline fn SparseColumn.set(edit self, slot: Size, number: Size) {
  claim every other: Size {
    @at(other) == if other == slot { number } else { (old self).at(other) }
  }

  page = slot / page_size
  if page >= @pages.size {
    if number == 0 { return }
    @pages.grow_to(page + 1, Column.new())
  }

  @pages[page].set(slot % page_size, number)
}
