// The words of the masks that have changed lately, for totals to catch up from when they're next
// read.

// A word changed because of a dimension's filter, or else because records arrived or left.
pub data Change { word: Size, dimension: Size? }

// Changes are numbered from 0, and those before `start` have been forgotten.
pub type Journal { changes: List<Change>, start: Int }

pub fn Journal.new() -> Journal { Journal { changes: [], start: 0 } }

// The number that the next change will have.
pub fn Journal.end(self) -> Int { @start + @changes.size }

pub inline fn Journal.push(edit self, change: Change) { @changes.push(change) }

// Returns the changes from this number on, or none if any of them has been forgotten.
pub fn Journal.since(self, number: Int) -> [Change]? {
  if number < @start { none } else { @changes[number - @start..] }
}

// Notes a change that may have been to any word.
pub fn Journal.forget_all(edit self) {
  @start = @end() + 1
  @changes.clear()
}

// Forgets the older changes once there are more than `count`, and keeps half that many.
pub fn Journal.trim(edit self, count: Size) {
  if @changes.size <= count { return }
  forgotten = @changes.size - count / 2
  @changes.remove_range(0, forgotten)
  @start += forgotten
}
