// The words of the masks that have changed lately, for totals to catch up from when they're next
// read.

// A word changed because of a dimension's filter, or else because records arrived or left.
pub data Change { word: Size, dimension: Size? }

// Changes are numbered from 0, and those before `start` have been forgotten.
pub type Journal { changes: List<Change>, start: Int }
  claim every method { @extends(old self) }

pub fn Journal.new() -> Journal { Journal { changes: [], start: 0 } }

// The number that the next change will have.
pub fn Journal.end(self) -> Int { @start + @changes.size }

pub inline fn Journal.push(edit self, change: Change) {
  claim every number: Int {
    every ignored: Size? {
      if (old self).has_reached(number) and change.concerns(ignored) {
        @tells_of(change.word, number, ignored)
      }
    }
  }

  @changes.push(change)
}

// Returns the changes from this number on, or none if any of them has been forgotten.
pub fn Journal.since(self, number: Int) -> [Change]? {
  if number < @start { none } else { @changes[number - @start..] }
}

// Notes a change that may have been to any word.
pub fn Journal.forget_all(edit self) {
  claim every number: Int {
    if (old self).has_reached(number) { number < @start }
  }

  @start = @end() + 1
  @changes.clear()
}

// Forgets the older changes once there are more than `count`, and keeps half that many.
pub fn Journal.trim(edit self, count: Size) {
  if @changes.size <= count { return }
  forgotten = @changes.size - count / 2
  @changes.remove_range(0, forgotten)
  @start += forgotten
}

// Whether totals that ignore one dimension's filter, or none, have to look at this change.
pub fn Change.concerns(self, ignored: Size?) -> Bool { @dimension is none or @dimension != ignored }

// Whether totals that have read up to change `number` will look at a word when they're next read.
// They look at every word if they've missed any change.
pub spec fn Journal.tells_of(self, word: Size, number: Int, ignored: Size?) -> Bool {
  number < @start or any at, change in @changes {
    @start + at >= number and change.word == word and change.concerns(ignored)
  }
}

pub spec fn Journal.has_reached(self, number: Int) -> Bool { number <= @start + @changes.size }

// Whether it tells each reader of all that an earlier journal would have.
pub spec fn Journal.extends(self, earlier: Journal) -> Bool {
  @has_reached(earlier.start + earlier.changes.size) and every number: Int {
    every word: Size {
      every ignored: Size? {
        if earlier.tells_of(word, number, ignored) { @tells_of(word, number, ignored) }
      }
    }
  }
}
