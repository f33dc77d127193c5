// Tells a crossfilter from another, and from a copy that has gone its own way. A value has no
// identity, and a random one would need a grant from every user, so each is known by a hash of what
// has happened to it. Records, keys and filters can't be hashed, so that has to include which slots
// each call changed, and in which filter's masks.

import splitmix

// A hash of a history, up to some point.
pub type Mark = u32

// One of the states that a crossfilter has been in. They're numbered from 0.
pub data Version { number: Int, mark: Mark }

// `marks` has those of the versions just before `now`, oldest first.
pub type History {
  hash: u64 = 0,
  pub readonly now: Version = Version { number: 0, mark: 0 },
  marks: Deque<Mark> = Deque(),
}

pub type Event = distinction | dimension | arrival | removal | move | tag_dimension | replacement
pub type Origin = ours | foreign | too_old_to_tell

pub fn History.new() -> History { History {} }

// Makes every later mark depend on a number.
pub inline fn History.note(edit self, fact: Int) {
  @hash = splitmix.mix((@hash +% splitmix.increment) ^ u64.wrap(fact))
}

// The same for many words. They're mixed side by side, which is quicker than noting each.
pub simd fn History.note_words(edit self, words: [u64]) {
  var sum = u64(0), salt = @hash
  for word in words {
    salt +%= splitmix.increment
    sum +%= splitmix.mix(salt ^ word)
  }

  @hash = splitmix.mix(sum ^ salt)
}

// The same, for the first number that's about an event.
pub fn History.note_event(edit self, event: Event, fact: Int) {
  @note(Int(event))
  @note(fact)
}

// The mark of all that has been noted.
pub fn History.mark(self) -> Mark { Mark.wrap(@hash) }

// Begins a version, and remembers at most `kept` earlier ones.
pub fn History.advance(edit self, kept: Size) {
  @marks.push_back(@now.mark)
  while @marks.size > kept { @marks.pop_front() }
  @now = Version { number: @now.number + 1, mark: @mark() }
}

pub fn History.origin_of(self, version: Version) -> Origin {
  age = @now.number - version.number
  if age < 0 { return :foreign }
  if age > @marks.size { return :too_old_to_tell }
  mark = if age == 0 { @now.mark } else { @marks[@marks.size - age] }
  if mark == version.mark { :ours } else { :foreign }
}
