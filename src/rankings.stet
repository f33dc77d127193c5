// Picks the few slots with the lowest or the highest keys, out of many that aren't sorted.

import ./filters { is_nan }
import ./orders { Direction }

// Whether a key may come before another in an order that has its NaNs last. Ties may.
pub inline fn is_no_later<K: Ordered>(key: K, other: K) -> Bool {
  is_nan(other) | ((key <= other) & (not is_nan(key)))
}

// Whether a key comes before another, or else ties with it and passes a test.
pub inline fn is_earlier_or<K: Ordered>(key: K, other: K, wins_tie: fn() -> Bool) -> Bool {
  is_no_later(key, other) and (not is_no_later(other, key) or wins_tie())
}

// Of slots that tie, the one that was offered first wins.
pub type Ranking<K: Owned> {
  direction: Direction,
  count: Size,

  // Once this has been cut down, it begins with the best `count` so far, in order.
  entries: List<(K, Size)> = [],
  is_full: Bool = false,
}

pub fn Ranking.new(direction: Direction, count: Size) -> Ranking<K> {
  require count > 0

  Ranking { direction, count }
}

pub inline fn Ranking.offer<K: Owned + Ordered>(edit self, take key: K, slot: Size) {
  if @is_full and not beats(@direction, key, @entries[@count - 1].0) { return }
  @entries.push((key, slot))
  if @entries.size >= 2 * @count { @cut_down() }
}

// Returns the winners, best first.
pub fn Ranking.slots<K: Owned + Ordered>(edit self) -> List<Size> {
  @cut_down()
  @entries.map(entry => entry.1)
}

fn Ranking.cut_down<K: Owned + Ordered>(edit self) {
  direction = @direction
  @entries.sort_with((a, b) => beats(direction, a.0, b.0))
  @entries.truncate(@count)
  @is_full = @entries.size == @count
}

// Whether a key comes before another, counting from one end.
pub inline fn beats<K: Ordered>(direction: Direction, key: K, other: K) -> Bool {
  if direction is :ascending { not is_no_later(other, key) } else { not is_no_later(key, other) }
}
