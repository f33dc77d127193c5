type Level = Int where 0 <= it <= 4
type Count = Int where 1 <= it <= 6

test "it picks what a stable sort would" (levels: List<Level>, count: Count, direction: Direction) {
  var ranking = Ranking<F64>.new(direction, count)
  for slot, level in levels {
    ranking.offer(if level == 4 { 0.0 / 0.0 } else { F64(level) }, slot)
  }

  sign = if direction is :ascending { 1 } else { -1 }
  slots = List.filled_by(levels.size, slot => Size(slot))
  expect ranking.slots() == slots.sorted_by(slot => sign * levels[slot]).first_items(count)
}
