// The laws about crossings only cover calls that return, so this shows that they do, on masks that
// a crossfilter could have.

type Which = Int where 0 <= it < 3

test "crossings can be undone, and made in either order" (
  present: u64,
  failed: [u64; 3],
  a: (Which, u64),
  b: (Which, u64),
  ignored: Which?,
) {
  var masks = Masks.new()
  masks.grow_to(1)
  _ = masks.arrive_or_leave(0, present)
  for dimension, bits in failed {
    masks.add_dimension()
    masks.start_filtering(dimension)
    _ = masks.cross(dimension, 0, bits)
  }

  observer = ignored.map(Size)
  (a_first, b_first) = cross_in_both_orders(masks, 0, (Size(a.0), a.1), (Size(b.0), b.1))
  expect a_first.counting(observer).at(0) == b_first.counting(observer).at(0)
  before = masks.counting(observer).at(0)
  cross_and_return(edit masks, a.0, 0, a.1)
  expect masks.counting(observer).at(0) == before
}

test "a chart can be read through any moves" (records: List<u8>, moves: List<(Filter<Int>, Bool)>) {
  var numbers = Crossfilter<Int>.new()
  numbers.add_all(records.map(Int))
  (own, other) = (numbers.dimension(digit_of), numbers.dimension(digit_of))
  var sums = chart_through_moves(edit numbers, own, moves.map(((filter, is_read)) => Move {
    dimension: other,
    filter,
    is_read,
  }))

  groups = sums.current(numbers, digit_of, (edit sum, n) => sum += n, (edit sum, n) => sum -= n)
  expect groups.sorted().sum(row => row.total) == numbers.selected().sum(row => row.record + 0)
}

test "a chart with lists of groups can be read through any moves on tags" (
  records: List<u8>,
  moves: List<(Filter<Int>, Bool)>,
) {
  var numbers = Crossfilter<Int>.new()
  numbers.add_all(records.map(Int))
  (own, other) = (numbers.tag_dimension(last_digits), numbers.tag_dimension(last_digits))
  var sums = list_chart_through_moves(edit numbers, own, moves.map(((filter, is_read)) => Move {
    dimension: other,
    filter,
    is_read,
  }))

  groups =
    sums.current_in_each(numbers, last_digits, (edit sum, n) => sum += n, (edit sum, n) => sum -= n)
  selected = numbers.selected().map(row => row.record + 0)
  expect groups.total(0) == selected.filter(number => last_digits(number).has(0)).sum()
}

test "an id can be followed through replacements, reused slots and its removal" {
  var records = Records<Text>.new()
  var steps: List<Step> = [:replace(0, "Hawk"), :release(0), :add("Tern", 0), :replace(1, "Kite")]
  is_removed = each(false, true)
  if is_removed { steps.push(:remove(2)) }
  (id, latest) = follow_an_id(edit records, "Gull", steps)
  expect records.get(id) == latest and (latest else "") == if is_removed { "" } else { "Kite" }
}
