// Counts the records that totals visit.

import ../crossfilter { Crossfilter, Totals }

type Count = Totals<Int, Bool, Int>

fn itself(number: Int) -> Int { number }
fn is_even(number: Int) -> Bool { number % 2 == 0 }

fn numbers_below(end: Int) -> Crossfilter<Int> {
  var numbers = Crossfilter<Int>.new()
  numbers.add_all(List.filled_by(end, number => number))
  numbers
}

// Reads the totals, and returns the records that were added to them and those that were removed.
fn visits(edit totals: Count, numbers: Crossfilter<Int>) -> (List<Int>, List<Int>) {
  var added = List<Int>(), removed = List<Int>()
  _ = totals.current(
    numbers,
    is_even,
    (edit _, number) => added.push(number),
    (edit _, number) => removed.push(number),
  )

  (added.sorted(), removed.sorted())
}

test "a move visits only the records that cross a boundary, for the charts that they affect" {
  var numbers = numbers_below(3000)
  value = numbers.dimension(itself)
  parity = numbers.dimension(is_even)
  numbers.filter(value, :range(510, 2000))
  numbers.filter(parity, :exactly(true))

  var own = Count.of(value, 0), other = Count.of(parity, 0), selected = Count.of_selected(0)
  expect visits(edit own, numbers).0.size == 1500
  expect visits(edit other, numbers).0.size == 1490
  expect visits(edit selected, numbers).0.size == 745

  numbers.filter(value, :range(514, 2003))
  expect visits(edit own, numbers) == ([], [])
  expect visits(edit other, numbers) == ([2000, 2001, 2002], [510, 511, 512, 513])
  expect visits(edit selected, numbers) == ([2000, 2002], [510, 512])

  // A jump doesn't visit the records that it passes over.
  numbers.filter(value, :exactly(10))
  _ = visits(edit other, numbers)
  numbers.filter(value, :exactly(2990))
  expect visits(edit other, numbers) == ([2990], [10])

  numbers.filter(value, :between(2990, 2990))
  expect visits(edit other, numbers) == ([], [])
}

test "even a move that nearly every record crosses doesn't visit the rest" {
  var numbers = numbers_below(100), selected = Count.of_selected(0)
  value = numbers.dimension(itself)
  _ = visits(edit selected, numbers)
  numbers.filter(value, :exactly(0))
  expect visits(edit selected, numbers) == ([], List.filled_by(99, at => at + 1))
}

test "an arrival or a removal visits only that record" {
  var numbers = numbers_below(100), selected = Count.of_selected(0)
  _ = visits(edit selected, numbers)
  id = numbers.add(500)
  expect visits(edit selected, numbers) == ([500], [])
  numbers.remove(id)
  expect visits(edit selected, numbers) == ([], [500])
}

test "a replacement visits only the old record and the latest new one" {
  var numbers = numbers_below(100), selected = Count.of_selected(0)
  id = numbers.add(500)
  _ = visits(edit selected, numbers)
  for number in 501..=503 { numbers.replace(id, number) }
  expect visits(edit selected, numbers) == ([503], [500])
}

test "totals that are far behind recount, instead of replaying every move" {
  var numbers = numbers_below(100), selected = Count.of_selected(0)
  value = numbers.dimension(itself)
  _ = visits(edit selected, numbers)
  for move in 0..50 {
    numbers.filter(value, if is_even(move) { :all } else { :below(3) })
  }

  expect visits(edit selected, numbers) == ([0, 1, 2], [])
}

test "totals that are read after each turnover never recount, though slots are reused" {
  var numbers = Crossfilter<Int>.new(), selected = Count.of_selected(0)
  _ = numbers.dimension(itself)
  var ids = Deque.of(numbers.add_all(List.filled_by(100, number => number)))
  _ = visits(edit selected, numbers)
  for number in 100..600 {
    numbers.remove(try ids.pop_front())
    ids.push_back(numbers.add(number))
    expect visits(edit selected, numbers) == ([number], [number - 100])
  }
}

test "a large move that's undone or repeated visits nothing, until a record arrives" {
  var numbers = numbers_below(3000), selected = Count.of_selected(0)
  parity = numbers.dimension(is_even)
  _ = visits(edit selected, numbers)
  numbers.filter(parity, :exactly(true))
  expect visits(edit selected, numbers).1.size == 1500
  numbers.filter(parity, :all)
  expect visits(edit selected, numbers) == ([], [])
  numbers.filter(parity, :exactly(true))
  expect visits(edit selected, numbers) == ([], [])

  numbers.add(1)
  numbers.filter(parity, :all)
  expect visits(edit selected, numbers).0.size == 1501
}

// Reads a chart of 200 groups, and returns how many records were added to it and removed from it.
fn visit_counts(edit totals: Totals<Int, Int, ()>, numbers: Crossfilter<Int>) -> (Int, Int) {
  var added = 0, removed = 0
  _ = totals.current(numbers, n => n % 200, (edit _, _) => added += 1, (edit _, _) => removed += 1)
  (added, removed)
}

test "undoing a move visits its records again, if too few crossed for a copy to be kept" {
  (low, added_back) = each((25_599, 25_599), (60_000, 0))
  var numbers = numbers_below(100_000), totals = Totals<Int, Int, ()>.of_selected(())
  value = numbers.dimension(itself)
  _ = visit_counts(edit totals, numbers)
  numbers.filter(value, :at_least(low))
  expect visit_counts(edit totals, numbers) == (0, low)
  numbers.filter(value, :all)
  expect visit_counts(edit totals, numbers) == (added_back, 0)
}
