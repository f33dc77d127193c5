fn itself(number: Int) -> Int { number }

test "a steady turnover of records needs no more memory, whether or not they pass the filters" {
  var numbers = Crossfilter<Int>.new(), window = Deque<Id>()
  filter: Filter<Int> = each(:all, :below(0))
  for _ in 0..2 { numbers.filter(numbers.dimension(itself), filter) }
  for number in 0..1000 {
    window.push_back(numbers.add(number))
    if window.size > 10 { numbers.remove(try window.pop_front()) }
  }

  expect numbers.records.slot_count() <= 21
  expect numbers.journal.since(numbers.journal.end() - 11) is none
}

test "replacing records again and again needs no more memory" {
  var numbers = Crossfilter<Int>.new()
  _ = numbers.dimension(itself)
  ids = numbers.add_all(List.filled(1000, 0))
  spread = each(1, 1000)
  for turn in 0..4000 { numbers.replace(ids[turn % spread], turn) }
  expect numbers.records.slot_count() <= 1251
  expect numbers.axes[0].as_ordinary().order.list().size <= 1024
}

test "totals don't keep every group that they've ever had" {
  var numbers = Crossfilter<Int>.new(), window = Deque<Id>()
  var counts = Totals<Int, Int, ()>.of_selected(())
  for number in 0..1000 {
    window.push_back(numbers.add(number))
    if window.size > 10 { numbers.remove(try window.pop_front()) }
    groups = counts.current(numbers, itself, (edit _, _) => {}, (edit _, _) => {})
    expect groups.size() == window.size and groups.tallies.size <= 40
  }
}

fn remainders(number: Int) -> List<Int> { [number % 2, 2 + number % 3] }

test "totals don't keep every list of groups that they've ever had" {
  var numbers = Crossfilter<Int>.new(), window = Deque<Id>()
  var counts = Totals<Int, Int, ()>.of_selected(())
  for number in 0..1000 {
    window.push_back(numbers.add(number))
    if window.size > 10 { numbers.remove(try window.pop_front()) }
    groups = counts.current_in_each(numbers, remainders, (edit _, _) => {}, (edit _, _) => {})
    expect groups.count(0) + groups.count(1) == window.size and not groups.lists.is_wasteful(20)
  }
}

fn is_even(number: Int) -> Bool { number % 2 == 0 }

fn sum_of(edit sums: Totals<Int, (), Int>, numbers: Crossfilter<Int>) -> Int {
  sums.current(numbers, _ => (), (edit sum, n) => sum += n, (edit sum, n) => sum -= n).total(())
}

test "a snapshot isn't put back once one of its slots has another record" {
  var numbers = Crossfilter<Int>.new(), sums = Totals<Int, (), Int>.of_selected(0)
  parity = numbers.dimension(is_even)
  ids = numbers.add_all(List.filled_by(1600, number => number))

  // This makes all the slots that will be needed, so that the snapshot's size still fits.
  for id in numbers.add_all(List.filled(400, 1)) { numbers.remove(id) }
  numbers.filter(parity, :exactly(true))
  before = sum_of(edit sums, numbers)
  numbers.filter(parity, :exactly(false))

  // Each read sees as many records as the last, until 1000 has taken the slot of 0.
  var leaving = ids[0]
  loop {
    _ = sum_of(edit sums, numbers)
    numbers.remove(leaving)
    var trial = copy numbers
    newest = trial.add(1)
    is_reused = trial.records.slot_of(newest) == trial.records.slot_of(ids[0])
    leaving = numbers.add(if is_reused { 1000 } else { 1 })
    if is_reused { break }
  }

  numbers.filter(parity, :exactly(true))
  expect sum_of(edit sums, numbers) == before + 1000
}
