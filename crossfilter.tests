fn itself(number: Int) -> Int { number }

test "a steady turnover of records needs no more memory, whether or not they pass the filters" {
  var numbers = Crossfilter<Int>.new(), window = Deque<Id>()
  filter: Filter<Int> = each(:all, :below(0))
  for _ in 0..2 { numbers.filter(numbers.dimension(itself), filter) }
  for number in 0..1000 {
    window.push_back(numbers.add(number))
    if window.size > 10 { numbers.remove(try window.pop_front()) }
  }

  expect numbers.records.slot_count() <= 21
  expect numbers.journal.since(numbers.journal.end() - 11) is none
}

test "totals don't keep every group that they've ever had" {
  var numbers = Crossfilter<Int>.new(), window = Deque<Id>()
  var counts = Totals<Int, Int, ()>.of_selected(())
  for number in 0..1000 {
    window.push_back(numbers.add(number))
    if window.size > 10 { numbers.remove(try window.pop_front()) }
    groups = counts.current(numbers, itself, (edit _, _) => {}, (edit _, _) => {})
    expect groups.size() == window.size and groups.tallies.size <= 40
  }
}
