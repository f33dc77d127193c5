// Times a million records that have three keys each, and checks which of them a move visits.

import crossfilter { Crossfilter, Totals }
import ./support/timing { timed }

const record_count = 1_000_000

fn keys_of(number: Int) -> List<Int> { [number, number + 5, number + 2_000_000] }
fn parity_of(number: Int) -> Int { number % 2 }
fn last_digits(number: Int) -> List<Int> { [number % 10, number / 10 % 10] }

// Reads the totals, and returns the records that were added to them and those that were removed.
fn visits(edit totals: Totals<Int, Int, ()>, numbers: Crossfilter<Int>) -> (List<Int>, List<Int>) {
  var added = List<Int>(), removed = List<Int>()
  _ = totals.current(
    numbers,
    parity_of,
    (edit _, n) => added.push(n),
    (edit _, n) => removed.push(n),
  )
  (added.sorted(), removed.sorted())
}

fn sevens(edit totals: Totals<Int, Int, ()>, numbers: Crossfilter<Int>) -> Size {
  totals.current_in_each(numbers, last_digits, (edit _, _) => {}, (edit _, _) => {}).count(7)
}

type Problem = wrong_selection | wrong_visits | wrong_chart | too_slow

fn main() {
  var numbers = Crossfilter<Int>.new()
  (tag, parity) = (numbers.tag_dimension(keys_of), numbers.dimension(parity_of))
  var by_parity = Totals<Int, Int, ()>.of(parity, ()), by_digit = Totals<Int, Int, ()>.of(tag, ())
  _ = timed(
    "load 10 batches",
    1,
    _ => for first in 0..record_count by record_count / 10 {
      numbers.add_all(List.filled_by(record_count / 10, at => first + at))
    },
  )

  numbers.filter(tag, :range(1000, 2000))
  if numbers.selected_count != 1005 { fail Problem.wrong_selection }
  _ = visits(edit by_parity, numbers)
  numbers.filter(tag, :range(1000, 2010))
  if numbers.selected_count != 1015 { fail Problem.wrong_selection }
  (added, removed) = visits(edit by_parity, numbers)
  if added != List.filled_by(10, at => 2000 + at) or not removed.is_empty() {
    fail Problem.wrong_visits
  }

  small_move = timed("move a boundary past 10 records, and update a chart", 10_000, turn => {
    numbers.filter(tag, :range(1000, 2020 + 10 * turn))
    _ = visits(edit by_parity, numbers)
  })

  full_move = timed("filter by all of two keys, or clear that", 4, turn => {
    numbers.filter(tag, if turn % 2 == 0 { :all } else { :all_of([7, 12]) })
  })

  if numbers.highest(tag, 9).map(row => row.record + 0) != [7] { fail Problem.wrong_selection }
  _ = timed("count a chart with two groups for most records", 1, _ => {
    _ = sevens(edit by_digit, numbers)
  })

  _ = timed("take half of the records out of that chart", 1, _ => {
    numbers.filter(parity, :exactly(0))
    _ = sevens(edit by_digit, numbers)
  })

  _ = timed("remove 100,000 records by a test", 1, _ => {
    numbers.remove_where(number => number < 100_000)
  })

  if sevens(edit by_digit, numbers) != 45_000 { fail Problem.wrong_chart }

  // It's about a thousand times as fast, so this leaves room for a busy machine.
  if small_move * 20.0 > full_move { fail Problem.too_slow }
}
