// Checks what calls cost, by the steps that the test runner counts, which don't depend on the
// machine.

import runtime
import ../crossfilter { Crossfilter, Dimension, Totals }

fn steps_so_far() -> Int {
  runtime.read(:test_steps) else panic("a test counts its steps")
}

fn steps_of(work: fn()) -> Int {
  start = steps_so_far()
  work()
  steps_so_far() - start
}

fn itself(number: Int) -> Int { number }
fn evens(count: Size) -> List<Int> { List.filled_by(count, at => 2 * at) }

test "a new record isn't compared with every key that's picked" {
  var numbers = Crossfilter<Int>.new()
  numbers.filter(numbers.dimension(itself), :one_of(evens(10_000)))
  expect steps_of(() => { numbers.add(1) }) < 10_000
}

type Board {
  numbers: Crossfilter<Int>,
  own: Dimension<Int, Int>,
  other: Dimension<Int, Int>,
  counts: Totals<Int, (), ()>,
}

fn Board.new(take key: fn(Int) -> Int) -> Board {
  var numbers = Crossfilter<Int>.new()
  (own, other) = (numbers.dimension(key), numbers.dimension(itself))
  numbers.add_all(evens(16))
  Board { numbers, own, other, counts: Totals.of(own, ()) }
}

type Call =
  | add
  | add_all
  | remove
  | count
  | selected
  | filter_other
  | list_other
  | filter_own
  | list_own
  | make_totals

fn Board.steps_for(edit self, call: Call) -> Int {
  steps_of(() => match call {
    :add => _ = @numbers.add(1)
    :add_all => _ = @numbers.add_all([1, 3, 5])
    :remove => _ = @numbers.remove_where(number => number < 20)
    :count => _ = @counts.current(@numbers, _ => (), (edit _, _) => {}, (edit _, _) => {})
    :selected => _ = @numbers.selected()
    :filter_other => @numbers.filter(@other, :above(4))
    :list_other => _ = @numbers.lowest(@other, 3)
    :filter_own => @numbers.filter(@own, :above(4))
    :list_own => _ = @numbers.lowest(@own, 3)
    :make_totals => @counts = Totals.of(@own, ())
  })
}

test "a filter with many keys slows only moving and listing its own dimension" {
  call = each(Call.all.filter(any_call => any_call is not :filter_own | :list_own))
  steps = [16, 4096].map(count => {
    var board = Board.new(itself)
    board.numbers.filter(board.own, :one_of(evens(count)))
    board.steps_for(call)
  })

  expect steps[1] < 2 * steps[0]
}

fn looked_up(number: Int, names: List<Text>) -> Int { names[number].size }

// The check for mix-ups has to compare it once.
test "a move doesn't copy a table that's bound to its key" {
  (names, same_names) = (List<Text>.filled(10_000, "name"), List<Text>.filled(10_000, "name"))
  var board = Board.new(looked_up(_, names))
  comparing = steps_of(() => { expect names == same_names })
  expect steps_of(() => board.numbers.filter(board.own, :above(4))) < 2 * comparing
}

// This is quick to compare, as the README advises.
type Directory { edition: Int, names: List<Text> }

Directory is Equal {
  fn equals(self, other: Directory) -> Bool { @edition == other.edition }
}

fn listed(number: Int, directory: Directory) -> Int { directory.names[number].size }

test "once a dimension is made, no call costs more if more is bound to its key" {
  call = each(Call.all)
  steps = [32, 4096].map(count => {
    var board = Board.new(listed(_, Directory { edition: 1, names: List.filled(count, "name") }))
    board.steps_for(call)
  })

  expect steps[1] == steps[0]
}
