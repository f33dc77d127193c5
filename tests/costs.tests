// Checks what calls cost, by the steps that the test runner counts, which don't depend on the
// machine.

import runtime
import ../crossfilter { Crossfilter }

fn steps_so_far() -> Int {
  runtime.read(:test_steps) else panic("a test counts its steps")
}

fn steps_of(work: fn()) -> Int {
  start = steps_so_far()
  work()
  steps_so_far() - start
}

fn itself(number: Int) -> Int { number }
fn evens(count: Size) -> List<Int> { List.filled_by(count, at => 2 * at) }

test "a new record isn't compared with every key that's picked" {
  var numbers = Crossfilter<Int>.new()
  numbers.filter(numbers.dimension(itself), :one_of(evens(10_000)))
  expect steps_of(() => { numbers.add(1) }) < 10_000
}
