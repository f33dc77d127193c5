#!/bin/sh
# Counts how often each whole move calls any dimension's key, from `filter` until the totals are up
# to date. A key can't have effects, so these ones `trace`. A release refuses that, which is why the
# program is written here and isn't one of the project's files.
set -eu

mkdir -p tmp/key_calls
cat > tmp/key_calls/main.stet <<'END'
import ../../crossfilter { Crossfilter, Dimension, Filter, Totals }

const record_count = 1 << 14

// A binary search among the records takes 14 looks, and finding the block may waste two.
const search = 16

fn value_of(number: Int) -> Int {
  trace("KEY")
  number
}

fn digit_of(number: Int) -> Int { value_of(number) % 10 }

type Board { numbers: Crossfilter<Int>, counts: Totals<Int, Bool, ()> }

// `searches` is how many the move may make: one for each old and new boundary. A large one may find
// its new boundaries twice.
fn Board.move(edit self, dimension: Dimension<Int, Int>, filter: Filter<Int>, searches: Int) {
  label = "MOVE {searches * search} {filter}"
  trace(label)
  @numbers.filter(dimension, filter)
  _ = @counts.current(@numbers, number => number % 2 == 0, (edit _, _) => {}, (edit _, _) => {})
  trace("DONE")
}

fn main() {
  var board = Board { numbers: Crossfilter.new(), counts: Totals.of_selected(()) }
  (value, digit) = (board.numbers.dimension(value_of), board.numbers.dimension(digit_of))
  ids = board.numbers.add_all(List.filled_by(record_count, at => at * 7919 % record_count))

  board.move(value, :range(1000, 9000), 6)
  board.move(value, :range(1003, 9010), 4)
  board.move(value, :range(1003, 9010), 4)
  board.move(value, :range(5000, 16_000), 6)
  board.move(digit, :one_of([1, 4, 7]), 14)
  board.move(digit, :exactly(2), 10)
  board.move(value, :exactly(12), 6)
  board.move(value, :exactly(16_002), 4)
  board.move(value, :all, 4)

  // Removed records cost a move nothing, and waiting ones about a search in each dimension.
  for id in ids.first_items(100) { board.numbers.remove(id) }
  board.move(value, :at_least(10), 4)
  for number in [5, 8000, 12_000] { board.numbers.add(number) }
  board.move(value, :at_least(20), 4 + 2 * (3 + 1))
  board.move(value, :at_least(30), 4)
}
END

stet run tmp/key_calls/main.stet 2> tmp/key_calls/trace || { tail tmp/key_calls/trace; exit 1; }
awk '
  /MOVE/ { sub(/.*MOVE /, ""); sub(/"$/, ""); limit = $1; $1 = ""; filter = $0; calls = 0 }
  /KEY/ { calls++ }
  /DONE/ {
    print calls " calls, of at most " limit ", for" filter
    moves++
    if (calls == 0 || calls > limit) failed = 1
  }
  END { exit failed || moves != 12 }
' tmp/key_calls/trace
