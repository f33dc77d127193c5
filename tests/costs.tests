// Checks what calls cost, by the steps that the test runner counts, which don't depend on the
// machine.

import random
import runtime
import ../crossfilter { Crossfilter, Dimension, Filter, Groups, Id, Totals }

fn steps_so_far() -> Int {
  runtime.read(:test_steps) else panic("a test counts its steps")
}

fn steps_of(work: fn()) -> Int {
  start = steps_so_far()
  work()
  steps_so_far() - start
}

fn itself(number: Int) -> Int { number }
fn evens(count: Size) -> List<Int> { List.filled_by(count, at => 2 * at) }

test "a new record isn't compared with every key that's picked" {
  var numbers = Crossfilter<Int>.new()
  numbers.filter(numbers.dimension(itself), :one_of(evens(10_000)))
  expect steps_of(() => { numbers.add(1) }) < 10_000
}

type Board {
  numbers: Crossfilter<Int>,
  own: Dimension<Int, Int>,
  other: Dimension<Int, Int>,
  counts: Totals<Int, (), ()>,
  first: Id,
}

fn Board.new(take key: fn(Int) -> Int) -> Board {
  var numbers = Crossfilter<Int>.new()
  (own, other) = (numbers.dimension(key), numbers.dimension(itself))
  ids = numbers.add_all(evens(16))
  Board { numbers, own, other, counts: Totals.of(own, ()), first: ids[0] }
}

type Call =
  | add
  | add_all
  | replace
  | remove
  | count
  | selected
  | filter_other
  | list_other
  | filter_own
  | list_own
  | make_totals

fn Board.steps_for(edit self, call: Call) -> Int {
  steps_of(() => match call {
    :add => _ = @numbers.add(1)
    :add_all => _ = @numbers.add_all([1, 3, 5])
    :replace => _ = @numbers.replace(@first, 1)
    :remove => _ = @numbers.remove_where(number => number < 20)
    :count => _ = @counts.current(@numbers, _ => (), (edit _, _) => {}, (edit _, _) => {})
    :selected => _ = @numbers.selected()
    :filter_other => @numbers.filter(@other, :above(4))
    :list_other => _ = @numbers.lowest(@other, 3)
    :filter_own => @numbers.filter(@own, :above(4))
    :list_own => _ = @numbers.lowest(@own, 3)
    :make_totals => @counts = Totals.of(@own, ())
  })
}

test "a filter with many keys slows only moving and listing its own dimension" {
  call = each(Call.all.filter(any_call => any_call is not :filter_own | :list_own))
  steps = [16, 4096].map(count => {
    var board = Board.new(itself)
    board.numbers.filter(board.own, :one_of(evens(count)))
    board.steps_for(call)
  })

  expect steps[1] < 2 * steps[0]
}

fn looked_up(number: Int, names: List<Text>) -> Int { names[number].size }

// The check for mix-ups has to compare it once.
test "a move doesn't copy a table that's bound to its key" {
  (names, same_names) = (List<Text>.filled(10_000, "name"), List<Text>.filled(10_000, "name"))
  var board = Board.new(looked_up(_, names))
  comparing = steps_of(() => { expect names == same_names })
  expect steps_of(() => board.numbers.filter(board.own, :above(4))) < 2 * comparing
}

// This is quick to compare, as the README advises.
type Directory { edition: Int, names: List<Text> }

Directory is Equal {
  fn equals(self, other: Directory) -> Bool { @edition == other.edition }
}

fn listed(number: Int, directory: Directory) -> Int { directory.names[number].size }

test "once a dimension is made, no call costs more if more is bound to its key" {
  call = each(Call.all)
  steps = [32, 4096].map(count => {
    var board = Board.new(listed(_, Directory { edition: 1, names: List.filled(count, "name") }))
    board.steps_for(call)
  })

  expect steps[1] == steps[0]
}

fn near_and_far(number: Int) -> List<Int> { [number, number + 5, number + 1_000_000] }

test "a small change to a filter on tags costs about the same among many more records" {
  (before, after): (Filter<Int>, Filter<Int>) = each(
    (:range(100, 200), :range(100, 204)),
    (:above(2), :all),
    (:none_of([]), :none_of([10])),
    (:none_of([10]), :at_least(0)),
    (:exactly(20), :all_of([10, 15])),
    (:all_of([10, 15]), :all_of([20, 25])),
  )

  steps = [512, 16_384].map(count => {
    var numbers = Crossfilter<Int>.new()
    numbers.add_all(evens(count))
    tag = numbers.tag_dimension(near_and_far)
    numbers.filter(tag, before)
    steps_of(() => numbers.filter(tag, after))
  })

  expect steps[1] < 2 * steps[0]
}

test "a new record's tags aren't compared with every key that's listed" {
  var numbers = Crossfilter<Int>.new()
  listed = if each(false, true) { evens(10_000) } else { List.filled(10_000, 1) }
  filter: Filter<Int> = each(:one_of(listed), :all_of(listed), :none_of(listed))
  numbers.filter(numbers.tag_dimension(near_and_far), filter)
  expect steps_of(() => { numbers.add(1) }) < 10_000
}

fn that_many(count: Int) -> List<Int> { evens(count) }

test "no call takes time in proportion to the square of a record's keys" {
  steps = [256, 2048].map(count => steps_of(() => {
    var numbers = Crossfilter<Int>.new(), counts = Totals<Int, Int, ()>.of_selected(())
    tag = numbers.tag_dimension(that_many)
    for _ in 0..2 { numbers.replace(numbers.add(count), count) }
    numbers.filter(tag, :all_of(evens(count)))
    _ = counts.current_in_each(numbers, that_many, (edit _, _) => {}, (edit _, _) => {})
    expect numbers.highest(tag, 9).size == 2
    numbers.remove_where(_ => true)
  }))

  expect steps[1] < 16 * steps[0]
}

fn no_keys(_number: Int) -> List<Int> { [] }
fn one_tag(_number: Int) -> List<Int> { [7] }
fn one_key(_number: Int) -> Int { 7 }

test "a replacement costs about the same among many more records, however many of them tie" {
  set_time_limit(120s)
  kind = each("distinct", "tied", "tagged", "untagged")
  steps = [4096, 131_072].map(count => {
    var numbers = Crossfilter<Int>.new()
    ids = numbers.add_all(List.filled_by(count, at => at))
    value = numbers.dimension(itself)
    other = match kind {
      "distinct" => numbers.tag_dimension(near_and_far)
      "tied" => numbers.dimension(one_key)
      "tagged" => numbers.tag_dimension(one_tag)
      else => numbers.tag_dimension(no_keys)
    }

    numbers.filter(value, :range(1000, 2000))
    steps_of(() => {
      for number in reverse 0..10 { numbers.replace(ids[number], 1000) }
      expect numbers.lowest(value, 12).map(row => row.id) == ids[..10] + ids[1000..1002]
      numbers.filter(value, :range(1001, 2000))
      expect numbers.selected_count == 999 and numbers.lowest(other, 1)[0].id == ids[1001]
    })
  })

  expect steps[1] < 2 * steps[0]
}

data Request { second: Int, path: Int, latency: Int }

fn second_of(request: Request) -> Int { request.second }
fn path_of(request: Request) -> Int { request.path }

// Has a request each second, and a histogram of latencies for each path.
type Explorer {
  requests: Crossfilter<Request>,
  time: Dimension<Request, Int>,
  histograms: Totals<Request, Int, List<Int>>,
}

fn Explorer.new(request_count: Size, path_count: Size, bin_count: Size) -> Explorer {
  var requests = Crossfilter<Request>.new()
  (time, path) = (requests.dimension(second_of), requests.dimension(path_of))
  requests.add_all(List.filled_by(request_count, at => Request {
    second: at,
    path: at % path_count,
    latency: at * 7919 % bin_count,
  }))

  Explorer { requests, time, histograms: Totals.of(path, List.filled(bin_count, 0)) }
}

fn Explorer.show(edit self, start: Int, end: Int) -> edit Groups<Int, List<Int>> {
  @requests.filter(@time, :range(start, end))
  @histograms.current(
    @requests,
    path_of,
    (edit bins, request) => bins[request.latency] += 1,
    (edit bins, request) => bins[request.latency] -= 1,
  )
}

test "a slightly longer drag costs about the same, though each total is large" {
  set_time_limit(120s)
  steps = [540, 560].map(step => {
    var explorer = Explorer.new(100_000, 200, 60_000)
    _ = explorer.show(0, 3600)
    sliding =
      steps_of(() => for turn in 1..=150 { _ = explorer.show(turn * step, turn * step + 3600) })

    if step == 560 {
      groups = explorer.show(84_000, 87_600)
      expect groups.count(7) == 18 and groups.total(7)[31_433] == 1
    }

    sliding
  })

  expect steps[1] < 2 * steps[0]
}

type PathCount = Int where 1 <= it <= 100
type Reach = Int where 0 <= it <= 15
type Windows = List<(Reach, Reach)> where it.size <= 8

// Each window reaches some hundreds of seconds to each side of the middle hundred, so that no path
// is ever empty.
test "moves cost at most one copy of a total for each 128 records that cross" (
  path_count: PathCount,
  windows: Windows,
) {
  set_time_limit(120s)
  bin_count = 1000
  var small = Explorer.new(3100, path_count, 1), large = Explorer.new(3100, path_count, bin_count)
  _ = (small.show(0, 3100).size(), large.show(0, 3100).size())

  var shown = (15, 15)
  for (before, after) in windows {
    crossing = 100 * ((before - shown.0).abs() + (after - shown.1).abs())
    shown = (before, after)
    (start, end) = (1500 - 100 * before, 1600 + 100 * after)
    extra = steps_of(() => { _ = large.show(start, end) })
      - steps_of(() => { _ = small.show(start, end) })

    // Copying takes a step for each bin.
    expect extra <= bin_count * crossing / 128
  }
}

type Kind = ordinary | tagged | keyless
type Way = replace | remove_and_add

fn as_listed(keys: List<Int>) -> List<Int> { keys }
fn first_listed(keys: List<Int>) -> Int { keys[0] }

// Many records whose keys are below 100, and one that's corrected, whose keys are from 1,000 up.
type Ledger {
  records: Crossfilter<List<Int>>,
  own: Dimension<List<Int>, Int>,
  other: Dimension<List<Int>, Int>,
  counts: Totals<List<Int>, (), ()> = Totals.of_selected(()),
  keys: List<Int>,
  id: Id,
}

fn Ledger.new(kind: Kind) -> Ledger {
  var records = Crossfilter<List<Int>>.new()
  records.add_all(List.filled_by(32_768, at => [at % 100]))
  keys = List.filled_by(if kind is :keyless { 0 } else { 20 }, at => 1000 + at)
  id = records.add(keys)
  own = if kind is :ordinary {
    records.dimension(first_listed)
  } else {
    records.tag_dimension(as_listed)
  }

  other = records.tag_dimension(no_tags)
  Ledger { records, own, other, keys, id }
}

fn no_tags(_keys: List<Int>) -> List<Int> { [] }

fn Ledger.correct(edit self, way: Way) {
  if way is :replace {
    @records.replace(@id, @keys)
  } else {
    @records.remove(@id)
    @id = @records.add(@keys)
  }
}

fn Ledger.move_to_each(edit self, filters: [Filter<Int>]) {
  for filter in filters {
    @records.filter(@own, filter)
    _ = @counts.current(@records, _ => (), (edit _, _) => {}, (edit _, _) => {})
  }
}

// Two filters that no record but the corrected one crosses.
fn any_near_miss() -> [Filter<Int>; 2] {
  each(
    [Filter<Int>.below(1000), :all],
    [Filter<Int>.range(1000, 1010), :range(1010, 2000)],
    [Filter<Int>.none_of([1000, 1005]), :at_least(0)],
    [Filter<Int>.all_of([1000]), :one_of([])],
  )
}

// There are too few corrections to start a sweep. Any move sorts in those that are waiting.
test "on average, a move costs the same however often its records have been corrected" {
  set_time_limit(120s)
  var fresh = Ledger.new(each(Kind.all))
  (filters, way, has_other_moves) = (any_near_miss(), each(Way.all), each(false, true))
  fresh.move_to_each(filters)
  var worn = copy fresh
  for _ in 0..500 {
    worn.correct(way)
    if has_other_moves { worn.records.filter(worn.other, :none_of([])) }
  }

  // The first moves may have work left over from the corrections, but that's done just once.
  worn.move_to_each(filters)
  expect steps_of(() => worn.move_to_each(filters))
    < 2 * steps_of(() => fresh.move_to_each(filters))
  expect worn.records.selected_count == fresh.records.selected_count
}

test "correcting a record between moves doesn't get slower as it goes on" {
  set_time_limit(120s)
  var ledger = Ledger.new(each(Kind.all))
  (filters, way) = (any_near_miss(), each(Way.all))
  ledger.move_to_each(filters)
  steps = [50, 400, 50].map(
    count => steps_of(
      () => for _ in 0..count {
        ledger.correct(way)
        ledger.move_to_each(filters)
      }
    )
  )

  expect steps[2] < 2 * steps[0]
}

// Many records have each of the first four keys, none has the fifth, and the last is a NaN.
type Pick = Int where 0 <= it <= 5

fn key_at(pick: Pick) -> F64 {
  if pick == 5 { 0.0 / 0.0 } else { F64(pick) }
}

fn keys_of_bits(number: Int) -> List<F64> {
  picks: List<Pick> = [0, 1, 2, 3]
  picks.filter(pick => ((number >> pick) & 1) == 1).map(key_at)
}

fn key_of_remainder(number: Int) -> F64 { F64(number % 4) }

// With a NaN bound to it, this isn't equal to itself.
fn keys_and(number: Int, extra: F64) -> List<F64> { keys_of_bits(number) + [extra] }

fn nth_filter(kind: Int, keys: List<F64>) -> Filter<F64> {
  (low, high) = (keys.min() else 0.0, keys.max() else 0.0)
  filters: List<Filter<F64>> = [
    :one_of(keys),
    :all_of(keys),
    :none_of(keys),
    :exactly(low),
    :between(low, high),
    :below(high),
  ]

  filters[kind]
}

test "setting the same filter again costs about the same among many more records" (
  picks: List<Pick>,
  seed: u64,
) {
  set_time_limit(120s)
  var keys = picks.map(key_at), rng = random.new(seed)
  (kind, style) = (each(0..6), each("tags", "tags and a NaN", "ordinary"))
  first = nth_filter(kind, keys)

  // The order and repeats of a list mean nothing.
  if kind < 3 {
    keys.extend(copy keys.first_items(2))
    rng.shuffle(edit keys)
  }

  steps = [64, 1024].map(count => {
    var numbers = Crossfilter<Int>.new()
    numbers.add_all(List.filled_by(count, at => at))
    dimension = match style {
      "tags" => numbers.tag_dimension(keys_of_bits)
      "tags and a NaN" => numbers.tag_dimension(keys_and(_, 0.0 / 0.0))
      else => numbers.dimension(key_of_remainder)
    }

    numbers.filter(dimension, first)
    selected_count = numbers.selected_count
    again = steps_of(() => numbers.filter(dimension, nth_filter(kind, keys)))
    expect numbers.selected_count == selected_count
    again
  })

  expect steps[1] < 2 * steps[0]
}
