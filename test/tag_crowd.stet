// Compares tag dimensions, and charts that have several groups for a record, with a plain list.
// tag_crowd.tests generates short runs of these steps. This script makes long and large ones, on
// real threads.

import crossfilter { Crossfilter, Dimension, Filter, GroupTotal, Id, Row, Totals }
import random
import splitmix

const dimension_count = 3
const chart_count = 5
const nan = 0.0 / 0.0

type Which = Int where 0 <= it < dimension_count
type Chart = Int where 0 <= it < chart_count

// The number counts the items that arrived earlier, and the edition how often it was replaced. The
// first two dimensions are of tags, and the last is an ordinary one, on which each item has one
// key.
data Item { number: Int, edition: Int = 0, keys: List<List<F64>> }

fn keys_of(item: Item, which: Which) -> List<F64> { item.keys[which] }
fn only_key(item: Item) -> F64 { item.keys[2][0] }

// This is in the keys' order, with NaNs last.
fn level_of(key: F64) -> Int { key.to_int() else 1000 }

// A chart ignores the dimension that has its number, if there is one.
fn groups_of(item: Item, chart: Chart) -> List<Int> {
  match chart {
    1 => item.keys[1].map(level_of)
    4 => item.keys[0].map(key => (item.number + level_of(key)) / 4)  // These come and go.
    else => item.keys[0].map(level_of)
  }
}

// A total is the sum of its items' hashes, so that mistakes don't cancel out.
fn hash_of(item: Item) -> u64 { splitmix.mix(u64(item.number + 1 + (item.edition << 32))) }
fn add_item(edit total: u64, item: Item) { total +%= hash_of(item) }
fn remove_item(edit total: u64, item: Item) { total -%= hash_of(item) }

// The model calls nothing of the package's. Its items are in order of arrival.
type Model { items: List<Item> = [], filters: List<Filter<F64>> = [:all, :all, :all] }

fn passes(filter: Filter<F64>, keys: [F64]) -> Bool {
  match filter {
    :all => true
    :exactly(wanted) => keys.has(wanted)
    :one_of(listed) => listed.any(key => keys.has(key))
    :range(low, high) => keys.any(key => low <= key < high)
    :between(low, high) => keys.any(key => low <= key <= high)
    :at_least(low) => keys.any(key => key >= low)
    :above(low) => keys.any(key => key > low)
    :at_most(high) => keys.any(key => key <= high)
    :below(high) => keys.any(key => key < high)
    :all_of(listed) => listed.all(key => keys.has(key))
    :none_of(listed) => not listed.any(key => keys.has(key))
  }
}

fn Model.counts(self, item: Item, ignored: Int?) -> Bool {
  every which, filter in @filters { which == ignored or passes(filter, item.keys[which]) }
}

fn Model.recount(self, chart: Chart) -> List<GroupTotal<Int, u64>> {
  var bars = Map<Int, GroupTotal<Int, u64>>()
  for item in @items {
    if not @counts(item, chart) { continue }
    for group in Set.of(groups_of(item, chart)) {
      edit bar = bars.get_or_insert(group, GroupTotal { group, count: 0, total: 0 })
      bar.count += 1
      bar.total +%= hash_of(item)
    }
  }

  bars.values().sorted_by(bar => bar.group)
}

// The selected items' numbers, from the low end if `sign` is 1 or from the high end if it's -1.
fn Model.listed(self, which: Which, sign: Int) -> List<Int> {
  filter = @filters[which]
  places = @items.filter_map(item => {
    if not @counts(item, none) { return none }
    nearest = item.keys[which]
      .filter(key => filter is :all_of(_) | :none_of(_) or passes(filter, [key]))
      .map(key => sign * level_of(key))
      .min()

    (nearest else Int.max_value(), sign * item.number)
  })

  places.sorted().map(place => place.1.abs())
}

type Step =
  | load
  | trickle
  | turn_over
  | replace_many
  | replace_a_few
  | replace_between_moves
  | remove_a_few
  | remove_where(Which)
  | filter(Which)
  | clear(Which)
  | drag
  | flick(Which, Chart)
  | renew(Which)
  | read(Chart)
  | list(Which)

type Mismatch = totals(Chart) | rows(Which) | selection | ids

// The package and the model, side by side. The ids are those of every item that was ever added.
type Crowd {
  scale: Size,
  rng: random.Rng,
  items: Crossfilter<Item>,
  dimensions: List<Dimension<Item, F64>>,
  charts: List<Totals<Item, Int, u64>>,
  ids: List<Id> = [],
  model: Model = Model {},
}

fn add_dimension(edit items: Crossfilter<Item>, which: Which) -> Dimension<Item, F64> {
  if which == 2 { items.dimension(only_key) } else { items.tag_dimension(keys_of(_, which)) }
}

fn Crowd.new(scale: Size, seed: u64) -> Crowd {
  var items = Crossfilter<Item>.new()
  dimensions = List.filled_by(dimension_count, which => add_dimension(edit items, which))
  charts = List<Totals<Item, Int, u64>>.filled_by(chart_count, chart => {
    if dimensions.get(chart) is some(own) { Totals.of(own, 0) } else { Totals.of_selected(0) }
  })

  var crowd = Crowd { scale, rng: random.new(seed), items, dimensions, charts }
  crowd.load(scale)
  crowd
}

fn Crowd.take_step(edit self, step: Step) {
  match step {
    :load => @load(@rng.below(@scale))
    :trickle => for _ in 0..=@rng.below(8) { @ids.push(@items.add(@next_item(@ids.size))) }
    :turn_over => {
      count = @model.items.size / (2 + @rng.below(20))
      for item in @model.items[..count] { @items.remove(@ids[item.number]) }
      @model.items.remove_range(0, count)
      @load(count)
    }
    :replace_many => for _ in 0..@model.items.size / (1 + @rng.below(20)) {
      @replace_at(@rng.below(@model.items.size))
    }
    :replace_a_few => for turn in 0..min(5, @model.items.size) {
      // The latest arrival may still be waiting, and so may its last replacement.
      @replace_at(if turn % 3 == 0 { @model.items.size - 1 } else { @rng.below(@model.items.size) })
    }
    :replace_between_moves => if not @model.items.is_empty() {
      // The tags of its old editions pile up, until a move takes them out.
      (at, key) = (@rng.below(@model.items.size), @any_key(1))
      for turn in 0..7 {
        @model.items[at].keys[1] = List.filled(40, key)
        @replace_at(at)
        @filter(1, :exactly(key + F64(turn % 2)))
      }
    }
    :remove_a_few => for turn in 0..min(5, @model.items.size) {
      // The latest arrival may still be waiting.
      at = if turn == 0 { @model.items.size - 1 } else { @rng.below(@model.items.size) }
      @items.remove(@ids[@model.items.remove(at).number])
    }
    :remove_where(which) => {
      filter = @any_filter(which)
      @items.remove_where(item => passes(filter, item.keys[which]))
      @model.items.retain(item => not passes(filter, item.keys[which]))
    }
    :filter(which) => @filter(which, @any_filter(which))
    :clear(which) => @filter(which, :all)
    :drag => {
      (low, high) = if @model.filters[1] is :range(a, b) { (a, b) } else { (100.0, 200.0) }
      @filter(1, :range(low + F64(@rng.below(3) - 1), high + F64(@rng.below(3) - 1)))
    }
    :flick(which, chart) => {
      choices = [@any_filter(which), @any_filter(which), Filter<F64>.all]
      for turn in 0..6 {
        @filter(which, choices[turn % 3])
        @check_chart(chart)
      }
    }
    :renew(which) => {
      @filter(which, :all)
      @dimensions[which] = add_dimension(edit @items, which)
      @charts[which] = Totals.of(@dimensions[which], 0)
    }
    :read(chart) => @check_chart(chart)
    :list(which) => @check_rows(which)
  }
}

// The second dimension has many keys, and the others have few.
fn Crowd.any_key(edit self, which: Which) -> F64 {
  if @rng.below(16) == 0 {
    nan
  } else {
    F64(@rng.below(if which == 1 { 400 } else { 5 }))
  }
}

fn Crowd.any_keys(edit self, which: Which) -> List<F64> {
  List.filled_by(@rng.below(if @rng.below(50) == 0 { 40 } else { 4 }), _ => @any_key(which))
}

fn Crowd.any_filter(edit self, which: Which) -> Filter<F64> {
  (a, b) = (@any_key(which), @any_key(which))
  match @rng.below(14) {
    0 => :exactly(a)
    1 => :one_of(@any_keys(which))
    2 => :range(a, b)
    3 => :between(a, b)
    4 => :at_least(a)
    5 => :above(a)
    6 => :at_most(a)
    7 => :below(a)
    8..=10 => :all_of(@any_keys(which))
    else => :none_of(@any_keys(which))
  }
}

fn Crowd.next_item(edit self, number: Int) -> Item {
  item = Item { number, keys: [@any_keys(0), @any_keys(1), [@any_key(2)]] }
  @model.items.push(item)
  item
}

// The replacement keeps its keys on the other dimensions.
fn Crowd.replace_at(edit self, at: Size) {
  which = @rng.below(dimension_count)
  keys: List<F64> = if which == 2 { [@any_key(2)] } else { @any_keys(which) }
  edit item = @model.items[at]
  item.edition += 1
  item.keys[which] = keys
  if not @items.replace(@ids[item.number], item) { fail Mismatch.ids }
}

fn Crowd.load(edit self, count: Size) {
  batch = List.filled_by(count, at => @next_item(@ids.size + at))
  @ids.extend(@items.add_all(batch))
}

fn Crowd.filter(edit self, which: Which, filter: Filter<F64>) {
  @model.filters[which] = filter
  @items.filter(@dimensions[which], filter)
}

fn Crowd.check_chart(edit self, chart: Chart) {
  expected = @model.recount(chart)
  groups =
    @charts[chart].current_in_each(@items, item => groups_of(item, chart), add_item, remove_item)
  if groups.sorted() != expected or groups.size() != expected.size { fail Mismatch.totals(chart) }
}

fn numbers_of(rows: [Row<Item>]) -> List<Int> { rows.map(row => row.record.number) }

fn Crowd.check_rows(self, which: Which) {
  (rising, falling) = (@model.listed(which, 1), @model.listed(which, -1))
  if @items.selected_count != rising.size
      or numbers_of(@items.selected()).sorted() != rising.sorted() {
    fail Mismatch.selection
  }

  for count in [20, rising.size * 9 / 10, rising.size + 1] {
    if numbers_of(@items.lowest(@dimensions[which], count)) != rising.first_items(count)
        or numbers_of(@items.highest(@dimensions[which], count)) != falling.first_items(count) {
      fail Mismatch.rows(which)
    }
  }
}

fn Crowd.check_everything(edit self) {
  for chart in 0..chart_count { @check_chart(chart) }
  for which in 0..dimension_count { @check_rows(which) }
}

fn any_step(edit rng: random.Rng) -> Step {
  (which, chart) = (rng.below(dimension_count), rng.below(chart_count))
  match rng.below(46) {
    0..=1 => :load
    2..=5 => :trickle
    6..=8 => :turn_over
    9..=10 => :remove_a_few
    11 => :remove_where(which)
    12 => :renew(which)
    13..=20 => :filter(which)
    21..=24 => :clear(which)
    25..=28 => :drag
    29..=30 => :flick(which, chart)
    31..=35 => :list(which)
    36 => :replace_many
    37..=40 => :replace_a_few
    41 => :replace_between_moves
    else => :read(chart)
  }
}

data Failure { scale: Size, seed: Int, turn: Int, mismatch: Mismatch }

// One chart is read after every step, and the others fall behind.
fn run(scale: Size, seed: Int, turns: Int) {
  var crowd = Crowd.new(scale, u64(seed))
  for turn in 1..=turns {
    {
      crowd.take_step(any_step(edit crowd.rng))
      crowd.check_chart(seed % chart_count)
      if turn % 50 == 0 { crowd.check_everything() }
    } catch mismatch {
      fail Failure { scale, seed, turn, mismatch }
    }
  }
}

fn main() {
  for seed in 0..200 { run(10, seed, 300) }
  for seed in 0..50 { run(300, seed, 300) }
  for seed in 0..10 { run(4000, seed, 300) }
  run(40_000, 4, 100)
}
