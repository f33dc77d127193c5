// Compares the package with a plain list, at the sizes where snapshots, waiting arrivals,
// remembered groups, reused slots and work on several cores come into play together. crowd.tests
// generates short runs of these steps, and shrinks one that fails. This script makes long ones, on
// real threads.

import arrays
import crossfilter { Crossfilter, Dimension, Filter, GroupTotal, Id, Row, Totals }
import random
import splitmix

const level_count = 1000
const dimension_count = 3
const chart_count = 6

// The number counts the items that arrived earlier, and the edition how often it was replaced.
data Item { number: Int, edition: Int = 0, levels: [Int; dimension_count] }

type Which = Int where 0 <= it < dimension_count
type Chart = Int where 0 <= it < chart_count
type Tenths = Int where 1 <= it <= 10

// There are few of these, so that a run comes back to the same records.
table Choice | low: Int | high: Int {
  lower      | 0        | 500
  upper      | 500      | 1000
  middle     | 100      | 900
  narrow     | 400      | 410
}

// The first dimension has many keys, the second has five, and the third has NaNs.
fn key_of(item: Item, which: Which) -> F64 {
  level = item.levels[which]
  if which == 2 and level % 50 == 0 { return 0.0 / 0.0 }
  F64(if which == 1 { level / 200 * 200 } else { level })
}

// A chart ignores the dimension that has its number, if there is one.
fn group_of(item: Item, chart: Chart) -> Int {
  match chart {
    0 => item.levels[0] / 3    // In its dimension's order, and more than a byte can number.
    1 => item.number / 16      // These come and go with their items.
    2 => -item.levels[2] / 25  // Against its dimension's order.
    3 => item.number % 3
    4 => item.levels[0] / 10  // A filter empties these, and brings in new ones.
    else => item.number
  }
}

// A total is the sum of its items' hashes, so that mistakes don't cancel out.
fn hash_of(item: Item) -> u64 { splitmix.mix(u64(item.number + 1 + (item.edition << 32))) }
fn add_item(edit total: u64, item: Item) { total +%= hash_of(item) }
fn remove_item(edit total: u64, item: Item) { total -%= hash_of(item) }

// The model calls nothing of the package's. Its items are in order of arrival.
type Model { items: List<Item> = [], ranges: List<(F64, F64)?> = [none, none, none] }

fn Model.passing(self, ignored: Int?) -> List<Item> {
  @items.filter(item => every which, range in @ranges {
    which == ignored
      or if range is some((low, high)) { low <= key_of(item, which) < high } else { true }
  })
}

fn Model.recount(self, chart: Chart) -> List<GroupTotal<Int, u64>> {
  var bars = Map<Int, GroupTotal<Int, u64>>()
  for item in @passing(chart) {
    group = group_of(item, chart)
    edit bar = bars.get_or_insert(group, GroupTotal { group, count: 0, total: 0 })
    bar.count += 1
    bar.total +%= hash_of(item)
  }

  bars.values().sorted_by(bar => bar.group)
}

type Step =
  | load(Tenths)
  | trickle(u8)
  | turn_over(Tenths)
  | replace_many(Tenths)
  | replace_a_few(u8)
  | replace_between_moves
  | remove_oldest(Tenths)
  | remove_a_few(u8)
  | remove_where(Which, Choice)
  | pick(Which, Choice?)
  | flick(Which, [Choice?; 3], Chart)
  | drag(Which, i8)
  | renew(Which)
  | read(Chart)
  | list(Which)

type Mismatch = totals(Chart) | rows(Which) | selection | ids

// The package and the model, side by side. The ids are those of every item that was ever added.
type Crowd {
  scale: Size,
  rng: random.Rng,
  items: Crossfilter<Item>,
  dimensions: List<Dimension<Item, F64>>,
  charts: List<Totals<Item, Int, u64>>,
  ids: List<Id> = [],
  model: Model = Model {},
}

fn Crowd.new(scale: Size, seed: u64) -> Crowd {
  var items = Crossfilter<Item>.new()
  dimensions = List.filled_by(dimension_count, which => items.dimension(key_of(_, which)))
  charts = List<Totals<Item, Int, u64>>.filled_by(chart_count, chart => {
    if dimensions.get(chart) is some(own) { Totals.of(own, 0) } else { Totals.of_selected(0) }
  })

  var crowd = Crowd { scale, rng: random.new(seed), items, dimensions, charts }
  crowd.load(scale)
  crowd
}

fn Crowd.take_step(edit self, step: Step) {
  match step {
    :load(tenths) => @load(@scale * tenths / 10)
    :trickle(count) => for _ in 0..=count % 16 { @add() }
    :turn_over(tenths) => {
      count = @model.items.size * tenths / 30
      @remove_oldest(count)
      @load(count)
    }
    :replace_many(tenths) => for _ in 0..@model.items.size * tenths / 20 {
      @replace_at(@rng.below(@model.items.size))
    }
    :replace_a_few(count) => for turn in 0..min(count % 16 + 1, @model.items.size) {
      // The latest arrival may still be waiting, and so may its last replacement.
      @replace_at(if turn % 3 == 0 { @model.items.size - 1 } else { @rng.below(@model.items.size) })
    }
    :replace_between_moves => if not @model.items.is_empty() {
      // Its old editions pile up between two narrow ranges, until a move takes them out.
      edit item = @model.items[@rng.below(@model.items.size)]
      for turn in 0..50 {
        item.edition += 1
        if not @items.replace(@ids[item.number], item) { fail Mismatch.ids }
        low = F64(item.levels[0] + turn % 2)
        @items.filter(@dimensions[0], :range(low, low + 1.0))
        @model.ranges[0] = (low, low + 1.0)
      }
    }
    :remove_oldest(tenths) => @remove_oldest(@model.items.size * tenths / 10)
    :remove_a_few(count) => for turn in 0..min(count % 16 + 1, @model.items.size) {
      // The latest arrival may still be waiting.
      at = if turn == 0 { @model.items.size - 1 } else { @rng.below(@model.items.size) }
      if not @items.remove(@ids[@model.items.remove(at).number]) { fail Mismatch.ids }
    }
    :remove_where(which, choice) => {
      @items.remove_where(item => choice.low <= item.levels[which] < choice.high)
      @model.items.retain(item => not choice.low <= item.levels[which] < choice.high)
    }
    :pick(which, choice) => @pick(which, choice)
    :flick(which, choices, chart) => for turn in 0..6 {
      @pick(which, choices[turn % 3])
      @check_chart(chart)
    }
    :drag(which, distance) => {
      (low, high) = @model.ranges[which] else (0.0, F64(level_count))
      @filter(which, (low + F64(distance % 4), high + F64(distance % 3)))
    }
    :renew(which) => {
      @filter(which, none)
      @dimensions[which] = @items.dimension(key_of(_, which))
      @charts[which] = Totals.of(@dimensions[which], 0)
    }
    :read(chart) => @check_chart(chart)
    :list(which) => @check_rows(which)
  }
}

fn Crowd.next_item(edit self, number: Int) -> Item {
  item = Item { number, levels: arrays.map([0; dimension_count], _ => @rng.below(level_count)) }
  @model.items.push(item)
  item
}

fn Crowd.add(edit self) { @ids.push(@items.add(@next_item(@ids.size))) }

fn Crowd.load(edit self, count: Size) {
  batch = List.filled_by(count, at => @next_item(@ids.size + at))
  @ids.extend(@items.add_all(batch))
}

// The replacement keeps its other keys.
fn Crowd.replace_at(edit self, at: Size) {
  edit item = @model.items[at]
  item.edition += 1
  item.levels[@rng.below(dimension_count)] = @rng.below(level_count)
  if not @items.replace(@ids[item.number], item) { fail Mismatch.ids }
}

fn Crowd.remove_oldest(edit self, count: Size) {
  for item in @model.items[..count] {
    if not @items.remove(@ids[item.number]) { fail Mismatch.ids }
  }

  @model.items.remove_range(0, count)
}

fn Crowd.pick(edit self, which: Which, choice: Choice?) {
  @filter(which, choice.map(picked => (F64(picked.low), F64(picked.high))))
}

fn Crowd.filter(edit self, which: Which, range: (F64, F64)?) {
  @model.ranges[which] = range
  @items.filter(
    @dimensions[which],
    if range is some((low, high)) { :range(low, high) } else { :all },
  )
}

fn Crowd.check_chart(edit self, chart: Chart) {
  expected = @model.recount(chart)
  groups = @charts[chart].current(@items, item => group_of(item, chart), add_item, remove_item)
  if groups.sorted() != expected or groups.size() != expected.size { fail Mismatch.totals(chart) }
  for bar in expected.first_items(3) {
    if groups.count(bar.group) != bar.count or groups.total(bar.group) != bar.total {
      fail Mismatch.totals(chart)
    }
  }
}

fn numbers_of(rows: [Row<Item>]) -> List<Int> { rows.map(row => row.record.number) }

fn Crowd.check_rows(self, which: Which) {
  selected = @model.passing(none)
  if @items.size != @model.items.size
      or @items.selected_count != selected.size
      or numbers_of(@items.selected()).sorted() != selected.map(item => item.number) {
    fail Mismatch.selection
  }

  ranked = selected.sorted_by(item => key_of(item, which)).map(item => item.number)
  for count in [20, ranked.size] {
    if numbers_of(@items.lowest(@dimensions[which], count)) != ranked.first_items(count)
        or numbers_of(@items.highest(@dimensions[which], count)).reversed()
          != ranked.last_items(count) {
      fail Mismatch.rows(which)
    }
  }
}

fn Crowd.check_everything(edit self) {
  for chart in 0..chart_count { @check_chart(chart) }
  for which in 0..dimension_count { @check_rows(which) }
  found: List<Item> = @ids.filter_map(id => @items.get(id))
  if found != @model.items or @items.selected().any(row => row.id != @ids[row.record.number]) {
    fail Mismatch.ids
  }
}

fn any_choice(edit rng: random.Rng) -> Choice? { Choice.all.get(rng.below(7)) }

fn any_step(edit rng: random.Rng) -> Step {
  (which, chart, tenths) = (rng.below(dimension_count), rng.below(chart_count), 1 + rng.below(10))
  match rng.below(46) {
    0..=2 => :load(tenths)
    3..=5 => :trickle(u8(rng.below(16)))
    6..=7 => :turn_over(tenths)
    8 => :remove_oldest(tenths)
    9..=10 => :remove_a_few(u8(rng.below(16)))
    11 => :remove_where(which, Choice.all[rng.below(4)])
    12 => :renew(which)
    13..=19 => :pick(which, any_choice(edit rng))
    20..=23 => :flick(which, [any_choice(edit rng), any_choice(edit rng), none], chart)
    24..=29 => :drag(which, i8(rng.below(25) - 12))
    30..=32 => :list(which)
    33 => :replace_many(tenths)
    34..=37 => :replace_a_few(u8(rng.below(16)))
    38 => :replace_between_moves
    else => :read(chart)
  }
}

data Failure { scale: Size, seed: Int, turn: Int, mismatch: Mismatch }

// One chart is read after every step, and the others fall behind.
fn run(scale: Size, seed: Int, turns: Int) {
  var crowd = Crowd.new(scale, u64(seed))
  for turn in 1..=turns {
    {
      crowd.take_step(any_step(edit crowd.rng))
      crowd.check_chart(seed % chart_count)
      if turn % 50 == 0 { crowd.check_everything() }
    } catch mismatch {
      fail Failure { scale, seed, turn, mismatch }
    }
  }
}

fn main() {
  for seed in 0..60 { run(300, seed, 300) }
  for seed in 0..36 { run(4000, seed, 300) }

  // This has more groups than two bytes can number.
  for seed in 4..6 { run(80_000, seed, 100) }
}
