// Compares the package with a plain list that's recounted from scratch, over generated steps.

import random
import ../crossfilter { Crossfilter, Dimension, Filter, GroupTotal, Id, Totals }

// There are few values, so that keys tie and bounds land on them.
type Level = Int where 0 <= it <= 4

// The edition counts how often the item has been replaced.
data Item { number: Int, edition: Int = 0, levels: [Level; 4] }

// The dimensions have keys of four types. All of them are in the order of the item's levels,
// except that the highest level of the float is a NaN.
fn int_key(level: Level) -> Int { level * 10 - 20 }
fn text_key(level: Level) -> Text { "a".repeat(level) }

fn float_key(level: Level) -> F64 {
  if level == 4 { 0.0 / 0.0 } else { F64(level) / 2.0 }
}

fn pair_key(level: Level) -> (Int, Bool) { (level / 2, level % 2 == 1) }

fn int_of(item: Item) -> Int { int_key(item.levels[0]) }
fn text_of(item: Item) -> Text { text_key(item.levels[1]) }
fn float_of(item: Item) -> F64 { float_key(item.levels[2]) }
fn pair_of(item: Item) -> (Int, Bool) { pair_key(item.levels[3]) }

// The model. Its filters are on levels, and it calls nothing of the package's.

type Which = Int where 0 <= it <= 3

type Model { items: List<Item> = [], filters: List<Filter<Level>> = [:all, :all, :all, :all] }

fn passes(filter: Filter<Level>, which: Int, level: Level) -> Bool {
  nan = if which == 2 { 4 } else { -1 }
  if level == nan { return filter is :all | :all_of([]) | :none_of(_) }
  match filter {
    :all => true
    :exactly(a) => level == a
    :one_of(some_levels) => some_levels.has(level)
    :range(a, b) => a <= level < b and b != nan
    :between(a, b) => a <= level <= b and b != nan
    :at_least(a) => level >= a
    :above(a) => level > a
    :at_most(a) => level <= a and a != nan
    :below(a) => level < a and a != nan
    :all_of(some_levels) => some_levels.all(a => a == level)
    :none_of(some_levels) => not some_levels.has(level)
  }
}

fn Model.passing(self, ignored: Int?) -> List<Item> {
  @items.filter(item => {
    [0, 1, 2, 3].all(
      which => which == ignored or passes(@filters[which], which, item.levels[which])
    )
  })
}

fn name_of(item: Item) -> (Int, Int) { (item.number, item.edition) }
fn group_of(item: Item) -> Int { (item.levels[0] + item.levels[1]) % 3 }

// A total is the set of its items' names, so that no two mistakes can cancel out.
type Chart = Totals<Item, Int, Set<(Int, Int)>>
type Bars = List<GroupTotal<Int, Set<(Int, Int)>>>

fn Model.recount(self, ignored: Int?) -> Bars {
  items = @passing(ignored)
  [0, 1, 2].filter_map(group => {
    names = items.filter(item => group_of(item) == group).map(name_of)
    if names.is_empty() { return none }
    GroupTotal { group, count: names.size, total: Set.of(names) }
  })
}

// The package, with a chart for each dimension and a last one for the selected items.

type Dashboard {
  items: Crossfilter<Item>,
  ints: Dimension<Item, Int>,
  texts: Dimension<Item, Text>,
  floats: Dimension<Item, F64>,
  pairs: Dimension<Item, (Int, Bool)>,
  charts: List<Chart>,
}

fn Dashboard.new() -> Dashboard {
  var items = Crossfilter<Item>.new()
  ints = items.dimension(int_of)
  texts = items.dimension(text_of)

  // This is never filtered, so the masks have a gap between the filters before it and after it.
  _ = items.dimension(int_of)
  floats = items.dimension(float_of)
  pairs = items.dimension(pair_of)
  charts: List<Chart> = [
    Chart.of(ints, Set()),
    Chart.of(texts, Set()),
    Chart.of(floats, Set()),
    Chart.of(pairs, Set()),
    Chart.of_selected(Set()),
  ]

  Dashboard { items, ints, texts, floats, pairs, charts }
}

fn on_keys<K: Owned>(filter: Filter<Level>, key: fn(Level) -> K) -> Filter<K> {
  match filter {
    :all => :all
    :exactly(a) => :exactly(key(a))
    :one_of(some_levels) => :one_of(some_levels.map(key))
    :range(a, b) => :range(key(a), key(b))
    :between(a, b) => :between(key(a), key(b))
    :at_least(a) => :at_least(key(a))
    :above(a) => :above(key(a))
    :at_most(a) => :at_most(key(a))
    :below(a) => :below(key(a))
    :all_of(some_levels) => :all_of(some_levels.map(key))
    :none_of(some_levels) => :none_of(some_levels.map(key))
  }
}

fn Dashboard.filter(edit self, which: Which, filter: Filter<Level>) {
  match which {
    0 => @items.filter(@ints, on_keys(filter, int_key))
    1 => @items.filter(@texts, on_keys(filter, text_key))
    2 => @items.filter(@floats, on_keys(filter, float_key))
    else => @items.filter(@pairs, on_keys(filter, pair_key))
  }
}

// Swaps a dimension for a new one with the same key, which has to sort the items that are there.
fn Dashboard.renew_floats(edit self) {
  @items.filter(@floats, :all)
  @floats = @items.dimension(float_of)
  @charts[2] = Chart.of(@floats, Set())
}

fn Dashboard.bars(edit self, chart: Int) -> Bars {
  @charts[chart]
    .current(
      @items,
      group_of,
      (edit names, item) => if not names.add(name_of(item)) { panic("counted twice") },
      (edit names, item) => if not names.swap_remove(name_of(item)) { panic("wasn't counted") },
    )
    .sorted()
}

fn Dashboard.all_bars(edit self) -> List<Bars> { [0, 1, 2, 3, 4].map(chart => @bars(chart)) }

// The two, side by side.

type Step =
  | add([Level; 4])
  | add_all(List<[Level; 4]>)
  | replace(u16, [Level; 4])
  | remove(u16)
  | remove_where(Which, Level)
  | filter(Which, Filter<Level>)
  | clear(Which)
  | renew_floats
  | read(Level)

// The ids are those of every item that was ever added, by its number.
type Pair { real: Dashboard = Dashboard.new(), model: Model = Model {}, ids: List<Id> = [] }

fn Pair.take_step(edit self, step: Step) {
  match step {
    :add(levels) => {
      item = Item { number: @ids.size, levels }
      @ids.push(@real.items.add(item))
      @model.items.push(item)
    }
    :add_all(batch) => {
      items = List.filled_by(batch.size, at => Item { number: @ids.size + at, levels: batch[at] })
      @ids.extend(@real.items.add_all(items))
      @model.items.extend(items)
    }
    :replace(pick, levels) => if not @ids.is_empty() {
      number = Int(pick) % @ids.size
      var item = Item { number, levels }
      place = @model.items.find_where(other => other.number == number)
      if place is some(at) {
        item.edition = @model.items[at].edition + 1
        @model.items[at] = item
      }

      expect @real.items.replace(@ids[number], item) == (place is not none)
    }
    :remove(pick) => if not @ids.is_empty() {
      number = Int(pick) % @ids.size
      expect @real.items.remove(@ids[number]) == @model.items.any(item => item.number == number)
      @model.items.retain(item => item.number != number)
    }
    :remove_where(which, level) => {
      count = @real.items.remove_where(item => item.levels[which] == level)
      expect count == @model.items.count(item => item.levels[which] == level)
      @model.items.retain(item => item.levels[which] != level)
    }
    :filter(which, filter) => {
      @real.filter(which, filter)
      @model.filters[which] = filter
    }
    :clear(which) => @take_step(:filter(which, :all))
    :renew_floats => {
      @real.renew_floats()
      @model.filters[2] = :all
    }
    :read(chart) => expect @real.bars(chart) == @model.recount(chart)
  }
}

fn Pair.check_items(self) {
  selected = @model.passing(none)
  expect @real.items.size == @model.items.size and @real.items.selected_count == selected.size

  rows = @real.items.selected()
  expect rows.map(row => row.record.number).sorted() == selected.map(item => item.number)
  expect rows.all(row => row.id == @ids[row.record.number])

  by_float = selected.sorted_by(item => item.levels[2]).map(item => item.number)
  expect @real.items.lowest(@real.floats, 9999).map(row => row.record.number) == by_float
  by_text = selected.sorted_by(item => item.levels[1]).map(item => item.number).reversed()
  expect @real.items.highest(@real.texts, 3).map(row => row.record.number) == by_text.first_items(3)

  present = Map.of(@model.items, item => (item.number, item))
  for number, id in @ids { expect @real.items.get(id) == present.get(number) }
}

fn Pair.check_everything(edit self) {
  @check_items()
  for chart in 0..=4 { @take_step(:read(chart)) }
}

fn after_steps(steps: [Step]) -> Pair {
  var pair = Pair {}
  for step in steps { pair.take_step(step) }
  pair
}

test "every chart matches a recount after each step" (first: List<[Level; 4]>, steps: List<Step>) {
  var pair = after_steps([:add_all(first)])
  for step in steps {
    pair.take_step(step)
    pair.check_everything()
  }
}

test "charts that are read now and then match a recount" (steps: List<Step>) {
  var pair = after_steps(steps)
  pair.check_everything()
}

test "the order in which dimensions are filtered doesn't matter" (
  steps: List<Step>,
  filters: [Filter<Level>; 4],
  seed: u64,
) {
  var order: List<Which> = [0, 1, 2, 3], rng = random.new(seed)
  rng.shuffle(edit order)

  var a = after_steps(steps).real, b = after_steps(steps).real
  for turn in 0..4 {
    a.filter(turn, filters[turn])
    b.filter(order[turn], filters[order[turn]])
    _ = (a.all_bars(), b.all_bars())
  }

  expect a.all_bars() == b.all_bars()
}

test "moving a boundary back restores the totals" (
  steps: List<Step>,
  which: Which,
  detour: List<Filter<Level>>,
) {
  var pair = after_steps(steps)
  before = pair.real.all_bars()
  for filter in detour {
    pair.real.filter(which, filter)
    expect pair.real.all_bars()[which] == before[which]
  }

  pair.real.filter(which, pair.model.filters[which])
  expect pair.real.all_bars() == before
}

fn any_levels(edit rng: random.Rng) -> [Level; 4] {
  [rng.below(5), rng.below(5), rng.below(5), rng.below(5)]
}

// Generated lists are too short to fill a block of a dimension's order, or to reuse many slots.
test "a long run over thousands of items matches a recount" {
  set_time_limit(120s)
  var rng = random.new(each(1, 2))
  var pair = after_steps([:add_all(List.filled_by(1500, _ => any_levels(edit rng)))])
  for turn in 1..=6000 {
    (which, a, b) = (rng.below(4), rng.below(3), 2 + rng.below(3))
    pair.take_step(match rng.below(1000) {
      0 => :remove_where(which, a)
      1 => :renew_floats
      2..=9 => :add_all(List.filled_by(rng.below(60), _ => any_levels(edit rng)))
      10..=19 => :filter(which, :between(a, b))
      20..=24 => :filter(which, :one_of([a, b, 2]))
      25..=34 => :clear(which)
      35..=59 => :read(rng.below(5))
      60..=359 => :add(any_levels(edit rng))
      else => :remove(u16(rng.below(pair.ids.size)))
    })

    // The turns before these are of a program that never replaces an item.
    if turn > 3000 {
      pair.take_step(:replace(u16(rng.below(pair.ids.size)), any_levels(edit rng)))
    }

    if turn % 500 == 0 { pair.check_everything() }
  }
}

// Only a move that's larger than generated ones makes totals keep a snapshot.
test "going to and fro among a few large filters matches a recount" {
  set_time_limit(120s)
  chart = each(0, 4)
  var rng = random.new(chart)
  var pair = after_steps([:add_all(List.filled_by(3000, _ => any_levels(edit rng)))])
  for _ in 0..150 {
    which = rng.below(2)
    pair.take_step(match rng.below(21) {
      0 => :add(any_levels(edit rng))
      1 => :remove(u16(rng.below(pair.ids.size)))
      2..=9 => :clear(which)
      10 => :replace(u16(rng.below(pair.ids.size)), any_levels(edit rng))
      else => :filter(which, :exactly(rng.below(5)))
    })

    pair.take_step(:read(chart))
  }

  pair.check_everything()
}

test "a crossfilter that's copied with its totals goes its own way" (
  shared_steps: List<Step>,
  steps: List<Step>,
  other_steps: List<Step>,
) {
  var original = after_steps(shared_steps)
  var other = copy original
  for step in steps { original.take_step(step) }
  for step in other_steps { other.take_step(step) }
  original.check_everything()
  other.check_everything()
}
