// A crossfilter and a plain list side by side, and the checks that they agree. crowd.stet and
// tag_crowd.stet each bring their own kind of keys, and their own steps.

import crossfilter { Crossfilter, Dimension, Filter, GroupTotal, Groups, Id, Row, Totals }
import random
import splitmix

pub const dimension_count = 3

pub type Which = Int where 0 <= it < dimension_count

// The number counts the items that arrived earlier, and the edition how often it was replaced.
pub data Item<K: Owned> { number: Int, edition: Int = 0, keys: K }

pub type Bars<K: Owned> = Totals<Item<K>, Int, u64>

// An item's keys on all the dimensions. A chart ignores the dimension that has its number, if there
// is one.
pub trait Keys: Owned + Copy + Equal {
  const chart_count: Size
  draw(edit rng: random.Rng) -> Self

  // These are for the model.
  on(self, which: Which) -> List<F64>
  groups(item: Item<Self>, chart: Size) -> List<Int>

  // These call the package.
  add_dimension(edit items: Crossfilter<Item<Self>>, which: Which) -> Dimension<Item<Self>, F64>
  catch_up(edit bars: Bars<Self>, items: Crossfilter<Item<Self>>, chart: Size) -> Groups<Int, u64>
}

// A total is the sum of its items' hashes, so that mistakes don't cancel out.
fn hash_of<K: Owned>(item: Item<K>) -> u64 {
  splitmix.mix(u64(item.number + 1 + (item.edition << 32)))
}

pub fn add_item<K: Owned>(edit total: u64, item: Item<K>) { total +%= hash_of(item) }
pub fn remove_item<K: Owned>(edit total: u64, item: Item<K>) { total -%= hash_of(item) }

// The model calls nothing of the package's. Its items are in order of arrival.
pub data Model<K: Keys> {
  items: List<Item<K>> = [],
  filters: List<Filter<F64>> = [:all, :all, :all],
}

pub fn passes(filter: Filter<F64>, keys: [F64]) -> Bool {
  match filter {
    :all => true
    :exactly(wanted) => keys.has(wanted)
    :one_of(listed) => listed.any(key => keys.has(key))
    :range(low, high) => keys.any(key => low <= key < high)
    :between(low, high) => keys.any(key => low <= key <= high)
    :at_least(low) => keys.any(key => key >= low)
    :above(low) => keys.any(key => key > low)
    :at_most(high) => keys.any(key => key <= high)
    :below(high) => keys.any(key => key < high)
    :all_of(listed) => listed.all(key => keys.has(key))
    :none_of(listed) => not listed.any(key => keys.has(key))
  }
}

// This is in the keys' order, with NaNs last.
pub fn level_of(key: F64) -> Int { key.to_int() else 1000 }

fn Model.counts(self, item: Item<K>, ignored: Int?) -> Bool {
  every which, filter in @filters {
    which == ignored or filter is :all or passes(filter, item.keys.on(which))
  }
}

fn Model.recount(self, chart: Size) -> List<GroupTotal<Int, u64>> {
  var bars = Map<Int, GroupTotal<Int, u64>>()
  for item in @items {
    if not @counts(item, chart) { continue }
    groups = K.groups(item, chart)
    for at, group in groups {
      if groups[..at].has(group) { continue }
      edit bar = bars.get_or_insert(group, GroupTotal { group, count: 0, total: 0 })
      bar.count += 1
      bar.total +%= hash_of(item)
    }
  }

  bars.values().sorted_by(bar => bar.group)
}

// The selected items' numbers, from the low end if `sign` is 1 or from the high end if it's -1.
fn Model.listed(self, which: Which, sign: Int) -> List<Int> {
  filter = @filters[which]
  places = @items.filter_map(item => {
    if not @counts(item, none) { return none }
    nearest = item.keys.on(which)
      .filter(key => filter is :all_of(_) | :none_of(_) or passes(filter, [key]))
      .map(key => sign * level_of(key))
      .min()

    (nearest else Int.max_value(), sign * item.number)
  })

  places.sorted().map(place => place.1.abs())
}

pub type Mismatch = totals(Size) | rows(Which) | selection | ids

// The ids are those of every item that was ever added.
pub data Crowd<K: Keys> {
  scale: Size,
  rng: random.Rng,
  items: Crossfilter<Item<K>>,
  dimensions: List<Dimension<Item<K>, F64>>,
  charts: List<Bars<K>>,
  ids: List<Id> = [],
  model: Model<K> = Model {},
}

pub fn Crowd.new(scale: Size, seed: u64) -> Crowd<K> {
  var items = Crossfilter<Item<K>>.new()
  dimensions = List.filled_by(dimension_count, which => K.add_dimension(edit items, which))
  charts = List<Bars<K>>.filled_by(K.chart_count, chart => {
    if dimensions.get(chart) is some(own) { Totals.of(own, 0) } else { Totals.of_selected(0) }
  })

  var crowd = Crowd { scale, rng: random.new(seed), items, dimensions, charts }
  crowd.load(scale)
  crowd
}

pub fn Crowd.size(self) -> Size { @model.items.size }

// Picks a place among the model's items.
pub fn Crowd.any_place(edit self) -> Size { @rng.below(@size()) }

fn Crowd.next_item(edit self, number: Int) -> Item<K> {
  item = Item { number, keys: K.draw(edit @rng) }
  @model.items.push(item)
  item
}

pub fn Crowd.add(edit self) { @ids.push(@items.add(@next_item(@ids.size))) }

pub fn Crowd.load(edit self, count: Size) {
  batch = List.filled_by(count, at => @next_item(@ids.size + at))
  @ids.extend(@items.add_all(batch))
}

// Replaces an item by its next edition.
pub fn Crowd.replace_at(edit self, at: Size, take keys: K) {
  edit item = @model.items[at]
  item.edition += 1
  item.keys = keys
  if not @items.replace(@ids[item.number], item) { fail Mismatch.ids }
}

pub fn Crowd.remove_oldest(edit self, count: Size) {
  for item in @model.items[..count] {
    if not @items.remove(@ids[item.number]) { fail Mismatch.ids }
  }

  @model.items.remove_range(0, count)
}

// The first of them is the latest arrival, which may still be waiting.
pub fn Crowd.remove_a_few(edit self, count: Size) {
  for turn in 0..min(count, @size()) {
    at = if turn == 0 { @size() - 1 } else { @any_place() }
    if not @items.remove(@ids[@model.items.remove(at).number]) { fail Mismatch.ids }
  }
}

pub fn Crowd.remove_where(edit self, matches: fn(K) -> Bool) {
  before = @size()
  @model.items.retain(item => not matches(item.keys))
  if @items.remove_where(item => matches(item.keys)) != before - @size() { fail Mismatch.ids }
}

pub fn Crowd.filter(edit self, which: Which, filter: Filter<F64>) {
  @model.filters[which] = filter
  @items.filter(@dimensions[which], filter)
}

// Goes twice round a few filters, and reads a chart after each.
pub fn Crowd.flick(edit self, which: Which, filters: [Filter<F64>; 3], chart: Size) {
  for turn in 0..6 {
    @filter(which, filters[turn % 3])
    @check_chart(chart)
  }
}

// Swaps a dimension and its chart for new ones.
pub fn Crowd.renew(edit self, which: Which) {
  @filter(which, :all)
  @dimensions[which] = K.add_dimension(edit @items, which)
  @charts[which] = Totals.of(@dimensions[which], 0)
}

pub fn Crowd.check_chart(edit self, chart: Size) {
  expected = @model.recount(chart)
  groups = K.catch_up(edit @charts[chart], @items, chart)
  if groups.sorted() != expected or groups.size() != expected.size { fail Mismatch.totals(chart) }
  for bar in expected.first_items(3) {
    if groups.count(bar.group) != bar.count or groups.total(bar.group) != bar.total {
      fail Mismatch.totals(chart)
    }
  }
}

fn numbers_of<K: Owned>(rows: [Row<Item<K>>]) -> List<Int> { rows.map(row => row.record.number) }

pub fn Crowd.check_rows(self, which: Which) {
  (rising, falling) = (@model.listed(which, 1), @model.listed(which, -1))
  if @items.size != @size()
      or @items.selected_count != rising.size
      or numbers_of(@items.selected()).sorted() != rising.sorted() {
    fail Mismatch.selection
  }

  for count in [20, rising.size * 9 / 10, rising.size, rising.size + 1] {
    if numbers_of(@items.lowest(@dimensions[which], count)) != rising.first_items(count)
        or numbers_of(@items.highest(@dimensions[which], count)) != falling.first_items(count) {
      fail Mismatch.rows(which)
    }
  }
}

// Keys that have a NaN aren't even equal to themselves.
fn is_same<K: Keys>(a: Item<K>, b: Item<K>) -> Bool {
  (a.number, a.edition) == (b.number, b.edition)
    and (a.keys == b.keys or (a.keys != a.keys and b.keys != b.keys))
}

pub fn Crowd.check_everything(edit self) {
  for chart in 0..K.chart_count { @check_chart(chart) }
  for which in 0..dimension_count { @check_rows(which) }
  found: List<Item<K>> = @ids.filter_map(id => @items.get(id))
  if found.size != @size()
      or (any at, item in found { not is_same(item, @model.items[at]) })
      or @items.selected().any(row => row.id != @ids[row.record.number]) {
    fail Mismatch.ids
  }
}

pub data Failure { scale: Size, seed: Int, turn: Int, mismatch: Mismatch }

// One chart is read after every step, and the others fall behind.
pub fn run<K: Keys>(
  scale: Size,
  seed: Int,
  turns: Int,
  take_any_step: fn(edit Crowd<K>) fails Mismatch,
) {
  var crowd = Crowd<K>.new(scale, u64(seed))
  for turn in 1..=turns {
    {
      take_any_step(edit crowd)
      crowd.check_chart(seed % K.chart_count)
      if turn % 50 == 0 { crowd.check_everything() }
    } catch mismatch {
      fail Failure { scale, seed, turn, mismatch }
    }
  }
}
