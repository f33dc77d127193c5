// Compares tag dimensions, and charts that have several groups for a record, with a plain list.
// tag_crowd.tests generates short runs of these steps. This script makes long and large ones, on
// real threads.

import crossfilter { Crossfilter, Dimension, Filter, Groups }
import random
import ./support/crowds {
  Bars, Crowd, Item, Keys, Which, add_item, dimension_count, level_of, passes, remove_item, run,
}

const chart_count = 5
const nan = 0.0 / 0.0

type Chart = Int where 0 <= it < chart_count

// An item has a list of keys on each dimension. The first two are of tags, and the last is an
// ordinary one, on which each item has one key.
data KeyLists { of: List<List<F64>> }

fn keys_of(item: Item<KeyLists>, which: Which) -> List<F64> { item.keys.of[which] }
fn only_key(item: Item<KeyLists>) -> F64 { item.keys.of[2][0] }

fn groups_of(item: Item<KeyLists>, chart: Size) -> List<Int> {
  match chart {
    1 => item.keys.of[1].map(level_of)
    4 => item.keys.of[0].map(key => (item.number + level_of(key)) / 4)  // These come and go.
    else => item.keys.of[0].map(level_of)
  }
}

KeyLists is Keys {
  chart_count = chart_count

  fn draw(edit rng: random.Rng) -> KeyLists {
    KeyLists { of: [any_keys(edit rng, 0), any_keys(edit rng, 1), [any_key(edit rng, 2)]] }
  }

  fn on(self, which: Which) -> List<F64> { @of[which] }
  fn groups(item: Item<KeyLists>, chart: Size) -> List<Int> { groups_of(item, chart) }

  fn add_dimension(
    edit items: Crossfilter<Item<KeyLists>>,
    which: Which,
  ) -> Dimension<Item<KeyLists>, F64> {
    if which == 2 { items.dimension(only_key) } else { items.tag_dimension(keys_of(_, which)) }
  }

  fn catch_up(
    edit bars: Bars<KeyLists>,
    items: Crossfilter<Item<KeyLists>>,
    chart: Size,
  ) -> Groups<Int, u64> {
    bars.current_in_each(items, item => groups_of(item, chart), add_item, remove_item)
  }
}

type Step =
  | load
  | trickle
  | turn_over
  | replace_many
  | replace_a_few
  | replace_between_moves
  | remove_a_few
  | remove_where(Which)
  | filter(Which)
  | clear(Which)
  | drag
  | flick(Which, Chart)
  | renew(Which)
  | read(Chart)
  | list(Which)

fn take_step(edit crowd: Crowd<KeyLists>, step: Step) {
  match step {
    :load => crowd.load(crowd.rng.below(crowd.scale))
    :trickle => for _ in 0..=crowd.rng.below(8) { crowd.add() }
    :turn_over => {
      count = crowd.size() / (2 + crowd.rng.below(20))
      crowd.remove_oldest(count)
      crowd.load(count)
    }
    :replace_many => for _ in 0..crowd.size() / (1 + crowd.rng.below(20)) {
      change_a_list(edit crowd, crowd.any_place())
    }
    :replace_a_few => for turn in 0..min(5, crowd.size()) {
      // The latest arrival may still be waiting, and so may its last replacement.
      change_a_list(edit crowd, if turn % 3 == 0 { crowd.size() - 1 } else { crowd.any_place() })
    }
    :replace_between_moves => if crowd.size() > 0 {
      // The tags of its old editions pile up, until a move takes them out.
      (at, key) = (crowd.any_place(), any_key(edit crowd.rng, 1))
      for turn in 0..7 {
        crowd.model.items[at].keys.of[1] = List.filled(40, key)
        change_a_list(edit crowd, at)
        crowd.filter(1, :exactly(key + F64(turn % 2)))
      }
    }
    :remove_a_few => crowd.remove_a_few(5)
    :remove_where(which) => {
      filter = any_filter(edit crowd.rng, which)
      crowd.remove_where(lists => passes(filter, lists.of[which]))
    }
    :filter(which) => crowd.filter(which, any_filter(edit crowd.rng, which))
    :clear(which) => crowd.filter(which, :all)
    :drag => {
      (low, high) = if crowd.model.filters[1] is :range(a, b) { (a, b) } else { (100.0, 200.0) }
      crowd.filter(1, :range(low + F64(crowd.rng.below(3) - 1), high + F64(crowd.rng.below(3) - 1)))
    }
    :flick(which, chart) => {
      filters = [any_filter(edit crowd.rng, which), any_filter(edit crowd.rng, which), :all]
      crowd.flick(which, filters, chart)
    }
    :renew(which) => crowd.renew(which)
    :read(chart) => crowd.check_chart(chart)
    :list(which) => crowd.check_rows(which)
  }
}

// The replacement keeps its keys on the other dimensions.
fn change_a_list(edit crowd: Crowd<KeyLists>, at: Size) {
  var lists = copy crowd.model.items[at].keys
  which = crowd.rng.below(dimension_count)
  lists.of[which] = if which == 2 {
    [any_key(edit crowd.rng, 2)]
  } else {
    any_keys(edit crowd.rng, which)
  }

  crowd.replace_at(at, lists)
}

// The second dimension has many keys, and the others have few.
fn any_key(edit rng: random.Rng, which: Which) -> F64 {
  if rng.below(16) == 0 {
    nan
  } else {
    F64(rng.below(if which == 1 { 400 } else { 5 }))
  }
}

fn any_keys(edit rng: random.Rng, which: Which) -> List<F64> {
  List.filled_by(rng.below(if rng.below(50) == 0 { 40 } else { 4 }), _ => any_key(edit rng, which))
}

fn any_filter(edit rng: random.Rng, which: Which) -> Filter<F64> {
  (a, b) = (any_key(edit rng, which), any_key(edit rng, which))
  match rng.below(14) {
    0 => :exactly(a)
    1 => :one_of(any_keys(edit rng, which))
    2 => :range(a, b)
    3 => :between(a, b)
    4 => :at_least(a)
    5 => :above(a)
    6 => :at_most(a)
    7 => :below(a)
    8..=10 => :all_of(any_keys(edit rng, which))
    else => :none_of(any_keys(edit rng, which))
  }
}

fn any_step(edit rng: random.Rng) -> Step {
  (which, chart) = (rng.below(dimension_count), rng.below(chart_count))
  match rng.below(46) {
    0..=1 => :load
    2..=5 => :trickle
    6..=8 => :turn_over
    9..=10 => :remove_a_few
    11 => :remove_where(which)
    12 => :renew(which)
    13..=20 => :filter(which)
    21..=24 => :clear(which)
    25..=28 => :drag
    29..=30 => :flick(which, chart)
    31..=35 => :list(which)
    36 => :replace_many
    37..=40 => :replace_a_few
    41 => :replace_between_moves
    else => :read(chart)
  }
}

fn take_any_step(edit crowd: Crowd<KeyLists>) { take_step(edit crowd, any_step(edit crowd.rng)) }

fn main() {
  for seed in 0..200 { run(10, seed, 300, take_any_step) }
  for seed in 0..50 { run(300, seed, 300, take_any_step) }
  for seed in 0..10 { run(4000, seed, 300, take_any_step) }
  run(40_000, 4, 100, take_any_step)
}
