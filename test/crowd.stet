// Compares the package with a plain list, at the sizes where snapshots, waiting arrivals,
// remembered groups, reused slots and work on several cores come into play together. crowd.tests
// generates short runs of these steps, and shrinks one that fails. This script makes long ones, on
// real threads.

import arrays
import crossfilter { Crossfilter, Dimension, Filter, Groups }
import random
import ./support/crowds {
  Bars, Crowd, Item, Keys, Which, add_item, dimension_count, remove_item, run,
}

const level_count = 1000
const chart_count = 6

// An item has a level on each dimension, which its key and its groups are worked out from.
data Levels { of: [Int; dimension_count] }

type Chart = Int where 0 <= it < chart_count
type Tenths = Int where 1 <= it <= 10

// There are few of these, so that a run comes back to the same records.
table Choice | low: Int | high: Int {
  lower      | 0        | 500
  upper      | 500      | 1000
  middle     | 100      | 900
  narrow     | 400      | 410
}

// The first dimension has many keys, the second has five, and the third has NaNs.
fn Levels.key(self, which: Which) -> F64 {
  level = @of[which]
  if which == 2 and level % 50 == 0 { return 0.0 / 0.0 }
  F64(if which == 1 { level / 200 * 200 } else { level })
}

fn key_of(item: Item<Levels>, which: Which) -> F64 { item.keys.key(which) }

fn group_of(item: Item<Levels>, chart: Size) -> Int {
  match chart {
    0 => item.keys.of[0] / 3    // In its dimension's order, and more than a byte can number.
    1 => item.number / 16       // These come and go with their items.
    2 => -item.keys.of[2] / 25  // Against its dimension's order.
    3 => item.number % 3
    4 => item.keys.of[0] / 10  // A filter empties these, and brings in new ones.
    else => item.number
  }
}

Levels is Keys {
  chart_count = chart_count

  fn draw(edit rng: random.Rng) -> Levels {
    Levels { of: arrays.map([0; dimension_count], _ => rng.below(level_count)) }
  }

  fn on(self, which: Which) -> List<F64> { [@key(which)] }
  fn groups(item: Item<Levels>, chart: Size) -> List<Int> { [group_of(item, chart)] }

  fn add_dimension(
    edit items: Crossfilter<Item<Levels>>,
    which: Which,
  ) -> Dimension<Item<Levels>, F64> {
    items.dimension(key_of(_, which))
  }

  fn catch_up(
    edit bars: Bars<Levels>,
    items: Crossfilter<Item<Levels>>,
    chart: Size,
  ) -> Groups<Int, u64> {
    bars.current(items, item => group_of(item, chart), add_item, remove_item)
  }
}

type Step =
  | load(Tenths)
  | trickle(u8)
  | turn_over(Tenths)
  | replace_many(Tenths)
  | replace_a_few(u8)
  | replace_between_moves
  | remove_oldest(Tenths)
  | remove_a_few(u8)
  | remove_where(Which, Choice)
  | pick(Which, Choice?)
  | flick(Which, [Choice?; 3], Chart)
  | drag(Which, i8)
  | renew(Which)
  | read(Chart)
  | list(Which)

fn take_step(edit crowd: Crowd<Levels>, step: Step) {
  match step {
    :load(tenths) => crowd.load(crowd.scale * tenths / 10)
    :trickle(count) => for _ in 0..=count % 16 { crowd.add() }
    :turn_over(tenths) => {
      count = crowd.size() * tenths / 30
      crowd.remove_oldest(count)
      crowd.load(count)
    }
    :replace_many(tenths) => for _ in 0..crowd.size() * tenths / 20 {
      change_a_level(edit crowd, crowd.any_place())
    }
    :replace_a_few(count) => for turn in 0..min(count % 16 + 1, crowd.size()) {
      // The latest arrival may still be waiting, and so may its last replacement.
      change_a_level(edit crowd, if turn % 3 == 0 { crowd.size() - 1 } else { crowd.any_place() })
    }
    :replace_between_moves => if crowd.size() > 0 {
      // Its old editions pile up between two narrow ranges, until a move takes them out.
      at = crowd.any_place()
      levels = crowd.model.items[at].keys
      for turn in 0..50 {
        crowd.replace_at(at, levels)
        low = F64(levels.of[0] + turn % 2)
        crowd.filter(0, :range(low, low + 1.0))
      }
    }
    :remove_oldest(tenths) => crowd.remove_oldest(crowd.size() * tenths / 10)
    :remove_a_few(count) => crowd.remove_a_few(count % 16 + 1)
    :remove_where(which, choice) => {
      crowd.remove_where(levels => choice.low <= levels.of[which] < choice.high)
    }
    :pick(which, choice) => crowd.filter(which, filter_of(choice))
    :flick(which, choices, chart) => crowd.flick(which, arrays.map(choices, filter_of), chart)
    :drag(which, distance) => {
      (low, high) = if crowd.model.filters[which] is :range(a, b) {
        (a, b)
      } else {
        (0.0, F64(level_count))
      }

      crowd.filter(which, :range(low + F64(distance % 4), high + F64(distance % 3)))
    }
    :renew(which) => crowd.renew(which)
    :read(chart) => crowd.check_chart(chart)
    :list(which) => crowd.check_rows(which)
  }
}

// The replacement keeps its other levels.
fn change_a_level(edit crowd: Crowd<Levels>, at: Size) {
  var levels = crowd.model.items[at].keys
  levels.of[crowd.rng.below(dimension_count)] = crowd.rng.below(level_count)
  crowd.replace_at(at, levels)
}

fn filter_of(choice: Choice?) -> Filter<F64> {
  if choice is some(picked) { :range(F64(picked.low), F64(picked.high)) } else { :all }
}

fn any_choice(edit rng: random.Rng) -> Choice? { Choice.all.get(rng.below(7)) }

fn any_step(edit rng: random.Rng) -> Step {
  (which, chart, tenths) = (rng.below(dimension_count), rng.below(chart_count), 1 + rng.below(10))
  match rng.below(46) {
    0..=2 => :load(tenths)
    3..=5 => :trickle(u8(rng.below(16)))
    6..=7 => :turn_over(tenths)
    8 => :remove_oldest(tenths)
    9..=10 => :remove_a_few(u8(rng.below(16)))
    11 => :remove_where(which, Choice.all[rng.below(4)])
    12 => :renew(which)
    13..=19 => :pick(which, any_choice(edit rng))
    20..=23 => :flick(which, [any_choice(edit rng), any_choice(edit rng), none], chart)
    24..=29 => :drag(which, i8(rng.below(25) - 12))
    30..=32 => :list(which)
    33 => :replace_many(tenths)
    34..=37 => :replace_a_few(u8(rng.below(16)))
    38 => :replace_between_moves
    else => :read(chart)
  }
}

fn take_any_step(edit crowd: Crowd<Levels>) { take_step(edit crowd, any_step(edit crowd.rng)) }

fn main() {
  for seed in 0..60 { run(300, seed, 300, take_any_step) }
  for seed in 0..36 { run(4000, seed, 300, take_any_step) }

  // This has more groups than two bytes can number.
  for seed in 4..6 { run(80_000, seed, 100, take_any_step) }
}
