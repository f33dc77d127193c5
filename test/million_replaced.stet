// Replaces some of a million records, and times that beside removing a record and adding one.

import crossfilter { Crossfilter, Id, Totals }
import random
import ./support/timing { timed }

const record_count = 1_000_000
const labels: List<Text> = ["bulk", "gift", "rush", "north", "south"]

data Order { number: Int, key: Int, label: Text, tags: List<Text> }

fn key_of(order: Order) -> Int { order.key }
fn label_of(order: Order) -> Text { order.label }
fn tags_of(order: Order) -> List<Text> { order.tags }

// Half have no tags.
fn order_with(number: Int, key: Int) -> Order {
  tags = List.filled_by(max(key % 4 - 1, 0), at => labels[(key + at) % 5])
  Order { number, key, label: labels[key % 5], tags }
}

fn all_orders() -> List<Order> { List.filled_by(record_count, at => order_with(at, at)) }

type Problem = wrong_selection | wrong_list | wrong_chart | too_slow

fn replace_ten() {
  var orders = Crossfilter<Order>.new()
  key = orders.dimension(key_of)
  ids = orders.add_all(all_orders())
  orders.filter(key, :range(1000, 2000))
  if orders.selected_count != 1000 { fail Problem.wrong_selection }

  _ = timed("replace 10 records, list the first 12, and move a boundary", 1, _ => {
    for number in reverse 0..10 { orders.replace(ids[number], order_with(number, 1000)) }
    if orders.selected_count != 1010 { fail Problem.wrong_selection }
    if orders.lowest(key, 12).map(row => row.id) != ids[..10] + ids[1000..1002] {
      fail Problem.wrong_list
    }

    orders.filter(key, :range(1001, 2000))
    if orders.selected_count != 999 { fail Problem.wrong_selection }
  })
}

type Kind = distinct_keys | tied_keys | tags
type Way = replace | remove_and_add

fn sum_of(edit sums: Totals<Order, Int, Int>, orders: Crossfilter<Order>) -> Int {
  sums
    .current(orders, _ => 0, (edit sum, one) => sum += one.key, (edit sum, one) => sum -= one.key)
    .total(0)
}

// A move first sorts in whatever is waiting, so with `has_moves` nothing goes in as a batch.
fn time_to_correct(kind: Kind, way: Way, count: Int, has_moves: Bool) -> F64 {
  var orders = Crossfilter<Order>.new(), sums = Totals<Order, Int, Int>.of_selected(0)
  dimension = match kind {
    :distinct_keys => none
    :tied_keys => some(orders.dimension(label_of))
    :tags => some(orders.tag_dimension(tags_of))
  }

  key = orders.dimension(key_of)
  var ids: List<Id> = orders.add_all(all_orders()), rng = random.new(1)
  var keys = List.filled_by(record_count, at => at)
  _ = sum_of(edit sums, orders)
  label = "{way} on {kind}{if has_moves { ", with moves" } else { "" }}"
  time = timed(label, count, _ => {
    number = rng.below(record_count)
    keys[number] = rng.below(record_count)
    if way is :replace {
      orders.replace(ids[number], order_with(number, keys[number]))
    } else {
      orders.remove(ids[number])
      ids[number] = orders.add(order_with(number, keys[number]))
    }

    if has_moves { orders.filter(key, :at_least(0)) }
    _ = sum_of(edit sums, orders)
  })

  if sum_of(edit sums, orders) != keys.sum() { fail Problem.wrong_chart }
  if way is :replace and kind is :tied_keys and dimension is some(tied) {
    expected = List.filled_by(record_count, at => at).sorted_by(at => labels[keys[at] % 5])
    if orders.lowest(tied, record_count).map(row => row.record.number) != expected {
      fail Problem.wrong_list
    }
  }

  time
}

fn main() {
  replace_ten()
  for kind in Kind.all {
    for (count, has_moves) in [(1_000_000, false), (50_000, true)] {
      plain = time_to_correct(kind, :remove_and_add, count, has_moves)

      // They take about as long, so this leaves room for a busy machine.
      if time_to_correct(kind, :replace, count, has_moves) > plain * 8.0 { fail Problem.too_slow }
    }
  }
}
