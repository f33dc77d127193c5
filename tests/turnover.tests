// Totals that are read after many orders have left, arrived or been replaced.

import ../crossfilter { Crossfilter, Totals }

data Order { number: Int, price: Int }

fn price_of(order: Order) -> Int { order.price }
fn region_of(order: Order) -> Int { order.number % 10 }

fn put_in(edit numbers: Set<Int>, order: Order) { numbers.add(order.number) }
fn take_out(edit numbers: Set<Int>, order: Order) { _ = numbers.swap_remove(order.number) }

test "a set of order numbers keeps every order, when 10,000 are corrected between reads" {
  set_time_limit(120s)
  is_replaced = each(true, false)
  var orders = Crossfilter<Order>.new(), numbers = Totals<Order, (), Set<Int>>.of_selected(Set())
  ids = orders.add_all(List.filled_by(100_000, number => Order { number, price: 1 }))
  _ = numbers.current(orders, _ => (), put_in, take_out)
  for round in 0..8 {
    for number in round * 10_000..(round + 1) * 10_000 {
      if is_replaced {
        orders.replace(ids[number], Order { number, price: 2 })
      } else {
        orders.remove(ids[number])
        orders.add(Order { number, price: 2 })
      }
    }

    expect numbers.current(orders, _ => (), put_in, take_out).total(()).size == 100_000
  }
}

test "each region's set keeps its orders, when a filter changes along with the corrections" {
  set_time_limit(120s)
  var orders = Crossfilter<Order>.new()
  price = orders.dimension(price_of)
  var numbers = Totals<Order, Int, Set<Int>>.of(orders.dimension(region_of), Set())
  ids = orders.add_all(List.filled_by(100_000, number => Order { number, price: number }))
  _ = numbers.current(orders, region_of, put_in, take_out)
  for round in 1..=8 {
    for number in (round - 1) * 10_000..round * 10_000 {
      orders.replace(ids[number], Order { number, price: number })
    }

    is_odd = round % 2 == 1
    orders.filter(price, if is_odd { :below(50_000) } else { :all })
    groups = numbers.current(orders, region_of, put_in, take_out)
    count = if is_odd { 5000 } else { 10_000 }
    for region in 0..10 {
      found = groups.total(region)
      expect found.size == count
      expect found.all(number => number % 10 == region and number < 10 * count)
    }
  }
}
