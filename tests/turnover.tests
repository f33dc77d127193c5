// Totals that are read after many orders have left, arrived or been replaced.

import random
import ../crossfilter { Crossfilter, Id, Totals }

data Order { number: Int, price: Int }

fn price_of(order: Order) -> Int { order.price }
fn region_of(order: Order) -> Int { order.number % 10 }

fn put_in(edit numbers: Set<Int>, order: Order) { numbers.add(order.number) }
fn take_out(edit numbers: Set<Int>, order: Order) { _ = numbers.swap_remove(order.number) }

test "a set of order numbers keeps every order, when 10,000 are corrected between reads" {
  set_time_limit(120s)
  is_replaced = each(true, false)
  var orders = Crossfilter<Order>.new(), numbers = Totals<Order, (), Set<Int>>.of_selected(Set())
  ids = orders.add_all(List.filled_by(100_000, number => Order { number, price: 1 }))
  _ = numbers.current(orders, _ => (), put_in, take_out)
  for round in 0..8 {
    for number in round * 10_000..(round + 1) * 10_000 {
      if is_replaced {
        orders.replace(ids[number], Order { number, price: 2 })
      } else {
        orders.remove(ids[number])
        orders.add(Order { number, price: 2 })
      }
    }

    expect numbers.current(orders, _ => (), put_in, take_out).total(()).size == 100_000
  }
}

test "each region's set keeps its orders, when a filter changes along with the corrections" {
  set_time_limit(120s)
  var orders = Crossfilter<Order>.new()
  price = orders.dimension(price_of)
  var numbers = Totals<Order, Int, Set<Int>>.of(orders.dimension(region_of), Set())
  ids = orders.add_all(List.filled_by(100_000, number => Order { number, price: number }))
  _ = numbers.current(orders, region_of, put_in, take_out)
  for round in 1..=8 {
    for number in (round - 1) * 10_000..round * 10_000 {
      orders.replace(ids[number], Order { number, price: number })
    }

    is_odd = round % 2 == 1
    orders.filter(price, if is_odd { :below(50_000) } else { :all })
    groups = numbers.current(orders, region_of, put_in, take_out)
    count = if is_odd { 5000 } else { 10_000 }
    for region in 0..10 {
      found = groups.total(region)
      expect found.size == count
      expect found.all(number => number % 10 == region and number < 10 * count)
    }
  }
}

// The parcels of a shipment arrive together and leave together, so it's quick to tell whether two
// parcels were ever there at the same time.
data Parcel { shipment: Size, weight: Int }

// The turns that a shipment was there for, up to but not including `end`.
data Stay { start: Int, end: Int = Int.max_value() }

// How many of each shipment's parcels a total holds.
type Held = Map<Size, Int>

const shipment_size = 1500

fn weight_of(parcel: Parcel) -> Int { parcel.weight }

fn hold(edit held: Held, parcel: Parcel, stays: [Stay]) {
  if not held.has(parcel.shipment) {
    own = stays[parcel.shipment]
    expect held.all((other, _) => stays[other].start < own.end and own.start < stays[other].end)
  }

  held.increment(parcel.shipment)
}

fn let_go(edit held: Held, parcel: Parcel) {
  edit count = held.get(parcel.shipment) else panic("wasn't counted")
  count -= 1
  if count == 0 { _ = held.swap_remove(parcel.shipment) }
}

// Returns the parcels of a new shipment.
fn ship(edit stays: List<Stay>, turn: Int) -> List<Parcel> {
  stays.push(Stay { start: turn })
  List.filled_by(shipment_size, weight => Parcel { shipment: stays.size - 1, weight })
}

// There are enough parcels for a read to take several batches, and enough turns to reuse room.
test "a total never holds two records that weren't there at the same time" {
  set_time_limit(120s)
  var rng = random.new(each(1, 2, 3)), parcels = Crossfilter<Parcel>.new(), stays = List<Stay>()
  weight = parcels.dimension(weight_of)
  var ids: List<List<Id>> = List.filled_by(16, _ => parcels.add_all(ship(edit stays, 0)))
  var whole = Totals<Parcel, (), Held>.of_selected(Map())
  var halves = Totals<Parcel, Int, Held>.of_selected(Map())
  for turn in 1..=40 {
    edit own = ids[rng.below(ids.size)]
    stays[(try parcels.get(own[0])).shipment].end = turn
    batch = ship(edit stays, turn)
    if rng.chance(0.5) {
      for at, parcel in batch { parcels.replace(own[at], parcel) }
    } else {
      for id in own { parcels.remove(id) }
      own = parcels.add_all(batch)
    }

    parcels.filter(weight, if rng.chance(0.5) { :all } else { :below(rng.below(shipment_size)) })
    _ = whole.current(parcels, _ => (), (edit held, one) => hold(edit held, one, stays), let_go)
    if rng.chance(0.5) {
      _ = halves.current_in_each(
        parcels,
        one => [one.weight % 2, 2],
        (edit held, one) => hold(edit held, one, stays),
        let_go,
      )
    }
  }
}
