import ../crossfilter { Crossfilter }
import ./shop { Sale, cents_of, prices, region_of, shop, six_sales, weight_of }

test "dimensions of different types filter together" {
  var sales = shop()
  region = sales.dimension(region_of)
  price = sales.dimension(cents_of)
  weight = sales.dimension(weight_of)
  expect sales.size == 6 and sales.selected_count == 6

  sales.filter(region, :one_of(["north", "south"]))
  sales.filter(price, :range(200, 600))
  sales.filter(weight, :above(2.0))
  expect prices(sales.selected()).sorted() == [300, 500] and sales.selected_count == 2

  sales.filter(weight, :all)
  expect prices(sales.selected()).sorted() == [200, 300, 500] and sales.size == 6
}

test "a filter applies to records that arrive after it" {
  var sales = Crossfilter<Sale>.new()
  price = sales.dimension(cents_of)
  sales.filter(price, :at_least(500))
  sales.add_all(six_sales())
  cheap = sales.add(Sale { region: "west", cents: 50, weight: 1.0 })
  expect prices(sales.selected()).sorted() == [500, 600]
  expect sales.get(cheap)?.region == "west"

  sales.filter(price, :below(200))
  expect prices(sales.selected()).sorted() == [50, 100]
}

fn itself(number: Int) -> Int { number }
fn tens_of(number: Int) -> Int { number / 10 }

test "a few selected records are listed in order, however far they are from either end" {
  var numbers = Crossfilter<Int>.new()
  (value, tens) = (numbers.dimension(itself), numbers.dimension(tens_of))
  numbers.add_all(List.filled_by(3000, number => number))

  // The late arrivals reuse slots, so they tie with records whose slots are higher.
  numbers.remove_where(number => number < 1000 or number == 2001 or number == 2010)
  numbers.add_all([2010, 2001])
  numbers.filter(value, :one_of([2001, 2002, 2010, 2011, 2020]))
  expect numbers.lowest(tens, 4).map(row => row.record + 0) == [2002, 2001, 2011, 2010]
  expect numbers.highest(tens, 9).map(row => row.record + 0) == [2020, 2010, 2011, 2001, 2002]
}

test "the latest arrivals are listed and filtered with the rest" {
  var numbers = Crossfilter<Int>.new()
  tens = numbers.dimension(tens_of)
  numbers.add_all(List.filled_by(2000, number => number))
  ids = numbers.add_all([1990, 3, -10, 1991, 5000])
  numbers.remove(ids[4])
  expect numbers.highest(tens, 3).map(row => row.record + 0) == [1991, 1990, 1999]
  expect numbers.lowest(tens, 12).map(row => row.record + 0)[9..] == [8, 9, 3]
  expect numbers.lowest(tens, 1)[0].id == ids[2]

  numbers.filter(tens, :at_least(199))
  expect numbers.selected_count == 12
}

fn has_bit(number: Int, bit: Int) -> Bool { ((number >> (bit % 8)) & 1) == 1 }

test "there can be more dimensions than a word has bits" {
  var numbers = Crossfilter<Int>.new()
  numbers.add_all(List.filled_by(256, number => number))
  dimensions = List.filled_by(100, bit => numbers.dimension(has_bit(_, bit)))
  for dimension in dimensions { numbers.filter(dimension, :exactly(true)) }
  expect numbers.selected().map(row => row.record + 0) == [255]

  for bit in 3..100 by 8 { numbers.filter(dimensions[bit], :exactly(false)) }
  expect numbers.selected().map(row => row.record + 0) == [247]
}

test "a removed record passes no filter, and its id finds nothing" {
  var sales = Crossfilter<Sale>.new()
  region = sales.dimension(region_of)
  ids = sales.add_all(six_sales())
  sales.filter(region, :exactly("north"))
  expect sales.remove(ids[0]) and sales.remove(ids[1]) and not sales.remove(ids[0])
  expect sales.get(ids[0]) is none and sales.size == 4 and sales.selected_count == 2

  expect sales.remove_where(sale => sale.cents >= 500) == 2
  sales.filter(region, :all)
  expect prices(sales.selected()).sorted() == [300, 400] and sales.selected_count == 2
}

test "the lowest and highest records pass every filter, with ties in order of arrival" {
  var sales = shop()
  weight = sales.dimension(weight_of)
  expect prices(sales.lowest(weight, 3)) == [100, 400, 200]
  expect prices(sales.highest(weight, 3)) == [500, 300, 600]
  expect sales.lowest(weight, 0).is_empty()

  sales.filter(weight, :one_of([2.5, 0.5]))
  sales.filter(sales.dimension(cents_of), :above(100))
  expect prices(sales.lowest(weight, 9)) == [400, 300, 500]
  expect prices(sales.highest(weight, 9)) == [500, 300, 400]
}

test "all of and none of work on a dimension with one key for each record" {
  var sales = shop()
  region = sales.dimension(region_of)
  sales.filter(region, :none_of(["north"]))
  expect prices(sales.lowest(region, 9)) == [400, 200, 500]
  sales.filter(region, :all_of(["north", "north"]))
  expect prices(sales.lowest(region, 9)) == [100, 300, 600]
  sales.filter(region, :all_of(["north", "south"]))
  expect sales.selected_count == 0
  sales.filter(region, each(:all_of([]), :none_of([])))
  expect sales.selected_count == 6
}

test "none of a list passes a record whose key is a NaN" {
  var sales = Crossfilter<Sale>.new()
  for cents, weight in [1.0, 2.0, 0.0 / 0.0] { sales.add(Sale { region: "west", cents, weight }) }
  sales.filter(sales.dimension(weight_of), :none_of([1.0]))
  expect prices(sales.selected()).sorted() == [1, 2]
}
