import ../crossfilter { Crossfilter, Filter, GroupTotal, Groups, Totals }
import ./shop { Sale, cents_of, region_of, shop, weight_of }

type Revenue = Totals<Sale, Text, Int>

fn by_region(edit revenue: Revenue, sales: Crossfilter<Sale>) -> edit Groups<Text, Int> {
  revenue.current(
    sales,
    region_of,
    (edit total, sale) => total += sale.cents,
    (edit total, sale) => total -= sale.cents,
  )
}

fn summary(edit revenue: Revenue, sales: Crossfilter<Sale>) -> Text {
  by_region(edit revenue, sales).sorted().map(row => "{row.group}={row.total}").join(" ")
}

test "a dimension's totals reflect every filter but its own" {
  var sales = shop()
  region = sales.dimension(region_of)
  price = sales.dimension(cents_of)
  var revenue = Revenue.of(region, 0)
  expect summary(edit revenue, sales) == "east=400 north=1000 south=700"

  sales.filter(region, :exactly("north"))
  expect summary(edit revenue, sales) == "east=400 north=1000 south=700"

  sales.filter(price, :between(200, 400))
  expect summary(edit revenue, sales) == "east=400 north=300 south=200"
}

test "the totals of the selected records reflect every filter" {
  var sales = shop(), revenue = Revenue.of_selected(0)
  expect summary(edit revenue, sales) == "east=400 north=1000 south=700"
  sales.filter(sales.dimension(region_of), :one_of(["north", "east"]))
  sales.filter(sales.dimension(weight_of), :below(2.0))
  expect summary(edit revenue, sales) == "east=400 north=700"
}

test "a group with no records isn't listed, and has the starting total" {
  var sales = shop(), revenue = Revenue.of_selected(7)
  expect by_region(edit revenue, sales).count("north") == 3
  sales.filter(sales.dimension(cents_of), :exactly(400))
  groups = by_region(edit revenue, sales)
  expect groups.size() == 1 and groups.total("north") == 7 and groups.count("north") == 0
  expect groups.sorted() == [GroupTotal { group: "east", count: 1, total: 407 }]
}

test "totals that weren't read for many moves still catch up" {
  var sales = shop()
  region = sales.dimension(region_of)
  price = sales.dimension(cents_of)
  var revenue = Revenue.of(region, 0)
  expect summary(edit revenue, sales) == "east=400 north=1000 south=700"
  for move in 0..each(1..8) { sales.filter(price, :exactly(move * 100)) }
  sales.filter(price, :above(300))
  sales.add(Sale { region: "west", cents: 900, weight: 1.0 })
  expect summary(edit revenue, sales) == "east=400 north=600 south=500 west=900"
}

test "totals subtract a record that was removed, even if another has arrived since" {
  var sales = shop(), revenue = Revenue.of_selected(0)
  expect summary(edit revenue, sales) == "east=400 north=1000 south=700"
  sales.remove_where(sale => sale.cents == 400)
  sales.add(Sale { region: "west", cents: 900, weight: 1.0 })
  expect summary(edit revenue, sales) == "north=1000 south=700 west=900"

  sales.remove_where(_ => true)
  expect summary(edit revenue, sales) == ""
}

fn itself(number: Int) -> Int { number }

test "groups that keep coming and going are all listed while they have records" {
  var numbers = Crossfilter<Int>.new(), sums = Totals<Int, Int, Int>.of_selected(0)
  value = numbers.dimension(itself)
  numbers.add_all(List.filled_by(1000, number => number))
  for low in 0..900 by each(7, 400) {
    numbers.filter(value, :range(low, low + 30))
    groups = sums.current(numbers, itself, (edit sum, n) => sum += n, (edit sum, n) => sum -= n)
    expected = List.filled_by(30, at => GroupTotal { group: low + at, count: 1, total: low + at })
    expect groups.sorted() == expected and groups.size() == 30
  }
}

test "a group that empties starts again from the starting value, even if its sum had drifted" {
  var numbers = Crossfilter<Int>.new(), sums = Totals<Int, Bool, F64>.of_selected(0.0)
  value = numbers.dimension(itself)
  numbers.add_all([1 << 60, 1])
  filters: List<Filter<Int>> = [:all, :above(1 << 60), :exactly(1)]
  totals = filters.map(filter => {
    numbers.filter(value, filter)
    sums
        .current(numbers, _ => true, (edit sum, n) => sum += F64(n), (edit sum, n) => sum -= F64(n))
        .total(true)
      + 0.0
  })

  expect totals[1..] == [0.0, 1.0]
}

test "groups are listed in their own order, whether or not it's that of their dimension" {
  var numbers = Crossfilter<Int>.new()
  var counts = Totals<Int, Int, ()>.of(numbers.dimension(itself), ())
  factor = each(1, -1, 7)
  for round in 1..=3 {
    numbers.add_all(List.filled_by(4000, at => at * 13 % (20 * round)))
    numbers.remove_where(number => number == round)
    groups = counts.current(numbers, n => n * factor % 61, (edit _, _) => {}, (edit _, _) => {})
    expected = List.filled_by(20 * round, n => n).filter(n => n != round).map(n => n * factor % 61)
    expect groups.sorted().map(row => row.group) == expected.sorted()
  }
}

fn as_tags(number: Int) -> List<Int> { [number] }

fn by_price(edit sums: Totals<Int, Int, Int>, prices: Crossfilter<Int>) -> edit Groups<Int, Int> {
  sums.current(prices, itself, (edit sum, n) => sum += n, (edit sum, n) => sum -= n)
}

test "a crossfilter can be filtered, listed and read before it has any records" {
  var prices = Crossfilter<Int>.new(), sums = Totals<Int, Int, Int>.of_selected(7)
  (price, tag) = (prices.dimension(itself), prices.tag_dimension(as_tags))
  expect prices.add_all([]).is_empty()
  prices.filter(price, :at_least(5))
  prices.filter(tag, :none_of([8]))
  groups = by_price(edit sums, prices)
  expect groups.size() == 0 and groups.total(9) == 7
  for dimension in [price, tag] {
    expect prices.lowest(dimension, 9).is_empty() and prices.highest(dimension, 9).is_empty()
  }

  expect prices.remove_where(_ => true) == 0

  prices.add_all([3, 8, 9])
  expect prices.selected().map(row => row.record + 0) == [9]
  expect by_price(edit sums, prices).total(9) == 16
}

fn value_of(value: F64) -> F64 { value }

fn sum_of(edit sums: Totals<F64, (), F64>, values: Crossfilter<F64>) -> F64 {
  sums.current(values, _ => (), (edit sum, x) => sum += x, (edit sum, x) => sum -= x).total(())
}

test "a NaN spoils a sum even after it's corrected, until its group empties" {
  var values = Crossfilter<F64>.new(), sums = Totals<F64, (), F64>.of_selected(0.0)
  value = values.dimension(value_of)
  values.add_all(List.filled(100, 1.0))
  id = values.add(0.0 / 0.0)
  expect sum_of(edit sums, values).is_nan()
  values.replace(id, 1.0)
  expect sum_of(edit sums, values).is_nan()
  values.filter(value, :one_of([]))
  expect sum_of(edit sums, values) == 0.0
  values.filter(value, :all)
  expect sum_of(edit sums, values) == 101.0
}
