// Correcting a record, which keeps its id.

import ../crossfilter { Crossfilter, Row }
import ./tagged_shop { Revenue, Sale, Shop, add_sale, region_of, remove_sale }

const a = Sale { name: "A", region: "north", dollars: 10, tags: ["gift", "rush"] }
const b = Sale { name: "B", region: "north", dollars: 20, tags: ["gift"] }
const c = Sale { name: "C", region: "south", dollars: 40, tags: ["rush", "bulk"] }
const d = Sale { name: "D", region: "south", dollars: 80, tags: [] }

fn names(rows: [Row<Sale>]) -> Text { rows.map(row => row.record.name).join("") }

test "an id finds its corrected sale, which is listed by its new key" {
  var shop = Shop.of([a, b, c, d])
  expect shop.correct(Sale { ..b, dollars: 25 })
  expect shop.sales.get(shop.id("B"))?.dollars == 25
  expect shop.sales.size == 4 and shop.sales.selected_count == 4
  expect names(shop.sales.lowest(shop.dollars, 9)) == "ABCD"

  expect shop.correct(Sale { ..b, dollars: 100 })
  rows = shop.sales.lowest(shop.dollars, 9)
  expect names(rows) == "ACDB" and rows[3].id == shop.id("B")
}

test "the current filters judge a corrected sale at once" {
  var shop = Shop.of([a, b, c, d])
  shop.sales.filter(shop.region, :exactly("north"))
  expect shop.selected() == "AB"
  shop.correct(Sale { ..a, region: "south" })
  expect shop.selected() == "B"
  shop.correct(Sale { ..d, region: "north" })
  expect shop.selected() == "BD"
  shop.sales.filter(shop.region, :exactly("south"))
  expect shop.selected() == "AC"
}

test "a corrected sale keeps its place among ties" {
  var shop = Shop.of([a, b, c, d])
  shop.correct(Sale { ..a, dollars: 15 })
  expect names(shop.sales.lowest(shop.region, 9)) == "ABCD"
  shop.correct(Sale { ..a, region: "south" })
  expect names(shop.sales.lowest(shop.region, 9)) == "BACD"
  expect names(shop.sales.highest(shop.region, 9)) == "DCAB"
}

test "a corrected sale is judged and listed by its new tags" {
  var shop = Shop.of([a, b, c, d])
  shop.sales.filter(shop.tag, :all_of(["gift", "rush"]))
  expect shop.selected() == "A"
  shop.correct(Sale { ..c, tags: ["rush", "gift"] })
  expect shop.selected() == "AC"
  shop.correct(Sale { ..a, tags: [] })
  expect shop.selected() == "C"
  shop.sales.filter(shop.tag, :all)
  expect names(shop.sales.lowest(shop.tag, 9)) == "BCAD"
  expect names(shop.sales.highest(shop.tag, 9)) == "CBDA"
}

test "a removed sale can't be corrected, and a corrected one can be removed" {
  var shop = Shop.of([a, b, c, d])
  shop.sales.remove(shop.id("C"))
  expect not shop.correct(c)
  expect shop.sales.size == 3 and shop.sales.get(shop.id("C")) is none

  shop.correct(Sale { ..b, dollars: 25 })
  expect shop.sales.remove(shop.id("B"))
  expect shop.selected() == "AD" and shop.sales.get(shop.id("B")) is none
}

fn tag_count(sale: Sale) -> Int { sale.tags.size }

test "a later dimension and a later chart see the corrected sale" {
  var shop = Shop.of([a, b, c, d])
  shop.correct(Sale { ..d, region: "north", dollars: 5, tags: ["bulk"] })
  count = shop.sales.dimension(tag_count)
  expect names(shop.sales.lowest(count, 9)) == "BDAC"

  var revenue = Revenue.of(shop.region, 0)
  groups = revenue.current(shop.sales, region_of, add_sale, remove_sale)
  expect groups.total("north") == 35 and groups.count("north") == 3
  expect groups.total("south") == 40 and groups.count("south") == 1
}

test "a chart that has been read follows any number of corrections" {
  var shop = Shop.of([a, b, c, d])
  expect shop.tags() == "bulk=40 gift=30 rush=50"
  for dollars in 0..each(0..12) { shop.correct(Sale { ..b, dollars }) }
  shop.correct(Sale { ..b, dollars: 25, tags: ["bulk"] })
  expect shop.tags() == "bulk=65 gift=10 rush=50"
}

data Entry { number: Int, keys: List<Int> }

fn keys_of(entry: Entry) -> List<Int> { entry.keys }
fn only_key(entry: Entry) -> Int { entry.keys[0] }
fn numbers(rows: [Row<Entry>]) -> List<Int> { rows.map(row => row.record.number) }

test "arrivals and replacements that wait together tie in the order that they first arrived" {
  var entries = Crossfilter<Entry>.new()
  key = if each(false, true) { entries.tag_dimension(keys_of) } else { entries.dimension(only_key) }
  var ids = entries.add_all(List.filled_by(2000, number => Entry { number, keys: [5] }))
  for number in [2000, 1500, 2001, 20, 2000] {
    entry = Entry { number, keys: [0] }
    if number < ids.size {
      entries.replace(ids[number], entry)
    } else {
      ids.push(entries.add(entry))
    }
  }

  expect numbers(entries.lowest(key, 5)) == [20, 1500, 2000, 2001, 0]
  entries.filter(key, :exactly(0))
  expect numbers(entries.highest(key, 5)) == [2001, 2000, 1500, 20]
}

test "a record with no tags keeps its place, however often it's corrected between moves" {
  var entries = Crossfilter<Entry>.new()
  tag = entries.tag_dimension(keys_of)
  ids = entries.add_all(List.filled_by(5000, number => Entry {
    number,
    keys: if 5 <= number <= 7 { [] } else { [1] },
  }))

  for _ in 0..100 {
    entries.replace(ids[6], Entry { number: 6, keys: [] })
    entries.filter(tag, :exactly(1))
    expect entries.selected_count == 4997
    entries.filter(tag, :none_of([1]))
    expect entries.selected_count == 3
  }

  expect numbers(entries.lowest(tag, 9)) == [5, 6, 7]
  expect numbers(entries.highest(tag, 9)) == [7, 6, 5]
}
