// Records that have several keys on a dimension, or several groups in a chart.

import ../crossfilter { Crossfilter, Filter, Row, Totals }
import ./tagged_shop { Sale, Shop, add_sale, region_of, remove_sale, summary, tags_of }

const five_sales: List<Sale> = [
  Sale { name: "A", region: "north", dollars: 10, tags: ["gift", "rush"] },
  Sale { name: "B", region: "north", dollars: 20, tags: ["gift"] },
  Sale { name: "C", region: "south", dollars: 40, tags: ["rush", "bulk", "rush"] },
  Sale { name: "D", region: "south", dollars: 80, tags: [] },
  Sale { name: "E", region: "south", dollars: 160, tags: ["bulk", "gift", "rush"] },
]

test "a sale counts once in its region, however many of its tags pass" {
  var shop = Shop.of(five_sales)
  expect shop.sales.selected_count == 5 and shop.regions() == "north=30 south=280"
  shop.sales.filter(shop.tag, :one_of(["gift", "rush"]))
  expect shop.sales.selected_count == 4 and shop.regions() == "north=30 south=200"
}

test "a sale counts in full under each different tag, and nowhere if it has none" {
  var shop = Shop.of(five_sales)
  groups = shop.by_tag.current_in_each(shop.sales, tags_of, add_sale, remove_sale)
  expect summary(groups) == "bulk=200 gift=190 rush=210"
  expect groups.sorted().map(row => row.count) == [2, 3, 3] and groups.size() == 3
}

test "a chart of tags reflects every filter but its own" {
  var shop = Shop.of(five_sales)
  shop.sales.filter(shop.tag, :one_of(["gift", "rush"]))
  expect shop.tags() == "bulk=200 gift=190 rush=210"
  shop.sales.filter(shop.tag, :exactly("gift"))
  shop.sales.filter(shop.region, :exactly("north"))
  expect shop.tags() == "gift=30 rush=10"
}

test "totals by tag can reflect the filter on tags too" {
  var shop = Shop.of(five_sales)
  shop.by_tag = if each(false, true) { Totals.of(shop.region, 0) } else { Totals.of_selected(0) }
  shop.sales.filter(shop.tag, :all_of(["gift", "rush"]))
  expect shop.tags() == "bulk=160 gift=170 rush=170"
}

test "totals don't visit a sale that goes on passing by another tag" {
  var shop = Shop.of(five_sales), added = "", removed = ""
  shop.sales.filter(shop.tag, :one_of(["gift", "rush"]))
  _ = shop.regions()
  shop.sales.filter(shop.tag, :exactly("gift"))
  _ = shop.by_region.current(
    shop.sales,
    region_of,
    (edit total, sale) => {
      add_sale(edit total, sale)
      added += sale.name
    },
    (edit total, sale) => {
      remove_sale(edit total, sale)
      removed += sale.name
    },
  )

  expect shop.regions() == "north=30 south=160" and added == "" and removed == "C"
}

test "all of needs every tag, and none of passes a sale that has no tags" {
  var shop = Shop.of(five_sales)
  shop.sales.filter(shop.tag, :all_of(["gift", "rush"]))
  expect shop.selected() == "AE"
  shop.sales.filter(shop.tag, :none_of(["rush"]))
  expect shop.selected() == "BD"
  shop.sales.filter(shop.tag, each(:all_of([]), :none_of([])))
  expect shop.selected() == "ABCDE"

  shop.sales.filter(shop.tag, :all)
  shop.sales.filter(shop.region, :none_of(["north"]))
  expect shop.selected() == "CDE"
  shop.sales.filter(shop.region, :all_of(["north", "north"]))
  expect shop.selected() == "AB"
  shop.sales.filter(shop.region, :all_of(["north", "south"]))
  expect shop.selected() == ""
}

test "sales arrive and leave under a filter on tags" {
  var shop = Shop.of(five_sales)
  shop.sales.filter(shop.tag, :none_of(["rush"]))
  shop.sales.add(Sale { name: "F", region: "north", dollars: 320, tags: [] })
  shop.sales.add(Sale { name: "G", region: "north", dollars: 640, tags: ["gift", "rush"] })
  expect shop.regions() == "north=340 south=80"
  expect shop.tags() == "bulk=200 gift=830 rush=850"
  shop.sales.remove_where(sale => sale.name == "E")
  expect shop.regions() == "north=340 south=80"
  expect shop.tags() == "bulk=40 gift=670 rush=690"
}

const nan = 0.0 / 0.0

data Product { name: Text, prices: List<F64> }

fn prices_of(product: Product) -> List<F64> { product.prices }
fn names(rows: [Row<Product>]) -> Text { rows.map(row => row.record.name).join("") }

// Lists five products from the low end and from the high end.
fn both_ends(filter: Filter<F64>) -> (Text, Text) {
  var products = Crossfilter<Product>.new()
  products.add(Product { name: "P", prices: [1.0, 9.0] })
  products.add(Product { name: "Q", prices: [5.0] })
  products.add(Product { name: "R", prices: [] })
  products.add(Product { name: "S", prices: [4.0, 6.0, 5.0] })
  products.add(Product { name: "T", prices: [nan, 5.0] })
  price = products.tag_dimension(prices_of)
  products.filter(price, filter)
  (names(products.lowest(price, 9)), names(products.highest(price, 9)))
}

test "a product is listed once, by its nearest price that passes" {
  expect both_ends(:all) == ("PSQTR", "TPSQR")
  expect both_ends(:range(4.0, 6.0)) == ("SQT", "TSQ")
}

test "under all of and none of, any of a product's prices can place it" {
  expect both_ends(:exactly(5.0)) == ("QST", "TSQ")
  expect both_ends(:all_of([5.0])) == ("SQT", "TSQ")
  expect both_ends(:none_of([4.0])) == ("PQTR", "TPQR")
}

test "no product has a NaN that's listed" {
  expect both_ends(:none_of([5.0, nan])) == ("PR", "PR")
  expect both_ends(:all_of([5.0, nan])) == ("", "")
}

test "a product counts once in a band that has several of its prices" {
  var products = Crossfilter<Product>.new()
  products.add(Product { name: "P", prices: [1.0, 9.0] })
  products.add(Product { name: "Q", prices: [5.0] })
  products.add(Product { name: "S", prices: [4.0, 6.0, 5.0] })
  var counts = Totals<Product, Bool, ()>.of(products.tag_dimension(prices_of), ())
  bands = counts.current_in_each(
    products,
    product => product.prices.map(price => price >= 5.0),
    (edit _, _) => {},
    (edit _, _) => {},
  )

  expect bands.count(false) == 2 and bands.count(true) == 3
}
