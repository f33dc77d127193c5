// A small shop's sales, for the tests that use the package as its users would.

import ../crossfilter { Crossfilter, Row }

pub data Sale { region: Text, cents: Int, weight: F64 }

pub fn region_of(sale: Sale) -> Text { sale.region }
pub fn cents_of(sale: Sale) -> Int { sale.cents }
pub fn weight_of(sale: Sale) -> F64 { sale.weight }

// Each sale has its own price, which the tests know it by.
pub fn six_sales() -> List<Sale> {
  [
    Sale { region: "north", cents: 100, weight: 0.5 },
    Sale { region: "south", cents: 200, weight: 1.5 },
    Sale { region: "north", cents: 300, weight: 2.5 },
    Sale { region: "east", cents: 400, weight: 0.5 },
    Sale { region: "south", cents: 500, weight: 2.5 },
    Sale { region: "north", cents: 600, weight: 1.5 },
  ]
}

pub fn shop() -> Crossfilter<Sale> {
  var sales = Crossfilter<Sale>.new()
  sales.add_all(six_sales())
  sales
}

pub fn prices(rows: [Row<Sale>]) -> List<Int> { rows.map(row => row.record.cents) }
