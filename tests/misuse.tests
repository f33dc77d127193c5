// Mistakes that the package can notice end in a panic, and not in wrong totals.

import sim
import tasks
import ../crossfilter { Crossfilter, Totals }
import ./shop { Sale, cents_of, region_of, shop }

type Count = Totals<Sale, Int, ()>

fn read_by(edit totals: Count, sales: Crossfilter<Sale>, group_of: fn(Sale) -> Int) {
  _ = totals.current(sales, group_of, (edit _, _) => {}, (edit _, _) => {})
}

test "a dimension from another crossfilter is refused" {
  sim.allow_panics(1)
  has_another = each(false, true)
  expect tasks.isolated(() => {
    var sales = shop(), others = shop()
    if has_another { _ = others.dimension(region_of) }
    others.filter(sales.dimension(cents_of), :all)
  }) fails tasks.StopReport { .. }
}

test "totals that are ahead of a crossfilter are refused" {
  sim.allow_panics(1)
  expect tasks.isolated(() => {
    var totals = Count.of_selected(())
    read_by(edit totals, shop(), cents_of)
    read_by(edit totals, Crossfilter.new(), cents_of)
  }) fails tasks.StopReport { .. }
}

test "a record can't leave a group that has none" {
  sim.allow_panics(1)
  expect tasks.isolated(() => {
    var sales = shop(), totals = Count.of_selected(())
    read_by(edit totals, sales, cents_of)
    sales.remove_where(sale => sale.cents == 100)
    read_by(edit totals, sales, _ => 0)
  }) fails tasks.StopReport { .. }
}
