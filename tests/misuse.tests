// Mistakes that the package can notice end in a panic, and not in wrong totals.

import runtime
import sim
import tasks
import ../crossfilter { Crossfilter, Totals }
import ./shop { Sale, cents_of, region_of, shop }

type Count = Totals<Sale, Int, ()>

fn read_by(edit totals: Count, sales: Crossfilter<Sale>, group_of: fn(Sale) -> Int) {
  _ = totals.current(sales, group_of, (edit _, _) => {}, (edit _, _) => {})
}

// Returns the message of the panic that some work ends in, or none if it returns.
fn refusal_of(work: concurrent fn()) -> Text? {
  sim.allow_panics(1)
  tasks.isolated(work) catch _ { return runtime.last_stop()?.message }
  none
}

test "a dimension from another crossfilter is refused" {
  sim.allow_panics(1)
  has_another = each(false, true)
  expect tasks.isolated(() => {
    var sales = shop(), others = shop()
    if has_another { _ = others.dimension(region_of) }
    others.filter(sales.dimension(cents_of), :all)
  }) fails tasks.StopReport { .. }
}

test "totals that are ahead of a crossfilter are refused" {
  sim.allow_panics(1)
  expect tasks.isolated(() => {
    var totals = Count.of_selected(())
    read_by(edit totals, shop(), cents_of)
    read_by(edit totals, Crossfilter.new(), cents_of)
  }) fails tasks.StopReport { .. }
}

test "a record can't leave a group that has none" {
  sim.allow_panics(1)
  expect tasks.isolated(() => {
    var sales = shop(), totals = Count.of_selected(())
    read_by(edit totals, sales, cents_of)
    sales.remove_where(sale => sale.cents == 100)
    read_by(edit totals, sales, _ => 0)
  }) fails tasks.StopReport { .. }
}

test "the totals of a dimension that a crossfilter doesn't have are refused" {
  (has_another, was_read) = (each(false, true), each(false, true))
  refusal = refusal_of(() => {
    var sales = shop(), others = shop(), totals = Count.of(sales.dimension(cents_of), ())
    if was_read { read_by(edit totals, sales, cents_of) }
    if has_another { _ = others.dimension(region_of) }
    read_by(edit totals, others, cents_of)
  })

  expect refusal == "this dimension belongs to another crossfilter"
}

fn cents_times(sale: Sale, factor: Int) -> Int { sale.cents * factor }

test "a dimension whose key has other arguments is refused" {
  call = each("filter", "lowest", "highest")
  refusal = refusal_of(() => {
    var sales = shop(), others = copy sales
    price = sales.dimension(cents_times(_, 1))
    _ = others.dimension(cents_times(_, -1))
    match call {
      "filter" => others.filter(price, :above(0))
      "lowest" => _ = others.lowest(price, 1)
      else => _ = others.highest(price, 1)
    }
  })

  expect refusal == "this dimension belongs to another crossfilter"
}
