// Mistakes that the package can notice end in a panic, and not in wrong totals.

import runtime
import sim
import tasks
import ../crossfilter { Crossfilter, Dimension, Filter, Id, Totals }
import ./shop { Sale, cents_of, prices, region_of, shop, six_sales }

type Count = Totals<Sale, Int, ()>

fn read_by(edit totals: Count, sales: Crossfilter<Sale>, group_of: fn(Sale) -> Int) {
  _ = totals.current(sales, group_of, (edit _, _) => {}, (edit _, _) => {})
}

// Returns the message of the panic that some work ends in, or none if it returns.
fn refusal_of(work: concurrent fn()) -> Text? {
  sim.allow_panics(1)
  tasks.isolated(work) catch _ { return runtime.last_stop()?.message }
  none
}

test "a dimension from another crossfilter is refused" {
  has_another = each(false, true)
  refusal = refusal_of(() => {
    var sales = shop(), others = shop()
    if has_another { _ = others.dimension(region_of) }
    others.filter(sales.dimension(cents_of), :all)
  })

  expect refusal == "this dimension belongs to another crossfilter"
}

test "totals that are ahead of a crossfilter are refused" {
  refusal = refusal_of(() => {
    var totals = Count.of_selected(())
    read_by(edit totals, shop(), cents_of)
    read_by(edit totals, Crossfilter.new(), cents_of)
  })

  expect refusal == "these totals belong to another crossfilter"
}

test "a record can't leave a group that has none" {
  refusal = refusal_of(() => {
    var sales = shop(), totals = Count.of_selected(())
    read_by(edit totals, sales, cents_of)
    sales.remove_where(sale => sale.cents == 100)
    read_by(edit totals, sales, _ => 0)
  })

  expect refusal == "totals need the same crossfilter and group_of each time"
}

test "the totals of a dimension that a crossfilter doesn't have are refused" {
  (has_another, was_read) = (each(false, true), each(false, true))
  refusal = refusal_of(() => {
    var sales = shop(), others = shop(), totals = Count.of(sales.dimension(cents_of), ())
    if was_read { read_by(edit totals, sales, cents_of) }
    if has_another { _ = others.dimension(region_of) }
    read_by(edit totals, others, cents_of)
  })

  expect refusal == "this dimension belongs to another crossfilter"
}

fn cents_times(sale: Sale, factor: Int) -> Int { sale.cents * factor }

test "a dimension whose key has other arguments is refused" {
  call = each("filter", "lowest", "highest")
  refusal = refusal_of(() => {
    var sales = shop(), others = copy sales
    price = sales.dimension(cents_times(_, 1))
    _ = others.dimension(cents_times(_, -1))
    match call {
      "filter" => others.filter(price, :above(0))
      "lowest" => _ = others.lowest(price, 1)
      else => _ = others.highest(price, 1)
    }
  })

  expect refusal == "this dimension belongs to another crossfilter"
}

fn sale_of(cents: Int) -> Sale { Sale { region: "west", cents, weight: 1.0 } }

// Several of these move as many records as another does.
type Change =
  | add_cheap
  | add_dear
  | add_two
  | remove_first
  | remove_last
  | replace_first
  | replace_last
  | hide_first
  | hide_last

fn ids_at(sales: Crossfilter<Sale>, cents: Int) -> List<Id> {
  sales.selected().filter_map(row => if row.record.cents == cents { row.id } else { none })
}

fn apply(edit sales: Crossfilter<Sale>, price: Dimension<Sale, Int>, change: Change) {
  match change {
    :add_cheap => _ = sales.add(sale_of(1))
    :add_dear => _ = sales.add(sale_of(999))
    :add_two => _ = sales.add_all([sale_of(1), sale_of(999)])
    :remove_first => _ = sales.remove_where(sale => sale.cents == 100)
    :remove_last => _ = sales.remove_where(sale => sale.cents == 600)
    :replace_first => for id in ids_at(sales, 100) { sales.replace(id, sale_of(1)) }
    :replace_last => for id in ids_at(sales, 600) { sales.replace(id, sale_of(1)) }
    :hide_first => sales.filter(price, :above(100))
    :hide_last => sales.filter(price, :below(600))
  }
}

test "totals are refused by a copy that has changed in another way, even once it's ahead" {
  (ours, theirs, is_ahead) = (each(Change.all), each(Change.all), each(false, true))
  refusal = refusal_of(() => {
    var sales = shop(), totals = Count.of_selected(())
    price = sales.dimension(cents_of)
    var others = copy sales
    apply(edit sales, price, ours)
    apply(edit others, price, theirs)
    if is_ahead { others.add_all([sale_of(7), sale_of(8)]) }
    read_by(edit totals, sales, cents_of)
    read_by(edit totals, others, cents_of)
  })

  expect (refusal is none) == (ours == theirs)
  expect (refusal else "crossfilter").contains("crossfilter")
}

test "totals are refused by a copy whose filter differs only for a later record" {
  refusal = refusal_of(() => {
    var sales = shop(), totals = Count.of_selected(())
    price = sales.dimension(cents_of)
    var others = copy sales
    sales.filter(price, :above(0))
    others.filter(price, :above(50))
    sales.add(sale_of(10))
    others.add(sale_of(10))
    read_by(edit totals, sales, cents_of)
    read_by(edit totals, others, cents_of)
  })

  expect refusal == "these totals belong to another crossfilter"
}

test "a copy that's distinguished refuses totals, though only a record's contents differ" {
  refusal = refusal_of(() => {
    var sales = shop(), others = copy sales, totals = Count.of_selected(())
    others.distinguish(0)
    sales.add(sale_of(1))
    others.add(sale_of(2))
    read_by(edit totals, sales, _ => 0)
    read_by(edit totals, others, _ => 0)
  })

  expect refusal == "these totals belong to another crossfilter"
}

fn revenue_of(edit totals: Totals<Sale, (), Int>, sales: Crossfilter<Sale>) -> Int {
  totals
    .current(
      sales,
      _ => (),
      (edit sum, sale) => sum += sale.cents,
      (edit sum, sale) => sum -= sale.cents,
    )
    .total(())
}

test "totals that were last read before a copy was made can follow the copy" {
  var sales = shop(), totals = Totals<Sale, (), Int>.of_selected(0)
  expect revenue_of(edit totals, sales) == 2100
  var others = copy sales
  others.distinguish(1)
  sales.add(sale_of(1))
  others.add(sale_of(2))
  expect revenue_of(edit totals, others) == 2102
}

test "totals that are too far behind to be recognized recount" {
  var totals = Totals<Sale, (), Int>.of_selected(0), others = Crossfilter<Sale>.new()
  var sales = shop()
  sales.add_all(List.filled(each(0, 100), sale_of(0)))
  expect revenue_of(edit totals, sales) == 2100
  others.add_all(List.filled(7, sale_of(1)))
  price = others.dimension(cents_of)
  for turn in 0..20 { others.filter(price, :exactly(turn % 2)) }
  expect revenue_of(edit totals, others) == 7
}

test "an id from a crossfilter with another history finds, replaces and removes nothing" {
  var sales = Crossfilter<Sale>.new(), others = Crossfilter<Sale>.new()
  _ = sales.dimension(cents_of)
  difference = each("key", "tag", "batch")
  if difference == "key" { _ = others.dimension(region_of) } else { _ = others.dimension(cents_of) }
  if difference == "tag" { others.distinguish(7) }
  ids = sales.add_all(six_sales())
  others.add_all(if difference == "batch" { six_sales() + [sale_of(1)] } else { six_sales() })
  for id in ids {
    expect others.get(id) is none and not others.replace(id, sale_of(1)) and not others.remove(id)
  }
}

test "a copy knows the ids from before it changed, and none from after" {
  var sales = shop()
  price = sales.dimension(cents_of)
  earlier = sales.add(sale_of(1))
  var others = copy sales
  apply(edit others, price, each(:add_two, :remove_first, :replace_first, :hide_last))
  (ours, theirs) = (sales.add(sale_of(2)), others.add(sale_of(3)))
  expect others.get(earlier)?.cents == 1
  expect others.get(ours) is none and sales.get(theirs) is none
}

test "a replacement in one copy leaves the other's record alone, and a refused one isn't history" {
  var sales = shop(), totals = Totals<Sale, (), Int>.of_selected(0)
  (kept, gone) = (sales.add(sale_of(1)), sales.add(sale_of(2)))
  sales.remove(gone)
  var replaced = copy sales, refused = copy sales
  expect replaced.replace(kept, sale_of(3)) and not refused.replace(gone, sale_of(3))
  expect replaced.get(kept)?.cents == 3 and sales.get(kept)?.cents == 1

  expect refused.add(sale_of(4)) == sales.add(sale_of(4))
  expect revenue_of(edit totals, sales) == 2105 and revenue_of(edit totals, refused) == 2105
}

fn weight_or(sale: Sale, if_light: F64) -> F64 {
  if sale.weight < 1.0 { if_light } else { sale.weight }
}

test "a key with a NaN bound to it isn't mistaken for another crossfilter's" {
  var sales = shop()
  sales.filter(sales.dimension(weight_or(_, 0.0 / 0.0)), :below(2.0))
  expect sales.selected_count == 2
}

data Setting { rate: F64, rates: Map<Text, F64>, limits: List<(Int, F32?)> }

fn cents_under(sale: Sale, _setting: Setting) -> Int { sale.cents }

test "a crossfilter and its later copies accept its dimension, whatever is bound to the key" (
  setting: Setting,
  changes: List<Change>,
) {
  var sales = shop()
  price = sales.dimension(cents_under(_, setting))
  var later = copy sales, totals = Count.of(price, ())
  for change in changes { apply(edit later, price, change) }
  for source in [sales, later] {
    read_by(edit totals, source, cents_of)
    expect source.lowest(price, source.size).size == source.selected_count
  }
}

test "totals are refused by a copy that hid another record at the same place in its order" {
  refusal = refusal_of(() => {
    var sales = shop(), others = copy sales, totals = Count.of_selected(())
    sales.filter(sales.dimension(cents_times(_, 1)), :above(100))
    others.filter(others.dimension(cents_times(_, -1)), :above(-600))
    read_by(edit totals, sales, cents_of)
    read_by(edit totals, others, cents_of)
  })

  expect refusal == "these totals belong to another crossfilter"
}

test "totals are refused by a copy where a new record failed another dimension's filter" {
  refusal = refusal_of(() => {
    var sales = shop()
    (price, region) = (sales.dimension(cents_of), sales.dimension(region_of))
    var others = copy sales, totals = Count.of(price, ())
    sales.filter(price, :above(50))
    others.filter(region, :below("west"))
    sales.add(sale_of(10))
    others.add(sale_of(10))
    read_by(edit totals, sales, cents_of)
    read_by(edit totals, others, cents_of)
  })

  expect refusal == "these totals belong to another crossfilter"
}

// On sales from -limit to limit cents, these hide one sale, half of them or only a later one.
type Hidden = first | last | lower_half | upper_half | later

// Makes every choice of key, dimension and filter, and always adds the same sale.
fn go_any_way(edit sales: Crossfilter<Sale>, price: Dimension<Sale, Int>, limit: Int) {
  added = sales.dimension(cents_times(_, each(1, -1)))
  filter: Filter<Int> = match each(Hidden.all) {
    :first => :above(-limit)
    :last => :below(limit)
    :lower_half => :above(0)
    :upper_half => :below(0)
    :later => :between(-limit, limit)
  }

  sales.filter(if each(false, true) { added } else { price }, filter)
  if each(false, true) { sales.add(sale_of(999)) }
}

// With the larger limit, one sale is few enough to cross by itself.
test "of two copies with the same records, each refuses the other's totals or gets them right" {
  set_time_limit(120s)
  var sales = Crossfilter<Sale>.new()
  (price, limit) = (sales.dimension(cents_of), each(2, 33))
  sales.add_all(List.filled_by(2 * limit + 1, at => sale_of(at - limit)))
  unread: Totals<Sale, (), Int> = if each(false, true) {
    Totals.of(price, 0)
  } else {
    Totals.of_selected(0)
  }

  var others = copy sales
  go_any_way(edit sales, price, limit)
  go_any_way(edit others, price, limit)
  refusal = refusal_of(() => {
    var mixed_up = copy unread, fresh = copy unread
    _ = revenue_of(edit mixed_up, sales)
    if revenue_of(edit mixed_up, others) != revenue_of(edit fresh, others) { panic("wrong total") }
  })

  expect refusal is none or refusal == "these totals belong to another crossfilter"
}

fn weights_with(sale: Sale, extra: F64) -> List<F64> { [sale.weight, extra] }

test "a tag dimension is refused unless the crossfilter has the same key, as one of tags" {
  (theirs, call) = (each("same", "none", "other", "ordinary"), each("filter", "lowest", "totals"))
  extra = each(1.0, 0.0 / 0.0)
  refusal = refusal_of(() => {
    var sales = shop(), others = copy sales
    weight = sales.tag_dimension(weights_with(_, extra))
    match theirs {
      "same" => _ = others.tag_dimension(weights_with(_, extra))
      "other" => _ = others.tag_dimension(weights_with(_, 2.0))
      "ordinary" => _ = others.dimension(weights_with(_, extra))
      else => {}
    }

    var totals = Count.of(weight, ())
    match call {
      "filter" => others.filter(weight, :all)
      "lowest" => _ = others.lowest(weight, 1)
      else => read_by(edit totals, others, cents_of)
    }
  })

  expect (refusal else "")
    == if theirs == "same" { "" } else { "this dimension belongs to another crossfilter" }
}

fn read_in_each(edit totals: Count, sales: Crossfilter<Sale>, groups_of: fn(Sale) -> List<Int>) {
  _ = totals.current_in_each(sales, groups_of, (edit _, _) => {}, (edit _, _) => {})
}

fn cents_and_zero(sale: Sale) -> List<Int> { [sale.cents, 0] }

// With the padding, one sale is few enough to cross by itself.
test "totals are refused by a copy that hid another record by its tags" {
  padding = each(0, 200)
  refusal = refusal_of(() => {
    var sales = shop(), totals = Count.of_selected(())
    sales.add_all(List.filled(padding, sale_of(1)))
    price = sales.tag_dimension(cents_and_zero)
    var others = copy sales
    sales.filter(price, :none_of([100]))
    others.filter(price, :none_of([600]))
    read_in_each(edit totals, sales, cents_and_zero)
    read_in_each(edit totals, others, cents_and_zero)
  })

  expect refusal == "these totals belong to another crossfilter"
}

test "totals notice a look-alike whose last record is in other groups" {
  cents = each(0, 2, 100)
  refusal = refusal_of(() => {
    var sales = shop(), others = copy sales, totals = Count.of_selected(())
    sales.add(sale_of(1))
    others.add(sale_of(cents))
    read_in_each(edit totals, sales, cents_and_zero)
    read_in_each(edit totals, others, cents_and_zero)
  })

  expect refusal == "totals need the same crossfilter and group_of each time"
}

test "totals notice a switch between one group and several" {
  begins_with_one = each(false, true)
  refusal = refusal_of(() => {
    var totals = Count.of_selected(())
    if begins_with_one { read_by(edit totals, shop(), cents_of) }
    read_in_each(edit totals, shop(), cents_and_zero)
    if not begins_with_one { read_by(edit totals, shop(), cents_of) }
  })

  expect refusal == "totals need the same crossfilter and group_of each time"
}

fn place_in(sale: Sale, regions: Set<Text>) -> Int { regions.keys().find(sale.region) else 99 }

test "a dimension is refused by another crossfilter whose key has the same set in another order" {
  var first = Crossfilter<Sale>.new(), second = Crossfilter<Sale>.new()
  first.distinguish(1)
  second.distinguish(2)
  theirs = first.dimension(place_in(_, Set<Text>.of(["north", "south", "west"])))
  own = second.dimension(place_in(_, Set<Text>.of(["west", "south", "north"])))
  for region in ["north", "south", "west"] { second.add(Sale { region, cents: 1, weight: 1.0 }) }

  var later = copy second
  second.filter(own, :exactly(0))
  later.filter(own, :exactly(0))
  for source in [second, later] {
    expect source.selected().map(row => copy row.record.region) == ["west"]
  }

  refusal = refusal_of(() => {
    var mixed_up = copy second
    mixed_up.filter(theirs, :exactly(0))
  })

  expect refusal == "this dimension belongs to another crossfilter"
}

// Its `equals` compares just a name, as README.md advises for a large table.
type Scale { name: Text, factor: Int }

Scale is Equal {
  fn equals(self, other: Scale) -> Bool { @name == other.name }
}

// Each of these can give a sign in two ways that `==` can't tell apart.
type Disguise = set | map | zero | scale | nan
type Sign = set(Set<Int>) | map(Map<Int, ()>) | zero(F64) | scale(Scale) | nan(F64, Int)

fn sign_in(disguise: Disguise, sign: Int) -> Sign {
  match disguise {
    :set => :set(Set.of([sign, -sign]))
    :map => :map(Map.of_pairs([(sign, ()), (-sign, ())]))
    :zero => :zero(0.0 * F64(sign))
    :scale => :scale(Scale { name: "cents", factor: sign })
    :nan => :nan(0.0 / 0.0, sign)
  }
}

fn signed_cents(sale: Sale, sign: Sign) -> Int {
  factor = match sign {
    :set(signs) => signs.keys()[0]
    :map(signs) => signs.keys()[0]
    :zero(zero) => if 1.0 / zero > 0.0 { 1 } else { -1 }
    :scale(scale) => scale.factor
    :nan(_, factor) => factor
  }

  sale.cents * factor
}

fn signed_tags(sale: Sale, sign: Sign) -> List<Int> { [signed_cents(sale, sign)] }

fn add_signed(edit sales: Crossfilter<Sale>, sign: Sign, has_tags: Bool) -> Dimension<Sale, Int> {
  if has_tags {
    sales.tag_dimension(signed_tags(_, sign))
  } else {
    sales.dimension(signed_cents(_, sign))
  }
}

// Whether a dimension lists and selects what its own key says that it should.
fn is_obeyed(sales: Crossfilter<Sale>, dimension: Dimension<Sale, Int>, sign: Sign) -> Bool {
  var filtered = copy sales
  keys = sales.selected().map(row => signed_cents(row.record, sign)).sorted()
  filtered.filter(dimension, :below(keys[2]))
  sales.lowest(dimension, keys.size).map(row => signed_cents(row.record, sign)) == keys
    and filtered.selected().map(row => signed_cents(row.record, sign)).sorted()
      == keys.filter(key => key < keys[2])
}

test "after another history, a dimension is refused or obeyed, and a crossfilter's own is obeyed" (
  change: Change?,
  later: List<Change>,
) {
  (disguise, has_tags) = (each(Disguise.all), each(false, true))
  (sign, other_sign) = (sign_in(disguise, 1), sign_in(disguise, each(1, -1)))
  var sales = shop()
  price = sales.dimension(cents_of)
  var others = copy sales
  if change is some(made) { apply(edit others, price, made) } else { others.distinguish(2) }
  theirs = add_signed(edit sales, sign, has_tags)
  own = add_signed(edit others, other_sign, has_tags)
  for made in later { apply(edit others, price, made) }

  expect is_obeyed(others, own, other_sign)
  refusal = refusal_of(() => if not is_obeyed(others, theirs, sign) { panic("wrong answer") })
  expect refusal is none or refusal == "this dimension belongs to another crossfilter"
}

test "a copy accepts a dimension with the very same key only if it hadn't changed by then" {
  var sales = Crossfilter<Sale>.new()
  sales.add_all([sale_of(1), sale_of(2)])
  var unchanged = copy sales, changed = copy sales
  changed.add(sale_of(3))
  price = sales.dimension(cents_of)
  _ = (unchanged.dimension(cents_of), changed.dimension(cents_of))

  unchanged.filter(price, :exactly(2))
  expect prices(unchanged.selected()) == [2]
  refusal = refusal_of(() => {
    var mixed_up = copy changed
    mixed_up.filter(price, :exactly(2))
  })

  expect refusal == "this dimension belongs to another crossfilter"
}
