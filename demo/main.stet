// A sales dashboard whose charts of region, price, date and tags are linked.

import crossfilter { Crossfilter, Dimension, GroupTotal, Totals }
import random

const regions: List<Text> = ["east", "north", "south", "west"]
const tag_sets: List<List<Text>> = [[], ["gift"], ["gift", "rush"], ["bulk", "gift", "rush"]]

// The day is from 0 to 27, in a month of four weeks.
data Sale { region: Text, dollars: Int, day: Int, tags: List<Text> }

fn region_of(sale: Sale) -> Text { sale.region }
fn dollars_of(sale: Sale) -> Int { sale.dollars }
fn day_of(sale: Sale) -> Int { sale.day }
fn tags_of(sale: Sale) -> List<Text> { sale.tags }

// Keeping the crossfilter with its dimensions and totals stops them from being mixed up with
// another's.
type Dashboard {
  sales: Crossfilter<Sale>,
  region: Dimension<Sale, Text>,
  price: Dimension<Sale, Int>,
  date: Dimension<Sale, Int>,
  tag: Dimension<Sale, Text>,
  by_region: Totals<Sale, Text, Int>,
  by_price: Totals<Sale, Int, Int>,
  by_week: Totals<Sale, Int, Int>,
  by_tag: Totals<Sale, Text, Int>,
}

fn Dashboard.new() -> Dashboard {
  var sales = Crossfilter<Sale>.new()
  region = sales.dimension(region_of)
  price = sales.dimension(dollars_of)
  date = sales.dimension(day_of)
  tag = sales.tag_dimension(tags_of)
  Dashboard {
    by_region: Totals.of(region, 0),
    by_price: Totals.of(price, 0),
    by_week: Totals.of(date, 0),
    by_tag: Totals.of(tag, 0),
    sales,
    region,
    price,
    date,
    tag,
  }
}

fn add_sale(edit revenue: Int, sale: Sale) { revenue += sale.dollars }
fn remove_sale(edit revenue: Int, sale: Sale) { revenue -= sale.dollars }

// Each chart is read in just this one place, so it always gets the same functions.
fn Dashboard.show(edit self, title: Str) {
  Console.print("== {title}: {@sales.selected_count} of {@sales.size} sales")

  by_region = @by_region.current(@sales, region_of, add_sale, remove_sale)
  draw(by_region.sorted(), region => region)

  by_price = @by_price.current(@sales, sale => sale.dollars / 25 * 25, add_sale, remove_sale)
  draw(by_price.sorted(), low => "${low} to ${low + 24}")

  by_week = @by_week.current(@sales, sale => sale.day / 7, add_sale, remove_sale)
  draw(by_week.sorted(), week => "week {week + 1}")

  // A sale counts in full under each of its tags, so these bars can sum to more than the others.
  by_tag = @by_tag.current_in_each(@sales, tags_of, add_sale, remove_sale)
  draw(by_tag.sorted(), tag => tag)
}

fn draw<Group>(bars: [GroupTotal<Group, Int>], label: fn(Group) -> Text) {
  for bar in bars {
    amount = "${bar.total.with_commas()}"
    length = bar.total.ceil_div(500)
    Console.print("{label(bar.group).pad_end(11)}{amount.pad_start(8)} {"#".repeat(length)}")
  }

  Console.print("")
}

// Regions that are later in the list have dearer sales. The sales take each set of tags in turn.
fn made_up_sale(edit rng: random.Rng, number: Size) -> Sale {
  at = rng.below(regions.size)
  Sale {
    region: regions[at],
    dollars: 5 + rng.below(40 + 18 * at),
    day: rng.below(28),
    tags: tag_sets[number % tag_sets.size],
  }
}

fn main() {
  var dashboard = Dashboard.new(), rng = random.new(7)
  dashboard.sales.add_all(List.filled_by(1000, number => made_up_sale(edit rng, number)))
  dashboard.show("Everything")

  // The chart of prices stays as it was, and the other three shrink.
  dashboard.sales.filter(dashboard.price, :at_least(50))
  dashboard.show("$50 or more")

  dashboard.sales.filter(dashboard.region, :one_of(["north", "west"]))
  dashboard.sales.filter(dashboard.date, :range(7, 21))
  dashboard.show("$50 or more, in the north or west, in weeks 2 and 3")

  for row in dashboard.sales.highest(dashboard.price, 3) {
    Console.print("${row.record.dollars} in the {row.record.region}, on day {row.record.day + 1}")
  }

  Console.print("")
  dashboard.sales.filter(dashboard.tag, :all_of(["gift", "rush"]))
  dashboard.show("Of those, the rushed gifts")
}
