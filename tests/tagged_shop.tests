// A shop whose sales have names and tags, with a dimension for each field and two charts.

import ../crossfilter { Crossfilter, Dimension, Groups, Id, Totals }

pub data Sale { name: Text, region: Text, dollars: Int, tags: List<Text> }

pub fn region_of(sale: Sale) -> Text { sale.region }
fn dollars_of(sale: Sale) -> Int { sale.dollars }
pub fn tags_of(sale: Sale) -> List<Text> { sale.tags }
pub fn add_sale(edit total: Int, sale: Sale) { total += sale.dollars }
pub fn remove_sale(edit total: Int, sale: Sale) { total -= sale.dollars }

pub type Revenue = Totals<Sale, Text, Int>

pub data Shop {
  sales: Crossfilter<Sale>,
  region: Dimension<Sale, Text>,
  dollars: Dimension<Sale, Int>,
  tag: Dimension<Sale, Text>,
  by_region: Revenue,
  by_tag: Revenue,

  // The id that each sale was first given, by its name.
  ids: Map<Text, Id>,
}

pub fn Shop.of(first_sales: [Sale]) -> Shop {
  var sales = Crossfilter<Sale>.new()
  (region, dollars) = (sales.dimension(region_of), sales.dimension(dollars_of))
  tag = sales.tag_dimension(tags_of)
  ids = Map.of(first_sales, sale => (sale.name, sales.add(sale)))
  (by_region, by_tag) = (Revenue.of(region, 0), Revenue.of(tag, 0))
  Shop { sales, region, dollars, tag, by_region, by_tag, ids }
}

pub fn Shop.id(self, name: Str) -> Id { @ids.get(name) else panic("there's no such sale") }

// Replaces the sale that has the same name.
pub fn Shop.correct(edit self, sale: Sale) -> ignorable Bool {
  @sales.replace(@id(sale.name), sale)
}

pub fn Shop.selected(self) -> Text {
  @sales.selected().map(row => row.record.name).sorted().join("")
}

pub fn summary(groups: Groups<Text, Int>) -> Text {
  groups.sorted().map(row => "{row.group}={row.total}").join(" ")
}

pub fn Shop.regions(edit self) -> Text {
  summary(@by_region.current(@sales, region_of, add_sale, remove_sale))
}

pub fn Shop.tags(edit self) -> Text {
  summary(@by_tag.current_in_each(@sales, tags_of, add_sale, remove_sale))
}
