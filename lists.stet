// Listing the first few selected records, from either end of a dimension.

part of crossfilter

fn Crossfilter.first_rows<Record: Owned, K: Owned + Ordered + Copy>(
  self,
  dimension: Dimension<Record, K>,
  direction: Direction,
  count: Size,
) -> List<Row<Record>> {
  from self

  axis = @axes[@index_of(dimension.axis)]
  wanted = min(count, @selected_count)
  if wanted == 0 { return [] }

  // If few records are selected, a walk along the order could pass nearly all the others. So it
  // gives up once it has cost about as much as finding the selected ones and ranking them.
  patience = @masks.word_count() / 4 + 16 * @selected_count
  walked = axis.first_slots(@records, direction, wanted, patience, slot => @masks.is_selected(slot))
  slots = if walked is some(found) and not @waiting.has_replacements() {
    if @waiting.size() == 0 {
      found
    } else {
      @rank(dimension, direction, wanted, found, @waiting.arrivals)
    }
  } else {
    candidates = walked.map(found => found + @waiting.slots()) else @masks.selected_slots()
    @rank(dimension, direction, wanted, [], @records.in_order_of_arrival(candidates))
  }

  slots.map(slot => @row_at(slot))
}

// Returns the best few among some slots that are already ranked, and the selected ones of those
// that arrived later. A tie goes to the earlier arrival if the direction is ascending.
fn Crossfilter.rank<Record: Owned, K: Owned + Ordered + Copy>(
  self,
  dimension: Dimension<Record, K>,
  direction: Direction,
  count: Size,
  ranked: [Size],
  later: [Size],
) -> List<Size> {
  match dimension.key {
    :ordinary(shared_key) => {
      key = shared_key.value
      var ranking = Ranking<K>.new(direction, count)
      @each_to_rank(direction, ranked, later, slot => ranking.offer(key(@records.at(slot)), slot))
      ranking.slots()
    }
    :tagged(_) => {
      var slots = List<Size>()
      @each_to_rank(direction, ranked, later, slot => slots.push(slot))
      @axes[dimension.axis.index].as_tagged().rank(@records, direction, count, slots)
    }
  }
}

// Of two slots that tie, this visits the winner first.
inline fn Crossfilter.each_to_rank(
  self,
  direction: Direction,
  ranked: [Size],
  later: [Size],
  visit: fn(Size),
) {
  if direction is :ascending {
    for slot in ranked { visit(slot) }
  }

  for step in 0..later.size {
    slot = later[if direction is :ascending { step } else { later.size - 1 - step }]
    if @masks.is_selected(slot) { visit(slot) }
  }

  if direction is :descending {
    for slot in ranked { visit(slot) }
  }
}

fn Crossfilter.row_at(self, slot: Size) -> Row<Record> {
  Row { id: @records.id_at(slot), record: @records.at(slot) }
}
