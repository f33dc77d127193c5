// Listing the first few selected records, from either end of a dimension.

part of crossfilter

// These say what it costs to find the selected records and rank them, in steps of a walk along a
// dimension's order.
const words_per_step = 4
const steps_per_ranking = 16

fn Crossfilter.first_rows<Record: Owned, K: Owned + Ordered + Copy>(
  self,
  dimension: Dimension<Record, K>,
  direction: Direction,
  count: Size,
) -> List<Row<Record>> {
  from self

  @first_slots(dimension, direction, min(count, @selected_count)).map(slot => @row_at(slot))
}

fn Crossfilter.first_slots<Record: Owned, K: Owned + Ordered + Copy>(
  self,
  dimension: Dimension<Record, K>,
  direction: Direction,
  count: Size,
) -> List<Size> {
  axis = @axes[@index_of(dimension.axis)]
  if count == 0 { return [] }

  // If few records are selected, a walk along the order could pass nearly all the others. So it
  // gives up once it has cost about as much as finding the selected ones and ranking them.
  patience = @masks.word_count() / words_per_step + steps_per_ranking * @selected_count
  walked = axis.first_slots(@records, direction, count, patience, slot => @masks.is_selected(slot))
  found = walked else return @rank_any(dimension, direction, count, @masks.selected_slots())

  // The walk didn't see the records that are waiting.
  if @waiting.size() == 0 { return found }

  // A replacement may have first arrived before a record that was found, but no other one did.
  if @waiting.has_replacements() {
    return @rank_any(dimension, direction, count, found + @waiting.slots())
  }

  @rank(dimension, direction, count, found, @waiting.arrivals)
}

// Returns the best few of the selected ones among some slots, which may be in any order.
fn Crossfilter.rank_any<Record: Owned, K: Owned + Ordered + Copy>(
  self,
  dimension: Dimension<Record, K>,
  direction: Direction,
  count: Size,
  take slots: List<Size>,
) -> List<Size> {
  @rank(dimension, direction, count, [], @records.in_order_of_arrival(slots))
}

// Returns the best few among some slots that are already ranked, and the selected ones of those
// that arrived later. A tie goes to the earlier arrival if the direction is ascending.
fn Crossfilter.rank<Record: Owned, K: Owned + Ordered + Copy>(
  self,
  dimension: Dimension<Record, K>,
  direction: Direction,
  count: Size,
  ranked: [Size],
  later: [Size],
) -> List<Size> {
  match dimension.key {
    :ordinary(shared_key) => {
      key = shared_key.value
      var ranking = Ranking<K>.new(direction, count)
      @each_to_rank(direction, ranked, later, slot => ranking.offer(key(@records.at(slot)), slot))
      ranking.slots()
    }
    :tagged(_) => {
      var slots = List<Size>()
      @each_to_rank(direction, ranked, later, slot => slots.push(slot))
      @axes[dimension.axis.index].as_tagged().rank(@records, direction, count, slots)
    }
  }
}

// Of two slots that tie, this visits the winner first.
inline fn Crossfilter.each_to_rank(
  self,
  direction: Direction,
  ranked: [Size],
  later: [Size],
  visit: fn(Size),
) {
  if direction is :ascending {
    for slot in ranked { visit(slot) }
  }

  for step in 0..later.size {
    slot = later[if direction is :ascending { step } else { later.size - 1 - step }]
    if @masks.is_selected(slot) { visit(slot) }
  }

  if direction is :descending {
    for slot in ranked { visit(slot) }
  }
}

fn Crossfilter.row_at(self, slot: Size) -> Row<Record> {
  Row { id: @records.id_at(slot), record: @records.at(slot) }
}
