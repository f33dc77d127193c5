// What a crossfilter keeps for one tag dimension: its tags, and its filter. Like an Axis, it leaves
// each job that needs a key to a stored function.

import ./axes { KeyName, SharedKey }
import ./bits { sort_distinct, words_for }
import ./demands { Demand, demand_of, listed_keys }
import ./filters { Cut, Filter, cuts_around_each, is_enclosed }
import ./histories { Mark }
import ./orders { BlockSize, Direction, Passage, Position, Span, spans_between }
import ./rankings { Ranking, beats }
import ./records { Records }
import ./tags { Tags }
import ./tokens { Token }

pub type TagAxis<Record: Owned> {
  pub readonly key_name: KeyName,
  tags: Tags,
  place: fn(edit Tags, Records<Record>, [Size]),
  place_among_ties: fn(edit Tags, Records<Record>, [Size]),
  filter: TagFilter<Record>,
}

type TagFilter<Record: Owned> {
  passes: fn(Record) -> Bool,
  passes_keyless: Bool,

  // The filter's Demand. If two are equal, their filters pass the same records.
  demand: Token,

  // These enclose the keys that pass by themselves, and those that `:all_of` or `:none_of` lists.
  passing: EdgeFinder<Record>,
  listed: EdgeFinder<Record>,

  // This encloses the keys that may place a record in a list.
  placing: EdgeFinder<Record>,
  rank: fn(Records<Record>, Direction, Size, [Size]) -> List<Size>,
}

type EdgeFinder<Record: Owned> = fn(Records<Record>, Tags) -> List<Position>

// Makes an axis that has no slots, and whose filter passes everything.
pub fn TagAxis.new<Record: Owned, K: Owned + Ordered + Copy>(
  take key: SharedKey<Record, List<K>>,
  mark: Mark,
  block_size: BlockSize,
) -> TagAxis<Record> {
  TagAxis {
    key_name: KeyName { key: Token.of(key), is_tagged: true, mark },
    tags: Tags.new(block_size),
    place: insert_by(key, _, _, _),
    place_among_ties: insert_among_ties_by(key, _, _, _),
    filter: tag_filter(key, Filter<K>.all),
  }
}

pub fn TagAxis.accepts(self, record: Record) -> Bool { @filter.passes(record) }

// Replaces the filter, and returns the slots whose current records may cross it, once each and in
// ascending order. `keeps_its_verdict` in demands.stet shows that no other record does. It sweeps
// out the removed records that it meets, if they crowd the move.
pub fn TagAxis.set_filter<Record: Owned, K: Owned + Ordered + Copy>(
  edit self,
  records: Records<Record>,
  take key: SharedKey<Record, List<K>>,
  filter: Filter<K>,
) -> List<Size> {
  earlier = replace(edit @filter, tag_filter(key, filter))
  if earlier.demand == @filter.demand { return [] }

  spans = spans_between(earlier.passing(records, @tags), @filter.passing(records, @tags))
    + spans_between([], earlier.listed(records, @tags))
    + spans_between([], @filter.listed(records, @tags))

  var slots = @tags.slots_in(spans)
  @tags.sweep_if_crowded(records, keep_survivors(edit slots, records, spans))
  if earlier.passes_keyless != @filter.passes_keyless {
    var keyless = @tags.keyless.list()
    whole = [@tags.keyless.whole()]
    @tags.sweep_keyless_if_crowded(records, keep_survivors(edit keyless, records, whole))
    slots.append(keyless)
  }

  sort_distinct(edit slots, words_for(records.slot_count()))
  slots
}

// Drops the removed records from the slots that were listed in some spans, and counts them. That's
// much quicker than testing each slot as it's listed.
fn keep_survivors<Record: Owned>(
  edit slots: List<Size>,
  records: Records<Record>,
  spans: [Span],
) -> Passage {
  from spans

  slot_count = slots.size
  slots.retain(slot => records.survives(slot))
  Passage { spans, slot_count, most_removed: slot_count - slots.size }
}

// Returns the first few slots that pass a test, counting from one end. The test has to fail those
// that the axis's filter does. Returns none if more than `patience` tags or slots are passed over.
pub fn TagAxis.first_slots(
  self,
  records: Records<Record>,
  direction: Direction,
  count: Size,
  patience: Size,
  test: fn(Size) -> Bool,
) -> List<Size>? {
  var spans = spans_between([], @filter.placing(records, @tags)), walk = Walk { count, patience }
  if direction is :descending { spans.reverse() }
  for span in spans {
    if not @tags.order.walk(span, direction, tag => walk.visit(@tags.slot_of(tag), test)) { break }
  }

  if @filter.passes_keyless {
    _ = @tags.keyless.walk(@tags.keyless.whole(), direction, slot => walk.visit(slot, test))
  }

  if walk.patience < 0 { none } else { walk.found.keys() }
}

// A walk along the tags meets a record at each of its keys, and lists it at the first.
type Walk { count: Size, patience: Int, found: Set<Size> = Set() }

// Returns false if the walk is already over.
inline fn Walk.visit(edit self, slot: Size, test: fn(Size) -> Bool) -> Bool {
  if @found.size == @count or @patience < 0 { return false }
  if not (test(slot) and @found.add(slot)) { @patience -= 1 }
  true
}

// Returns the first few of any slots that pass the filter, counting from one end. Those that tie
// stay in the order that they were given in.
pub fn TagAxis.rank(
  self,
  records: Records<Record>,
  direction: Direction,
  count: Size,
  slots: [Size],
) -> List<Size> {
  @filter.rank(records, direction, count, slots)
}

// Adds slots that are listed in order of arrival, and that arrived after all those it has.
pub fn TagAxis.insert(edit self, records: Records<Record>, slots: [Size]) {
  @place(edit @tags, records, slots)
}

// Like `insert`, for slots that may have arrived before some that it has.
pub fn TagAxis.insert_among_ties(edit self, records: Records<Record>, slots: [Size]) {
  @place_among_ties(edit @tags, records, slots)
}

// Takes out the removed records.
pub fn TagAxis.sweep(edit self, records: Records<Record>) { @tags.sweep(records) }

fn insert_by<Record: Owned, K: Owned + Ordered + Copy>(
  key: SharedKey<Record, List<K>>,
  edit tags: Tags,
  records: Records<Record>,
  slots: [Size],
) {
  tags.insert(records, key.value, slots)
}

fn insert_among_ties_by<Record: Owned, K: Owned + Ordered + Copy>(
  key: SharedKey<Record, List<K>>,
  edit tags: Tags,
  records: Records<Record>,
  slots: [Size],
) {
  tags.insert_among_ties(records, key.value, slots)
}

fn tag_filter<Record: Owned, K: Owned + Ordered + Copy>(
  take key: SharedKey<Record, List<K>>,
  filter: Filter<K>,
) -> TagFilter<Record> {
  demand = demand_of(filter)

  // Every key counts under `:none_of` too, but there all of a selected record's keys pass.
  placing = if filter is :all_of(_) { Filter<K>.all.cuts() } else { filter.cuts() }
  TagFilter {
    passes_keyless: demand.is_met_by([]),
    demand: Token.of(demand),
    passes: keys_pass(key, demand, _),
    passing: edges_of(key, filter.cuts(), _, _),
    listed: edges_of(key, cuts_around_each(listed_keys(filter)), _, _),
    placing: edges_of(key, placing, _, _),
    rank: rank_by(key, placing, _, _, _, _),
  }
}

fn keys_pass<Record: Owned, K: Owned + Ordered + Copy>(
  key: SharedKey<Record, List<K>>,
  demand: Demand<K>,
  record: Record,
) -> Bool {
  keys_of = key.value
  demand.is_met_by(keys_of(record))
}

fn edges_of<Record: Owned, K: Owned + Ordered>(
  key: SharedKey<Record, List<K>>,
  cuts: [Cut<K>],
  records: Records<Record>,
  tags: Tags,
) -> List<Position> {
  tags.positions_of(records, key.value, cuts)
}

fn rank_by<Record: Owned, K: Owned + Ordered + Copy>(
  key: SharedKey<Record, List<K>>,
  placing: [Cut<K>],
  records: Records<Record>,
  direction: Direction,
  count: Size,
  slots: [Size],
) -> List<Size> {
  keys_of = key.value
  var ranking = Ranking<K>.new(direction, count), keyless = List<Size>()
  for slot in slots {
    keys = keys_of(records.at(slot))
    var best: K? = none
    for own in take keys {
      if best is some(so_far) and not beats(direction, own, so_far) { continue }
      if is_enclosed(own, placing) { best = some(own) }
    }

    if best is some(found) { ranking.offer(found, slot) } else { keyless.push(slot) }
  }

  ranked = ranking.slots()
  ranked + keyless.first_items(count - ranked.size)
}
