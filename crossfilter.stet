// Filters records along many dimensions at once, and keeps grouped totals for each dimension that
// reflect every filter except its own. Moving a boundary revisits only the records that cross it.
//
// The public calls on a crossfilter are here, those on totals are in totals.stet, and those on
// their groups are in groups.stet. The other parts do the work behind them.

pub module

part batches, groups, lists, moves, recounts, snapshots, sweeps, totals, turnover

import fnv
import parallel
import ./src/any_axes { AnyAxis, Crossers }
import ./src/axes { Axis, KeyName, SharedKey }
import ./src/bits {
  Gatherer, each_slot, flag_of, holds, push_slots, word_holds, word_of, words_for,
}
import ./src/columns { Column }
import ./src/filters
import ./src/histories { History, Version }
import ./src/journals { Change, Journal }
import ./src/list_columns { ListColumn }
import ./src/masks { Counting, Masks }
import ./src/orders { BlockSize, Direction, Passage }
import ./src/rankings { Ranking }
import ./src/records { Records, step_to_fetch, stretch }
import ./src/tag_axes { TagAxis }
import ./src/waiting { Waiting }

// The most slots in one block of a dimension's order.
const block_size: BlockSize = 512

// Says which of a dimension's keys pass, as in `:range(10, 20)` or `:one_of(["north", "east"])`.
pub type Filter<K: Owned> = filters.Filter<K>

// Refers to one record, in the crossfilter that it came from and in later copies of that.
pub type Id = records.Id

// Holds records, and a filter for each of their dimensions. Once a copy is changed, it counts as
// another crossfilter, so copy its totals along with it. It isn't `unique`, because a web page
// couldn't then keep one.
pub type Crossfilter<Record: Owned> {
  records: Records<Record> = Records.new(),
  masks: Masks = Masks.new(),
  axes: List<AnyAxis<Record>> = [],
  waiting: Waiting = Waiting.new(),
  journal: Journal = Journal.new(),
  history: History = History.new(),

  // How often a record has arrived, left or crossed a boundary.
  crossings: Int = 0,

  // How many of the removals have been swept out of the axes.
  swept: Int = 0,

  // The number of records.
  pub readonly size: Size = 0,

  // The number of records that pass every filter.
  pub readonly selected_count: Size = 0,
}
  // Whatever changes which records count is in the journal, for totals that were read at any
  // earlier time.
  claim every method { is_journaled(@masks, @journal, old @masks, old @journal) }

// One way to order and filter the records, by a key of type K. Use it only with the crossfilter
// that it came from.
pub type Dimension<Record: Owned, K: Owned> { axis: AxisName, key: AnyKey<Record, K> }

type AnyKey<Record: Owned, K: Owned> =
  | ordinary(SharedKey<Record, K>)
  | tagged(SharedKey<Record, List<K>>)

// Says which axis a dimension is, without naming its key's type.
data AxisName { index: Size, key: KeyName }

// A record and its id.
pub data Row<Record: Owned> { id: Id, record: read Record }

pub fn Crossfilter.new() -> Crossfilter<Record> { Crossfilter {} }

// Sets this crossfilter apart from any that's given another tag, or none, so that it refuses what
// comes from them from now on. Otherwise it can't be told from one that has had the same calls with
// other records, since it can't look inside those. It does nothing for the dimensions that are
// already there, so call it first.
pub fn Crossfilter.distinguish(edit self, tag: Int) {
  @history.note_event(:distinction, tag)
  @begin_version()
}

// Totals that are more versions behind than there are slots have to recount, which costs less than
// those calls did.
fn Crossfilter.begin_version(edit self) { @history.advance(@records.slot_count()) }

// Adds a dimension, which passes every record until it's filtered. The key is a named function,
// and may have arguments bound to it, as in `price_in(_, currency)`.
pub fn Crossfilter.dimension<Record: Owned, K: Owned + Ordered + Copy>(
  edit self,
  take key: fn(Record) -> K,
) -> Dimension<Record, K> {
  @history.note_event(:dimension, fnv.hash_32("{key}"))
  shared_key = Frozen.of(key)
  axis = Axis<Record>.new(shared_key, @history.mark(), block_size)
  Dimension { axis: @add_axis(:ordinary(axis)), key: :ordinary(shared_key) }
}

// Adds a dimension on which each record has a list of keys. The list may be empty, and its order
// and repeats mean nothing. A record passes most filters if any one of its keys does.
pub fn Crossfilter.tag_dimension<Record: Owned, K: Owned + Ordered + Copy>(
  edit self,
  take key: fn(Record) -> List<K>,
) -> Dimension<Record, K> {
  @history.note_event(:tag_dimension, fnv.hash_32("{key}"))
  shared_key = Frozen.of(key)
  axis = TagAxis<Record>.new(shared_key, @history.mark(), block_size)
  Dimension { axis: @add_axis(:tagged(axis)), key: :tagged(shared_key) }
}

fn Crossfilter.add_axis(edit self, take empty: AnyAxis<Record>) -> AxisName {
  @waiting.sort_into(edit @axes, @records)
  var axis = take empty
  axis.insert(@records, @records.in_order_of_arrival(@masks.present_slots()))

  name = AxisName { index: @axes.size, key: axis.key_name() }
  @masks.add_dimension()
  @axes.push(axis)
  name
}

// Adds a record, which is subject to the current filters at once.
pub fn Crossfilter.add(edit self, take record: Record) -> ignorable Id {
  claim identical(@get(result), some(old record))

  @make_room(1)
  @history.note_event(:arrival, 1)
  id = @records.add(record, @history.mark())
  @admit([@records.slot_of(id)])
  id
}

// Adds records, and returns their ids in the same order. For a large batch, this is several times
// as fast as adding each.
pub fn Crossfilter.add_all(edit self, take batch: List<Record>) -> ignorable List<Id> {
  claim result.size == batch.size
    and every at, id in result { identical(@get(id), some(batch[at])) }

  @make_room(batch.size)
  @history.note_event(:arrival, batch.size)
  ids = @records.add_all(batch, @history.mark())
  @admit(ids.map(id => @records.slot_of(id)))
  ids
}

// Puts another record in place of one, whether or not that passes the filters. The new one has the
// same id and the same place in the order of arrival, and is subject to the current filters at
// once. Returns false, and changes nothing, if the id finds no record.
pub fn Crossfilter.replace(edit self, id: Id, take record: Record) -> ignorable Bool {
  claim result == ((old self).get(id) is not none)
  claim if result { identical(@get(id), some(old record)) } else { identical(self, old self) }
  claim every other: Id { other == id or identical(@get(other), (old self).get(other)) }
  claim @size == old @size

  if @get(id) is none { return false }

  // To the masks and the totals, one record arrives and another leaves.
  @make_room(1)
  slot = @records.slot_of(id)
  @history.note_event(:replacement, slot)
  new_slot = @records.replace(slot, record)
  @start_counting([new_slot])
  @stop_counting([slot])
  @waiting.add_replacement(edit @axes, @records, new_slot, @most_waiting())
  true
}

// Removes a record. Returns false if it had already been removed.
pub fn Crossfilter.remove(edit self, id: Id) -> ignorable Bool {
  if @get(id) is none { return false }
  @evict([@records.slot_of(id)])
  true
}

// Removes the records that match, whether or not they pass the filters, and returns how many there
// were. It looks at every record.
pub fn Crossfilter.remove_where(edit self, matches: fn(Record) -> Bool) -> ignorable Size {
  var slots = List<Size>()
  for word in 0..@masks.word_count() {
    each_slot(word, @masks.present(word), slot => {
      @records.prefetch(step_to_fetch(slot))
      if matches(@records.at(slot)) { slots.push(slot) }
    })
  }

  if slots.is_empty() { return 0 }
  @evict(slots)
  slots.size
}

// Replaces a dimension's filter. To clear it, pass `:all`.
pub fn Crossfilter.filter<Record: Owned, K: Owned + Ordered + Copy>(
  edit self,
  dimension: Dimension<Record, K>,
  take filter: Filter<K>,
) {
  claim identical(@records, old @records)

  @move(dimension, filter)
}

// Returns a record, whether or not it passes the filters.
pub inline fn Crossfilter.get(self, id: Id) -> read Record? { @records.get(id) }

// Returns the records that pass every filter, in no particular order.
pub fn Crossfilter.selected(self) -> List<Row<Record>> {
  @masks.selected_slots().map(slot => @row_at(slot))
}

// Returns at most `count` of the records that pass every filter, starting from the lowest key. Ties
// are in order of arrival, and a NaN counts as higher than any other key. On a tag dimension, a
// record is placed by its lowest key that passes, or by its lowest of all under `:all_of`. Those
// with no keys come last.
pub fn Crossfilter.lowest<Record: Owned, K: Owned + Ordered + Copy>(
  self,
  dimension: Dimension<Record, K>,
  count: Size,
) -> List<Row<Record>> {
  from self

  @first_rows(dimension, :ascending, count)
}

// Like `lowest`, but in the opposite order. On a tag dimension, a record is placed by the highest
// of those keys, and those with none still come last.
pub fn Crossfilter.highest<Record: Owned, K: Owned + Ordered + Copy>(
  self,
  dimension: Dimension<Record, K>,
  count: Size,
) -> List<Row<Record>> {
  from self

  @first_rows(dimension, :descending, count)
}

// This catches a dimension from another crossfilter, unless this one added an equal key after the
// same history. It isn't a `require`, since no caller could prove it, and each would be warned of
// its cost.
fn Crossfilter.index_of(self, name: AxisName) -> Size {
  if not (@axes.get(name.index) is some(axis) and axis.key_name().matches(name.key)) {
    panic("this dimension belongs to another crossfilter")
  }

  name.index
}
