// Grouped totals, which catch up with their crossfilter each time that they're read.

part of crossfilter

// Clearing out empty groups or unused lists means grouping records again. So totals put up with a
// few of those, and with one more for this many words of the masks.
const least_spare = 16
const words_per_spare = 4

// Keeps a total for each group of records. Use it only with one crossfilter, and always read it
// by the same call, with the same functions.
pub type Totals<Record: Owned, Group: Owned + Key, Total: Owned> {
  ignored: AxisName?,
  groups: Groups<Group, Total>,

  // The slots whose records the groups reflect.
  counted: List<u64> = [],
  snapshots: List<Snapshot<Total>> = [],

  // When the groups' order was last guessed, and how many groups there were.
  guessed: Guess = Guess { crossings: 0, group_count: 0 },

  // This is none if the groups need a recount.
  last_read: Progress? = none,
}

data Guess { crossings: Int, group_count: Size }

// How much has happened to a crossfilter.
data Progress { version: Version, changes: Int, crossings: Int, removals: Int, size: Size }

fn Crossfilter.progress(self) -> Progress {
  Progress {
    version: @history.now,
    changes: @journal.end(),
    crossings: @crossings,
    removals: @records.removals(),
    size: @size,
  }
}

// Makes totals for one dimension's chart. They reflect every filter except that dimension's own.
// Each group's total starts at `zero`.
pub fn Totals.of<Record: Owned, Group: Owned + Key, Total: Owned, K: Owned>(
  dimension: Dimension<Record, K>,
  take zero: Total,
) -> Totals<Record, Group, Total> {
  claim result.ignored?.index == dimension.axis.index

  Totals { ignored: dimension.axis, groups: Groups { zero } }
}

// Makes totals that reflect every filter.
pub fn Totals.of_selected(take zero: Total) -> Totals<Record, Group, Total> {
  claim result.ignored is none

  Totals { ignored: none, groups: Groups { zero } }
}

// Brings the totals up to date, and returns them. The first call counts every record. Later ones
// visit only the records that have begun or ceased to count since, unless they're so far behind
// that they have to recount, or that's less work.
//
// `remove` has to undo `add` exactly, and the order of additions mustn't matter. A total never
// holds two records that weren't in the crossfilter at the same time.
pub fn Totals.current<Record: Owned, Group: Owned + Key + Copy, Total: Owned + Copy>(
  edit self,
  source: Crossfilter<Record>,
  group_of: fn(Record) -> Group,
  add: fn(edit Total, Record),
  remove: fn(edit Total, Record),
) -> edit Groups<Group, Total> {
  @update(source, record => :one(group_of(record)), add, remove)
  @groups
}

// Like `current`, for a chart that gives each record a list of groups. The record counts once, in
// full, in each different one, so the groups' totals can add up to more than the whole.
pub fn Totals.current_in_each<Record: Owned, Group: Owned + Key + Copy, Total: Owned + Copy>(
  edit self,
  source: Crossfilter<Record>,
  groups_of: fn(Record) -> List<Group>,
  add: fn(edit Total, Record),
  remove: fn(edit Total, Record),
) -> edit Groups<Group, Total> {
  @update(source, record => :several(groups_of(record)), add, remove)
  @groups
}

// This has the claim for those two, which can't have one since they lend a place.
fn Totals.update<Record: Owned, Group: Owned + Key + Copy, Total: Owned + Copy>(
  edit self,
  source: Crossfilter<Record>,
  label_of: fn(Record) -> Label<Group>,
  add: fn(edit Total, Record),
  remove: fn(edit Total, Record),
) {
  spec labels = labels_of(source.records, label_of)

  // Each group's count matches a recount of the records whose masks fail no other filter.
  claim if (old self).is_ready_for(source, labels) {
    @match_recount(source, labels) and @is_ready_for(source, labels)
  }

  claim identical(@ignored, old @ignored)

  @check_source(source, label_of)
  @catch_up(source, label_of, add, remove)
}

fn Totals.catch_up<Record: Owned, Group: Owned + Key + Copy, Total: Owned + Copy>(
  edit self,
  source: Crossfilter<Record>,
  label_of: fn(Record) -> Label<Group>,
  add: fn(edit Total, Record),
  remove: fn(edit Total, Record),
) {
  spec labels = labels_of(source.records, label_of)
  spec is_fair = (old self).is_ready_for(source, labels)

  claim if is_fair { @adds_up(labels) }
  claim if (old self).follows(source) {
    is_exact(@counted, source.masks, @ignored?.index) and @follows(source)
  }

  claim identical(@ignored, old @ignored)

  now = source.progress()
  if @last_read == now { return }

  // This stays none until the end, so that the next call recounts if the caller's code panics.
  last_read = @last_read.take()
  backlog = @choose_start(source, last_read)
  prove if is_fair { @adds_up(labels) }
  @visit_changes(source, backlog, label_of, add, remove)
  @clean_up(source, backlog.removed)
  @last_read = now
}

// What totals have to look at: the records that were removed since they were last read, and the
// words of the masks that have changed. If `changes` is none, any word may have.
data Backlog { removed: [Size], changes: [Change]? }

// Totals usually catch up from where they are. This moves them to a snapshot or empties them, if
// that's less work or the only way, and returns what's left to do.
fn Totals.choose_start<Record: Owned, Group: Owned + Key, Total: Owned + Copy>(
  edit self,
  source: Crossfilter<Record>,
  last_read: Progress?,
) -> Backlog {
  from source

  // Either nothing has been counted, or a record that would have to be subtracted is gone.
  then = last_read else return @start_over(source)
  removed = source.records.removed_since(then.removals) else return @start_over(source)

  @grow_to(source.masks.word_count())
  counting = source.masks.counting(@ignored?.index)
  changes = source.journal.since(then.changes)

  // A snapshot is only good for the same records, and only a large move is missing from the
  // journal.
  if then.removals != source.records.removals() or then.size != source.size {
    @snapshots.clear()
  } else if changes is none {
    // That's room for the totals of every record, and of each part of any way to divide them.
    @skip_to_snapshot(counting, 2 * source.size)
  }

  is_far_behind = source.crossings - then.crossings > source.records.slot_count()
  if is_far_behind and distances_to(counting, @counted).favors_recount() {
    @empty()
    return Backlog { removed, changes: none }
  }

  Backlog { removed, changes }
}

// Begins a recount in which every record is grouped again, since any slot may have a new one.
fn Totals.start_over(edit self, source: Crossfilter<Record>) -> Backlog {
  claim every labels: List<Label<Group>?> { @adds_up(labels) }

  @groups.forget_all()
  @snapshots.clear()
  @counted = List.filled(source.masks.word_count(), 0)
  Backlog { removed: [], changes: none }
}

// Begins a recount in which records keep the groups that are remembered for them.
fn Totals.empty<Record: Owned, Group: Owned + Key, Total: Owned + Copy>(edit self) {
  claim every labels: List<Label<Group>?> {
    if (old self).adds_up(labels) { @adds_up(labels) }
  }

  @groups.empty()
  @counted.fill(0)
}

// New slots haven't been counted.
fn Totals.grow_to(edit self, word_count: Size) {
  claim every labels: List<Label<Group>?> {
    if (old self).adds_up(labels) { @adds_up(labels) }
  } by {
    same_recount(old @counted, @counted, labels)
  }

  @counted.grow_to(word_count, 0)
}

// This is for after a read, and changes no total. It forgets the groups of the removed records,
// whose slots may be reused, and keeps the groups few and nearly in order.
fn Totals.clean_up(edit self, source: Crossfilter<Record>, removed: [Size]) {
  allowance = @counted.size / words_per_spare + least_spare
  @groups.forget_slots(removed, allowance)
  if @groups.drop_empty_groups(allowance) { @snapshots.clear() }
  @guess_order(source)
}

// Panics if the totals were last read from another crossfilter. If it's too late to tell, they'll
// recount, which is right either way.
fn Totals.check_source(
  edit self,
  source: Crossfilter<Record>,
  label_of: fn(Record) -> Label<Group>,
) {
  if @ignored is some(name) { _ = source.index_of(name) }
  then = @last_read else return
  match source.history.origin_of(then.version) {
    :foreign => panic("these totals belong to another crossfilter")
    :too_old_to_tell => @last_read = none

    // A history doesn't say what's in the records, so the one that was grouped last is tried too.
    :ours => if @groups.last_grouped is some(slot)
        and source.records.removed_since(then.removals) is not none {
      @groups.check_group(source.records, slot, label_of)
    }
  }
}

// This waits until enough has happened that its cost won't be noticed.
fn Totals.guess_order(edit self, source: Crossfilter<Record>) {
  group_count = @groups.tallies.size
  if group_count == @guessed.group_count or group_count < 16 { return }
  if source.crossings - @guessed.crossings < 64 * group_count { return }
  index = @ignored?.index else return
  :ordinary(axis) = source.axes[index] else return
  @groups.guess_order(slots => axis.sorted(source.records, slots))
  @guessed = Guess { crossings: source.crossings, group_count }
}

// How many records it would take to bring totals up to date, from where they are or by a recount.
data Distances { from_here: Size, from_nothing: Size, counted_now: Size }

simd fn distances_to(counting: Counting, counted: [u64]) -> Distances {
  var from_here = 0, from_nothing = 0, counted_now = 0
  for word, bits in counted {
    from_here += (bits ^ counting.at(word)).count_ones()
    from_nothing += counting.at(word).count_ones()
    counted_now += bits.count_ones()
  }

  Distances { from_here, from_nothing, counted_now }
}

fn Distances.favors_recount(self) -> Bool { @from_nothing < @from_here }
