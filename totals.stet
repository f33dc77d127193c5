// Grouped totals, which catch up with their crossfilter each time that they're read.

part of crossfilter

// Records that cross a boundary together are scattered in memory, so each is fetched this many
// changes before it's needed.
const lookahead = 24

// Records are added to totals and removed from them in batches of about this many.
const batch_size = 1024

// Keeps a total for each group of records. Use it only with one crossfilter, and always pass
// `current` the same functions.
pub type Totals<Record: Owned, Group: Owned + Key, Total: Owned> {
  ignored: Size?,
  groups: Groups<Group, Total>,

  // The slots whose records the groups reflect.
  counted: List<u64> = [],

  // This is none if the groups need a recount.
  last_read: Progress? = none,
}

// How much has happened to a crossfilter.
data Progress { changes: Int, crossings: Int, removals: Int }

fn Crossfilter.progress(self) -> Progress {
  Progress { changes: @journal.end(), crossings: @crossings, removals: @records.removals() }
}

// The totals of the groups that have any records.
pub type Groups<Group: Owned + Key, Total: Owned> { zero: Total, tallies: Map<Group, Tally<Total>> }

type Tally<Total: Owned> { count: Size, total: Total }

// A group, how many of its records count, and their total.
pub data GroupTotal<Group, Total> { group: Group, count: Size, total: Total }

// Makes totals for one dimension's chart. They reflect every filter except that dimension's own.
// Each group's total starts at `zero`.
pub fn Totals.of<Record: Owned, Group: Owned + Key, Total: Owned, K: Owned>(
  dimension: Dimension<Record, K>,
  take zero: Total,
) -> Totals<Record, Group, Total> {
  Totals { ignored: dimension.index, groups: Groups { zero, tallies: Map() } }
}

// Makes totals that reflect every filter.
pub fn Totals.of_selected(take zero: Total) -> Totals<Record, Group, Total> {
  Totals { ignored: none, groups: Groups { zero, tallies: Map() } }
}

// Brings the totals up to date, and returns them. The first call counts every record. Later ones
// visit only the records that have begun or ceased to count since, unless there have been so many
// changes that a recount is less work.
//
// `remove` has to undo `add` exactly, and the order of additions mustn't matter.
pub fn Totals.current<Record: Owned, Group: Owned + Key + Copy, Total: Owned + Copy>(
  edit self,
  source: Crossfilter<Record>,
  group_of: fn(Record) -> Group,
  add: fn(edit Total, Record),
  remove: fn(edit Total, Record),
) -> edit Groups<Group, Total> {
  now = source.progress()
  if @last_read is some(then) and then.crossings > now.crossings {
    panic("these totals belong to another crossfilter")
  }

  if @last_read == now { return @groups }

  // This stays none until the end, so that the next call recounts if the caller's code panics.
  last_read = @last_read.take()
  counting = source.masks.counting(@ignored)
  @counted.grow_to(source.masks.word_count(), 0)
  var changes: [Change]? = none
  if last_read is some(then) and not @needs_recount(source, then, counting) {
    changes = source.journal.since(then.changes)
  } else {
    @groups.tallies.clear()
    @counted.fill(0)
  }

  var batch = Batch {}
  for step in 0..(changes?.size else @counted.size) {
    var word = step
    if changes is some(noted) {
      if noted[step].dimension is some(moved) and moved == @ignored { continue }
      word = noted[step].word
    }

    batch.note(word, edit @counted[word], counting.at(word))
    if batch.is_full() {
      @groups.apply(edit batch, source.records, group_of, add, remove)
    }
  }

  @groups.apply(edit batch, source.records, group_of, add, remove)
  @last_read = now
  @groups
}

// Totals recount if a record that they'd subtract is gone, or if they're far behind and it's less
// work.
fn Totals.needs_recount(
  self,
  source: Crossfilter<Record>,
  then: Progress,
  counting: Counting,
) -> Bool {
  if source.records.removed_since(then.removals) is none { return true }
  if source.crossings - then.crossings <= source.records.slot_count() { return false }

  var saving = 0
  for word, bits in @counted {
    saving += (bits ^ counting.at(word)).count_ones() - counting.at(word).count_ones()
  }

  saving > 0
}

// The slots whose records are about to be added to totals, or removed from them.
type Batch { entering: List<Size> = [], leaving: List<Size> = [] }

inline fn Batch.note(edit self, word: Size, edit counted: u64, counting: u64) {
  if counted == counting { return }
  each_slot(word, counting & ~counted, slot => @entering.push(slot))
  each_slot(word, counted & ~counting, slot => @leaving.push(slot))
  counted = counting
}

fn Batch.is_full(self) -> Bool { @entering.size + @leaving.size >= batch_size }

fn Groups.apply<Group: Owned + Key + Copy, Total: Owned + Copy, Record: Owned>(
  edit self,
  edit batch: Batch,
  records: Records<Record>,
  group_of: fn(Record) -> Group,
  add: fn(edit Total, Record),
  remove: fn(edit Total, Record),
) {
  each_record(records, batch.leaving, record => @leave(group_of(record), record, remove))
  each_record(records, batch.entering, record => @enter(group_of(record), record, add))
  batch.leaving.clear()
  batch.entering.clear()
}

inline fn each_record<Record: Owned>(records: Records<Record>, slots: [Size], visit: fn(Record)) {
  for slot in slots.first_items(lookahead) { records.prefetch(slot) }
  for at, slot in slots {
    if at + lookahead < slots.size { records.prefetch(slots[at + lookahead]) }
    visit(records.at(slot))
  }
}

// The number of groups that have any records.
pub fn Groups.size(self) -> Size { @tallies.size }

// Returns a group's total, which is the starting value if none of its records count.
pub fn Groups.total(self, group: read Group) -> read Total {
  from self

  if @tallies.get(group) is some(tally) { tally.total } else { @zero }
}

// Returns how many of a group's records count.
pub fn Groups.count(self, group: read Group) -> Size { @tallies.get(group)?.count else 0 }

// Returns a copy of each group that has any records, in ascending order of group.
pub fn Groups.sorted<Group: Owned + Key + Ordered + Copy, Total: Owned + Copy>(
  self,
) -> List<GroupTotal<Group, Total>> {
  var list =
    @tallies.map((group, tally) => { GroupTotal { group, count: tally.count, total: tally.total } })

  list.sort_with((a, b) => a.group < b.group)
  list
}

fn Groups.enter<Group: Owned + Key + Copy, Total: Owned + Copy, Record>(
  edit self,
  group: Group,
  record: Record,
  add: fn(edit Total, Record),
) {
  edit tally = @tallies.get_or_insert_by(group, () => Tally { count: 0, total: @zero })
  tally.count += 1
  add(edit tally.total, record)
}

// An empty group is dropped, since a recount wouldn't have it.
fn Groups.leave<Group: Owned + Key, Total: Owned, Record>(
  edit self,
  group: Group,
  record: Record,
  remove: fn(edit Total, Record),
) {
  edit tally =
    @tallies.get(group) else panic("totals need the same crossfilter and group_of each time")
  tally.count -= 1
  remove(edit tally.total, record)
  if tally.count == 0 { _ = @tallies.swap_remove(group) }
}
