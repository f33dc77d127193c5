// Grouped totals, which catch up with their crossfilter each time that they're read.

part of crossfilter

// Records that cross a boundary together are scattered in memory, so each is fetched this many
// changes before it's needed.
const lookahead = 16

// Keeps a total for each group of records. Use it only with one crossfilter, and always pass
// `current` the same functions.
pub type Totals<Record: Owned, Group: Owned + Key, Total: Owned> {
  ignored: Bit?,
  groups: Groups<Group, Total>,

  // The number of the first change that the groups don't reflect, or none if they need a recount.
  next_change: Int? = none,
}

// The totals of the groups that have any records.
pub type Groups<Group: Owned + Key, Total: Owned> { zero: Total, tallies: Map<Group, Tally<Total>> }

type Tally<Total: Owned> { count: Size, total: Total }

// A group, how many of its records count, and their total.
pub data GroupTotal<Group, Total> { group: Group, count: Size, total: Total }

// Makes totals for one dimension's chart. They reflect every filter except that dimension's own.
// Each group's total starts at `zero`.
pub fn Totals.of<Record: Owned, Group: Owned + Key, Total: Owned, K: Owned>(
  dimension: Dimension<Record, K>,
  take zero: Total,
) -> Totals<Record, Group, Total> {
  Totals { ignored: bit_of(dimension.index), groups: Groups { zero, tallies: Map() } }
}

// Makes totals that reflect every filter.
pub fn Totals.of_selected(take zero: Total) -> Totals<Record, Group, Total> {
  Totals { ignored: none, groups: Groups { zero, tallies: Map() } }
}

// Brings the totals up to date, and returns them. The first call counts every record. Later ones
// visit only the records that have begun or ceased to count since, unless there have been so many
// changes that a recount is less work.
//
// `remove` has to undo `add` exactly, and the order of additions mustn't matter.
pub fn Totals.current<Record: Owned, Group: Owned + Key + Copy, Total: Owned + Copy>(
  edit self,
  source: Crossfilter<Record>,
  group_of: fn(Record) -> Group,
  add: fn(edit Total, Record),
  remove: fn(edit Total, Record),
) -> edit Groups<Group, Total> {
  if @next_change is some(next) and next > source.journal.end() {
    panic("these totals belong to another crossfilter")
  }

  // This stays none until the end, so that the next call recounts if the caller's code panics.
  if @next_change.take() is some(next) and next >= source.journal.start {
    for number in next..source.journal.end() {
      if number + lookahead < source.journal.end() {
        source.records.prefetch(source.journal.at(number + lookahead).slot)
      }

      change = source.journal.at(number)
      if not change.concerns(@ignored) { continue }
      record = source.records.at(change.slot)
      if change.enters {
        @groups.enter(group_of(record), record, add)
      } else {
        @groups.leave(group_of(record), record, remove)
      }
    }
  } else {
    @groups.tallies.clear()
    for slot in 0..source.records.slot_count() {
      if not source.masks.passes(slot, @ignored) { continue }
      record = source.records.at(slot)
      @groups.enter(group_of(record), record, add)
    }
  }

  @next_change = source.journal.end()
  @groups
}

// The number of groups that have any records.
pub fn Groups.size(self) -> Size { @tallies.size }

// Returns a group's total, which is the starting value if none of its records count.
pub fn Groups.total(self, group: read Group) -> read Total {
  from self

  if @tallies.get(group) is some(tally) { tally.total } else { @zero }
}

// Returns how many of a group's records count.
pub fn Groups.count(self, group: read Group) -> Size { @tallies.get(group)?.count else 0 }

// Returns a copy of each group that has any records, in ascending order of group.
pub fn Groups.sorted<Group: Owned + Key + Ordered + Copy, Total: Owned + Copy>(
  self,
) -> List<GroupTotal<Group, Total>> {
  var list =
    @tallies.map((group, tally) => { GroupTotal { group, count: tally.count, total: tally.total } })

  list.sort_with((a, b) => a.group < b.group)
  list
}

fn Groups.enter<Group: Owned + Key + Copy, Total: Owned + Copy, Record>(
  edit self,
  group: Group,
  record: Record,
  add: fn(edit Total, Record),
) {
  edit tally = @tallies.get_or_insert_by(group, () => Tally { count: 0, total: @zero })
  tally.count += 1
  add(edit tally.total, record)
}

// An empty group is dropped, since a recount wouldn't have it.
fn Groups.leave<Group: Owned + Key, Total: Owned, Record>(
  edit self,
  group: Group,
  record: Record,
  remove: fn(edit Total, Record),
) {
  edit tally =
    @tallies.get(group) else panic("totals need the same crossfilter and group_of each time")
  tally.count -= 1
  remove(edit tally.total, record)
  if tally.count == 0 { _ = @tallies.swap_remove(group) }
}
