// The groups of one Totals, and the records that enter and leave them.

part of crossfilter

// The totals of the groups that have any records.
pub type Groups<Group: Owned + Key, Total: Owned> {
  zero: Total,

  // A group's number is its position in both of these. An empty group keeps its number for a while,
  // since its records may well come back.
  keys: Map<Group, ()> = Map(),
  tallies: List<Tally<Total>> = [],
  filled_count: Size = 0,

  // For each slot, one more than the number of its record's group, or 0 if that isn't known. So a
  // record that crosses again and again is only grouped once.
  numbers: Column = Column.new(),

  // The same for records that have a list of groups: their numbers, ascending and once each.
  lists: ListColumn = ListColumn.new(),
  last_grouped: Size? = none,

  // The groups' numbers, in a guess at their order, and the slot that was last put in each group.
  listing: List<Size> = [],
  examples: List<Size> = [],
}

type Tally<Total: Owned> { count: Size, total: Total }

// The groups that a record is in. A list may be empty, and may have repeats.
internal type Label<Group: Owned> = one(Group) | several(List<Group>)

// A group, how many of its records count, and their total.
pub data GroupTotal<Group, Total> { group: Group, count: Size, total: Total }

// The number of groups that have any records.
pub fn Groups.size(self) -> Size { @filled_count }

// Returns a group's total, which is the starting value if none of its records count.
pub fn Groups.total(self, group: read Group) -> read Total {
  from self

  if @keys.position(group) is some(number) { @tallies[number].total } else { @zero }
}

// Returns how many of a group's records count.
pub fn Groups.count(self, group: read Group) -> Size {
  if @keys.position(group) is some(number) { @tallies[number].count } else { 0 }
}

// Returns a copy of each group that has any records, in ascending order of group.
pub fn Groups.sorted<Group: Owned + Key + Ordered + Copy, Total: Owned + Copy>(
  self,
) -> List<GroupTotal<Group, Total>> {
  var list = List<GroupTotal<Group, Total>>()
  list.reserve_exact(@filled_count)
  for number in @listing {
    tally = @tallies[number]
    if tally.count == 0 { continue }
    list.push(GroupTotal { group: @keys.key_at(number), count: tally.count, total: tally.total })
  }

  list.sort_with((a, b) => a.group < b.group)
  list
}

// Has records enter their groups if `step` is 1, or leave them if it's -1. `change` adds each one
// to its group's total, or removes it.
inline fn Groups.tally<Group: Owned + Key + Copy, Total: Owned + Copy, Record: Owned>(
  edit self,
  records: Records<Record>,
  slots: [Size],
  step: Int,
  label_of: fn(Record) -> Label<Group>,
  change: fn(edit Total, Record),
) {
  spec labels = labels_of(records, label_of)

  claim if (old self).remembers(labels) { @has_tallied(old self, slots, step, labels) }

  first = slots.first() else return
  for slot in slots.first_items(stretch) { records.prefetch(slot) }
  @check_group(records, first, label_of)

  // The optimizer can work this out, and leave the lists out of an ordinary chart's loop.
  has_lists = label_of(records.at(first)) is :several(_)
  var filled: Int = @filled_count
  for at, slot in slots {
    invariant if (old self).remembers(labels) { @has_tallied(old self, slots[..at], step, labels) }

    if slots.get(step_to_fetch(at)) is some(later) {
      records.prefetch(later)
      @numbers.prefetch(later)
    }

    record = records.at(slot)
    var number = @numbers.at(slot) - 1
    if number < 0 and not (has_lists and @lists.has(slot)) {
      match label_of(record) {
        :one(group) => number = @remember(slot, group)
        :several(groups) => @remember_list(slot, groups)
      }
    }

    prove if (old self).remembers(labels) { @has_tallied(old self, slots[..at], step, labels) }
    if number >= 0 {
      @tallies[number].pass(record, step, @zero, edit filled, change)
    } else {
      filled += @tally_list(slot, record, step, change)
    }
  }

  @filled_count = filled
}

// Has one record enter or leave a group. `filled` counts the groups that have any.
inline fn Tally.pass<Total: Owned + Copy, Record: Owned>(
  edit self,
  record: Record,
  step: Int,
  zero: Total,
  edit filled: Int,
  change: fn(edit Total, Record),
) {
  if @count + step < 0 {
    panic("totals need the same crossfilter and group_of each time")
  }

  filled += Int(@count == 0)
  @count += step
  change(edit @total, record)

  // An empty group starts again from zero, as it would in a recount.
  if @count == 0 {
    @total = zero
    filled -= 1
  }
}

// The same for each group in a slot's list. Returns how many more groups that leaves filled.
fn Groups.tally_list<Group: Owned + Key, Total: Owned + Copy, Record: Owned>(
  edit self,
  slot: Size,
  record: Record,
  step: Int,
  change: fn(edit Total, Record),
) -> Int {
  spec numbers = (old @lists).list_at(slot)

  claim if @lists.has(slot) { have_stepped(@tallies, old @tallies, numbers, step) }

  var filled = 0
  for place in 0..@lists.size_at(slot) {
    invariant if @lists.has(slot) { have_stepped(@tallies, old @tallies, numbers[..place], step) }

    @tallies[@lists.item_at(slot, place)].pass(record, step, @zero, edit filled, change)
  }

  filled
}

// Notes a slot's group, and returns its number.
inline fn Groups.remember<Group: Owned + Key + Copy, Total: Owned + Copy>(
  edit self,
  slot: Size,
  group: Group,
) -> Size {
  claim if old @keys.size == old @tallies.size {
    @has_grown_from(old self) and @keys.position(group) == result
  }

  claim every other: Size {
    @numbers.at(other) == if other == slot { result + 1 } else { (old self).numbers.at(other) }
  }

  number = @number_of(group)
  @numbers.set(slot, number + 1)
  @examples[number] = slot
  @last_grouped = slot
  number
}

// Notes a slot's groups.
fn Groups.remember_list<Group: Owned + Key + Copy, Total: Owned + Copy>(
  edit self,
  slot: Size,
  groups: [Group],
) {
  // However often a group is given, the list has it once.
  claim if old @keys.size == old @tallies.size {
    @has_grown_from(old self) and lists_each(@lists.list_at(slot), @keys, groups)
  }

  claim @lists.has(slot)
    and every other: Size { other == slot or @lists.agrees_at(other, old @lists) }

  var numbers = List<Size>()
  for at, group in groups {
    invariant if old @keys.size == old @tallies.size {
      @has_grown_from(old self)
        and numbers.size == at
        and every place, number in numbers { @keys.position(groups[place]) == number }
    }

    numbers.push(@number_of(group))
  }

  prove if old @keys.size == old @tallies.size {
    every group: Group {
      groups.has(group) == (@keys.position(group) is some(number) and numbers.has(number))
    }
  }

  @lists.set(slot, once_each(numbers))
  @last_grouped = slot
}

// Sorts numbers, and drops the repeats.
fn once_each(take numbers: List<Size>) -> List<Size> {
  claim every number: Size { result.count_of(number) == Int(numbers.has(number)) } by {
    ascending_has_no_repeats(result, number)
  }

  var distinct = take numbers
  distinct.sort()
  distinct.dedup()
  distinct
}

// Groups one record again, to notice a caller who has passed another function or other records.
fn Groups.check_group<Group: Owned + Key, Total: Owned, Record: Owned>(
  self,
  records: Records<Record>,
  slot: Size,
  label_of: fn(Record) -> Label<Group>,
) {
  known = @numbers.at(slot)
  if known == 0 and not @lists.has(slot) { return }
  is_unchanged = match label_of(records.at(slot)) {
    :one(group) => known > 0 and group == @keys.key_at(known - 1)
    :several(groups) => known == 0 and @has_list(slot, groups)
  }

  if not is_unchanged {
    panic("totals need the same crossfilter and group_of each time")
  }
}

// Whether a slot's list has just these groups.
fn Groups.has_list(self, slot: Size, groups: [Group]) -> Bool {
  numbers = groups.filter_map(group => @keys.position(group).map(Size))
  known = List.filled_by(@lists.size_at(slot), place => @lists.item_at(slot, place))
  numbers.size == groups.size and once_each(numbers) == known
}

// Returns a group's number, and gives it one if it's new.
inline fn Groups.number_of<Group: Owned + Key + Copy, Total: Owned + Copy>(
  edit self,
  group: Group,
) -> Size {
  claim if old @keys.size == old @tallies.size {
    @has_grown_from(old self) and @keys.position(group) == result
  }

  @keys.position(group) else @add_group(group)
}

// Returns the new group's number.
fn Groups.add_group<Group: Owned + Key + Copy, Total: Owned + Copy>(
  edit self,
  group: Group,
) -> Size {
  @keys.put(group, ())
  @tallies.push(Tally { count: 0, total: @zero })
  @listing.push(@tallies.size - 1)
  @examples.push(0)
  @tallies.size - 1
}

// A chart's groups are usually in the order of its dimension's keys, so listing them that way
// leaves `sorted` with next to nothing to do. They can't be sorted here, as they needn't have an
// order.
fn Groups.guess_order(edit self, sort: fn([Size]) -> List<Size>) {
  var slots = List<Size>(), others = List<Size>()
  for number in @listing {
    slot = @examples[number]
    if @numbers.at(slot) == number + 1 { slots.push(slot) } else { others.push(number) }
  }

  @listing = sort(slots).map(slot => Size(@numbers.at(slot) - 1)) + others
}

// Empties every group, and still remembers which one each record belongs to.
fn Groups.empty<Group: Owned + Key, Total: Owned + Copy>(edit self) {
  @tallies.fill(Tally { count: 0, total: @zero })
  @filled_count = 0
}

// Goes back to earlier tallies. Any group that has been numbered since was empty then.
fn Groups.restore<Group: Owned + Key, Total: Owned + Copy>(
  edit self,
  take tallies: List<Tally<Total>>,
) {
  claim if tallies.size <= @keys.size {
    @tallies.size == @keys.size and every group: Group {
      count_in(@keys, @tallies, group) == count_in(@keys, tallies, group)
    }
  }

  @tallies = tallies
  @tallies.grow_to(@keys.size, Tally { count: 0, total: @zero })
  @filled_count = @tallies.count(tally => tally.count > 0)
}

fn Groups.forget_all(edit self) {
  @keys.clear()
  @tallies.clear()
  @filled_count = 0
  @renumber()
}

fn Groups.renumber(edit self) {
  @numbers = Column.new()
  @lists = ListColumn.new()
  @listing = List.filled_by(@tallies.size, number => Size(number))
  @examples = List.filled(@tallies.size, Size(0))
}

// Other records may take these slots. Once their lists waste too much room, all the lists are
// dropped, and records are grouped again as they cross.
fn Groups.forget_slots(edit self, slots: [Size], allowance: Size) {
  claim every slot: Size {
    @numbers.at(slot) == if slots.has(slot) { 0 } else { (old self).numbers.at(slot) }
  }

  claim every slot: Size {
    if @lists.has(slot) { not slots.has(slot) and @lists.agrees_at(slot, old @lists) }
  }

  for slot in slots {
    @numbers.set(slot, 0)
    @lists.forget(slot)
  }

  if @lists.is_wasteful(allowance) { @lists = ListColumn.new() }
}

// Drops the empty groups, if they outnumber the others by more than `allowance`. That changes the
// others' numbers, so records have to be grouped again. Returns whether it did.
fn Groups.drop_empty_groups(edit self, allowance: Size) -> Bool {
  claim result or identical(self, old self)
  claim if result and old @keys.size == old @tallies.size {
    @remembers([]) and @counts_as(old self)
  }

  if @tallies.size <= 2 * @filled_count + allowance { return false }
  groups = replace(edit @keys, Map()).into_list()
  for number, (group, _) in take groups {
    spec kept = @tallies[..number].filter(tally => tally.count > 0)

    invariant number <= @tallies.size and @keys.size == kept.size
    invariant every other: Group {
      count_in(@keys, kept, other) == count_in(old @keys, @tallies[..number], other)
        and (not @keys.has(other) or ((old @keys).position(other) is some(at) and at < number))
    }

    if @tallies[number].count > 0 { @keys.put(group, ()) }
  }

  @tallies.retain(tally => tally.count > 0)
  @renumber()
  true
}
