// The terms that the claims on totals use, and their lemmas.

part of crossfilter

// What some totals found when they'd read up to change `number`: whether one slot counted for them.
data Sighting { slot: Size, counted: Bool, ignored: Size?, number: Int }

// Whether that's still so, or else the journal will have the totals look again.
spec fn Sighting.is_covered(self, masks: Masks, journal: Journal) -> Bool {
  journal.has_reached(@number)
    and (masks.counts(@slot, @ignored) == @counted
      or journal.tells_of(@slot / 64, @number, @ignored))
}

spec fn is_journaled(
  masks: Masks,
  journal: Journal,
  old_masks: Masks,
  old_journal: Journal,
) -> Bool {
  masks.word_count() >= old_masks.word_count() and every sighting: Sighting {
    if sighting.is_covered(old_masks, old_journal) { sighting.is_covered(masks, journal) }
  }
}

spec fn is_exact(counted: [u64], masks: Masks, ignored: Size?) -> Bool {
  counted.size <= masks.word_count()
    and every slot: Size { holds(counted, slot) == masks.counts(slot, ignored) }
}

// The same, apart from the words that are still to be looked at.
spec fn is_exact_but_for(
  counted: [u64],
  masks: Masks,
  ignored: Size?,
  changes: [Change]?,
  step: Int,
) -> Bool {
  counted.size <= masks.word_count() and every slot: Size {
    holds(counted, slot) == masks.counts(slot, ignored)
      or if changes is some(noted) {
        any at, change in noted {
          at >= step and change.word == slot / 64 and change.concerns(ignored)
        }
      } else {
        slot / 64 >= step
      }
  }
}

// Whether the journal has all that the totals have missed. That's so of new totals, and of those
// that have just been read, and no change to the crossfilter makes it false.
spec fn Totals.follows(self, source: Crossfilter<Record>) -> Bool {
  then = @last_read else return true
  @counted.size <= source.masks.word_count() and every slot: Size {
    sighting = Sighting {
      slot,
      counted: holds(@counted, slot),
      ignored: @ignored?.index,
      number: then.changes,
    }

    sighting.is_covered(source.masks, source.journal)
  }
}

fn known_label<Record: Owned, Group: Owned + Key>(
  slot: Size,
  records: Records<Record>,
  label_of: fn(Record) -> Label<Group>,
) -> Label<Group>? {
  if records.is_stored(slot) { some(label_of(records.at(slot))) } else { none }
}

// The groups of each slot's record, or none if it's vacant.
spec fn labels_of<Record: Owned, Group: Owned + Key>(
  records: Records<Record>,
  label_of: fn(Record) -> Label<Group>,
) -> [Label<Group>?] {
  opaque

  claim result.size == records.slot_count()
  claim every slot, label in result { identical(label, known_label(slot, records, label_of)) }

  range_list(0, records.slot_count()).map(slot => known_label(slot, records, label_of))
}

spec fn is_member<Group: Owned + Key>(slot: Int, group: Group, labels: [Label<Group>?]) -> Bool {
  0 <= slot < labels.size and labels[slot] is some(label) and match label {
    :one(own) => own == group
    :several(groups) => groups.has(group)
  }
}

// How many of a set of slots are in a group.
spec fn recount<Group: Owned + Key>(counted: [u64], group: Group, labels: [Label<Group>?]) -> Int {
  range_list(0, labels.size).count(slot => holds(counted, slot) and is_member(slot, group, labels))
}

// The same for a list of slots.
spec fn members<Group: Owned + Key>(slots: [Size], group: Group, labels: [Label<Group>?]) -> Int {
  slots.count(slot => is_member(slot, group, labels))
}

spec fn count_in<Group: Owned + Key, Total: Owned>(
  keys: Map<Group, ()>,
  tallies: [Tally<Total>],
  group: Group,
) -> Int {
  if keys.position(group) is some(number) and number < tallies.size {
    tallies[number].count
  } else {
    0
  }
}

// Whether the groups that are remembered for each slot are those of its record.
spec fn Groups.remembers(self, labels: [Label<Group>?]) -> Bool {
  @keys.size == @tallies.size
    and every slot: Size {
      @numbers.at(slot) == 0
        or (labels.get(slot) is some(some(:one(group)))
          and @keys.position(group) is some(number)
          and number + 1 == @numbers.at(slot))
    }
    and every slot: Size {
      not @lists.has(slot)
        or (labels.get(slot) is some(some(:several(groups)))
          and lists_each(@lists.list_at(slot), @keys, groups))
    }
}

// Whether a list has the number of each of these groups once, and no other.
spec fn lists_each<Group: Owned + Key>(
  numbers: [Size],
  keys: Map<Group, ()>,
  groups: [Group],
) -> Bool {
  (every number: Size { number < keys.size or numbers.count_of(number) == 0 })
    and every group: Group { times_listed(numbers, keys, group) == Int(groups.has(group)) }
}

spec fn times_listed<Group: Owned + Key>(
  numbers: [Size],
  keys: Map<Group, ()>,
  group: Group,
) -> Int {
  if keys.position(group) is some(number) { numbers.count_of(number) } else { 0 }
}

// Whether every group keeps the number that it had.
spec fn Groups.extends(self, earlier: Groups<Group, Total>) -> Bool {
  @keys.size >= earlier.keys.size and every group: Group {
    @keys.position(group) == earlier.keys.position(group)
      or (earlier.keys.position(group) is none
        and @keys.position(group) is some(number)
        and number >= earlier.keys.size)
  }
}

spec fn Groups.counts_as(self, other: Groups<Group, Total>) -> Bool {
  every group: Group {
    count_in(@keys, @tallies, group) == count_in(other.keys, other.tallies, group)
  }
}

// Whether the groups are the same, but for some new and empty ones.
spec fn Groups.has_grown_from(self, earlier: Groups<Group, Total>) -> Bool {
  @keys.size == @tallies.size and @extends(earlier) and @counts_as(earlier)
}

// Whether each count has changed by one step for each time that its number is listed.
spec fn have_stepped<Total: Owned>(
  tallies: [Tally<Total>],
  earlier: [Tally<Total>],
  numbers: [Size],
  step: Int,
) -> Bool {
  tallies.size == earlier.size and every number, tally in tallies {
    tally.count == earlier[number].count + step * numbers.count_of(number)
  }
}

spec fn Groups.has_tallied(
  self,
  earlier: Groups<Group, Total>,
  slots: [Size],
  step: Int,
  labels: [Label<Group>?],
) -> Bool {
  @remembers(labels) and @extends(earlier) and every group: Group {
    count_in(@keys, @tallies, group)
      == count_in(earlier.keys, earlier.tallies, group) + step * members(slots, group, labels)
  }
}

spec fn Groups.matches(
  self,
  tallies: [Tally<Total>],
  counted: [u64],
  labels: [Label<Group>?],
) -> Bool {
  tallies.size <= @keys.size and every group: Group {
    count_in(@keys, tallies, group) == recount(counted, group, labels)
  }
}

// Whether the groups, and each snapshot, match a recount of the slots that they last counted.
spec fn Totals.adds_up(self, labels: [Label<Group>?]) -> Bool {
  @groups.remembers(labels)
    and @groups.matches(@groups.tallies, @counted, labels)
    and every snapshot in @snapshots { @groups.matches(snapshot.tallies, snapshot.counted, labels) }
}

internal spec fn Crossfilter.labels<Record: Owned, Group: Owned + Key>(
  self,
  group_of: fn(Record) -> Group,
) -> [Label<Group>?] {
  labels_of(@records, record => Label<Group>.one(group_of(record)))
}

internal spec fn Crossfilter.list_labels<Record: Owned, Group: Owned + Key>(
  self,
  groups_of: fn(Record) -> List<Group>,
) -> [Label<Group>?] {
  labels_of(@records, record => Label<Group>.several(groups_of(record)))
}

// The main rule, for counts.
internal spec fn Totals.match_recount(
  self,
  source: Crossfilter<Record>,
  labels: [Label<Group>?],
) -> Bool {
  every group: Group {
    @groups.count(group) == range_list(0, labels.size)
      .count(slot => source.masks.counts(slot, @ignored?.index) and is_member(slot, group, labels))
  }
}

// Whether totals are fit to be read from a crossfilter. New ones are, and reading them or moving a
// boundary leaves them so.
internal spec fn Totals.is_ready_for(
  self,
  source: Crossfilter<Record>,
  labels: [Label<Group>?],
) -> Bool {
  @follows(source) and (@must_recount(source) or @adds_up(labels))
}

spec fn Totals.must_recount(self, source: Crossfilter<Record>) -> Bool {
  then = @last_read else return true
  source.records.has_released_since(then.removals)
}

// How much a batch will change a group's count.
spec fn Batch.gain<Group: Owned + Key>(self, group: Group, labels: [Label<Group>?]) -> Int {
  members(@entering, group, labels) - members(@leaving, group, labels)
}

spec fn Batch.gain_at(self, slot: Size) -> Int {
  @entering.count_of(slot) - @leaving.count_of(slot)
}

// Whether a batch has changed by as much as a recount has, for each group.
spec fn Totals.has_noted(self, batch: Batch, was: [u64], before: Batch) -> Bool {
  every labels: List<Label<Group>?> {
    every group: Group {
      batch.gain(group, labels) - before.gain(group, labels)
        == recount(@counted, group, labels) - recount(was, group, labels)
    }
  }
}

// Whether the only slots that have changed are ones that have ceased to count.
spec fn has_only_dropped(counted: [u64], was: [u64], counting: Counting) -> Bool {
  counted.size == was.size and every slot in 0..64 * counted.size {
    holds(counted, slot) == holds(was, slot)
      or not (holds(counted, slot) or has_bit(counting.at(slot / 64), slot % 64))
  }
}

// A batch that keeps up with each slot keeps up with each group.
proof fn gains_add_up<Group: Owned + Key>(
  before: Batch,
  was: [u64],
  after: Batch,
  counted: [u64],
  group: Group,
  labels: [Label<Group>?],
) {
  require labels.size <= Size.largest()
  require every slot: Size {
    after.gain_at(slot) - before.gain_at(slot) == Int(holds(counted, slot)) - Int(holds(was, slot))
  }

  decreases labels.size

  claim after.gain(group, labels) - before.gain(group, labels)
    == recount(counted, group, labels) - recount(was, group, labels)

  last = labels.size - 1

  // Each of the six counts is one over the earlier slots, plus what the last slot adds.
  if last >= 0 {
    gains_add_up(before, was, after, counted, group, labels[..last])
    members_next(before.entering, group, labels)
    members_next(before.leaving, group, labels)
    members_next(after.entering, group, labels)
    members_next(after.leaving, group, labels)
    recount_next(was, group, labels)
    recount_next(counted, group, labels)
    prove after.gain_at(last) - before.gain_at(last)
      == Int(holds(counted, last)) - Int(holds(was, last))
  }
}

proof fn members_next<Group: Owned + Key>(slots: [Size], group: Group, labels: [Label<Group>?]) {
  spec last = labels.size - 1

  require 0 < labels.size <= Size.largest()

  claim members(slots, group, labels)
    == members(slots, group, labels[..last])
      + if is_member(last, group, labels) { slots.count_of(Size(last)) } else { 0 }
}

proof fn recount_next<Group: Owned + Key>(counted: [u64], group: Group, labels: [Label<Group>?]) {
  spec last = labels.size - 1

  require 0 < labels.size

  claim recount(counted, group, labels)
    == recount(counted, group, labels[..last])
      + Int(holds(counted, last) and is_member(last, group, labels))
}

proof fn same_recount<Group: Owned + Key>(a: [u64], b: [u64], labels: [Label<Group>?]) {
  require every slot in 0..labels.size { holds(a, slot) == holds(b, slot) }

  claim every group: Group { recount(a, group, labels) == recount(b, group, labels) }
}

proof fn ascending_has_no_repeats(numbers: [Size], number: Size) {
  require every j in 0..numbers.size {
    every i in 0..j { numbers[i] < numbers[j] }
  }

  decreases numbers.size

  claim numbers.count_of(number) == Int(numbers.has(number))

  if numbers.size > 0 {
    ascending_has_no_repeats(numbers[..numbers.size - 1], number)
  }
}
