// A few earlier states of one Totals. Someone who clicks a filter on and off, or goes to and fro
// among a few choices, comes back to the same records, and their totals can just be put back.

part of crossfilter

// A move is only worth a snapshot if it changes the totals by at least this many records.
const least_large_move = 1024
const most_snapshots = 8

// A package can't tell how large a total is, so this many records have to cross for each that's
// copied.
const crossings_per_copy = 128

// The tallies of exactly the records in `counted`. It's only of use until a record arrives or
// leaves, or the groups are numbered again.
type Snapshot<Total: Owned> { counted: List<u64>, record_count: Size, tallies: List<Tally<Total>> }

// Before a large move, this keeps a snapshot of the totals. If there's one of where the move leads,
// it takes their place, which leaves nothing to catch up with.
fn Totals.skip_to_snapshot<Record: Owned, Group: Owned + Key, Total: Owned + Copy>(
  edit self,
  counting: Counting,
  record_limit: Size,
) {
  claim every labels: List<Label<Group>?> {
    if (old self).adds_up(labels) { @adds_up(labels) }
  }

  claim @counted.size == old @counted.size

  distances = distances_to(counting, @counted)

  // A snapshot mustn't cost much beside the move, even if a total holds something for each record.
  cost = crossings_per_copy * @groups.tallies.size + distances.counted_now / 4
  if distances.from_here < max(cost, least_large_move) { return }

  here = Snapshot {
    counted: @counted,
    record_count: distances.counted_now,
    tallies: @groups.tallies,
  }

  if @snapshots.find_where(snapshot => is_same(snapshot.counted, counting, @counted.size))
      is some(at) {
    Snapshot { counted, tallies, .. } = @snapshots.remove(at)
    @counted = counted
    @groups.restore(tallies)
  }

  @snapshots.retain(snapshot => snapshot.counted != here.counted)
  @snapshots.push(here)
  while @snapshots.size > most_snapshots
      or @snapshots.sum(snapshot => Int(snapshot.record_count)) > record_limit {
    _ = @snapshots.remove(0)
  }
}

fn is_same(counted: [u64], counting: Counting, word_count: Size) -> Bool {
  if counted.size != word_count { return false }
  for word, bits in counted {
    if bits != counting.at(word) { return false }
  }

  true
}
