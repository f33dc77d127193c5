// This file is only here for its proofs. It has no "pub module" line, so the package's users can't
// import it.

import ./crossfilter { Crossfilter, Dimension, Filter, Totals }
import ./src/histories { Mark }
import ./src/masks { Masks }
import ./src/records { Id, Records }

pub data Move { dimension: Dimension<Int, Int>, filter: Filter<Int>, is_read: Bool }

fn digit_of(number: Int) -> Int { number % 10 }

fn read_sums(edit sums: Totals<Int, Int, Int>, numbers: Crossfilter<Int>) {
  _ = sums.current(numbers, digit_of, (edit sum, n) => sum += n, (edit sum, n) => sum -= n)
}

// A chart's counts match a recount after any moves, whichever of them it was read after.
pub fn chart_through_moves(
  edit numbers: Crossfilter<Int>,
  own: Dimension<Int, Int>,
  moves: [Move],
) -> Totals<Int, Int, Int> {
  claim result.match_recount(numbers, numbers.labels(digit_of))

  var sums = Totals<Int, Int, Int>.of(own, 0)
  for move in moves {
    invariant sums.is_ready_for(numbers, numbers.labels(digit_of))

    numbers.filter(move.dimension, move.filter)
    if move.is_read { read_sums(edit sums, numbers) }
  }

  read_sums(edit sums, numbers)
  sums
}

// These may be the same.
fn last_digits(number: Int) -> List<Int> { [number % 10, number / 10 % 10] }

fn read_sums_in_each(edit sums: Totals<Int, Int, Int>, numbers: Crossfilter<Int>) {
  _ = sums.current_in_each(
    numbers,
    last_digits,
    (edit sum, n) => sum += n,
    (edit sum, n) => sum -= n,
  )
}

// The same for a chart that has a list of groups for each record. The recount takes a record once
// for a group, however often that's listed.
pub fn list_chart_through_moves(
  edit numbers: Crossfilter<Int>,
  own: Dimension<Int, Int>,
  moves: [Move],
) -> Totals<Int, Int, Int> {
  claim result.match_recount(numbers, numbers.list_labels(last_digits))

  var sums = Totals<Int, Int, Int>.of(own, 0)
  for move in moves {
    invariant sums.is_ready_for(numbers, numbers.list_labels(last_digits))

    numbers.filter(move.dimension, move.filter)
    if move.is_read { read_sums_in_each(edit sums, numbers) }
  }

  read_sums_in_each(edit sums, numbers)
  sums
}

// Records that cross a boundary and cross back count toward the same totals as before.
pub fn cross_and_return(edit masks: Masks, dimension: Size, word: Size, bits: u64) {
  claim masks.counts_as(old masks)

  _ = masks.cross(dimension, word, bits)
  _ = masks.cross(dimension, word, bits)
}

// It doesn't matter which of two boundaries records cross first.
pub fn cross_in_both_orders(
  masks: Masks,
  word: Size,
  a: (Size, u64),
  b: (Size, u64),
) -> (Masks, Masks) {
  claim result.0.counts_as(result.1)

  var a_first = copy masks, b_first = copy masks
  _ = a_first.cross(a.0, word, a.1)
  _ = a_first.cross(b.0, word, b.1)
  _ = b_first.cross(b.0, word, b.1)
  _ = b_first.cross(a.0, word, a.1)
  (a_first, b_first)
}

pub type Step =
  | add(Text, Mark)
  | add_all(List<Text>, Mark)
  | replace(Size, Text)
  | remove(Size)
  | release(Size)

// A removed record's id finds nothing, whatever arrives, leaves or is replaced later.
pub fn remove_then_change(edit records: Records<Text>, id: Id, steps: [Step]) {
  claim records.get(id) is none or (old records).get(id) is none

  if records.get(id) is none { return }
  records.remove(records.slot_of(id))
  for step in steps {
    invariant records.has_expired(id)

    match step {
      :add(record, mark) => _ = records.add(record, mark)
      :add_all(batch, mark) => _ = records.add_all(batch, mark)
      :replace(slot, record) => _ = records.replace(slot, record)
      :remove(slot) => records.remove(slot)
      :release(kept) => records.release_all_but(kept)
    }
  }
}

// An id finds what was last put there, until its own record is removed, whatever happens to the
// others. This returns what the id should find.
pub fn follow_an_id(edit records: Records<Text>, first: Text, steps: [Step]) -> (Id, Text?) {
  claim records.get(result.0) == result.1

  id = records.add(first, 0)
  var latest: Text? = some(copy first)
  for step in steps {
    invariant records.get(id) == latest and (latest is not none or records.has_expired(id))

    match step {
      :add(record, mark) => _ = records.add(record, mark)
      :add_all(batch, mark) => _ = records.add_all(batch, mark)
      :replace(slot, record) => {
        if records.id_at(slot) == id { latest = some(copy record) }
        _ = records.replace(slot, record)
      }
      :remove(slot) => {
        if records.id_at(slot) == id { latest = none }
        records.remove(slot)
      }
      :release(kept) => records.release_all_but(kept)
    }
  }

  (id, latest)
}
