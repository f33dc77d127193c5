// What becomes of a record that's been removed or replaced. It stops counting at once, and then
// leaves in two stages. It's swept out of the axes, along with many others, or sooner if it's in a
// crowd that a move passes over. Later it's released, which frees its slot for another record.

part of crossfilter

// There's a sweep once more than one record in this many is waiting for it, plus a few.
const records_per_unswept = 64
const spare_unswept = 8

// A removed record is kept so that totals can subtract it, and those that are too late have to
// recount. So its slot is only reused once there's more than one removed record for this many
// current ones.
const records_per_removed = 4

// Even then the latest are kept, up to one for this many current records.
const records_per_kept = 8

// This is for when records have just stopped counting. Removed ones never outnumber the others.
fn Crossfilter.limit_removed(edit self) {
  claim every id: Id { identical(@records.get(id), (old @records).get(id)) }

  if @records.removed_count() > @size {
    @release_all_but(@size / 2)
  } else if @unswept_count() > @size / records_per_unswept + spare_unswept {
    @sweep()
  }
}

// At most this many removed records are still in the axes.
fn Crossfilter.unswept_count(self) -> Int { @records.removals() - @swept }

// Takes the removed records out of the axes. One pass for many costs far less than a search for
// each. Until then, a move takes out those that get in its way.
fn Crossfilter.sweep(edit self) {
  slots = @records.removed_since(@swept) else panic("a record is swept before it's released")
  low = slots.min() else return
  high = slots.max() else return
  @axes.parallel_each((_, edit axis) => axis.sweep(@records, low, high))
  @waiting.sweep(@records)
  @swept = @records.removals()
}

fn Crossfilter.release_all_but(edit self, kept: Size) {
  claim every id: Id { identical(@records.get(id), (old @records).get(id)) }

  @sweep()
  @records.release_all_but(kept)
}

// Frees some slots for new records, if there are too few and a good many records have left.
fn Crossfilter.make_room(edit self, count: Size) {
  claim every id: Id { identical(@records.get(id), (old @records).get(id)) }

  if count > @records.vacant_count() and @records.removed_count() > @size / records_per_removed {
    @release_all_but(@size / records_per_kept)
  }
}
