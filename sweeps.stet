// What becomes of a record that's been removed or replaced. It stops counting at once, and then
// leaves in two stages. It's swept out of the axes, along with many others, or sooner if it's in a
// crowd that a move passes over. Later it's released, which frees its slot for another record.

part of crossfilter

// At most this many removed records are still in the axes.
fn Crossfilter.unswept_count(self) -> Int { @records.removals() - @swept }

// Takes the removed records out of the axes. One pass for many costs far less than a search for
// each. Until then, a move takes out those that get in its way.
fn Crossfilter.sweep(edit self) {
  slots = @records.removed_since(@swept) else panic("a record is swept before it's released")
  low = slots.min() else return
  high = slots.max() else return
  @axes.parallel_each((_, edit axis) => axis.sweep(@records, low, high))
  @waiting.sweep(@records)
  @swept = @records.removals()
}

fn Crossfilter.release_all_but(edit self, kept: Size) {
  claim every id: Id { identical(@records.get(id), (old @records).get(id)) }

  @sweep()
  @records.release_all_but(kept)
}

// A removed record is kept so that totals can subtract it, and those that are too late have to
// recount. So its slot is only reused once there's no other, and a good many have left after it.
fn Crossfilter.make_room(edit self, count: Size) {
  claim every id: Id { identical(@records.get(id), (old @records).get(id)) }

  if count > @records.vacant_count() and @records.removed_count() > @size / 4 {
    @release_all_but(@size / 8)
  }
}
