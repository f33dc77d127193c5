// Making records count when they arrive, and stop counting when they leave.

part of crossfilter

// At most one record in this many waits to be sorted in, since a list has to look at each of those.
const records_per_waiting = 256

fn Crossfilter.most_waiting(self) -> Size { @size / records_per_waiting }

// Makes stored records count, in their order of arrival.
fn Crossfilter.admit(edit self, slots: [Size]) {
  claim identical(@records, old @records)

  @start_counting(slots)
  @waiting.add_arrivals(edit @axes, @records, slots, @most_waiting())
}

// Judges stored records by the filters, and makes them count. It doesn't put them in the axes.
fn Crossfilter.start_counting(edit self, slots: [Size]) {
  claim identical(@records, old @records)

  @masks.grow_to(words_for(@records.slot_count()))
  for index, axis in @axes {
    // The slots are still absent, so judging them changes nothing that counts.
    invariant @masks.counts_as(old @masks)

    if not @masks.is_filtered(index) { continue }
    @history.note(index)
    for slot in slots {
      has_failed = not axis.accepts(@records.at(slot))
      @masks.prepare(index, slot, has_failed)
      @history.note(Int(has_failed))
    }
  }

  @size += slots.size
  @arrive_or_leave(slots)
}

fn Crossfilter.evict(edit self, slots: [Size]) {
  @history.note_event(:removal, slots.size)
  for slot in slots {
    @records.remove(slot)
    @history.note(slot)
  }

  @stop_counting(slots)
}

// This is for records that have just been removed or replaced.
fn Crossfilter.stop_counting(edit self, slots: [Size]) {
  claim every id: Id { identical(@records.get(id), (old @records).get(id)) }

  @size -= slots.size
  @arrive_or_leave(slots)
  @limit_removed()
}

fn Crossfilter.arrive_or_leave(edit self, slots: [Size]) {
  var gatherer = Gatherer.new()
  for slot in slots { gatherer.add(slot, (word, bits) => @toggle(word, bits)) }

  gatherer.finish((word, bits) => @toggle(word, bits))
  @crossings += slots.size
  if not slots.is_empty() { @begin_version() }
  @selected_count = @masks.selected_count()
  @trim_journal()
}

fn Crossfilter.toggle(edit self, word: Size, bits: u64) {
  if @masks.arrive_or_leave(word, bits) { @journal.push(Change { word, dimension: none }) }
}

// Totals that are further behind than this have less to do if they look at every word.
fn Crossfilter.trim_journal(edit self) { @journal.trim(@masks.word_count()) }
