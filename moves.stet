// Moving a boundary: finding the records that cross it, and changing their masks.

part of crossfilter

// Once more than one record crosses for this many words of the masks, it's less work to go over
// every word than to keep track of theirs.
const words_per_crossing = 2

fn Crossfilter.move<Record: Owned, K: Owned + Ordered + Copy>(
  edit self,
  dimension: Dimension<Record, K>,
  take filter: Filter<K>,
) {
  claim identical(@records, old @records)

  index = @index_of(dimension.axis)
  is_cleared = filter is :all
  if is_cleared and not @masks.is_filtered(index) { return }
  @waiting.sort_into(edit @axes, @records)
  @masks.start_filtering(index)
  crossers: Crossers = match dimension.key {
    :ordinary(key) => :spans(@axes[index].as_ordinary().set_filter(@records, key, filter))
    :tagged(key) => {
      suspects = @axes[index].as_tagged().set_filter(@records, key, filter)
      :slots(parallel.filter(suspects, slot => @has_crossed(index, slot)))
    }
  }

  count = crossers.count(@axes[index])
  if count == 0 { return }
  @crossings += count
  @history.note_event(:move, index)
  @history.note(count)

  if count <= @masks.word_count() / words_per_crossing {
    @cross_few(index, crossers)
  } else if is_cleared {
    @journal.forget_all()
    @masks.stop_filtering(index)
  } else {
    @cross_many(index, crossers, count)
  }

  // This comes last, since it spoils the spans. A tag axis has already swept, as it lists slots.
  if crossers is :spans(spans) {
    passage = Passage { spans, slot_count: count, most_removed: @unswept_count() }
    @axes[index].as_ordinary().sweep_if_crowded(@records, passage)
  }

  @selected_count = @masks.selected_count()
  @begin_version()
}

// Whether a record's mask no longer agrees with a dimension's filter.
fn Crossfilter.has_crossed(self, dimension: Size, slot: Size) -> Bool {
  @axes[dimension].accepts(@records.at(slot)) == @masks.has_failed(dimension, slot)
}

fn Crossfilter.cross_few(edit self, dimension: Size, crossers: Crossers) {
  var gatherer = Gatherer.new()
  crossers.each(@axes[dimension], slot => {
    @history.note(slot)
    gatherer.add(slot, (word, bits) => cross(edit @masks, edit @journal, dimension, word, bits))
  })

  gatherer.finish((word, bits) => cross(edit @masks, edit @journal, dimension, word, bits))
  @trim_journal()
}

inline fn cross(edit masks: Masks, edit journal: Journal, dimension: Size, word: Size, bits: u64) {
  claim is_journaled(masks, journal, old masks, old journal)

  if masks.cross(dimension, word, bits) { journal.push(Change { word, dimension }) }
}

// If fewer records pass than cross, as when one of several keys is picked, it's less work to fail
// them all and let those through.
fn Crossfilter.cross_many(edit self, dimension: Size, crossers: Crossers, count: Size) {
  axis = @axes[dimension]
  fewer = axis.passing_if_fewer(@records, count)
  @journal.forget_all()
  @masks.rewrite(dimension, (edit plane) => {
    if fewer is not none { plane.fill(~u64(0)) }
    flip_all(edit plane, axis, fewer else crossers)
    @history.note_words(plane)
  })
}

fn flip_all<Record: Owned>(edit plane: [u64], axis: AnyAxis<Record>, crossers: Crossers) {
  crossers.each(axis, slot => plane[word_of(slot)] ^= flag_of(slot))
}
