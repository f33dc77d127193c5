// Finding the records that have begun or ceased to count for some totals, and passing them to the
// groups in batches.

part of crossfilter

// Records are added to totals and removed from them in batches of about this many.
const batch_size = 8192

// Adds and removes the records that have begun or ceased to count.
fn Totals.visit_changes<Record: Owned, Group: Owned + Key + Copy, Total: Owned + Copy>(
  edit self,
  source: Crossfilter<Record>,
  backlog: Backlog,
  label_of: fn(Record) -> Label<Group>,
  add: fn(edit Total, Record),
  remove: fn(edit Total, Record),
) {
  spec is_told =
    is_exact_but_for(old @counted, source.masks, (old @ignored)?.index, backlog.changes, 0)
  spec labels = labels_of(source.records, label_of)

  claim if (old self).adds_up(labels) { @adds_up(labels) }
  claim if is_told { is_exact(@counted, source.masks, @ignored?.index) }

  (ignored, changes) = (@ignored?.index, backlog.changes)
  counting = source.masks.counting(ignored)

  // The removed records all go in the first batch, so they've left before any record enters.
  var batch = Batch {}
  @note_removed(edit batch, counting, backlog.removed)
  for step in 0..(changes?.size else source.masks.word_count()) {
    invariant if (old self).adds_up(labels) {
      @groups.remembers(labels) and @groups.extends(old @groups) and every group: Group {
        count_in(@groups.keys, @groups.tallies, group) + batch.gain(group, labels)
          == recount(@counted, group, labels)
      }
    }

    invariant if is_told {
      is_exact_but_for(@counted, source.masks, ignored, changes, step)
    }

    var word = step
    if changes is some(noted) {
      if not noted[step].concerns(ignored) { continue }
      word = noted[step].word
    }

    @note(edit batch, word, counting.at(word))
    if batch.is_full() {
      batch.apply(edit @groups, source.records, label_of, add, remove)
    }
  }

  batch.apply(edit @groups, source.records, label_of, add, remove)
}

// Has a batch take out some removed records. It goes by whole words, so it also takes out any of
// their neighbors that have ceased to count for another reason. That's right, since those have to
// leave in this read anyway, and all that matters here is that no record enters yet.
inline fn Totals.note_removed(edit self, edit batch: Batch, counting: Counting, removed: [Size]) {
  claim @has_noted(batch, old @counted, old batch)
  claim has_only_dropped(@counted, old @counted, counting)

  for slot in removed {
    invariant has_only_dropped(@counted, old @counted, counting)

    word = word_of(slot)
    @note(edit batch, word, @counted[word] & counting.at(word))
  }
}

// Has just these slots of a word count, once the batch is applied.
inline fn Totals.note(edit self, edit batch: Batch, word: Size, bits: u64) {
  claim every labels: List<Label<Group>?> {
    every group: Group {
      batch.gain(group, labels) - (old batch).gain(group, labels)
        == recount(@counted, group, labels) - recount(old @counted, group, labels)
    }
  } by {
    gains_add_up(old batch, old @counted, batch, @counted, group, labels)
  }

  batch.note(word, edit @counted[word], bits)
}

// The slots whose records are about to be added to totals, or removed from them.
type Batch { entering: List<Size> = [], leaving: List<Size> = [] }

inline fn Batch.note(edit self, word: Size, edit counted: u64, counting: u64) {
  // A record is added or removed once if it has begun or ceased to count, and otherwise not at all.
  claim counted == counting
  claim every slot: Size {
    @entering.count_of(slot)
        == (old @entering).count_of(slot) + Int(word_holds(word, counting & ~(old counted), slot))
      and @leaving.count_of(slot)
        == (old @leaving).count_of(slot) + Int(word_holds(word, (old counted) & ~counting, slot))
  }

  if counted == counting { return }
  push_slots(edit @entering, word, counting & ~counted)
  push_slots(edit @leaving, word, counted & ~counting)
  counted = counting
}

fn Batch.is_full(self) -> Bool { @entering.size + @leaving.size >= batch_size }

// Those that leave go first, so that a total never holds a record along with its replacement.
fn Batch.apply<Group: Owned + Key + Copy, Total: Owned + Copy, Record: Owned>(
  edit self,
  edit groups: Groups<Group, Total>,
  records: Records<Record>,
  label_of: fn(Record) -> Label<Group>,
  add: fn(edit Total, Record),
  remove: fn(edit Total, Record),
) {
  spec labels = labels_of(records, label_of)

  claim @entering.is_empty() and @leaving.is_empty()
  claim if (old groups).remembers(labels) {
    groups.remembers(labels) and groups.extends(old groups) and every group: Group {
      count_in(groups.keys, groups.tallies, group)
        == count_in((old groups).keys, (old groups).tallies, group) + (old self).gain(group, labels)
    }
  }

  groups.tally(records, @leaving, -1, label_of, remove)
  groups.tally(records, @entering, 1, label_of, add)
  @leaving.clear()
  @entering.clear()
}
