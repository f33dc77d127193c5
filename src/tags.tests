const nan = 0.0 / 0.0

fn itself(keys: List<F64>) -> List<F64> { keys }

fn five_records() -> Records<List<F64>> {
  var records = Records<List<F64>>.new()
  _ = records.add_all([[9.0, 1.0], [5.0], [], [4.0, 6.0, 5.0], [nan, 5.0]], 0)
  records
}

fn Tags.slots_in_order(self) -> List<Size> { @order.list().map(tag => @slot_of(tag)) }

test "tags are ordered by key and then by arrival, with NaNs last, however they arrive" {
  slots: List<Size> = [0, 1, 2, 3, 4]
  var tags = Tags.new(2)
  for batch in slots.chunks(each(1, 2, 5)) { tags.insert(five_records(), itself, batch) }
  expect tags.slots_in_order() == [0, 3, 1, 3, 4, 3, 0, 4] and tags.keyless.list() == [2]
}

test "a record leaves with all of its tags, and their numbers are used again" {
  var records = five_records(), tags = Tags.new(2)
  tags.insert(records, itself, [0, 1, 2, 3, 4])
  for slot in [0, 2, 3] { records.remove(slot) }
  tags.sweep(records)
  expect tags.slots_in_order() == [1, 4, 4] and tags.keyless.list().is_empty()
  tags.insert(five_records(), itself, [3, 0])
  expect tags.slots_in_order() == [0, 3, 1, 4, 3, 3, 0, 4] and tags.next_number == 8
}

test "a move takes out a removed record's many tags, and their numbers are used again just once" {
  var records = Records<List<F64>>.new(), tags = Tags.new(2)
  _ = records.add_all([List.filled(40, 1.0), [1.0], List.filled(41, 2.0)], 0)
  tags.insert(records, itself, [0, 1])
  records.remove(0)
  spans = [tags.order.whole()]
  expect tags.slots_in(spans) == List.filled(40, Size(0)) + [1]
  tags.sweep_if_crowded(records, Passage { spans, slot_count: 41, most_removed: 40 })
  expect tags.slots_in_order() == [1]
  tags.sweep(records)
  tags.insert(records, itself, [2])
  expect tags.order.list().sorted() == List.filled_by(42, tag => Size(tag))
}

test "a replacement's tags go among their ties by when its record first arrived" {
  var records = five_records(), tags = Tags.new(2)
  tags.insert(records, itself, [0, 1, 2, 3, 4])
  slots = [records.replace(0, [nan, 5.0, 5.0]), records.replace(1, []), records.replace(3, [5.0])]
  for batch in slots.chunks(each(1, 2, 3)) { tags.insert_among_ties(records, itself, batch) }
  tags.sweep(records)
  expect tags.slots_in_order().map(slot => records.serial_at(slot)) == [0, 0, 3, 4, 0, 4]
  expect tags.keyless.list().map(slot => records.serial_at(slot)) == [1, 2]
}
