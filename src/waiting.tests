import ./axes { Axis }

fn itself(number: Int) -> Int { number }

// Has one axis, on which all the records tie.
type Sample {
  records: Records<Int> = Records.new(),
  axes: List<AnyAxis<Int>>,
  waiting: Waiting = Waiting.new(),
}

fn Sample.new(take key: fn(Int) -> Int) -> Sample {
  Sample { axes: [:ordinary(Axis<Int>.new(Frozen.of(key), 0, 2))] }
}

fn Sample.add(edit self, count: Size) {
  slots = @records.add_all(List.filled(count, 0), 0).map(id => @records.slot_of(id))
  @waiting.add_arrivals(edit @axes, @records, slots, 3)
}

fn Sample.replace(edit self, slot: Size) {
  new_slot = @records.replace(slot, 0)
  @waiting.add_replacement(edit @axes, @records, new_slot, 3)
}

fn Sample.sorted_in(self) -> List<Size> { @axes[0].as_ordinary().order.list() }

test "arrivals and replacements wait until there are too many of them together" {
  var sample = Sample.new(itself)
  sample.add(4)
  sample.add(2)
  sample.replace(1)
  expect sample.sorted_in() == [0, 1, 2, 3] and sample.waiting.slots() == [4, 5, 6]

  // Slot 1 is still there, as nothing has swept the axis.
  sample.add(1)
  expect sample.sorted_in() == [0, 1, 6, 2, 3, 4, 5, 7] and sample.waiting.size() == 0
}

test "a large batch follows the arrivals that wait, and those that were removed never go in" {
  var sample = Sample.new(itself)
  sample.add(2)
  sample.records.remove(0)
  sample.add(4)
  expect sample.sorted_in() == [1, 2, 3, 4, 5]
}
