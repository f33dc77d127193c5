const nan = 0.0 / 0.0

fn itself(keys: List<F64>) -> List<F64> { keys }

fn share(take key: fn(List<F64>) -> List<F64>) -> SharedKey<List<F64>, List<F64>> { Frozen.of(key) }

type Sample { records: Records<List<F64>>, axis: TagAxis<List<F64>> }

fn Sample.new() -> Sample {
  var records = Records<List<F64>>.new(), axis = TagAxis<List<F64>>.new(share(itself), 0, 2)
  _ = records.add_all([[9.0, 1.0], [5.0], [], [4.0, 6.0, 5.0, 4.0], [nan, 5.0]], 0)
  axis.insert(records, [0, 1, 2, 3, 4])
  Sample { records, axis }
}

fn Sample.filter(edit self, filter: Filter<F64>) -> List<Size> {
  @axis.set_filter(@records, share(itself), filter)
}

test "a new filter finds each slot that has a key which crosses it, once" {
  var sample = Sample.new()
  expect sample.filter(:at_least(2.0)) == [0, 2, 4]
  expect sample.filter(:range(5.0, 6.0)) == [0, 3]
  expect sample.axis.accepts([4.0, 5.0]) and not sample.axis.accepts([1.0, 9.0])
  expect sample.filter(:exactly(5.0)).is_empty()
}

test "a change to or from all of or none of also finds the slots with a listed key" {
  var sample = Sample.new()
  expect sample.filter(:none_of([4.0])) == [3]
  expect sample.filter(:none_of([4.0, 9.0])) == [0, 3]
  expect sample.filter(:between(5.0, 6.0)) == [0, 2, 3, 4]
  _ = sample.filter(:one_of([]))
  expect sample.filter(:all_of([4.0, 6.0])) == [3]
  expect sample.filter(:all_of([1.0, 9.0])) == [0, 3]
}

test "the same list finds no slots, unless another key or a NaN makes it ask for more" {
  var sample = Sample.new()
  _ = sample.filter(:all_of([4.0, 5.0]))
  expect sample.filter(:all_of([5.0, 4.0, 5.0])).is_empty()
  expect sample.filter(:all_of([5.0, 4.0, each(7.0, nan)])).has(3)
  _ = sample.filter(:none_of([4.0, 5.0]))
  expect sample.filter(:none_of([5.0, nan, 4.0])).is_empty()
}

test "a new filter finds no removed record, whether or not it has keys" {
  var sample = Sample.new()
  for slot in [0, 2] { sample.records.remove(slot) }
  expect sample.filter(:at_least(2.0)) == [4]
}

// Lists the slots by a walk, and expects a ranking to agree.
fn Sample.listed(self, direction: Direction, count: Size) -> List<Size> {
  slots: List<Size> = if direction is :ascending { [0, 1, 2, 3, 4] } else { [4, 3, 2, 1, 0] }
  passing = slots.filter(slot => @axis.accepts(@records.at(slot)))
  ranked = @axis.rank(@records, direction, count, passing)
  expect @axis.first_slots(@records, direction, count, 99, slot => passing.has(slot)) == ranked
  ranked
}

test "a slot is listed once, by its nearest key that passes, and last if it has none" {
  var sample = Sample.new()
  expect sample.listed(:ascending, 9) == [0, 3, 1, 4, 2]
  expect sample.listed(:descending, 9) == [4, 0, 3, 1, 2]
  expect sample.listed(:descending, 2) == [4, 0]

  _ = sample.filter(:exactly(5.0))
  expect sample.listed(:ascending, 9) == [1, 3, 4]
  _ = sample.filter(:all_of([5.0]))
  expect sample.listed(:ascending, 9) == [3, 1, 4]
}

test "a walk gives up once it has passed over too many" {
  sample = Sample.new()
  expect sample.axis.first_slots(sample.records, :ascending, 1, 8, slot => slot == 2) is none
  expect sample.axis.first_slots(sample.records, :ascending, 1, 9, slot => slot == 2) is some([2])
}
