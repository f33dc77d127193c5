fn itself(number: F64) -> F64 { number }
fn negated(number: F64) -> F64 { -number }
fn share(take key: fn(F64) -> F64) -> SharedKey<F64, F64> { Frozen.of(key) }

const nan = 0.0 / 0.0

fn records_of(numbers: [F64]) -> Records<F64> {
  var records = Records<F64>.new()
  for number in numbers { _ = records.add(number, 0) }
  records
}

test "slots are ordered by key and then by arrival, with NaNs last, however they arrive" {
  records = records_of([2.0, nan, 0.0, -0.0, 2.0, nan, -1.0, 0.0])
  slots: List<Size> = [0, 1, 2, 3, 4, 5, 6, 7]
  var axis = Axis<F64>.new(share(itself), 0, 2)
  for batch in slots.chunks(each(1, 3, 7, 8)) { axis.insert(records, batch) }
  expect axis.order.list() == [6, 2, 3, 7, 0, 4, 1, 5]
}

test "a replacement goes among its ties by when its record first arrived" {
  var records = records_of([2.0, nan, 0.0, 5.0, 2.0, nan, -1.0, 0.0])
  var axis = Axis<F64>.new(share(itself), 0, 2)
  axis.insert(records, [0, 1, 2, 3, 4, 5, 6, 7])
  slots = [(0, 0.0), (2, nan), (3, 2.0), (6, -0.0)].map(((slot, key)) => records.replace(slot, key))
  for batch in slots.chunks(each(1, 3, 4)) { axis.insert_among_ties(records, batch) }
  axis.sweep(records, 0, 7)
  expect axis.order.list().map(slot => records.serial_at(slot)) == [0, 6, 7, 3, 4, 1, 2, 5]
}

fn crossing(edit axis: Axis<F64>, records: Records<F64>, filter: Filter<F64>) -> List<Size> {
  var slots = List<Size>()
  spans = axis.set_filter(records, share(itself), filter)
  axis.order.each_in(spans, slot => slots.push(slot))
  slots
}

test "a new filter finds the slots that cross it" {
  records = records_of([0.0, 1.0, 2.0, 3.0, 4.0, nan])
  var axis = Axis<F64>.new(share(itself), 0, 2)
  axis.insert(records, [0, 1, 2, 3, 4, 5])
  expect crossing(edit axis, records, :at_least(1.0)) == [0, 5]
  expect crossing(edit axis, records, :range(2.0, 4.0)) == [1, 4]
  expect axis.accepts(2.5) and not axis.accepts(4.0)
  expect crossing(edit axis, records, :all) == [0, 1, 4, 5]
}

fn name_of(take key: fn(F64) -> F64, mark: Mark) -> KeyName {
  Axis<F64>.new(share(key), mark, 2).key_name
}

test "an axis knows its own key, and the history that it was added after" {
  (name, mark) = (name_of(itself, 0), each(0, 1))
  expect name.matches(name_of(itself, Mark(mark))) == (mark == 0)
  expect not name.matches(name_of(negated, Mark(mark)))
}

fn scaled(number: F64, factor: F64) -> F64 { number * factor }

test "a key that holds a NaN matches only one that does too, and has the same mark" {
  (name, plain) = (name_of(scaled(_, nan), 0), name_of(scaled(_, 1.0), 0))
  expect name.matches(name) and not name.matches(name_of(scaled(_, nan), 1))
  expect not name.matches(plain) and not plain.matches(name)
}
