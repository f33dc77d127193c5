const nan = 0.0 / 0.0

fn is_passed(filter: Filter<F64>, keys: [F64]) -> Bool { demand_of(filter).is_met_by(keys) }

test "one key has to pass by itself" {
  expect is_passed(:range(4.0, 6.0), [9.0, 5.0, nan])
  expect not is_passed(:range(4.0, 6.0), [1.0, 9.0, nan])
}

test "a record with no keys, or only NaNs, passes just the filters that ask for no key" {
  keys = List.filled(each(0, 2), nan)
  expect is_passed(:all, keys) and is_passed(:all_of([]), keys)
  expect is_passed(:none_of([]), keys) and is_passed(:none_of([1.0, nan]), keys)
  expect not is_passed(:at_least(-F64.infinity()), keys)
  expect not is_passed(:one_of([nan]), keys) and not is_passed(:all_of([nan]), keys)
}

test "all of a list needs each of its keys, and a repeat doesn't stand in for another" {
  expect is_passed(:all_of([2.0, 0.0, 2.0]), [-0.0, 2.0])
  expect not is_passed(:all_of([1.0, 2.0]), [1.0, 1.0, 3.0])
  expect not is_passed(:all_of([5.0, nan]), [nan, 5.0])
}

test "none of a list passes just the records that one of it fails" (
  listed: List<F64>,
  keys: List<F64>,
) {
  expect is_passed(:none_of(listed), keys) != is_passed(:one_of(listed), keys)
}
