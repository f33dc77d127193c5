fn passing(filter: Filter<Int>) -> List<Int> { [1, 2, 3, 4, 5].filter(key => filter.accepts(key)) }

test "each filter includes just the ends that it says" {
  expect passing(:all) == [1, 2, 3, 4, 5]
  expect passing(:exactly(2)) == [2]
  expect passing(:one_of([5, 2, 5])) == [2, 5]
  expect passing(:range(2, 4)) == [2, 3]
  expect passing(:between(2, 4)) == [2, 3, 4]
  expect passing(:at_least(4)) == [4, 5]
  expect passing(:above(4)) == [5]
  expect passing(:at_most(2)) == [1, 2]
  expect passing(:below(2)) == [1]
}

test "a single key is all of a list only if the list has no other" {
  expect passing(:all_of([])) == [1, 2, 3, 4, 5]
  expect passing(:all_of([2, 2])) == [2]
  expect passing(:all_of([2, 3])).is_empty()
}

test "none of a list passes just what one of it fails" (listed: List<F64>, key: F64) {
  expect Filter<F64>.none_of(listed).accepts(key) != Filter<F64>.one_of(listed).accepts(key)
}

test "an empty or backward filter passes nothing" {
  expect passing(:one_of([])).is_empty()
  expect passing(:range(3, 3)).is_empty()
  expect passing(:range(4, 2)).is_empty()
  expect passing(:between(4, 2)).is_empty()
}

const nan = 0.0 / 0.0

fn filters_on<K: Owned + Copy>(a: K, b: K) -> List<Filter<K>> {
  [
    :exactly(a),
    :one_of([a, b, a]),
    :range(a, b),
    :between(a, b),
    :at_least(a),
    :above(a),
    :at_most(a),
    :below(a),
    :all_of([a, b, a]),
  ]
}

test "a NaN passes only the filters that ask for no key" {
  expect Filter<F64>.all.accepts(nan)
  expect Filter<F64>.all_of([]).accepts(nan) and Filter<F64>.none_of([1.0, nan]).accepts(nan)
  expect not filters_on(1.0, 2.0).any(filter => filter.accepts(nan))
  expect not filters_on(nan, nan).any(filter => filter.accepts(1.0) or filter.accepts(nan))
  expect not filters_on((1, 0.0), (3, 0.0)).any(filter => filter.accepts((2, nan)))
}

fn cuts_agree<K: Owned + Ordered + Copy>(filter: Filter<K>, key: K) -> Bool {
  cuts = filter.cuts()
  cuts.size % 2 == 0
    and filter.accepts(key) == (cuts.count(cut => cut.follows(key)) % 2 == 1)
    and filter.accepts(key) == is_enclosed(key, cuts)
}

fn cuts_agree_on_all<K: Owned + Ordered + Copy>(keys: [K]) -> Bool {
  keys.all(a => keys.all(b => keys.all(key => {
    cuts_agree(:all, key)
      and cuts_agree(:all_of([]), key)
      and cuts_agree(:none_of([a, b, a]), key)
      and filters_on(a, b).all(filter => cuts_agree(filter, key))
  })))
}

test "cuts enclose the keys that pass" (filter: Filter<u8>, key: u8) {
  expect cuts_agree(filter, key)
}

test "cuts enclose the keys that pass, among odd floats and tuples of them" {
  expect cuts_agree_on_all([-F64.infinity(), -0.0, 0.0, 1.5, F64.infinity(), nan])
  expect cuts_agree_on_all([(1, 0.0), (1, nan), (2, 0.0), (2, nan), (3, 0.0)])
}
