// Filters on one dimension's keys, and the places where each one cuts a sorted list of them.

// Says which keys pass. A NaN key equals no key and is in no range, and a NaN bound lets nothing
// through.
pub type Filter<K: Owned> =
  | all
  | exactly(K)
  | one_of(List<K>)
  | range(K, K)    // From the first key up to, but not including, the second.
  | between(K, K)  // From the first key to the second, including both.
  | at_least(K)
  | above(K)
  | at_most(K)
  | below(K)
  | all_of(List<K>)   // Passes a record that has every one of these keys.
  | none_of(List<K>)  // Passes just the records that `:one_of` fails.

// Whether a key passes the filter.
pub fn Filter.accepts<K: Owned + Ordered>(self, key: K) -> Bool {
  match self {
    :all => true
    :exactly(wanted) => key == wanted
    :one_of(wanted) => wanted.has(key)
    :range(low, high) => is_less_or_equal(low, key) and is_less(key, high)
    :between(low, high) => is_less_or_equal(low, key) and is_less_or_equal(key, high)
    :at_least(low) => is_less_or_equal(low, key)
    :above(low) => is_less(low, key)
    :at_most(high) => is_less_or_equal(key, high)
    :below(high) => is_less(key, high)
    :all_of(wanted) => wanted.all(other => other == key)
    :none_of(unwanted) => not unwanted.has(key)
  }
}

// Whether a key is a NaN or contains one, so that it has no place among the others.
internal fn is_nan<K: Ordered>(key: K) -> Bool { key != key }

// These differ from `<` and `<=` on a tuple or a list, which those may settle before they reach a
// NaN.
fn is_less<K: Ordered>(a: K, b: K) -> Bool { a < b and not is_nan(a) and not is_nan(b) }
fn is_less_or_equal<K: Ordered>(a: K, b: K) -> Bool { a <= b and not is_nan(a) and not is_nan(b) }

// A place between the keys of a sorted list that has its NaNs at the end.
internal type Cut<K: Owned> = start | before(K) | after(K) | before_nans | end

// Whether the cut comes after this key.
internal fn Cut.follows<K: Owned + Ordered>(self, key: K) -> Bool {
  match self {
    :start => false
    :before(bound) => is_less(key, bound)
    :after(bound) => is_less_or_equal(key, bound)
    :before_nans => not is_nan(key)
    :end => true
  }
}

// Returns the places where passing keys meet failing ones. They come in pairs, and a key passes if
// an odd number of them follow it.
internal fn Filter.cuts<K: Owned + Ordered + Copy>(self) -> List<Cut<K>> {
  claim result.size % 2 == 0
  claim every key: K {
    @accepts(key) == (result.count(cut => cut.follows(key)) % 2 == 1)
  }

  claim every key: K { are_in_order(result, key) }

  match self {
    :all => [:start, :end]
    :exactly(wanted) => [:before(wanted), :after(wanted)]
    :one_of(wanted) => cuts_around_each(wanted)
    :range(low, high) => if is_less(low, high) { [:before(low), :before(high)] } else { [] }
    :between(low, high) => if is_less_or_equal(low, high) {
      [:before(low), :after(high)]
    } else {
      []
    }
    :at_least(low) => if is_nan(low) { [] } else { [:before(low), :before_nans] }
    :above(low) => if is_nan(low) { [] } else { [:after(low), :before_nans] }
    :at_most(high) => [:start, :after(high)]
    :below(high) => [:start, :before(high)]
    :all_of(wanted) => {
      first = wanted.first() else return [:start, :end]
      if @accepts(first) { [:before(first), :after(first)] } else { [] }
    }
    :none_of(unwanted) => [Cut<K>.start] + cuts_around_each(unwanted) + [Cut<K>.end]
  }
}

// Whether a key passes the filter that has these cuts, by a binary search.
internal fn is_enclosed<K: Owned + Ordered>(key: K, cuts: [Cut<K>]) -> Bool {
  claim if are_in_order(cuts, key) { result == (cuts.count(cut => cut.follows(key)) % 2 == 1) }

  (cuts.size - cuts.partition_point(cut => not cut.follows(key))) % 2 == 1
}

// Whether the cuts that follow a key come after all the others.
internal spec fn are_in_order<K: Owned + Ordered>(cuts: [Cut<K>], key: K) -> Bool {
  every j in 0..cuts.size {
    every i in 0..j { cuts[j].follows(key) or not cuts[i].follows(key) }
  }
}

internal fn cuts_around_each<K: Owned + Ordered + Copy>(keys: [K]) -> List<Cut<K>> {
  claim result.size % 2 == 0
  claim every key: K {
    keys.has(key) == (result.count(cut => cut.follows(key)) % 2 == 1)
  }

  claim every key: K { are_in_order(result, key) }

  // A repeated key's cuts would cancel each other.
  var distinct = keys.filter(key => not is_nan(key))
  distinct.sort()
  distinct.dedup()

  var cuts = List<Cut<K>>()
  for at, key in distinct {
    invariant cuts.size == 2 * at
    invariant every other: K {
      distinct[..at].has(other) == (cuts.count(cut => cut.follows(other)) % 2 == 1)
    }

    invariant every other: K {
      are_in_order(cuts, other) and every cut in cuts {
        if cut.follows(other) { is_less_or_equal(other, distinct[at - 1]) }
      }
    }

    prove not distinct[..at].has(key)
    cuts.push(:before(key))
    cuts.push(:after(key))
  }

  cuts
}
