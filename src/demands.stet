// What a filter asks of a record that has a list of keys.

import ./filters { Cut, Filter, are_in_order, cuts_around_each, is_enclosed, is_nan }

// A filter in a form that judges a record by its own keys, however many the filter lists. It's the
// same whatever order those are in, and however often each is listed.
internal type Demand<K: Owned> =
  | a_key_within(List<Cut<K>>)
  | no_key_within(List<Cut<K>>)
  | each_key_of(List<K>)

internal fn demand_of<K: Owned + Ordered + Copy>(filter: Filter<K>) -> Demand<K> {
  claim result.is_searchable()
  claim every keys: List<K> { result.allows(keys) == passes(filter, keys) }

  match filter {
    :all => :each_key_of([])
    :none_of(unwanted) => :no_key_within(cuts_around_each(unwanted))
    :all_of(wanted) => {
      if wanted.any(key => is_nan(key)) { return :a_key_within([]) }
      var distinct = copy wanted
      distinct.sort()
      distinct.dedup()
      :each_key_of(distinct)
    }
    else => :a_key_within(filter.cuts())
  }
}

internal fn Demand.is_met_by<K: Owned + Ordered + Copy>(self, keys: [K]) -> Bool {
  claim if @is_searchable() { result == @allows(keys) }

  match self {
    :a_key_within(cuts) => keys.any(key => is_enclosed(key, cuts))
    :no_key_within(cuts) => not keys.any(key => is_enclosed(key, cuts))
    :each_key_of([]) => true
    :each_key_of(wanted) => {
      own = cuts_around_each(keys)
      wanted.all(key => is_enclosed(key, own))
    }
  }
}

// The keys that can make a record pass or fail whatever its other keys do by themselves.
internal fn listed_keys<K: Owned>(filter: Filter<K>) -> [K] {
  match filter {
    :all_of(listed) | :none_of(listed) => listed
    else => []
  }
}

// The rule, as README.md gives it.
spec fn passes<K: Owned + Ordered>(filter: Filter<K>, keys: [K]) -> Bool {
  match filter {
    :all => true
    :all_of(wanted) => every key in wanted { keys.has(key) }
    :none_of(unwanted) => every key in keys { not unwanted.has(key) }
    else => any key in keys { filter.accepts(key) }
  }
}

spec fn Demand.allows<K: Owned + Ordered>(self, keys: [K]) -> Bool {
  match self {
    :a_key_within(cuts) => any key in keys { cuts.count(cut => cut.follows(key)) % 2 == 1 }
    :no_key_within(cuts) => every key in keys { cuts.count(cut => cut.follows(key)) % 2 != 1 }
    :each_key_of(wanted) => every key in wanted { keys.has(key) }
  }
}

spec fn Demand.is_searchable<K: Owned + Ordered>(self) -> Bool {
  match self {
    :a_key_within(cuts) | :no_key_within(cuts) => every key: K { are_in_order(cuts, key) }
    :each_key_of(_) => true
  }
}

// Why a move can pass over a record that has keys, if none of them crosses or is listed.
internal proof fn keeps_its_verdict<K: Owned + Ordered>(
  earlier: Filter<K>,
  later: Filter<K>,
  keys: [K],
) {
  require keys.size > 0
  require every key in keys {
    earlier.accepts(key) == later.accepts(key)
      and not listed_keys(earlier).has(key)
      and not listed_keys(later).has(key)
  }

  claim passes(earlier, keys) == passes(later, keys)
}
