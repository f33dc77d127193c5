type SmallSize = BlockSize where it <= 6
type Step = insert(u8) | remove(u8)

// In these tests, the slots are sorted by their own numbers.
fn Order.position_of(self, slot: Int) -> Position { @partition_point(other => other < slot) }

fn Order.slots_in(self, span: Span, direction: Direction = :ascending) -> List<Size> {
  var slots = List<Size>()
  _ = @walk(span, direction, slot => {
    slots.push(slot)
    true
  })

  slots
}

test "it behaves like a sorted list" (first: List<u8>, steps: List<Step>, block_size: SmallSize) {
  var model: List<Size> = first.sorted().map(Size)
  var order = Order.new(model, block_size)
  for step in steps {
    match step {
      :insert(slot) => {
        order.insert(order.position_of(slot), slot)
        model.push(slot)
        model.sort()
      }
      :remove(pick) => if not model.is_empty() {
        slot = model[Int(pick) % model.size]
        model.retain(other => other != slot)
        order.sweep(slot, slot, _ => false)
      }
    }

    expect order.list() == model
  }
}

test "a span has just the slots between its ends, wherever blocks begin" {
  slots: List<Size> = [0, 1, 2, 3, 4, 5, 6]
  order = Order.new(slots, each(2, 3, 7, 8))
  for low in 0..=7 {
    for high in low..=7 {
      span = Span { start: order.position_of(low), end: order.position_of(high) }
      expect order.slots_in(span) == slots[low..high] and order.count_in([span]) == high - low
      expect order.slots_in(span, :descending) == slots[low..high].reversed()
    }
  }
}

test "a search within a span looks only at the slots inside it" {
  order = Order.new([0, 1, 2, 3, 4, 5, 6], each(2, 3, 7))
  for low in 0..=7 {
    for high in low..=7 {
      span = Span { start: order.position_of(low), end: order.position_of(high) }
      for wanted in low..=high {
        found = order.partition_point_in(span, slot => {
          expect low <= slot < high
          slot < wanted
        })

        expect found == order.position_of(wanted)
      }
    }
  }
}

test "scattered survivors share blocks" {
  var order = Order.new(List.filled_by(1600, slot => Size(slot)), 16)
  is_backward = each(false, true)
  for step in 0..1600 {
    slot = if is_backward { 1599 - step } else { step }
    if slot % 16 != 5 { order.sweep(slot, slot, _ => false) }
  }

  expect order.list().size == 100 and order.blocks.size <= 25
}

type Bounds = List<(u8, u8)> where it.size <= 3

test "a move's sweep keeps the slots that pass, and leaves few others in the spans" (
  kept: List<u8>,
  bounds: Bounds,
  block_size: SmallSize,
) {
  slots = List.filled_by(256, slot => Size(slot))
  var order = Order.new(slots, block_size)
  ranges = bounds.map(((a, b)) => (Int(min(a, b)), Int(max(a, b))))
  spans = ranges.map(((low, high)) => Span {
    start: order.position_of(low),
    end: order.position_of(high + 1),
  })

  passing = ranges.sum(((low, high)) => slots[low..=high].count(slot => kept.has(u8(slot))))
  slot_count = order.count_in(spans)
  passage = Passage { spans, slot_count, most_removed: each(slot_count - passing, slot_count) }
  leaving = order.sweep_if_crowded(passage, slot => kept.has(u8(slot)))
  expect leaving.all(slot => not kept.has(u8(slot)))
  expect order.list() == slots.filter(slot => not leaving.has(slot))
  expect order.list().size + leaving.size == slots.size

  left = ranges.sum(((low, high)) => order.list().count(slot => low <= slot <= high))
  expect left <= 2 * passing + 16 * spans.size
  for slot in order.list() {
    expect order.slots_in(Span { ..order.whole(), start: order.position_of(slot) })[0] == slot
  }
}

test "the spans between two filters have the slots that pass just one" {
  order = Order.new([0, 1, 2, 3, 4, 5, 6, 7, 8, 9], 3)
  old_edges = [2, 6].map(slot => order.position_of(slot))
  expect crossed(order, old_edges, [2, 6]) == []
  expect crossed(order, old_edges, [2, 8]) == [6, 7]
  expect crossed(order, old_edges, [3, 7]) == [2, 6]
  expect crossed(order, old_edges, [8, 10]) == [2, 3, 4, 5, 8, 9]
  expect crossed(order, old_edges, [0, 1, 3, 4]) == [0, 2, 4, 5]
  expect crossed(order, old_edges, []) == [2, 3, 4, 5]
}

fn crossed(order: Order, old_edges: [Position], new_bounds: [Int]) -> List<Size> {
  new_edges = new_bounds.map(slot => order.position_of(slot))
  spans_between(old_edges, new_edges).flat_map(span => order.slots_in(span))
}

test "a search among 4,096 slots looks at no more than 14" {
  order = Order.new(List.filled_by(4096, slot => Size(slot)), 64)
  for wanted in 0..=4096 by 32 {
    var looks = 0
    _ = order.partition_point(slot => {
      looks += 1
      slot < wanted
    })

    expect looks <= 14
  }
}

test "a batch of runs lands where single slots would" (
  first: List<u8>,
  batches: List<List<u8>>,
  block_size: SmallSize,
) {
  var model: List<Size> = first.sorted().map(Size)
  var order = Order.new(model, block_size)
  for batch in batches {
    slots: List<Size> = batch.sorted().map(Size)
    var keys = copy slots
    keys.dedup()

    var positions = List.filled(keys.size, Position { block: 0, offset: 0 })
    for start in 0..keys.size by lane_count {
      end = min(start + lane_count, keys.size)
      order.partition_points(
        keys[start..end],
        edit positions[start..end],
        _ => {},
        (slot, key) => slot < key,
      )
    }

    expect positions == keys.map(key => order.position_of(key))
    order.insert_runs(slots, keys.map(key => slots.count(slot => slot <= key)), positions)
    model = (model + slots).sorted()
    expect order.list() == model
  }
}

test "a batch that's large enough to be shared among threads lands in order" {
  evens = List.filled_by(each(1, 9, 400), at => Size(2 * at))
  odds = List.filled_by(500, at => Size(2 * at + 1))
  var order = Order.new(evens, each(2, 64))
  ends = List.filled_by(odds.size, at => Size(at + 1))
  order.insert_runs(odds, ends, odds.map(slot => order.position_of(slot)))
  expect order.list() == (evens + odds).sorted()
}
