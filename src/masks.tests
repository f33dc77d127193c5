import ./bits { flag_of, word_of }

// These are at both ends of two words.
const slots: List<Size> = [0, 1, 63, 64, 127]

type Pick = Int where 0 <= it < 5
type Which = Int where 0 <= it < 3
type Step = cross(Which, Pick) | rewrite(Which, Pick) | clear(Which) | arrive_or_leave(Pick)

fn three_dimensions() -> Masks {
  var masks = Masks.new()
  masks.grow_to(1)
  for _ in 0..3 { masks.add_dimension() }
  masks.start_filtering(0)
  masks.grow_to(2)
  masks
}

const observers: List<Size?> = [none, 0, 1, 2]

fn Masks.all_counting(self) -> List<(u64, u64)> {
  observers.map(ignored => (@counting(ignored).at(0), @counting(ignored).at(1)))
}

test "a new slot fails only by being absent, whenever it was added" {
  var masks = three_dimensions()
  expect masks.selected_count() == 0 and masks.all_counting().all(words => words == (0, 0))
  slot = slots[each(0..5)]
  expect masks.arrive_or_leave(word_of(slot), flag_of(slot)) and masks.is_selected(slot)
}

fn toggle(edit set: Set<Int>, member: Int) {
  if not set.add(member) { _ = set.swap_remove(member) }
}

test "a mask behaves like a set of filters, and a change is noted if it affects any totals" (
  steps: List<Step>,
) {
  absent = -1
  var masks = three_dimensions(), model = slots.map(_ => Set<Int>.of([absent]))
  for step in steps {
    before = masks.all_counting()
    match step {
      :cross(which, pick) => {
        masks.start_filtering(which)
        is_noted = masks.cross(which, word_of(slots[pick]), flag_of(slots[pick]))
        expect is_noted == (masks.all_counting() != before)
        expect masks.all_counting()[which + 1] == before[which + 1]
        toggle(edit model[pick], which)
      }
      :rewrite(which, pick) => {
        masks.start_filtering(which)
        masks.rewrite(which, (edit plane) => plane[word_of(slots[pick])] ^= flag_of(slots[pick]))
        toggle(edit model[pick], which)
      }
      :clear(which) => {
        masks.stop_filtering(which)
        for edit failed in model { _ = failed.swap_remove(which) }
      }
      :arrive_or_leave(pick) => {
        is_noted = masks.arrive_or_leave(word_of(slots[pick]), flag_of(slots[pick]))
        expect is_noted == (masks.all_counting() != before)
        toggle(edit model[pick], absent)
      }
    }

    expect masks.selected_count() == model.count(failed => failed.is_empty())
    for pick, slot in slots {
      expect masks.is_present(slot) != model[pick].has(absent)
      for ignored in observers {
        counts = (masks.counting(ignored).at(word_of(slot)) & flag_of(slot)) != 0
        expect counts == model[pick].all(filter => ignored is some(index) and filter == index)
      }
    }
  }
}
