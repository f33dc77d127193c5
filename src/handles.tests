type Slot = Int where 0 <= it < 6

test "it behaves like a list whose items are swapped" (swaps: List<(Slot, Slot)>) {
  var handles = Handles.new(), model = List.filled_by(8, slot => Size(slot))
  for (a, b) in swaps {
    handles.swap(a, b)
    model.swap(a, b)
  }

  for slot, handle in model {
    expect handles.at(slot) == handle and handles.slot_of(handle) == slot
  }
}
