test "each record is found by its id and by its slot" {
  var records = Records<Text>.new()
  gull = records.add("Gull", 0)
  tern = records.add("Tern", 0)
  expect records.get(gull) == "Gull" and records.get(tern) == "Tern"
  expect records.at(tern.handle) == "Tern" and records.id_at(tern.handle) == tern
}

test "a removed record keeps its slot until it's released, and its id never finds another" {
  var records = Records<Text>.new()
  gull = records.add("Gull", 0)
  records.remove(gull.handle)
  expect records.add("Hawk", 0).handle != gull.handle
  expect records.get(gull) is none and records.at(gull.handle) == "Gull"

  records.release(gull.handle)
  tern = records.add("Tern", 0)
  expect tern.handle == gull.handle and records.get(gull) is none and records.get(tern) == "Tern"
}

test "the records that were removed first are released first" {
  var records = Records<Int>.new()
  for number in 0..4 { _ = records.add(number, 0) }
  for slot in [2, 0, 3] { records.remove(slot) }
  records.release_all_but(1)
  expect records.removed_since(1) is none and (try records.removed_since(2)) == [3]
  expect [records.add(4, 0).handle, records.add(5, 0).handle, records.add(6, 0).handle] == [2, 0, 4]
}

test "a record that is itself none is still found" {
  var records = Records<Int?>.new()
  id = records.add(none, 0)
  expect records.get(id) is some(none) and records.at(id.handle) is none
}

test "a loop fetches each record of the next stretch once" {
  fetched = List.filled_by(2 * stretch, step => step_to_fetch(step))
  expect fetched[..stretch].sorted() == List.filled_by(stretch, step => Size(stretch + step))
  expect fetched[stretch..] == fetched[..stretch].map(step => Size(stretch + step))
}

test "a batch gets the ids that its records would get one by one" {
  var records = Records<Int>.new()
  for number in 0..4 { _ = records.add(number, 0) }
  for slot in 0..each(0, 1, 3) { records.remove(slot) }
  records.release_all_but(0)

  var singly = copy records
  for _ in 0..2 {
    batch = List.filled_by(each(0, 1, 5), at => 10 + at)
    ids = records.add_all(batch, 0)
    expect ids == batch.map(number => singly.add(number, 0))
    expect ids.map(id => (records.get(id) else 0) + 0) == batch
  }
}

test "a replacement takes over an id, and the old record can still be read by its slot" {
  var records = Records<Text>.new()
  (gull, tern) = (records.add("Gull", 7), records.add("Tern", 8))
  slot = records.replace(0, "Hawk")
  expect records.get(gull) == "Hawk" and records.get(tern) == "Tern"
  expect records.slot_of(gull) == slot and records.id_at(slot) == gull
  expect records.at(0) == "Gull" and records.serial_at(0) == records.serial_at(slot)
  expect (try records.removed_since(0)) == [0]
}

test "the slots of replaced records are reused, and their ids still find just their own" {
  var records = Records<Text>.new()
  gull = records.add("Gull", 0)
  for name in ["Hawk", "Kite"] { _ = records.replace(records.slot_of(gull), name) }
  records.release_all_but(0)

  ids = records.add_all(["Tern", "Wren"], 0)
  expect records.slot_count() == 3 and ids.map(id => id.serial) == [3, 4]
  expect ids.all(id => records.id_at(records.slot_of(id)) == id)
  expect records.get(gull) == "Kite"
  records.remove(records.slot_of(gull))
  expect records.get(gull) is none
  expect records.get(ids[0]) == "Tern" and records.get(ids[1]) == "Wren"
}
