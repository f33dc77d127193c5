test "each record is found by its id and by its slot" {
  var records = Records<Text>.new()
  gull = records.add("Gull")
  tern = records.add("Tern")
  expect records.get(gull) == "Gull" and records.get(tern) == "Tern"
  expect records.at(tern.slot) == "Tern" and records.id_at(tern.slot) == tern
}
