expect TypedId.new("Pl-7").capitals == "PL-7"

test "distinct ids keep their first spellings and their order, even if they're invalid" {
  var ids = DistinctIds.new()
  for typed in ["Pl-7", "b!", "hv1", "PL-7", "B!", "pl-7"] { ids.add(TypedId.new(typed)) }
  expect ids.as_typed() == ["Pl-7", "b!", "hv1"]
  expect ids.has("HV1") and not ids.has("HV2")
}
