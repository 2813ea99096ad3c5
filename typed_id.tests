test "distinct ids keep their first spellings and their order, even if they're invalid" {
  var ids = DistinctIds.new()
  for typed in ["Pl-7", "b!", "hv1", "PL-7", "B!", "pl-7"] { ids.add(TypedId.new(typed)) }
  expect ids.list.map(id => id.typed) == ["Pl-7", "b!", "hv1"]
  expect ids.list.map(id => id.capitals) == ["PL-7", "B!", "HV1"]
  expect ids.list.map(id => id.name() is not none) == [true, false, true]
}
