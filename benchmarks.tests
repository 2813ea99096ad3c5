const observed = Date { year: 2020, month: 1, day: 11 }

// A benchmark that has sunk by 20 µm on the day of observation.
fn sinking(id: Str, realization: Str = "R1", height_um: Int = 1000) -> Record {
  Record.parse("{id} {realization} 2020-01-01 {height_um} 30 -2000 4000")
}

test "each record is carried from its own epoch, and the order is kept" {
  older = Record { ..sinking("A", height_um: 500), epoch: Date { year: 2019, month: 12, day: 22 } }
  heights = carry_all([sinking("B"), older], observed)
  expect heights.map(height => height.id) == ["B", "A"]
  expect heights.map(height => height.height_um) == [980, 460]
  expect heights.map(height => height.sigma_um) == [50, 86]
}

expect carry_all([], observed) == []

test "a refusal names each benchmark once, under its realization" {
  records = [
    sinking("C", "R2"),
    sinking("B"),
    sinking("A", "R2"),
    sinking("C", "R2"),
    sinking("D", "R3"),
  ]
  refusal = MixedRealizations {
    ids_by_realization: Map.of_pairs([
      ("R2", Set.of(["C", "A"])),
      ("R1", Set.of(["B"])),
      ("R3", Set.of(["D"])),
    ]),
  }

  expect carry_all(records, observed) fails refusal

  message = {
    _ = carry_all(records, observed)
    ""
  } catch e {
    "{e}"
  }

  expect message
    == "the benchmarks come from different datum realizations: R2 has C, A; R1 has B; R3 has D"
}

test "one benchmark from another realization is refused wherever it is" {
  var records = [sinking("A"), sinking("B"), sinking("C")]
  records[each(0..3)].realization = "R2"
  expect carry_all(records, observed) fails MixedRealizations { .. }
}
