import grants { FakeSite }
import web

with grants.Site = FakeSite {}, Pace = Pacer.new()

const observed = Date { year: 2020, month: 1, day: 11 }

// A benchmark that has sunk by 20 µm on the day of observation.
fn sinking(id: Str, realization: Str = "R1", height_um: Int = 1000) -> Record {
  Record.parse("{id} {realization} 2020-01-01 {height_um} 30 -2000 4000")
}

test "each record is carried from its own epoch, and the order is kept" {
  older = Record { ..sinking("A", height_um: 500), epoch: Date { year: 2019, month: 12, day: 22 } }
  heights = carry_all([sinking("B"), older], observed)
  expect heights.map(height => height.id) == ["B", "A"]
  expect heights.map(height => height.height_um) == [980, 460]
  expect heights.map(height => height.sigma_um) == [50, 86]
}

expect carry_all([], observed) == []

test "a refusal names each benchmark once, under its realization" {
  records = [
    sinking("C", "R2"),
    sinking("B"),
    sinking("A", "R2"),
    sinking("C", "R2"),
    sinking("D", "R3"),
  ]
  refusal = MixedRealizations {
    ids_by_realization: Map.of_pairs([
      ("R2", Set.of(["C", "A"])),
      ("R1", Set.of(["B"])),
      ("R3", Set.of(["D"])),
    ]),
  }

  expect carry_all(records, observed) fails refusal

  message = {
    _ = carry_all(records, observed)
    ""
  } catch e {
    "{e}"
  }

  expect message
    == "the benchmarks come from different datum realizations: R2 has C, A; R1 has B; R3 has D"
}

test "one benchmark from another realization is refused wherever it is" {
  var records = [sinking("A"), sinking("B"), sinking("C")]
  records[each(0..3)].realization = "R2"
  expect carry_all(records, observed) fails MixedRealizations { .. }
}

fn publish(records: [Record]) {
  for published in records {
    grants.Site.by_path["/benchmarks/{published.id}"] = web.reply(200, "{published.line()}\n")
  }
}

fn asked() -> List<Text> {
  grants.Site.sent.map(sent => sent.path.trim_prefix("/benchmarks/"))
}

test "a loop that closes on its first benchmark fetches it once, and gets its height twice" {
  publish([sinking("A", height_um: 500), sinking("B")])
  heights = heights_at(["B", "A", "B"], observed)
  expect heights.map(height => height.id) == ["B", "A", "B"]
  expect heights.map(height => height.height_um) == [980, 480, 980]
  expect asked() == ["B", "A"]
}

test "a later request sees a record that has been revised" {
  publish([sinking("A")])
  _ = heights_at(["A"], observed)
  publish([sinking("A", height_um: 500)])
  expect heights_at(["A"], observed)[0].height_um == 480
}

test "an empty request sends nothing" {
  expect heights_at([], observed) == []
  expect asked() == []
}

test "an id that can't be valid is refused before anything is sent" {
  id = each("", "a!", "A ", "..", "A/B", "A?x=1")
  expect heights_at(["A", id], observed) fails FetchError { id, reason: :invalid_id }
  expect asked() == []
}

test "a request stops at the first benchmark that can't be fetched" {
  publish([sinking("A"), sinking("C")])
  expect heights_at(["A", "B", "C"], observed) fails FetchError { id: "B", reason: :unknown }
  expect asked() == ["A", "B"]
}

test "a mixed request is fetched to its end, so that the refusal names every benchmark" {
  publish([sinking("A"), sinking("B", "R2"), sinking("C")])
  ids_by_realization: Map<Name, Set<Name>> =
    Map.of_pairs([("R1", Set.of(["A", "C"])), ("R2", Set.of(["B"]))])
  expect heights_at(["A", "B", "C"], observed) fails MixedRealizations { ids_by_realization }
}
