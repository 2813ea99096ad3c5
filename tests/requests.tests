// Asks for heights and records from the stand-in register, as an importing program would.

import benchmarks {
  FetchError, MixedRealizations, Name, Reason, Record, carry_all, fetch_records, heights_at,
}
import grants
import sim
import ./helpers { a, b, hv1041, line_of, old_88, pl_7, publish, publish_numbered, today }

with benchmarks

// Answers

test "a loop that closes on its first benchmark fetches it once, and gets its height twice" {
  publish([a, b])
  heights = heights_at(["B", "A", "B"], today)
  expect heights.map(height => height.id) == ["B", "A", "B"]
  expect heights.map(height => height.height_um) == [999_815, 4_999_940, 999_815]
  expect grants.Site.asked == ["B", "A"]
}

test "a long request that names each benchmark twice fetches each once, in order" {
  ids = publish_numbered(500)
  heights = heights_at(ids + ids.reversed(), today)
  expect heights.map(height => height.id) == ids + ids.reversed()
  expect grants.Site.asked == ids
  expect grants.Site.over_rate == 0
}

test "a later request sees a record that has been revised" {
  publish([a])
  _ = heights_at(["A"], today)
  publish([a.replace("5000000", "4999000")])
  expect heights_at(["A"], today)[0].height_um == 4_998_940
}

test "an empty request sends nothing" {
  expect heights_at([], today) == []
  expect grants.Site.asked == []
}

// Failures

test "an id that can't be valid is refused before anything is sent" {
  id = each("", "a!", "A ", "..", "A/B", "A?x=1")
  expect heights_at(["A", id], today) fails FetchError { id, reason: :invalid_id }
  expect grants.Site.asked == []
}

test "a request stops at the first benchmark that can't be fetched" {
  publish([line_of("A"), line_of("C")])
  expect heights_at(["A", "B", "C"], today) fails FetchError { id: "B", reason: :unknown }
  expect grants.Site.asked == ["A", "B"]
}

test "a long request that fails names the benchmark at fault" {
  ids = publish_numbered(500)
  expect heights_at(ids + ["n2!"], today) fails FetchError { id: "n2!", reason: :invalid_id }
  expect grants.Site.asked == []

  grants.Site.fail_next("N334", :status(500))
  expect heights_at(ids, today) fails FetchError { id: "N334", reason: :status(500) }
  expect grants.Site.asked == ids[..334]
}

test "whatever fails, no benchmark is fetched twice, and an answer is whole and right" {
  _ = publish_numbered(3)
  simulate(() => {
    heights = heights_at(["N2", "N1", "N2", "N3", "N1"], today) catch FetchError(_) {
      expect Sim.has_faults()
      return
    }

    expect heights.map(height => height.height_um) == [1980, 980, 1980, 2980, 980]
  })

  expect Set.of(grants.Site.asked).size == grants.Site.asked.size
}

// Mixed realizations

test "a mixed request is fetched to its end, so that the refusal names every benchmark" {
  publish([line_of("A", "R1"), line_of("B", "R2"), line_of("C", "R1")])
  ids_by_realization: Map<Name, Set<Name>> =
    Map.of_pairs([("R1", Set.of(["A", "C"])), ("R2", Set.of(["B"]))])
  expect heights_at(["A", "B", "C"], today) fails MixedRealizations { ids_by_realization }
}

test "a failed fetch ends a request whose earlier records already mix realizations" {
  publish([line_of("A"), line_of("B"), line_of("OLD-88", "RVD1988")])
  expect heights_at(["A", "OLD-88", "gone", "B"], today) fails FetchError {
    id: "gone",
    reason: :unknown,
  }

  expect grants.Site.asked == ["A", "OLD-88", "GONE"]
}

test "records that mix realizations are fetched, and only carrying them together is refused" {
  lines: List<Text> = [line_of("A"), line_of("OLD-88", "RVD1988")]
  publish(lines)
  records = fetch_records(["A", "old-88", "a"])
  expect grants.Site.asked == ["A", "OLD-88"]
  expect records.map(published => published.line()) == [lines[0], lines[1], lines[0]]

  message = {
    _ = carry_all(records, today)
    ""
  } catch refusal {
    "{refusal}"
  }

  expect message
    == "the benchmarks come from different datum realizations: RVD2011 has A; RVD1988 has OLD-88"
  expect carry_all(records[1..2], today).map(height => (height.height_um, height.sigma_um))
    == [(4_999_940, 2000)]
}

// Spelling

test "the register is asked in capitals, and heights and records keep its spelling" {
  publish([hv1041, old_88, pl_7])
  heights = heights_at(["hv1041", "Pl-7"], today)
  expect heights.map(height => "{height.id} {height.height_um} {height.sigma_um}")
    == ["HV1041 4999940 2000", "PL-7 999815 478"]
  expect grants.Site.asked == ["HV1041", "PL-7"]
  expect fetch_records(["hv1041", "Pl-7"]).map(published => published.line()) == [hv1041, pl_7]
}

test "a benchmark that's typed in several ways is fetched once, and gets the same height" {
  publish([hv1041, old_88, pl_7])
  heights = heights_at(["pl-7", "hv1041", "PL-7", "Pl-7"], today)
  expect grants.Site.asked == ["PL-7", "HV1041"]
  expect heights == heights_at(["PL-7", "HV1041", "PL-7", "PL-7"], today)
}

test "a failed fetch names the id as it was typed" {
  publish([hv1041, old_88, pl_7])
  expect heights_at(["hv1041", "gone-1", "pl-7"], today) fails FetchError {
    id: "gone-1",
    reason: :unknown,
  }

  expect grants.Site.asked == ["HV1041", "GONE-1"]
}

test "a failed fetch names the first of an id's spellings" {
  publish([hv1041, old_88, pl_7])
  expect fetch_records(["pl-7", "PL-7", "Gone-1", "GONE-1"]) fails FetchError {
    id: "Gone-1",
    reason: :unknown,
  }
}

test "a refusal for mixed realizations keeps the register's spelling" {
  publish([hv1041, old_88, pl_7])
  ids_by_realization: Map<Name, Set<Name>> =
    Map.of_pairs([("R1", Set.of(["HV1041"])), ("R2", Set.of(["OLD-88"]))])
  expect heights_at(["hv1041", "old-88"], today) fails MixedRealizations { ids_by_realization }
}

test "nothing but small letters is forgiven" {
  id: Text = each("pl 7", "pl_7", "é-1", "ß-1", "ı-1", "ſ-1", "", "a".repeat(33))
  expect heights_at(["hv1041", id], today) fails FetchError { id, reason: :invalid_id }
  expect grants.Site.asked == []
}

expect "{FetchError { id: "pl 7", reason: :invalid_id }}"
  == "can't fetch benchmark pl 7: an id is 1 to 32 letters, digits and hyphens"

test "an id may be 32 small letters" {
  id = "z".repeat(32)
  expect heights_at([id], today) fails FetchError { id, reason: :unknown }
  expect grants.Site.asked == ["Z".repeat(32)]
}

test "each of a to z stands for its own capital, and no other character changes" {
  capitals = "ABCDEFGHIJKLMNOPQRSTUVWXYZ"
  allowed = "-0123456789{capitals}abcdefghijklmnopqrstuvwxyz"
  for code in 0..512 {
    id = "{Char.of(u32(code)) else panic("that's a character")}"
    reason = if allowed.contains(id) { Reason.unknown } else { :invalid_id }
    expect fetch_records([id]) fails FetchError { id, reason }
  }

  expect grants.Site.asked.join("") == "-0123456789{capitals}{capitals}"
}

test "the register's records need capitals" {
  line = hv1041.replace("HV", "hv")
  expect Record.parse(line) fails :invalid(:id)

  grants.Site.fail_next("HV1041", :body("{line}\n"))
  expect heights_at(["hv1041"], today) fails FetchError {
    id: "hv1041",
    reason: :bad_record(:invalid(:id)),
  }
}
