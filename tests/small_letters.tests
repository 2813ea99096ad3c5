// Gives ids in small letters, as an importing program would pass them on from a field file.

import benchmarks {
  Book, BookError, FetchError, MixedRealizations, Name, NotInBook, Problem, Reason, Record, Report,
  Revision, carry_all, fetch_records, fill, heights_at,
}
import clock { FakeClock }
import grants
import time { Date }
import ./helpers { failed, hv1041, line_of, not_tried, old_88, pl_7, publish, today }

with benchmarks, Clock = FakeClock { ms: (today.start_of_day() + 12h).ms() }

test "the register is asked in capitals, and heights and records keep its spelling" {
  publish([hv1041, old_88, pl_7])
  heights = heights_at(["hv1041", "Pl-7"], today)
  expect heights.map(height => "{height.id} {height.height_um} {height.sigma_um}")
    == ["HV1041 4999940 2000", "PL-7 999815 478"]
  expect grants.Site.asked == ["HV1041", "PL-7"]
  expect fetch_records(["hv1041", "Pl-7"]).map(published => published.line()) == [hv1041, pl_7]
}

test "a benchmark that's typed in several ways is fetched once, and gets the same height" {
  publish([hv1041, old_88, pl_7])
  heights = heights_at(["pl-7", "hv1041", "PL-7", "Pl-7"], today)
  expect grants.Site.asked == ["PL-7", "HV1041"]
  expect heights == heights_at(["PL-7", "HV1041", "PL-7", "PL-7"], today)
}

test "a failed fetch names the id as it was typed" {
  publish([hv1041, old_88, pl_7])
  expect heights_at(["hv1041", "gone-1", "pl-7"], today) fails FetchError {
    id: "gone-1",
    reason: :unknown,
  }

  expect grants.Site.asked == ["HV1041", "GONE-1"]
}

test "a failed fetch names the first of an id's spellings" {
  publish([hv1041, old_88, pl_7])
  expect fetch_records(["pl-7", "PL-7", "Gone-1", "GONE-1"]) fails FetchError {
    id: "Gone-1",
    reason: :unknown,
  }
}

test "a refusal for mixed realizations keeps the register's spelling" {
  publish([hv1041, old_88, pl_7])
  ids_by_realization: Map<Name, Set<Name>> =
    Map.of_pairs([("R1", Set.of(["HV1041"])), ("R2", Set.of(["OLD-88"]))])
  expect heights_at(["hv1041", "old-88"], today) fails MixedRealizations { ids_by_realization }
}

test "a failed fetch ends a request whose earlier records already mix realizations" {
  publish([line_of("A"), line_of("B"), line_of("OLD-88", "RVD1988")])
  expect heights_at(["A", "OLD-88", "gone", "B"], today) fails FetchError {
    id: "gone",
    reason: :unknown,
  }

  expect grants.Site.asked == ["A", "OLD-88", "GONE"]
}

test "records that mix realizations are fetched, and only carrying them together is refused" {
  lines: List<Text> = [line_of("A"), line_of("OLD-88", "RVD1988")]
  publish(lines)
  records = fetch_records(["A", "old-88", "a"])
  expect grants.Site.asked == ["A", "OLD-88"]
  expect records.map(published => published.line()) == [lines[0], lines[1], lines[0]]

  message = {
    _ = carry_all(records, today)
    ""
  } catch refusal {
    "{refusal}"
  }

  expect message
    == "the benchmarks come from different datum realizations: RVD2011 has A; RVD1988 has OLD-88"
  expect carry_all(records[1..2], today).map(height => (height.height_um, height.sigma_um))
    == [(4_999_940, 2000)]
}

test "nothing but small letters is forgiven" {
  id: Text = each("pl 7", "pl_7", "é-1", "ß-1", "ı-1", "ſ-1", "", "a".repeat(33))
  expect heights_at(["hv1041", id], today) fails FetchError { id, reason: :invalid_id }
  expect grants.Site.asked == []
}

expect "{FetchError { id: "pl 7", reason: :invalid_id }}"
  == "can't fetch benchmark pl 7: an id is 1 to 32 letters, digits and hyphens"

test "an id may be 32 small letters" {
  id = "z".repeat(32)
  expect heights_at([id], today) fails FetchError { id, reason: :unknown }
  expect grants.Site.asked == ["Z".repeat(32)]
}

test "each of a to z stands for its own capital, and no other character changes" {
  capitals = "ABCDEFGHIJKLMNOPQRSTUVWXYZ"
  allowed = "-0123456789{capitals}abcdefghijklmnopqrstuvwxyz"
  for code in 0..512 {
    id = "{Char.of(u32(code)) else panic("that's a character")}"
    reason = if allowed.contains(id) { Reason.unknown } else { :invalid_id }
    expect fetch_records([id]) fails FetchError { id, reason }
  }

  expect grants.Site.asked.join("") == "-0123456789{capitals}{capitals}"
}

test "the register's records still need capitals" {
  line = hv1041.replace("HV", "hv")
  expect Record.parse(line) fails :invalid(:id)

  grants.Site.fail_next("HV1041", :body("{line}\n"))
  expect heights_at(["hv1041"], today) fails FetchError {
    id: "hv1041",
    reason: :bad_record(:invalid(:id)),
  }
}

test "the stand-in is still set up in capitals" {
  publish([hv1041, old_88, pl_7])
  grants.Site.fail_next("hv1041", :status(500))
  expect heights_at(["hv1041"], today) succeeds
}

fn job_text(fetched_on: Str) -> Text {
  "control-book 1\n{hv1041} {fetched_on}\n{pl_7} {fetched_on}\nend 2\n"
}

test "a book is filled in capitals, and its problems are named as they were typed" {
  publish([hv1041, old_88, pl_7])
  first = fill(Book.new(), ["pl-7", "Gone-1", "b!", "hv1041"])
  expect grants.Site.asked == ["PL-7", "GONE-1", "HV1041"]
  expect first.report
    == Report { problems: [failed("Gone-1", :unknown), failed("b!", :invalid_id)] }
  expect first.book.text() == job_text("2027-01-07")

  second = fill(first.book, ["hv1041", "pl-7"])
  expect grants.Site.asked.size == 3
  expect second.book == first.book and second.report == Report {}
}

test "a refresh reports its records in capitals, and its problems as they were typed" {
  revised = hv1041.replace("5000000", "4999000")
  publish([revised])
  grants.Site.fail_next("OLD-88", :busy(25s))
  book = Book.parse(job_text("2026-12-01"))

  filled = fill(book, ["hv1041", "pl-7", "old-88", "n1"], Date { year: 2027, month: 1, day: 1 })
  expect grants.Site.asked == ["HV1041", "PL-7", "OLD-88"]
  expect filled.book.text() == "control-book 1\n{revised} 2027-01-07\nend 1\n"
  expect filled.report == Report {
    problems: [failed("pl-7", :unknown), failed("old-88", :busy(25s)), not_tried("n1")],
    revised: [Revision { previous: Record.parse(hv1041), current: Record.parse(revised) }],
    withdrawn: [Record.parse(pl_7)],
  }
}

test "a fill handles an id that's typed in several ways once, and names its first spelling" {
  publish([hv1041, old_88, pl_7])
  grants.Site.fail_next("PL-7", :status(500))
  ids: List<Text> = ["Pl-7", "hv1041", "b!", "PL-7", "HV1041", "B!", "pl-7"]

  // No record is fresh enough, so only the fill's own memory stops a second fetch.
  filled = fill(Book.new(), ids, fresh_since: Date { year: 9999, month: 12, day: 31 })
  expect grants.Site.asked == ["PL-7", "HV1041"]
  expect filled.report.problems == [failed("Pl-7", :status(500)), failed("b!", :invalid_id)]
}

test "a saved book still needs capitals" {
  expect Book.parse(job_text("2027-01-07").replace("PL-7", "pl-7")) fails BookError {
    line: 3,
    flaw: :bad_record(:invalid(:id)),
  }
}

test "heights from a book keep the register's spelling" {
  book = Book.parse(job_text("2027-01-07"))
  heights = book.heights([("hv1041", Date { year: 2027, month: 2, day: 1 }), ("pL-7", today)])
  expect heights.map(height => height.carried.id) == ["HV1041", "PL-7"]
  expect heights.map(height => (height.carried.height_um, height.carried.sigma_um))
    == [(4_999_690, 2000), (999_815, 478)]
  expect heights.map(height => height.record.line()) == [hv1041, pl_7]
  expect heights.map(height => height.fetched_on) == [today, today]
}

fn pairs(ids: [Str]) -> List<(Text, Date)> { ids.map(id => ("{id}", today)) }

test "each id that a book lacks is named once, as it was first typed" {
  book = Book.parse(job_text("2027-01-07"))
  expect book.heights(pairs(["z-9", "hv1041", "Yy"])) fails NotInBook { ids: ["z-9", "Yy"] }
  expect book.heights(pairs(["Yy", "b!", "YY", "B!", "yy"])) fails NotInBook { ids: ["Yy", "b!"] }
}

test "a book's refusal for mixed realizations keeps the register's spelling" {
  publish([hv1041, old_88, pl_7])
  book = fill(Book.new(), ["hv1041", "old-88"]).book
  ids_by_realization: Map<Name, Set<Name>> =
    Map.of_pairs([("R1", Set.of(["HV1041"])), ("R2", Set.of(["OLD-88"]))])
  expect book.heights(pairs(["hv1041", "old-88", "Hv1041"])) fails MixedRealizations {
    ids_by_realization,
  }
}

test "a letter from outside the English alphabet finds nothing in a book" {
  book = Book.parse("control-book 1\nSS-I R1 2020-01-01 0 0 0 0 2027-01-07\nend 1\n")
  expect book.heights(pairs(["ss-i", "ß-i", "ſs-i", "ss-ı"])) fails NotInBook {
    ids: ["ß-i", "ſs-i", "ss-ı"],
  }
}
