// Fills books from the stand-in register, as an importing program's tests would.

import benchmarks {
  Book, FakeFailure, Problem, Reason, Record, Report, Revision, fetch_records, fill,
}
import clock { FakeClock }
import grants
import sim
import tasks
import time { Date }
import web
import ./helpers {
  Delayed, a, b, book_of, c, failed, hv1041, ids_in, line_of, not_tried, old_88, pl_7, publish,
  publish_numbered, seconds_since, timed_out, today,
}

const d = "D R1 2020-01-01 4000000 1000 0 0"
const e = "E R1 2020-01-01 3000000 1000 0 0"
const new_year = Date { year: 2027, month: 1, day: 1 }

with benchmarks, Clock = FakeClock { ms: (today.start_of_day() + 12h).ms() }

// A book that fetched these benchmarks before the new year.
fn stale_book(ids: [Str]) -> Book { book_of(ids.map(id => "{line_of(id)} 2026-12-01")) }

// Answers B with a 503 that asks for a pause, which the stand-in can't be told to do.
type DownForB {}

DownForB is grants.Site {
  fn send(self, service: Str, path: Str, request: web.Request) -> grants.Site.send {
    answer = grants.Site.send(service, path, request)
    if path != "/benchmarks/B" { return answer }
    :ok(web.reply(503, headers: [("retry-after", "300")]))
  }
}

// What a fill asks for, keeps and reports

test "a fill goes on past failures, and the next asks only for what's lacking" {
  publish([a, b, c])
  grants.Site.fail_next("A", :status(503))
  ids: List<Text> = ["B", "b!", "GONE", "A", "B", "C"]
  hopeless: List<Problem> = [failed("b!", :invalid_id), failed("GONE", :unknown)]

  first = fill(Book.new(), ids)
  expect grants.Site.asked == ["B", "GONE", "A", "C"]
  expect ids_in(first.book) == ["B", "C"]
  expect first.report == Report { problems: hopeless + [failed("A", :status(503))] }

  second = fill(first.book, ids)
  expect grants.Site.asked[4..] == ["GONE", "A"]
  expect ids_in(second.book) == ["A", "B", "C"]
  expect second.report == Report { problems: hopeless }
}

test "a filled book is written in order of id, with its fetch days" {
  publish([a, b])
  book = fill(Book.new(), ["B", "A"]).book
  expect book.text() == "control-book 1\n{a} 2027-01-07\n{b} 2027-01-07\nend 2\n"
  expect Book.parse(book.text()) == book
}

test "a fetch day is the day on which the answer came" {
  publish([a, b])
  _ = tasks.sleep(12h - 3s)
  with grants.Site = Delayed { by: :fixed(2s) } {
    book = fill(Book.new(), ["A", "B"]).book
    expect book.entries().map(entry => "{entry.fetched_on}") == ["2027-01-07", "2027-01-08"]
  }
}

test "whatever fails, each id is held or listed, and none is fetched twice" {
  publish([a, b, c])
  simulate(() => {
    filled = fill(Book.new(), ["B", "A", "B", "C", "A"])
    listed = filled.report.problems.map(problem => problem.id)
    expect (ids_in(filled.book) + listed).sorted() == ["A", "B", "C"]
    expect listed.is_empty() or Sim.has_faults()
  })

  expect Set.of(grants.Site.asked).size == grants.Site.asked.size
}

expect "{failed("A", :unknown)}" == "can't fetch benchmark A: the register has no such benchmark"
expect "{not_tried("A")}" == "benchmark A wasn't tried, since fetching had stopped"

// Stopping

test "fetching stops when the register is busy, and the next fill waits out the pause" {
  publish([a, b, c])
  grants.Site.fail_next("B", :busy(25s))
  ids: List<Text> = ["A", "B", "b!", "C"]

  first = fill(Book.new(), ids)
  expect ids_in(first.book) == ["A"]
  expect first.report.problems
    == [failed("B", :busy(25s)), failed("b!", :invalid_id), not_tried("C")]

  (second, _) = tasks.all(
    () => fill(first.book, ids),
    () => {
      _ = tasks.sleep(24_990ms)
      expect grants.Site.asked == ["A", "B"]
      _ = tasks.sleep(20ms)
      expect grants.Site.asked == ["A", "B", "B", "C"]
    },
  )
  expect ids_in(second.book) == ["A", "B", "C"]
}

test "fetching stops after three outages in a row" {
  ids = publish_numbered(9)
  holds_n8 = each(false, true)
  book = fill(Book.new(), if holds_n8 { ids[7..8] } else { ids[..0] }).book
  earlier = grants.Site.asked.size

  failures: List<FakeFailure> = [
    :status(502),
    :timed_out,
    :status(404),
    :status(502),
    :timed_out,
    :status(503),
  ]
  for at, failure in failures { grants.Site.fail_next(ids[at], failure) }

  filled = fill(book, ids)
  expect grants.Site.asked[earlier..] == ids[..6]
  expect filled.book == book
  expect filled.report.problems[..6] == [
    failed("N1", :status(502)),
    failed("N2", timed_out()),
    failed("N3", :unknown),
    failed("N4", :status(502)),
    failed("N5", timed_out()),
    failed("N6", :status(503)),
  ]
  expect filled.report.problems[6..]
    == ids[6..].filter(id => id != "N8" or not holds_n8).map(id => not_tried(id))
}

test "a fetch that isn't an outage starts the count again" {
  ids = publish_numbered(7)
  for at in [0, 1, 3, 4, 5] { grants.Site.fail_next(ids[at], :status(502)) }
  between: FakeFailure? =
    each(none, :status(500), :status(499), :status(301), :cut_short, :body("{a}\n"))
  if between is some(failure) { grants.Site.fail_next("N3", failure) }

  _ = fill(Book.new(), ids)
  expect grants.Site.asked == ids[..6]
}

test "an id that isn't fetched doesn't break a run of outages" {
  ids = publish_numbered(4)
  publish([a])
  book = fill(Book.new(), ["A"]).book
  for id in ids { grants.Site.fail_next(id, :status(599)) }

  _ = fill(book, ["N1", "N2", each("A", "a", "a!", "N1", "n1"), "N3", "N4"])
  expect grants.Site.asked == ["A", "N1", "N2", "N3"]
}

test "benchmarks that always get a 500 don't keep a fill from the rest" {
  ids = publish_numbered(40)
  broken = ids[2..5]
  for id in broken + broken { grants.Site.fail_next(id, :status(500)) }

  first = fill(Book.new(), ids)
  expect grants.Site.asked == ids
  expect ids_in(first.book) == (ids[..2] + ids[5..]).sorted()
  expect first.report == Report { problems: broken.map(id => failed(id, :status(500))) }

  second = fill(first.book, ids)
  expect grants.Site.asked[40..] == broken
  expect second == first
}

test "a 500 breaks a run of outages, and a status above it counts" {
  ids = publish_numbered(7)
  failures: List<FakeFailure> = [
    :status(503),
    :status(503),
    :status(500),
    :status(501),
    :timed_out,
    :status(504),
  ]
  for at, failure in failures { grants.Site.fail_next(ids[at], failure) }

  filled = fill(Book.new(), ids)
  expect grants.Site.asked == ids[..6]
  expect filled.report.problems == [
    failed("N1", :status(503)),
    failed("N2", :status(503)),
    failed("N3", :status(500)),
    failed("N4", :status(501)),
    failed("N5", timed_out()),
    failed("N6", :status(504)),
    not_tried("N7"),
  ]
}

test "a fill keeps what it fetched before its deadline" {
  ids = publish_numbered(200)
  first = tasks.limit_waits(100s, () => fill(Book.new(), ids))
  expect ids_in(first.book) == ids[..120].sorted()
  expect first.report.problems[0] == failed("N121", :no_turn(:timed_out))
  expect first.report.problems[1..] == ids[121..].map(id => not_tried(id))

  second = fill(first.book, ids)
  expect grants.Site.asked == ids
  expect ids_in(second.book) == ids.sorted()
  expect second.report == Report {}
  expect grants.Site.over_rate == 0
}

test "a deadline that comes during a fetch loses nothing that came before it" {
  publish([a, b, c])
  with grants.Site = Delayed { by: :fixed(2s) } {
    filled = tasks.limit_waits(3s, () => fill(Book.new(), ["A", "B", "C", "D"]))
    expect ids_in(filled.book) == ["A"]
    expect filled.report.problems.map(problem => problem.id) == ["B", "C", "D"]
    expect filled.report.problems[0].cause is :failed(:no_answer(_))
    expect filled.report.problems[1] == failed("C", :no_turn(:timed_out))
    expect filled.report.problems[2].cause == :not_tried
  }
}

test "a fill that's canceled returns what it has, and the next asks for the rest" {
  ids = publish_numbered(63)
  start = Clock.monotonic()
  first = tasks.cancel_when(() => fill(Book.new(), ids), () => { _ = tasks.sleep(10s) })
  expect seconds_since(start) == 10
  expect ids_in(first.book) == ids[..60].sorted()
  expect first.report.problems.map(problem => "{problem}") == [
    "can't fetch benchmark N61: it was canceled before its turn came",
    "benchmark N62 wasn't tried, since fetching had stopped",
    "benchmark N63 wasn't tried, since fetching had stopped",
  ]
  expect grants.Site.asked == ids[..60]

  second = fill(first.book, ids)
  expect seconds_since(start) == 70
  expect grants.Site.asked == ids
  expect ids_in(second.book) == ids.sorted()
}

// Refreshing

test "a refresh replaces, removes or leaves each stale record, and reports what changed" {
  new_a = a.replace("5000000", "4999000")
  publish([new_a, b, d, e])
  grants.Site.fail_next("D", :status(500))
  ids: List<Text> = ["A", "B", "C", "D", "E"]
  book = book_of([
    "{a} 2026-12-01",
    "{b} 2026-12-01",
    "{c} 2026-12-01",
    "{d} 2026-12-01",
    "{e} 2027-01-01",
  ])

  unrefreshed = fill(book, ids)
  expect grants.Site.asked == []
  expect unrefreshed.book == book and unrefreshed.report == Report {}

  filled = fill(book, ids, fresh_since: new_year)
  expect grants.Site.asked == ["A", "B", "C", "D"]
  expect filled.book
    == book_of(["{new_a} 2027-01-07", "{b} 2027-01-07", "{d} 2026-12-01", "{e} 2027-01-01"])
  expect filled.report == Report {
    problems: [failed("C", :unknown), failed("D", :status(500))],
    revised: [Revision { previous: Record.parse(a), current: Record.parse(new_a) }],
    withdrawn: [Record.parse(c)],
  }
}

test "no failure but a 404 touches a held record" {
  publish([a])
  failure: FakeFailure =
    each(:busy(1s), :status(410), :status(503), :timed_out, :cut_short, :body("{b}\n"))
  grants.Site.fail_next("A", failure)
  book = book_of(["{a} 2026-12-31"])

  filled = fill(book, ["A"], new_year)
  expect filled.book == book
  expect filled.report.problems.map(problem => problem.id) == ["A"]
  expect filled.report.revised == [] and filled.report.withdrawn == []
}

test "a record that's stale but wasn't asked for, or wasn't tried, stays" {
  grants.Site.fail_next("A", :busy(1s))
  book = book_of(["{a} 2026-12-01", "{b} 2026-12-01", "{c} 2026-12-01"])
  filled = fill(book, ["A", "B"], new_year)
  expect filled.book == book
  expect filled.report.problems[1..] == [not_tried("B")]
}

test "a fresh-since day in the future has each benchmark fetched once" {
  publish([a])
  filled = fill(book_of(["{a} 2030-01-01"]), ["A", "A"], Date { year: 9999, month: 12, day: 31 })
  expect grants.Site.asked == ["A"]
  expect filled.book == book_of(["{a} 2027-01-07"])
}

// Which 404s are believed

test "a fill that fetches no record, and would remove several, removes none" {
  (failure, reason) = each(
    (FakeFailure.status(404), Reason.unknown),
    (FakeFailure.status(500), Reason.status(500)),
    (FakeFailure.status(429), Reason.busy(1m)),
  )
  grants.Site.fail_next("C", failure)
  book = stale_book(["A", "B", "C"])

  filled = fill(book, ["A", "B", "C"], new_year)
  expect grants.Site.asked == ["A", "B", "C"]
  expect filled.report
    == Report { problems: [failed("A", :unknown), failed("B", :unknown), failed("C", reason)] }
  expect filled.book.text() == book.text()
}

test "404s remove their records if the fill fetches one, before them or after" {
  publish([line_of("C")])
  ids: List<Text> = each(["A", "B", "C"], ["C", "A", "B"])

  filled = fill(stale_book(["A", "B", "C"]), ids, new_year)
  expect filled.book == book_of(["{line_of("C")} 2027-01-07"])
  expect filled.report == Report {
    problems: [failed("A", :unknown), failed("B", :unknown)],
    withdrawn: [Record.parse(line_of("A")), Record.parse(line_of("B"))],
  }
}

test "a 404 is believed if its record is the only one that would go" {
  filled = fill(stale_book(["A", "B", "C"]), ["a", "N1", "A", "N2"], new_year)
  expect filled.book == stale_book(["B", "C"])
  expect filled.report == Report {
    problems: [failed("a", :unknown), failed("N1", :unknown), failed("N2", :unknown)],
    withdrawn: [Record.parse(line_of("A"))],
  }
}

test "a lone 404 is believed even if a pause then stops the fill" {
  publish([line_of("B"), line_of("C")])
  start = Clock.monotonic()
  filled = with grants.Site = DownForB {} {
    fill(stale_book(["A", "B", "C"]), ["A", "B", "C"], new_year)
  }

  expect grants.Site.asked == ["A", "B"]
  expect filled.book == stale_book(["B", "C"])
  expect filled.report == Report {
    problems: [failed("A", :unknown), failed("B", :busy(5m)), not_tried("C")],
    withdrawn: [Record.parse(line_of("A"))],
  }

  expect fetch_records(["C"])[0].line() == line_of("C")
  expect seconds_since(start) == 300
}

// Spelling

test "a book is filled in capitals, and its problems are named as they were typed" {
  publish([hv1041, old_88, pl_7])
  first = fill(Book.new(), ["pl-7", "Gone-1", "b!", "hv1041"])
  expect grants.Site.asked == ["PL-7", "GONE-1", "HV1041"]
  expect first.report
    == Report { problems: [failed("Gone-1", :unknown), failed("b!", :invalid_id)] }
  expect first.book.text() == "control-book 1\n{hv1041} 2027-01-07\n{pl_7} 2027-01-07\nend 2\n"

  second = fill(first.book, ["hv1041", "pl-7"])
  expect grants.Site.asked.size == 3
  expect second.book == first.book and second.report == Report {}
}

test "a refresh reports its records in capitals, and its problems as they were typed" {
  revised = hv1041.replace("5000000", "4999000")
  publish([revised])
  grants.Site.fail_next("OLD-88", :busy(25s))
  book = book_of(["{hv1041} 2026-12-01", "{pl_7} 2026-12-01"])

  filled = fill(book, ["hv1041", "pl-7", "old-88", "n1"], new_year)
  expect grants.Site.asked == ["HV1041", "PL-7", "OLD-88"]
  expect filled.book.text() == "control-book 1\n{revised} 2027-01-07\nend 1\n"
  expect filled.report == Report {
    problems: [failed("pl-7", :unknown), failed("old-88", :busy(25s)), not_tried("n1")],
    revised: [Revision { previous: Record.parse(hv1041), current: Record.parse(revised) }],
    withdrawn: [Record.parse(pl_7)],
  }
}

test "a fill handles an id that's typed in several ways once, and names its first spelling" {
  publish([hv1041, old_88, pl_7])
  grants.Site.fail_next("PL-7", :status(500))
  ids: List<Text> = ["Pl-7", "hv1041", "b!", "PL-7", "HV1041", "B!", "pl-7"]

  // No record is fresh enough, so only the fill's own memory stops a second fetch.
  filled = fill(Book.new(), ids, fresh_since: Date { year: 9999, month: 12, day: 31 })
  expect grants.Site.asked == ["PL-7", "HV1041"]
  expect filled.report.problems == [failed("Pl-7", :status(500)), failed("b!", :invalid_id)]
}
