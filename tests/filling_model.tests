// Compares fills with a plain model of the rules, on generated books, requests and answers.

import benchmarks { Book, Entry, FakeFailure, Problem, Reason, Record, Report, Revision, fill }
import clock { FakeClock }
import grants
import time { Date }
import ./helpers { book_of, timed_out, today }

with benchmarks, Clock = FakeClock { ms: today.start_of_day().ms() }

type Answer = same | revised | gone | broken | down | silent | forbidden | garbled | busy
type Day = Int where 6 <= it <= 8

// What the book holds of one benchmark, and how the register would answer for it.
data Benchmark { fetched_on: Day?, answer: Answer }

// The first six name benchmarks, and the seventh is invalid. Then they come again in small letters.
const names: List<Text> = ["A", "B", "C", "D", "E", "F", "G!", "a", "b", "c", "d", "e", "f", "g!"]
type Mention = Int where 0 <= it <= 13

fn january(day: Day) -> Date { Date { year: 2027, month: 1, day } }

fn record_of(id: Str, height_um: Int) -> Record {
  Record.parse("{id} R1 2020-01-01 {height_um} 0 0 0")
}

// How the stand-in is made to fail, and the reason that the fetch then gets.
fn failure_of(answer: Answer) -> (FakeFailure, Reason)? {
  match answer {
    :same | :revised => none
    :gone => (:status(404), :unknown)
    :broken => (:status(500), :status(500))
    :down => (:status(502), :status(502))
    :silent => (:timed_out, timed_out())
    :forbidden => (:status(403), :status(403))
    :garbled => (:cut_short, :not_a_line)
    :busy => (:busy(5s), :busy(5s))
  }
}

data Model { entries: List<Entry>, report: Report = Report {}, asked: List<Text> = [] }

fn Model.fill(edit self, world: [Benchmark], mentions: [Mention], fresh_since: Day?) {
  given = copy @entries
  var answers = List<Answer>()
  for at, mention in mentions {
    typed = names[mention]
    n = mention % 7
    if mentions[..at].any(earlier => earlier % 7 == n) { continue }
    if n == 6 {
      @report.problems.push(Problem { id: typed, cause: :failed(:invalid_id) })
      continue
    }

    if world[n].fetched_on is some(day) and day >= (fresh_since else day) { continue }
    if answers.has(:busy) or answers.last_items(3).count(seen => seen is :down | :silent) == 3 {
      @report.problems.push(Problem { id: typed, cause: :not_tried })
      continue
    }

    @asked.push(names[n])
    answers.push(world[n].answer)
    @take_answer(names[n], typed, world[n])
  }

  // A fill that fetches no record at all, and would remove more than one, removes none.
  if not answers.any(seen => seen is :same | :revised) and @report.withdrawn.size > 1 {
    @entries = given
    @report.withdrawn = []
  }

  @entries.sort_by(entry => entry.record.id[..])
}

fn Model.take_answer(edit self, id: Str, typed: Str, benchmark: Benchmark) {
  was_held = benchmark.fetched_on is not none
  previous = record_of(id, 1)
  if benchmark.answer is :same | :revised | :gone { @entries.retain(held => held.record.id != id) }
  if failure_of(benchmark.answer) is some((_, reason)) {
    @report.problems.push(Problem { id: typed, cause: :failed(reason) })
    if was_held and benchmark.answer is :gone { @report.withdrawn.push(previous) }
    return
  }

  current = record_of(id, if benchmark.answer is :revised { 2 } else { 1 })
  @entries.push(Entry { record: current, fetched_on: today })
  if was_held and current != previous { @report.revised.push(Revision { previous, current }) }
}

// Tells the stand-in how to answer, and returns the book as it is before the fill.
fn set_up(world: [Benchmark]) -> Book {
  var lines = List<Text>()
  for n, benchmark in world {
    id = names[n]
    grants.Site.publish(record_of(id, if benchmark.answer is :revised { 2 } else { 1 }))
    if failure_of(benchmark.answer) is some((failure, _)) { grants.Site.fail_next(id, failure) }
    if benchmark.fetched_on is some(day) { lines.push("{record_of(id, 1).line()} {january(day)}") }
  }

  book_of(lines)
}

fn expect_as_model(world: [Benchmark], mentions: [Mention], fresh_since: Day?) {
  book = set_up(world)
  var model = Model { entries: book.entries() }
  model.fill(world, mentions, fresh_since)

  filled = fill(book, mentions.map(n => names[n]), fresh_since.map(day => january(day)))
  expect grants.Site.asked == model.asked
  expect filled.report == model.report
  expect filled.book.entries() == model.entries
  expect Book.parse(filled.book.text()) == filled.book
}

test "a fill agrees with the model" (world: [Benchmark; 6], mentions: [Mention], since: Day?) {
  expect_as_model(world, mentions, since)
}

// Generated answers seldom have three outages in a row.
test "a fill agrees with the model on every short run of outages" {
  world = List.filled_by(5, _ => {
    Benchmark { fetched_on: 6, answer: each(Answer.down, :silent, :broken, :gone, :revised) }
  })

  expect_as_model(world, [0, 1, 6, 2, 0, 3, 4], fresh_since: 7)
}

// Generated answers seldom lack a good one.
test "a fill agrees with the model on every small mix of 404s" {
  world = List.filled_by(3, _ => {
    Benchmark { fetched_on: each(none, 6, 7), answer: each(Answer.gone, :same, :garbled) }
  })

  expect_as_model(world, [0, 1, 7, 2], fresh_since: 7)
}
