// Fills a control book from the register, and reports whatever it couldn't fetch.

part of benchmarks

import grants
import tasks

// This many fetches in a row that find the register down stop a fill.
const max_outages = 3

pub data Filled { book: Book, report: Report }

// Each list is in the order in which the ids were first mentioned.
pub data Report {
  problems: List<Problem> = [],
  revised: List<Revision> = [],  // The held records that the register has changed.
  withdrawn: List<Record> = [],  // The held records that a 404 removed.
}

pub data Revision { previous: Record, current: Record }

// The id is as the caller first typed it.
pub data Problem { id: Text, cause: Cause }

pub type Cause =
  | failed(Reason)  // The id is invalid, or its fetch failed.
  | not_tried       // It needed a fetch, but fetching had stopped.

pub Problem is Shown {
  fn text(self) -> Text {
    match @cause {
      :failed(reason) => "{FetchError { id: @id, reason }}"
      :not_tried => "benchmark {@id} wasn't tried, since fetching had stopped"
    }
  }
}

// Fetches the benchmarks that the book lacks, or that it fetched before `fresh_since`, and goes on
// past those that fail. It stops fetching if the register is busy or down, or no turn comes in
// time. Fill the book again to get the rest. A 404 removes its record, unless the fill fetches no
// record and would remove several. In an id, a to z stand for their capitals.
pub fn fill(take book: Book, ids: [Text], fresh_since: Date? = none) -> Filled
    uses grants.Site, Pace, Clock, tasks {
  // No id is dropped, and no record goes or changes, without a word in the report.
  claim every id in ids {
    is_accounted_for(id.upper_ascii(), result, book, fresh_since)
  }

  claim every id: Text { is_as_reported(id, result, book) }

  // A fill that fetches no record removes one at most.
  claim if fetch never returned _ { loses_one_at_most(result.book, book) }

  // Each good answer is kept.
  claim every fetch(id) returned answer { result.book.get(id)?.record == answer }

  // The report makes nothing up, and only a 404 withdraws a record.
  claim every problem in result.report.problems { ids.has(problem.id) and is_true(problem) }
  claim every gone in result.report.withdrawn {
    was_unknown(gone.id) and is_lost(gone.id, result.book, book)
  }

  claim before fetch(id) { is_asked_for(id, ids) and not fetch(id) called }
  claim before fetch(id) { not needs_no_fetch(id, book, fresh_since) }
  claim before fetch(_) { not was_told_to_stop() }
  claim before grants.Site.send(_, path, _) { is_first_request_for_one_of(ids, path) }
  claim before grants.Site.send(_, _, _) { last Pace.take_turn returned :allowed(_) }

  // It sets no deadline of its own, and only a fetch takes a turn, ends one or starts a pause.
  claim never uses tasks except [fetch]
  claim never uses Pace except [fetch]

  spec given = book
  var filled = Filled { book, report: Report {} }
  var handled = Set<Text>()
  var progress = Progress.going(0)
  var has_fetched = false
  var unknown = List<Text>()  // The ids of the held records that got a 404.
  for at, typed in ids {
    invariant every earlier in ids[..at] { handled.has(earlier.upper_ascii()) }
    invariant every fetch(name) returned _ { handled.has(name) }
    invariant every fetch(name) failed _ { handled.has(name) }
    invariant every grants.Site.send(_, path, _) returned _ {
      any name in handled { path == "/benchmarks/" + name }
    }

    invariant if progress is :stopped {
      was_told_to_stop() or has_met_an_outage()
    } else {
      not was_told_to_stop()
    }

    invariant every other: Text {
      handled.has(other) or filled.book.get(other) == given.get(other)
    }

    invariant every other in handled { is_accounted_for(other, filled, given, fresh_since) }
    invariant every other: Text { is_as_reported(other, filled, given) }
    invariant every fetch(name) returned answer { filled.book.get(name)?.record == answer }
    invariant every problem in filled.report.problems { ids.has(problem.id) and is_true(problem) }
    invariant if has_fetched { fetch returned _ } else { true }
    invariant filled.report.withdrawn == []
    invariant every other: Text { not is_lost(other, filled.book, given) }
    invariant every other in unknown {
      was_unknown(other)
        and is_listed(other, filled.report)
        and filled.book.get(other) == given.get(other)
        and handled.has(other)
        and every fetch(name) returned _ { name != other }
    }

    id = typed.upper_ascii()
    if handled.has(id) { continue }
    handled.add(id)

    name = Name.of(id) else {
      filled.note_problem(typed, :failed(:invalid_id))
      continue
    }

    if filled.book.get(id) is some(held) and is_fresh(held, fresh_since) { continue }
    :going(outages) = progress else {
      filled.note_problem(typed, :not_tried)
      continue
    }

    published = fetch(name) catch error {
      filled.note_problem(typed, :failed(error.reason))
      if error.reason is :unknown and filled.book.get(id) is not none { unknown.push(id) }
      progress = after_failure(outages, error.reason)
      continue
    }

    filled.keep(Entry { record: published, fetched_on: time.date(Clock.now()) })
    has_fetched = true
    progress = :going(0)
  }

  // A server at a wrong address answers 404 to everything, and that mustn't empty the book.
  if has_fetched or unknown.size == 1 { filled.withdraw(unknown) }
  filled
}

spec fn is_accounted_for(id: Text, filled: Filled, book: Book, fresh_since: Date?) -> Bool {
  is_kept = needs_no_fetch(id, book, fresh_since) and filled.book.get(id) == book.get(id)
  is_new = filled.book.get(id) is some(held) and was_fetched(held.record)
  is_kept or is_new or is_listed(id, filled.report)
}

spec fn is_listed(id: Text, report: Report) -> Bool {
  any problem in report.problems { problem.id.upper_ascii() == id }
}

spec fn needs_no_fetch(id: Text, book: Book, fresh_since: Date?) -> Bool {
  book.get(id) is some(held) and not (fresh_since is some(day) and held.fetched_on < day)
}

// What the book has for this id is as it was, or came from the register. The report has any record
// that's no longer there.
spec fn is_as_reported(id: Text, filled: Filled, book: Book) -> Bool {
  if filled.book.get(id) == book.get(id) {
    true
  } else if filled.book.get(id) is some(held) {
    was_fetched(held.record)
      and if book.get(id) is some(lost) and lost.record != held.record {
        filled.report.revised.has(Revision { previous: lost.record, current: held.record })
      } else {
        true
      }
  } else {
    book.get(id) is some(lost) and filled.report.withdrawn.has(lost.record)
  }
}

spec fn loses_one_at_most(later: Book, earlier: Book) -> Bool {
  every a: Text {
    every b: Text {
      if is_lost(a, later, earlier) and is_lost(b, later, earlier) { a == b } else { true }
    }
  }
}

spec fn is_lost(id: Text, later: Book, earlier: Book) -> Bool {
  earlier.get(id) is not none and later.get(id) is none
}

spec fn is_true(problem: Problem) -> Bool {
  name = problem.id.upper_ascii()
  match problem.cause {
    :failed(:invalid_id) => not record.is_name(name)
    :failed(reason) => any fetch(id) failed error { id == name and error.reason == reason }
    :not_tried => was_told_to_stop() or has_met_an_outage()
  }
}

spec fn was_unknown(id: Text) -> Bool {
  any fetch(name) failed error { name == id and error.reason is :unknown }
}

spec fn was_told_to_stop() -> Bool {
  any fetch(_) failed error { error.reason is :busy(_) | :no_turn(_) }
}

// Any other failure is about its own benchmark, and is no reason to leave another untried.
spec fn has_met_an_outage() -> Bool {
  any fetch(_) failed error {
    error.reason is :no_answer(_) or (error.reason is :status(status) and status >= 501)
  }
}

fn is_fresh(held: Entry, fresh_since: Date?) -> Bool {
  if fresh_since is some(day) { held.fetched_on >= day } else { true }
}

fn Filled.note_problem(edit self, id: Str, take cause: Cause) {
  @report.problems.push(Problem { id, cause })
}

fn Filled.keep(edit self, entry: Entry) {
  if @book.get(entry.record.id) is some(held) and held.record != entry.record {
    @report.revised.push(Revision { previous: held.record, current: entry.record })
  }

  @book.put(entry)
}

fn Filled.withdraw(edit self, ids: [Text]) {
  claim @has_withdrawn(ids, old self)

  for at, id in ids {
    invariant @has_withdrawn(ids[..at], old self)

    if @book.remove(id) is some(held) { @report.withdrawn.push(held.record) }
  }
}

// These ids' records have moved from the book to the report, and nothing else has changed.
spec fn Filled.has_withdrawn(self, ids: [Text], earlier: Filled) -> Bool {
  omits_none = every id: Text {
    if ids.has(id) and earlier.book.get(id) is some(held) {
      @book.get(id) is none and @report.withdrawn.has(held.record)
    } else {
      @book.get(id) == earlier.book.get(id)
    }
  }

  invents_none = every gone in @report.withdrawn {
    earlier.report.withdrawn.has(gone)
      or (ids.has(gone.id) and is_lost(gone.id, @book, earlier.book))
  }

  omits_none
    and invents_none
    and @report.problems == earlier.report.problems
    and @report.revised == earlier.report.revised
}

// How many of the latest fetches, in a row, found the register down.
type Outages = Int where 0 <= it < max_outages
type Progress = going(Outages) | stopped

fn after_failure(outages: Outages, reason: Reason) -> Progress {
  if reason is :busy(_) | :no_turn(_) { return :stopped }
  if not is_outage(reason) { return :going(0) }
  if outages + 1 < max_outages { :going(outages + 1) } else { :stopped }
}

// A 500 is about its one benchmark.
fn is_outage(reason: Reason) -> Bool {
  reason is :no_answer(_) or (reason is :status(status) and status > 500)
}
