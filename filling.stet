// Fills a control book from the register, and reports whatever it couldn't fetch.

part of benchmarks

import grants
import tasks

// This many fetches in a row that find the register down stop a fill.
const max_outages = 3

pub data Filled { book: Book, report: Report }

// Each list is in the order in which the ids were first mentioned.
pub data Report {
  problems: List<Problem> = [],
  revised: List<Revision> = [],  // The held records that the register has changed.
  withdrawn: List<Record> = [],  // The held records that a 404 removed.
}

pub data Revision { previous: Record, current: Record }

pub data Problem { id: Text, cause: Cause }

pub type Cause =
  | failed(Reason)  // The id is invalid, or its fetch failed.
  | not_tried       // It needed a fetch, but fetching had stopped.

pub Problem is Shown {
  fn text(self) -> Text {
    match @cause {
      :failed(reason) => "{FetchError { id: @id, reason }}"
      :not_tried => "benchmark {@id} wasn't tried, since fetching had stopped"
    }
  }
}

// Fetches the benchmarks that the book lacks, or that it fetched before `fresh_since`, and goes on
// past those that fail. It stops fetching if the register is busy or down, or no turn comes in
// time. Fill the book again to get the rest.
pub fn fill(take book: Book, ids: [Text], fresh_since: Date? = none) -> Filled
    uses grants.Site, Pace, Clock, tasks {
  var filled = Filled { book, report: Report {} }
  var handled = Set<Text>()
  var progress = Progress.going(0)
  for id in ids {
    if handled.has(id) { continue }
    handled.add(id)

    name = Name.of(id) else {
      filled.note_problem(id, :failed(:invalid_id))
      continue
    }

    if filled.book.get(id) is some(held) and is_fresh(held, fresh_since) { continue }
    :going(outages) = progress else {
      filled.note_problem(id, :not_tried)
      continue
    }

    published = fetch(name) catch error {
      filled.note_problem(id, :failed(error.reason))
      if error.reason is :unknown { filled.withdraw(id) }
      progress = after_failure(outages, error.reason)
      continue
    }

    filled.keep(Entry { record: published, fetched_on: time.date(Clock.now()) })
    progress = :going(0)
  }

  filled
}

fn is_fresh(held: Entry, fresh_since: Date?) -> Bool {
  if fresh_since is some(day) { held.fetched_on >= day } else { true }
}

fn Filled.note_problem(edit self, id: Str, take cause: Cause) {
  @report.problems.push(Problem { id, cause })
}

fn Filled.keep(edit self, entry: Entry) {
  if @book.get(entry.record.id) is some(held) and held.record != entry.record {
    @report.revised.push(Revision { previous: held.record, current: entry.record })
  }

  @book.put(entry)
}

fn Filled.withdraw(edit self, id: Str) {
  if @book.remove(id) is some(held) { @report.withdrawn.push(held.record) }
}

// How many of the latest fetches, in a row, found the register down.
type Outages = Int where 0 <= it < max_outages
type Progress = going(Outages) | stopped

fn after_failure(outages: Outages, reason: Reason) -> Progress {
  if reason is :busy(_) | :no_turn(_) { return :stopped }
  if not is_outage(reason) { return :going(0) }
  if outages + 1 < max_outages { :going(outages + 1) } else { :stopped }
}

fn is_outage(reason: Reason) -> Bool {
  reason is :no_answer(_) or (reason is :status(status) and status >= 500)
}
