// Fills a control book from the register, and reports whatever it couldn't fetch.

part of benchmarks

import grants
import tasks

// This many fetches in a row that find the register down stop a fill.
const max_outages = 3

pub data Filled { book: Book, report: Report }

// Each list is in the order in which the ids were first mentioned.
pub data Report { problems: List<Problem> = [] }

pub data Problem { id: Text, cause: Cause }

pub type Cause =
  | failed(Reason)  // The id is invalid, or its fetch failed.
  | not_tried       // It needed a fetch, but fetching had stopped.

pub Problem is Shown {
  fn text(self) -> Text {
    match @cause {
      :failed(reason) => "{FetchError { id: @id, reason }}"
      :not_tried => "benchmark {@id} wasn't tried, since fetching had stopped"
    }
  }
}

// Fetches the benchmarks that the book lacks, and goes on past those that fail. It stops fetching
// if the register is busy or down, or no turn comes in time. Fill the book again to get the rest.
pub fn fill(take book: Book, ids: [Text]) -> Filled uses grants.Site, Pace, Clock, tasks {
  var filled = Filled { book, report: Report {} }, handled = Set<Text>(), progress = Progress {}
  for id in ids {
    if handled.has(id) { continue }
    handled.add(id)

    name = Name.of(id) else {
      filled.report.problems.push(Problem { id, cause: :failed(:invalid_id) })
      continue
    }

    if filled.book.get(id) is not none { continue }
    if progress.has_stopped {
      filled.report.problems.push(Problem { id, cause: :not_tried })
      continue
    }

    published = fetch(name) catch error {
      filled.report.problems.push(Problem { id, cause: :failed(error.reason) })
      progress = progress.after_failure(error.reason)
      continue
    }

    filled.book.put(Entry { record: published, fetched_on: time.date(Clock.now()) })
    progress = Progress {}
  }

  filled
}

type Progress { outages_in_a_row: Int = 0, has_stopped: Bool = false }

fn Progress.after_failure(self, reason: Reason) -> Progress {
  outages_in_a_row = if is_outage(reason) { @outages_in_a_row + 1 } else { 0 }
  has_stopped = reason is :busy(_) | :no_turn(_) or outages_in_a_row >= max_outages
  Progress { outages_in_a_row, has_stopped }
}

fn is_outage(reason: Reason) -> Bool {
  reason is :no_answer(_) or (reason is :status(status) and status >= 500)
}
