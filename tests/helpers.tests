// The records, helpers and providers that the tests in this folder share.

import benchmarks { Book, Problem, Reason, Record }
import grants
import sim
import tasks
import time { Date }
import web

with benchmarks

pub const today = Date { year: 2027, month: 1, day: 7 }

pub const a = "A R1 2027-01-01 5000000 2000 -10000 0"
pub const b = "B R1 2026-01-01 1000000 300 -500 1000"
pub const c = "C R2 2020-01-01 7000000 1000 0 0"

// The same three, under ids that can be typed in many ways.
pub const hv1041 = "HV1041 R1 2027-01-01 5000000 2000 -10000 0"
pub const pl_7 = "PL-7 R1 2026-01-01 1000000 300 -500 1000"
pub const old_88 = "OLD-88 R2 2020-01-01 7000000 1000 0 0"

// The record of a benchmark that has sunk by 60 µm today.
pub fn line_of(id: Str, realization: Str = "RVD2011") -> Text {
  "{id} {realization} 2027-01-01 5000000 2000 -10000 0"
}

pub fn publish(lines: [Text]) {
  for line in lines { grants.Site.publish(Record.parse(line)) }
}

// Publishes N1, N2 and so on, and returns their ids. Nn is at n mm, and has sunk by 20 µm today.
pub fn publish_numbered(count: Int) -> List<Text> {
  publish(List.filled_by(count, n => "N{n + 1} R1 2026-12-28 {(n + 1) * 1000} 30 -2000 4000"))
  List.filled_by(count, n => "N{n + 1}")
}

// Each line is a record and its fetch day.
pub fn book_of(lines: [Text]) -> Book {
  Book.parse("control-book 1\n{lines.map(line => "{line}\n").join("")}end {lines.size}\n")
}

pub fn ids_in(book: Book) -> List<Text> { book.entries().map(entry => "{entry.record.id}") }

pub fn failed(id: Str, reason: Reason) -> Problem { Problem { id, cause: :failed(reason) } }

pub fn not_tried(id: Str) -> Problem { Problem { id, cause: :not_tried } }

// The reason that a fetch gets when the register doesn't answer in time.
pub fn timed_out() -> Reason { :no_answer(web.SendResult.timed_out.describe()) }

pub fn seconds_since(start: MonotonicTime) -> Int { (Clock.monotonic() - start).seconds() }

// Holds each request up on its way to the provider around it.
pub data Delayed { by: Delay }

pub type Delay =
  | fixed(Duration)
  // Up to almost its whole timeout, as the simulation chooses.
  | uneven
  // Almost its whole timeout if it's sent before this time, so that it arrives close to later ones.
  | slow_before(MonotonicTime)
  // Until the end of the period that it came in, counting from this time, as a client does whose
  // own `max_rate` is used up. The request's timeout only starts after that.
  | rest_of_period(Duration, MonotonicTime)

pub Delayed is grants.Site {
  fn send(self, service: Str, path: Str, request: web.Request) -> grants.Site.send {
    if @by.time_for(request, Clock.monotonic()) is some(wait) { _ = tasks.sleep(wait) }
    grants.Site.send(service, path, request)
  }
}

// None means no wait at all, where a wait of 0s would let other tasks run.
fn Delay.time_for(self, request: web.Request, now: MonotonicTime) -> Duration? {
  match self {
    :fixed(wait) => if wait > 0s { wait } else { none }
    :uneven => sim.one_of([0s, 3s, 9900ms])
    :slow_before(end) => if now < end { (request.timeout else forever) - 100ms } else { none }
    :rest_of_period(period, since) => period - 1ms * ((now - since).ms() % period.ms())
  }
}
