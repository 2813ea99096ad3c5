// Reads the register's answer to one fetch, as a pause, a record or a reason for having none.

part of benchmarks

import web

// The most bytes of an answer's body that are read. A record is little over 100.
const max_answer_size = 65_536

// A 429 that gives no time is waited out for as long as the register counts a request.
fn requested_pause(sent: web.SendResult, now: Moment) -> Duration? {
  match try sent.status() {
    429 => retry_after(sent, now) else published_rate.per
    503 => retry_after(sent, now)
    else => none
  }
}

// One that comes to no time counts as not given. It may be a date, and this machine's clock fast.
fn retry_after(sent: web.SendResult, now: Moment) -> Duration? {
  :response(response) = sent else return none
  wait = try response.retry_after(now)
  if wait > 0s { wait } else { none }
}

fn read_answer(name: Name, sent: web.SendResult) -> Record fails Reason {
  claim every wanted: Record {
    if wanted.id == name and is_answer_with(sent, wanted) { succeeds }
  }

  if sent.status() is some(status) and status != 200 {
    fail if status == 404 { :unknown } else { :status(status) }
  }

  :response(response) = sent else fail :no_answer(sent.describe())

  // A provider may cut a large body short, or ignore the limit, in place of refusing it.
  if response.truncated or response.body.size > max_answer_size {
    fail :no_answer(web.SendResult.too_large(200, :body).describe())
  }

  // Without its line ending, a record that had lost its last digits would still parse.
  line = response.body.utf8()?.strip_suffix("\n") else fail :not_a_line
  published = Record.parse(line) catch problem {
    prove every wanted: Record { wanted.line() != line } by { record.line_parses_back(wanted) }
    fail :bad_record(problem)
  }

  prove every wanted: Record { wanted.line() != line or wanted == published }

  if published.id != name { fail :wrong_benchmark(published.id) }
  published
}

spec fn is_answer_with(sent: web.SendResult, published: Record) -> Bool {
  sent is :response(answer)
    and answer.status == 200
    and not answer.truncated
    and answer.body == published.line() + "\n"
}
