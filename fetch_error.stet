// Why a benchmark couldn't be fetched, and the words that say so.

part of benchmarks

import tasks

// The id is as the caller first typed it.
pub data FetchError { id: Text, reason: Reason }

pub type Reason =
  | invalid_id  // No benchmark could have this id, so nothing was sent.
  | unknown  // The register has no such benchmark.
  | no_turn(tasks.CancelReason)  // The task's deadline or a cancel came before its turn would.
  | busy(Duration)  // The register asked for a pause. This is its length, which is above zero.
  | status(u16)  // It answered with some other status than 200.
  | no_answer(Text)  // It couldn't be reached, broke off or sent too much. The text says why.
  | not_a_line  // Its answer had no line ending, or wasn't text.
  | bad_record(ParseError)  // The line isn't a record.
  | wrong_benchmark(Name)  // It sent this other benchmark's record.

pub FetchError is Shown {
  fn text(self) -> Text {
    why = match @reason {
      :invalid_id => "an id is 1 to 32 letters, digits and hyphens"
      :unknown => "the register has no such benchmark"
      :no_turn(:timed_out) => "the register's rate allows no request before the deadline"
      :no_turn(_) => "it was canceled before its turn came"
      :busy(wait) => "the register is busy, and asks for a pause of {wait}"
      :status(status) => "the register answered with status {status}"
      :no_answer(cause) => "the register didn't answer: {cause}"
      :not_a_line => "the register's answer isn't a whole line of text"
      :bad_record(problem) => "the register's record can't be read: {problem}"
      :wrong_benchmark(other) => "the register sent the record of {other}"
    }

    "can't fetch benchmark {@id}: {why}"
  }
}
