fn message(reason: Reason) -> Text {
  "{FetchError { id: "A", reason }}".trim_prefix("can't fetch benchmark A: ")
}

test message {
  :invalid_id                   => "an id is 1 to 32 letters, digits and hyphens"
  :no_turn(:timed_out)          => "the register's rate allows no request before the deadline"
  :no_turn(:shutdown)           => "it was canceled before its turn came"
  :busy(25s)                    => "the register is busy, and asks for a pause of 25s"
  :unknown                      => "the register has no such benchmark"
  :status(500)                  => "the register answered with status 500"
  :no_answer("timed out")       => "the register didn't answer: timed out"
  :not_a_line                   => "the register's answer isn't a whole line of text"
  :bad_record(:invalid(:epoch)) => "the register's record can't be read: its epoch field isn't valid"
  :wrong_benchmark("B")         => "the register sent the record of B"
}
