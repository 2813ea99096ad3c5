// Asks the register for benchmarks' records. The importing program lends the register's address, as
// a provider of grants.Site.

part of benchmarks

import grants
import tasks
import web
import ./typed_id { TypedId }

// The name by which a program lends the register, if it lends several services.
pub const service: Str = "benchmark-register"

// The most bytes of an answer's body that are read. A record is little over 100.
const max_answer_size = 65_536

// The id is as the caller first typed it.
pub data FetchError { id: Text, reason: Reason }

pub type Reason =
  | invalid_id  // No benchmark could have this id, so nothing was sent.
  | unknown  // The register has no such benchmark.
  | no_turn(tasks.CancelReason)  // The task's deadline or a cancel came before its turn would.
  | busy(Duration)  // The register asked for a pause. This is its length, which is above zero.
  | status(u16)  // It answered with some other status than 200.
  | no_answer(Text)  // It couldn't be reached, broke off or sent too much. The text says why.
  | not_a_line  // Its answer had no line ending, or wasn't text.
  | bad_record(ParseError)  // The line isn't a record.
  | wrong_benchmark(Name)  // It sent this other benchmark's record.

pub FetchError is Shown {
  fn text(self) -> Text {
    why = match @reason {
      :invalid_id => "an id is 1 to 32 letters, digits and hyphens"
      :unknown => "the register has no such benchmark"
      :no_turn(:timed_out) => "the register's rate allows no request before the deadline"
      :no_turn(_) => "it was canceled before its turn came"
      :busy(wait) => "the register is busy, and asks for a pause of {wait}"
      :status(status) => "the register answered with status {status}"
      :no_answer(cause) => "the register didn't answer: {cause}"
      :not_a_line => "the register's answer isn't a whole line of text"
      :bad_record(problem) => "the register's record can't be read: {problem}"
      :wrong_benchmark(other) => "the register sent the record of {other}"
    }

    "can't fetch benchmark {@id}: {why}"
  }
}

// Returns the published record for each id, in order, whatever their realizations. It stops at the
// first that can't be fetched. Use it with `carry_all` to carry the same records to several days.
// In an id, a to z stand for their capitals.
pub fn fetch_records(ids: [Text]) -> List<Record> fails FetchError
    uses grants.Site, Pace, Clock, tasks {
  claim if succeeds { are_records_of(result, ids) }
  claim if succeeds {
    every published in result { was_fetched(published) }
  }

  claim if fails FetchError(error) { is_to_blame(error, ids) and has_paused_if_busy(error.reason) }

  // Nothing is fetched for a request that has an invalid id, or after a fetch has failed.
  claim before fetch(_) {
    fetch never failed and every typed in ids { record.is_name(typed.upper_ascii()) }
  }

  claim before fetch(name) { is_asked_for(name, ids) and not fetch(name) called }
  claim before grants.Site.send(_, path, _) { is_first_request_for_one_of(ids, path) }
  claim before grants.Site.send(_, _, _) { last Pace.take_turn returned :allowed(_) }

  // It sets no deadline of its own, which would refuse a long request.
  claim never uses tasks except [fetch]

  // Only a fetch takes a turn, ends one or starts a pause.
  claim never uses Pace except [fetch]

  // A mistyped id is found before any of the rate is spent.
  names = ids.map(typed => name_of(typed))

  var fetched = Map<Name, Record>()
  for at, name in names {
    invariant every fetch(earlier) returned _ { fetched.has(earlier) }
    invariant fetch never failed
    invariant every grants.Site.send(_, path, _) returned _ {
      any earlier, _ in fetched { path == "/benchmarks/" + earlier }
    }

    invariant every _, published in fetched { was_fetched(published) }

    // These mention no calls, so that a project that adds this package can prove the result's ids.
    invariant every earlier, published in fetched { published.id == earlier }
    invariant every earlier in names[..at] { fetched.has(earlier) }

    if not fetched.has(name) {
      fetched[name] = fetch(name) catch reason { fail FetchError { id: ids[at], reason } }
    }
  }

  names.map(name => fetched[name])
}

fn name_of(typed: Str) -> Name fails FetchError {
  Name.of(TypedId.new(typed).capitals) else fail FetchError { id: typed, reason: :invalid_id }
}

spec fn are_records_of(records: [Record], ids: [Text]) -> Bool {
  records.size == ids.size and every i in 0..ids.size { records[i].id == ids[i].upper_ascii() }
}

spec fn is_asked_for(name: Text, ids: [Text]) -> Bool {
  any typed in ids { typed.upper_ascii() == name }
}

spec fn was_fetched(published: Record) -> Bool {
  any fetch(_) returned answer { answer == published }
}

// The error names an id as it was typed, which is invalid or else failed for that very reason.
spec fn is_to_blame(error: FetchError, ids: [Text]) -> Bool {
  capitals = error.id.upper_ascii()
  has_failed = any fetch(name) failed reason { name == capitals and reason == error.reason }
  ids.has(error.id)
    and if error.reason is :invalid_id { not record.is_name(capitals) } else { has_failed }
}

// A program that's told :busy can't go straight back to the register, from any of its tasks.
spec fn has_paused_if_busy(reason: Reason) -> Bool {
  if reason is :busy(wait) { wait > 0s and Pace.pause(wait) returned _ } else { true }
}

// This is about what the register sees, whichever function sends it.
spec fn is_first_request_for_one_of(ids: [Text], path: Str) -> Bool {
  is_wanted = any typed in ids { path == "/benchmarks/" + typed.upper_ascii() }
  is_wanted and grants.Site.send(_, path, _) never called
}

// Makes one try. A retry would fetch the benchmark a second time.
fn fetch(name: Name) -> Record fails Reason {
  claim if succeeds { result.id == name }
  claim if succeeds { was_sent(result) }

  claim if fails Reason(reason) { is_what_happened(reason, name) }

  // It fails only if it had no turn, or asked the register and wasn't sent this benchmark's record.
  claim if fails { wait_for_turn failed _ or grants.send_to_site called }
  claim every published: Record {
    if fails and published.id == name { not was_sent(published) }
  }

  // A 429 is never ignored, and only the register can start a pause.
  claim if was_answered_with(429) { fails :busy(_) }
  claim if fails Reason(reason) { has_paused_if_busy(reason) }
  claim before Pace.pause(_) { was_answered_with(429) or was_answered_with(503) }

  claim grants.Site.send.calls.size <= 1
  claim every grants.Site.send(_, path, _) returned _ { path == "/benchmarks/" + name }
  claim before grants.Site.send(_, _, _) { last Pace.take_turn returned :allowed(_) }
  claim never uses tasks except [wait_for_turn, grants.send_to_site]

  // It holds its turn while it sends, and ends that turn and no other.
  claim before grants.Site.send(_, _, _) { Pace.end_turn never called }
  claim after Pace.take_turn() returned :allowed(turn_number) { Pace.end_turn(turn_number) called }
  claim every turn_number: Int {
    Pace.end_turn(turn_number) never returned _ or Pace.take_turn returned :allowed(turn_number)
  }

  // A redirect that's followed would be a request that took no turn, and one with a longer timeout
  // could arrive after its turn had stopped counting.
  claim before grants.Site.send(to, _, request) {
    to == service
      and request.method == "GET"
      and request.max_redirects == 0
      and request.timeout is some(timeout)
      and timeout <= 10s
  }

  // A request that's sent again would fetch its benchmark twice, and take no turn. An HTTP client
  // may repeat any GET that doesn't forbid it.
  claim before grants.Site.send(_, _, request) { request.effect is :once }

  // No answer can fill the program's memory, and a 200 that's too large is never parsed, even if
  // the provider hands it over.
  claim before grants.Site.send(_, _, request) { request.max_body == 65_536 }
  claim if was_sent_too_much() { fails :no_answer(_) }

  // The register gets all of that time, unless the task's own deadline comes first.
  claim before grants.send_to_site(_, _, request) { request.timeout == some(10s) }

  turn = wait_for_turn() catch why { fail :no_turn(why) }
  request = web.Request {
    timeout: request_timeout,
    effect: :once,
    max_body: max_answer_size,
    // An error keeps its Retry-After, even if its page is large or breaks off.
    truncate_body: true,
  }

  sent = grants.send_to_site(service, path_of(name), request)
  _ = take turn

  if requested_pause(sent, Clock.now()) is some(wait) {
    Pace.pause(wait)
    fail :busy(wait)
  }

  read_answer(name, sent)
}

spec fn was_sent(published: Record) -> Bool {
  any grants.Site.send(_, _, _) returned :ok(sent) { is_answer_with(sent, published) }
}

spec fn is_answer_with(sent: web.SendResult, published: Record) -> Bool {
  sent is :response(answer)
    and answer.status == 200
    and not answer.truncated
    and answer.body == published.line() + "\n"
}

spec fn was_sent_too_much() -> Bool {
  any grants.Site.send(_, _, _) returned :ok(:response(answer)) {
    answer.status == 200 and (answer.body.size > 65_536 or answer.truncated)
  }
}

// No reason misleads, as by calling a benchmark unknown when the register was only down.
spec fn is_what_happened(reason: Reason, name: Name) -> Bool {
  match reason {
    :invalid_id => false
    :no_turn(why) => wait_for_turn failed why
      and Pace.take_turn never returned :allowed(_)
      and grants.Site.send never called
    :unknown => was_answered_with(404)
    :busy(wait) => Pace.pause(wait) called and (was_answered_with(429) or was_answered_with(503))
    :status(status) => was_answered_with(status) and status is not 200 | 404 | 429
    :no_answer(_) => grants.Site.send never returned :ok(:response(_)) or was_sent_too_much()
    :not_a_line | :bad_record(_) => was_answered_with(200)
    :wrong_benchmark(other) => was_answered_with(200) and other != name
  }
}

spec fn was_answered_with(status: u16) -> Bool {
  any grants.Site.send(_, _, _) returned :ok(sent) { sent.status() == some(status) }
}

// An id has nothing to escape, so the path is written out as it will be sent.
fn path_of(name: Name) -> Href { Href.on_this_site("/benchmarks/{name}") else never }

// A 429 that gives no time is waited out for as long as the register counts a request.
fn requested_pause(sent: web.SendResult, now: Moment) -> Duration? {
  match try sent.status() {
    429 => retry_after(sent, now) else published_rate.per
    503 => retry_after(sent, now)
    else => none
  }
}

// One that comes to no time counts as not given. It may be a date, and this machine's clock fast.
fn retry_after(sent: web.SendResult, now: Moment) -> Duration? {
  :response(response) = sent else return none
  wait = try response.retry_after(now)
  if wait > 0s { wait } else { none }
}

fn read_answer(name: Name, sent: web.SendResult) -> Record fails Reason {
  claim every wanted: Record {
    if wanted.id == name and is_answer_with(sent, wanted) { succeeds }
  }

  if sent.status() is some(status) and status != 200 {
    fail if status == 404 { :unknown } else { :status(status) }
  }

  :response(response) = sent else fail :no_answer(sent.describe())

  // A provider may cut a large body short, or ignore the limit, in place of refusing it.
  if response.truncated or response.body.size > max_answer_size {
    fail :no_answer(web.SendResult.too_large(200, :body).describe())
  }

  // Without its line ending, a record that had lost its last digits would still parse.
  line = response.body.utf8()?.strip_suffix("\n") else fail :not_a_line
  published = Record.parse(line) catch problem {
    prove every wanted: Record { wanted.line() != line } by { record.line_parses_back(wanted) }
    fail :bad_record(problem)
  }

  prove every wanted: Record { wanted.line() != line or wanted == published }

  if published.id != name { fail :wrong_benchmark(published.id) }
  published
}
