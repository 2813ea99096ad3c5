// Makes single fetches, with answers that the stand-in can't be told to give.

import grants { FakeSite }
import sim

with grants.Site = FakeSite {}, Pace = Pacer.new()

const line = "HV1041 RVD2011 2011-06-15 12345678 2000 -13690 550"

// Returns why a fetch fails when this is the register's answer.
fn reason_for(answer: web.SendResult) -> Reason? {
  grants.Site.replies.push(answer)
  _ = fetch("HV1041") catch reason { return reason }
  none
}

// Returns how many seconds a good fetch takes, which shows whether there's a pause.
fn seconds_to_fetch() -> Int {
  grants.Site.by_path["/benchmarks/HV1041"] = web.reply(200, "{line}\n")
  start = Clock.monotonic()
  _ = fetch("HV1041")
  (Clock.monotonic() - start).seconds()
}

test "a record is fetched by one GET of its id" {
  grants.Site.replies.push(web.reply(200, "{line}\n"))
  expect fetch("HV1041").line() == line
  expect grants.Site.sent.map(sent => "{sent.service} {sent.method} {sent.path}")
    == ["benchmark-register GET /benchmarks/HV1041"]
}

test "the longest record is fetched whole" {
  id = "A".repeat(32)
  longest = "{id} {id} 9999-12-31 -99999999999 99999999999 -999999999 999999999"
  grants.Site.replies.push(web.reply(200, "{longest}\n"))
  expect fetch_records([id])[0].line() == longest
}

test "a 404 means that there's no such benchmark" {
  expect reason_for(web.reply(404, "<h1>Not found</h1>")) == :unknown
}

test "a status counts even if its page can't be read" {
  expect reason_for(:too_large(404, :body)) == :unknown
  expect reason_for(:too_large(500, :body)) == :status(500)
}

test "any other status is reported and isn't retried, even if it comes with a record" {
  status = each(u16(206), 301, 403, 500, 503)
  expect reason_for(web.reply(status, "{line}\n")) == :status(status)
  expect grants.Site.sent.size == 1
}

test "a redirect is reported and isn't followed" {
  status = each(u16(301), 302, 303, 307, 308)
  grants.Site.by_path["/benchmarks/MOVED"] = web.reply(200, "{line}\n")
  moved = web.reply(status, headers: [("location", "/benchmarks/MOVED")])
  expect reason_for(moved) == :status(status)
  expect grants.Site.sent.size == 1
}

test "a missing answer is reported and isn't retried" {
  answer = each(web.SendResult.timed_out, :not_sent(:not_granted), :canceled(200))
  expect reason_for(answer) == :no_answer(answer.describe())
  expect grants.Site.send.calls.size == 1
}

test "an answer that's cut short anywhere is refused" {
  expect reason_for(web.reply(200, line[..each(0..=line.size)])) == :not_a_line
}

test "an answer that isn't this benchmark's record is refused" {
  expect reason_for(:response(web.Response { status: 200, body: [0xff, '\n'] })) == :not_a_line
  expect reason_for(web.reply(200, "<html>\n")) == :bad_record(:field_count(1))
  expect reason_for(web.reply(200, "{line}\n{line}\n")) == :bad_record(:field_count(13))
  expect reason_for(web.reply(200, "{line.replace("1041", "1042")}\n"))
    == :wrong_benchmark("HV1042")
}

test "a 200 of up to 65,536 bytes is read, and a larger one isn't" {
  expect reason_for(web.reply(200, "{"x".repeat(65_535)}\n")) == :bad_record(:field_count(1))
  expect reason_for(web.reply(200, "{"x".repeat(65_536)}\n"))
    == :no_answer(web.SendResult.too_large(200, :body).describe())
}

test "the start of a larger answer isn't taken for a record" {
  start = web.Response { status: 200, body: concat([line, "\n"]), truncated: true }
  expect reason_for(:response(start)) is some(:no_answer(_))
}

test "a pause that the register asks for holds up the next fetch" {
  (answer, wait) = each(
    (web.reply(429, headers: [("retry-after", "25")]), 25s),
    (web.reply(503, headers: [("retry-after", "300")]), 5m),
    (web.reply(429, headers: [("retry-after", "soon")]), 1m),
    (web.reply(429, headers: [("retry-after", "1")]), 1s),
    (web.reply(429, headers: [("retry-after", "0")]), 1m),
    (web.reply(429, headers: [("retry-after", "Thu, 01 Jan 1970 00:00:00 GMT")]), 1m),
    (web.reply(429), 1m),
    (web.SendResult.too_large(429, :body), 1m),
    (web.reply(429, headers: [("retry-after", "9999999")]), 24h),
  )
  expect reason_for(answer) == :busy(wait)
  expect grants.Site.sent.size == 1
  expect seconds_to_fetch() == wait.seconds()
}

test "a pause may be asked for as a date" {
  until = "Mon, 01 Mar 2027 10:00:00 GMT"
  expect reason_for(web.reply(503, headers: [("retry-after", until)])) is some(:busy(_))
  _ = seconds_to_fetch()
  expect "{Clock.now()}".starts_with("2027-03-01T10:00:00")
}

// How far off the end of a pause is by this machine's clock, which may be minutes fast.
type SecondsAhead = Int where -600 <= it <= 600

test "only a Retry-After that's still ahead counts, as a number or a date" (ahead: SecondsAhead) {
  sim.set_max_delay(0ms)
  start = Clock.now()
  date = Moment.from_seconds(start.seconds() + ahead)
  (retry_after, asked_for) = each(("{ahead}", 1s * ahead), (time.format_http(date), date - start))
  status = each(u16(429), 503)
  wait = if asked_for > 0s { asked_for } else if status == 429 { 1m } else { 0s }

  expect reason_for(web.reply(status, headers: [("retry-after", retry_after)]))
    == if wait > 0s { Reason.busy(wait) } else { Reason.status(503) }

  // A sleep lasts whole milliseconds.
  _ = seconds_to_fetch()
  expect wait <= Clock.now() - start < wait + 1ms
}

test "a 503 whose Retry-After comes to no time starts no pause" {
  retry_after = each("0", "Thu, 01 Jan 1970 00:00:00 GMT")
  expect reason_for(web.reply(503, headers: [("retry-after", retry_after)])) == :status(503)
  expect seconds_to_fetch() == 0
}

test "another status starts no pause, even with Retry-After" {
  expect reason_for(web.reply(500, headers: [("retry-after", "25")])) == :status(500)
  expect seconds_to_fetch() == 0
}
