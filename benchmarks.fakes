// A stand-in register, for the tests of programs that import this package. It answers at the level
// of HTTP, so those tests run the package's real parsing and pacing.

import grants
import sim
import web

// A test gets these by saying `with benchmarks`.
with grants.Site = replaceable(FakeRegister {}), Pace = Pacer.new()

// A way for the stand-in to fail one request.
pub type FakeFailure =
  | busy(Duration)  // It answers 429, and asks for this pause in whole seconds. 0 means a minute.
  | status(u16)     // It answers with this status.
  | timed_out       // It doesn't answer in time.
  | cut_short       // Its answer lacks the last two bytes.
  | body(Text)      // It answers 200 with this text.

pub shared type FakeRegister {
  pub readonly asked: List<Text> = [],  // The id of each request that arrived, in order.
  pub readonly over_rate: Int = 0,      // How many of those it refused for being over the rate.
  records: Map<Text, Record> = Map(),
  failures: Map<Text, Deque<FakeFailure>> = Map(),
  recent: Deque<MonotonicTime> = Deque(),
}

// Adds a record, or replaces the one that has its id.
pub fn FakeRegister.publish(edit self, published: Record) { @records[published.id] = published }

// Fails the next request for this benchmark. Calling it again fails the one after that too.
pub fn FakeRegister.fail_next(edit self, id: Str, failure: FakeFailure) {
  @failures.get_or_insert(id, Deque()).push_back(failure)
}

pub FakeRegister is grants.Site {
  fn send(edit self, to: Str, path: Str, request: web.Request) -> grants.Site.send {
    if to != service or request.method != "GET" { return :ok(:not_sent(:not_granted)) }
    id = path.strip_prefix("/benchmarks/") else return :ok(:not_sent(:not_granted))

    @asked.push(id)
    if not @admit(Clock.monotonic()) {
      @over_rate += 1
      return :ok(web.reply(429))
    }

    if sim.should_fail("register") { return :ok(web.reply(503)) }
    :ok(@answer(id))
  }
}

// This keeps its own count, so that it can catch a mistake in the package's.
fn FakeRegister.admit(edit self, now: MonotonicTime) -> Bool {
  while @recent.first() is some(oldest) and now - oldest >= 1m { _ = @recent.pop_front() }
  if @recent.size >= 60 { return false }
  @recent.push_back(now)
  true
}

fn FakeRegister.answer(edit self, id: Str) -> web.SendResult {
  body = @records.get(id).map(published => "{published.line()}\n")
  if edit @failures.get(id) is some(planned) and planned.pop_front() is some(failure) {
    return failing_answer(failure, body else "")
  }

  if body is some(line) { web.reply(200, line) } else { web.reply(404) }
}

fn failing_answer(failure: FakeFailure, body: Str) -> web.SendResult {
  match failure {
    :busy(wait) => web.reply(429, headers: [("retry-after", "{wait.seconds()}")])
    :status(status) => web.reply(status)
    :timed_out => :timed_out
    :cut_short => web.reply(200, body.first_bytes(max(body.size - 2, 0)))
    :body(text) => web.reply(200, text)
  }
}
