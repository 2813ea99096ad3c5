// Has many tasks share a Pacer, and checks when each is served.

import benchmarks { Pace, Record, fetch_records }
import grants
import sim
import tasks
import web

with benchmarks

// One task's request for one record. Its client holds the request back for `held_for`.
data Caller { starts_at: Duration, time_limit: Duration = forever, held_for: Duration = 0s }

type Outcome = served | no_turn | no_answer
data Ending { outcome: Outcome, at: Duration }

type Holding { time: Duration }

Holding is grants.Site {
  fn send(self, service: Str, path: Str, request: web.Request) -> grants.Site.send {
    if @time > 0s { _ = tasks.sleep(@time) }
    grants.Site.send(service, path, request)
  }
}

fn ask(caller: Caller) -> Outcome {
  with grants.Site = Holding { time: caller.held_for } {
    _ = tasks.limit_waits(caller.time_limit, () => fetch_records(["A"])) catch e {
      expect e.reason is :no_turn(:timed_out) | :no_answer(_)
      return if e.reason is :no_turn(_) { :no_turn } else { :no_answer }
    }
  }

  :served
}

// Returns how and when each request ended. The stand-in must refuse none for its rate.
fn run(callers: [Caller]) -> List<Ending> {
  sim.set_max_delay(0ms)
  grants.Site.publish(Record.parse("A RVD2011 2027-01-01 5000000 2000 -10000 0"))
  start = Clock.monotonic()
  endings = tasks.map(callers, caller => {
    _ = tasks.sleep(caller.starts_at)
    outcome = ask(caller)
    Ending { outcome, at: Clock.monotonic() - start }
  })

  expect grants.Site.over_rate == 0
  endings
}

test "a deadline doesn't cost a request its place in line" {
  (count, first, last) = each((241, 181, 182), (270, 61, 210))
  endings = run(List.filled_by(count, n => {
    Caller { starts_at: 10ms * n, time_limit: if first <= n + 1 <= last { 4m } else { forever } }
  }))

  expect endings.count(ending => ending.outcome is not :served) == 0
  expect endings.map(ending => ending.at.seconds()) == List.filled_by(count, n => n / 60 * 70)
}

test "requests that got no turn use none of the rate" {
  (count, time_limit) = each((1, 30s), (60, 30s), (60, forever))
  endings = run(
    List.filled(60, Caller { starts_at: 0s, held_for: 30s })
      + List.filled(60, Caller { starts_at: 65s, time_limit: 15s })
      + List.filled(count, Caller { starts_at: 100s, time_limit })
  )

  expect endings[..60] == List.filled(60, Ending { outcome: :served, at: 30s })
  expect endings[60..120].all(ending => ending.outcome is :no_turn and ending.at <= 80s)
  expect endings[120..] == List.filled(count, Ending { outcome: :served, at: 100s })
  expect grants.Site.asked.size == 60 + count
}
