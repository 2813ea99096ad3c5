// Uses the package and its stand-in register as an importing program's tests would.

import benchmarks {
  FakeFailure, FetchError, MixedRealizations, Pace, Pacer, Reason, Record, heights_at,
}
import grants
import sim
import tasks
import time { Date }
import web

with benchmarks

const observed = Date { year: 2020, month: 1, day: 11 }

// Benchmark Bn is at n mm, and has sunk by 20 µm on the day of observation.
fn publish(count: Int) -> List<Text> {
  List.filled_by(count, n => {
    grants.Site.publish(Record.parse("B{n} R1 2020-01-01 {n * 1000} 30 -2000 4000"))
    "B{n}"
  })
}

test "the stand-in serves the records and realizations that a test chooses" {
  ids = publish(2)
  expect heights_at(ids, observed).map(height => height.height_um) == [-20, 980]
  expect heights_at(["B2"], observed) fails FetchError { id: "B2", reason: :unknown }

  grants.Site.publish(Record.parse("B1 R2 2020-01-01 0 0 0 0"))
  expect heights_at(ids, observed) fails MixedRealizations { .. }
  expect grants.Site.asked == ["B0", "B1", "B2", "B0", "B1"]
}

test "a long request that names each benchmark twice fetches each once, in order" {
  ids = publish(500)
  heights = heights_at(ids + ids.reversed(), observed)
  expect heights.map(height => height.id) == ids + ids.reversed()
  expect grants.Site.asked == ids
  expect grants.Site.over_rate == 0
}

test "a long request that fails names the benchmark at fault" {
  ids = publish(500)
  expect heights_at(ids + ["b1!"], observed) fails FetchError { id: "b1!", reason: :invalid_id }
  expect grants.Site.asked == []

  grants.Site.fail_next("B333", :status(500))
  expect heights_at(ids, observed) fails FetchError { id: "B333", reason: :status(500) }
  expect grants.Site.asked == ids[..334]
}

test "a chosen failure hits one request for one benchmark" {
  too_large = web.SendResult.too_large(200, :body)
  (failure, reason) = each(
    (FakeFailure.busy(30s), Reason.busy(30s)),
    (FakeFailure.status(500), Reason.status(500)),
    (FakeFailure.timed_out, Reason.no_answer(web.SendResult.timed_out.describe())),
    (FakeFailure.cut_short, Reason.not_a_line),
    (FakeFailure.body("oops\n"), Reason.bad_record(:field_count(1))),
    (FakeFailure.body("{"x".repeat(65_535)}\n"), Reason.bad_record(:field_count(1))),
    (FakeFailure.body("{"x".repeat(65_536)}\n"), Reason.no_answer(too_large.describe())),
  )
  ids = publish(2)
  grants.Site.fail_next("B1", failure)
  expect heights_at(ids, observed) fails FetchError { id: "B1", reason }
  expect heights_at(ids, observed) succeeds
}

test "failures for one benchmark come in the order that they were chosen" {
  ids = publish(1)
  grants.Site.fail_next("B0", :status(500))
  grants.Site.fail_next("B0", :status(502))
  expect heights_at(ids, observed) fails FetchError { id: "B0", reason: :status(500) }
  expect heights_at(ids, observed) fails FetchError { id: "B0", reason: :status(502) }
}

test "the stand-in refuses a program that makes a new Pacer for each request" {
  ids = publish(60)
  with Pace = Pacer.new() { expect heights_at(ids, observed) succeeds }
  with Pace = Pacer.new() {
    expect heights_at(ids, observed) fails FetchError { id: "B0", reason: :busy(1m) }
  }

  expect grants.Site.over_rate == 1
}

test "requests that are made at the same time share the rate" {
  ids = publish(50)
  answers = simulate(only: [], () => tasks.map_index(4, _ => heights_at(ids, observed)))
  for heights in answers {
    expect heights.map(height => height.height_um) == List.filled_by(50, n => n * 1000 - 20)
  }

  expect grants.Site.asked.size == 200
  expect grants.Site.over_rate == 0
}

test "a pause that one task is asked for holds up the others" {
  ids = publish(2)
  grants.Site.fail_next("B0", :busy(5m))
  start = Clock.monotonic()
  _ = tasks.all(
    () => {
      expect heights_at(ids[..1], observed) fails FetchError { id: "B0", reason: :busy(5m) }
    },
    () => {
      _ = tasks.sleep(1s)
      expect heights_at(ids[1..], observed) succeeds
    },
  )
  expect (Clock.monotonic() - start).seconds() == 300
}

test "a pause holds up a request for another benchmark, and is never empty" {
  (asked_for, wait) = each((0s, 1m), (999ms, 1m), (1s, 1s))
  ids = publish(2)
  grants.Site.fail_next("B0", :busy(asked_for))
  expect heights_at(ids[..1], observed) fails FetchError { id: "B0", reason: :busy(wait) }

  start = Clock.monotonic()
  expect heights_at(ids[1..], observed) succeeds
  expect (Clock.monotonic() - start).seconds() == wait.seconds()
}

// Answers 429, with a page that never comes.
type Stalling {}

Stalling is grants.Site {
  fn send(self, _service: Str, _path: Str, _request: web.Request) -> grants.Site.send {
    _ = tasks.sleep(1h)
    :ok(:canceled(429))
  }
}

test "a pause holds even if the task that was asked for it is past its deadline" {
  ids = publish(1)
  with grants.Site = Stalling {} {
    expect tasks.limit_waits(5s, () => heights_at(ids, observed)) fails FetchError {
      id: "B0",
      reason: :busy(1m),
    }
  }

  start = Clock.monotonic()
  expect heights_at(ids, observed) succeeds
  expect (Clock.monotonic() - start).seconds() == 60
}

test "whatever fails, no benchmark is fetched twice, and an answer is whole and right" {
  _ = publish(3)
  simulate(() => {
    heights = heights_at(["B1", "B0", "B1", "B2", "B0"], observed) catch FetchError(_) {
      expect Sim.has_faults()
      return
    }

    expect heights.map(height => height.height_um) == [980, -20, 980, 1980, -20]
  })

  expect Set.of(grants.Site.asked).size == grants.Site.asked.size
}

// Holds up the first requests for almost their whole timeout, so that they arrive close to later
// ones.
type SlowAtFirst { until: MonotonicTime }

SlowAtFirst is grants.Site {
  fn send(self, service: Str, path: Str, request: web.Request) -> grants.Site.send {
    if Clock.monotonic() < @until { _ = tasks.sleep((request.timeout else forever) - 100ms) }
    grants.Site.send(service, path, request)
  }
}

test "requests that are slow to arrive still keep to the rate" {
  ids = publish(1)
  with grants.Site = SlowAtFirst { until: Clock.monotonic() + 1s } {
    _ = tasks.map_index(120, _ => heights_at(ids, observed))
  }

  expect grants.Site.asked.size == 120
  expect grants.Site.over_rate == 0
}

// Holds each request until the period that it came in is over, as a client does whose own
// `max_rate` is used up. The request's timeout only starts after that.
type Holding { since: MonotonicTime, period: Duration }

Holding is grants.Site {
  fn send(self, service: Str, path: Str, request: web.Request) -> grants.Site.send {
    waited = (Clock.monotonic() - @since).ms() % @period.ms()
    _ = tasks.sleep(@period - 1ms * waited)
    grants.Site.send(service, path, request)
  }
}

test "requests that the lent client holds back don't arrive with later ones" {
  ids = publish(1)
  with grants.Site = Holding { since: Clock.monotonic(), period: 100s } {
    _ = tasks.map_index(120, _ => heights_at(ids, observed))
  }

  expect grants.Site.asked.size == 120
  expect grants.Site.over_rate == 0
}

// Delays each request on its way to the stand-in, by up to its whole timeout.
type Uneven {}

Uneven is grants.Site {
  fn send(self, service: Str, path: Str, request: web.Request) -> grants.Site.send {
    _ = tasks.sleep(sim.one_of([0s, 3s, 9900ms]))
    grants.Site.send(service, path, request)
  }
}

type Seconds = Int where 0 <= it <= 150
type CrowdSize = Int where 30 <= it <= 70
data Crowd { size: CrowdSize, starts_after: Seconds, deadline: Seconds? }
type Crowds = List<Crowd> where it.size <= 4

// Each caller asks for one benchmark, and may fail only if it has a deadline.
fn ask_in_crowds(ids: [Text], crowds: Crowds) {
  _ = tasks.map(crowds, crowd => {
    _ = tasks.sleep(1s * crowd.starts_after)
    deadline = crowd.deadline.map(seconds => 1s * seconds) else forever
    tasks.each_index(crowd.size, _ => {
      _ = tasks.limit_waits(deadline, () => heights_at(ids, observed)) catch e {
        expect crowd.deadline is not none
        expect e is FetchError(FetchError { reason: :no_turn(:timed_out) | :no_answer(_), .. })
      }
    })
  })
}

test "callers keep to the rate, however they come, give up or are delayed" (crowds: Crowds) {
  ids = publish(1)
  with grants.Site = Uneven {} { ask_in_crowds(ids, crowds) }
  expect grants.Site.over_rate == 0
}

type Period = Int where 1 <= it <= 400

test "callers keep to the rate, however long they're held back" (crowds: Crowds, seconds: Period) {
  ids = publish(1)
  with grants.Site = Holding { since: Clock.monotonic(), period: 1s * seconds } {
    with grants.Site = Uneven {} { ask_in_crowds(ids, crowds) }
  }

  expect grants.Site.over_rate == 0
}
