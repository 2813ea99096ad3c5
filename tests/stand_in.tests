// Uses the package and its stand-in register as an importing program's tests would.

import benchmarks {
  FakeFailure, FetchError, MixedRealizations, Pace, Pacer, Reason, Record, heights_at,
}
import grants
import sim
import tasks
import time { Date }
import web
import ./helpers { Delayed, publish, publish_numbered, seconds_since, timed_out, today }

with benchmarks

test "the stand-in serves the records and realizations that a test chooses" {
  ids = publish_numbered(2)
  expect heights_at(ids, today).map(height => height.height_um) == [980, 1980]
  expect heights_at(["N3"], today) fails FetchError { id: "N3", reason: :unknown }

  publish(["N2 R2 2020-01-01 0 0 0 0"])
  expect heights_at(ids, today) fails MixedRealizations { .. }
  expect grants.Site.asked == ["N1", "N2", "N3", "N1", "N2"]
}

test "a long request that names each benchmark twice fetches each once, in order" {
  ids = publish_numbered(500)
  heights = heights_at(ids + ids.reversed(), today)
  expect heights.map(height => height.id) == ids + ids.reversed()
  expect grants.Site.asked == ids
  expect grants.Site.over_rate == 0
}

test "a long request that fails names the benchmark at fault" {
  ids = publish_numbered(500)
  expect heights_at(ids + ["n2!"], today) fails FetchError { id: "n2!", reason: :invalid_id }
  expect grants.Site.asked == []

  grants.Site.fail_next("N334", :status(500))
  expect heights_at(ids, today) fails FetchError { id: "N334", reason: :status(500) }
  expect grants.Site.asked == ids[..334]
}

test "a chosen failure hits one request for one benchmark" {
  too_large = web.SendResult.too_large(200, :body)
  (failure, reason) = each(
    (FakeFailure.busy(30s), Reason.busy(30s)),
    (FakeFailure.status(500), Reason.status(500)),
    (FakeFailure.timed_out, timed_out()),
    (FakeFailure.cut_short, Reason.not_a_line),
    (FakeFailure.body("oops\n"), Reason.bad_record(:field_count(1))),
    (FakeFailure.body("{"x".repeat(65_535)}\n"), Reason.bad_record(:field_count(1))),
    (FakeFailure.body("{"x".repeat(65_536)}\n"), Reason.no_answer(too_large.describe())),
  )
  ids = publish_numbered(2)
  grants.Site.fail_next("N2", failure)
  expect heights_at(ids, today) fails FetchError { id: "N2", reason }
  expect heights_at(ids, today) succeeds
}

test "failures for one benchmark come in the order that they were chosen" {
  ids = publish_numbered(1)
  grants.Site.fail_next("N1", :status(500))
  grants.Site.fail_next("N1", :status(502))
  expect heights_at(ids, today) fails FetchError { id: "N1", reason: :status(500) }
  expect heights_at(ids, today) fails FetchError { id: "N1", reason: :status(502) }
}

test "the stand-in refuses a program that makes a new Pacer for each request" {
  ids = publish_numbered(60)
  with Pace = Pacer.new() { expect heights_at(ids, today) succeeds }
  with Pace = Pacer.new() {
    expect heights_at(ids, today) fails FetchError { id: "N1", reason: :busy(1m) }
  }

  expect grants.Site.over_rate == 1
}

test "requests that are made at the same time share the rate" {
  ids = publish_numbered(50)
  answers = simulate(only: [], () => tasks.map_index(4, _ => heights_at(ids, today)))
  for heights in answers {
    expect heights.map(height => height.height_um) == List.filled_by(50, n => n * 1000 + 980)
  }

  expect grants.Site.asked.size == 200
  expect grants.Site.over_rate == 0
}

test "a pause that one task is asked for holds up the others" {
  ids = publish_numbered(2)
  grants.Site.fail_next("N1", :busy(5m))
  start = Clock.monotonic()
  _ = tasks.all(
    () => {
      expect heights_at(ids[..1], today) fails FetchError { id: "N1", reason: :busy(5m) }
    },
    () => {
      _ = tasks.sleep(1s)
      expect heights_at(ids[1..], today) succeeds
    },
  )
  expect seconds_since(start) == 300
}

test "a pause holds up a request for another benchmark, and is never empty" {
  (asked_for, wait) = each((0s, 1m), (999ms, 1m), (1s, 1s))
  ids = publish_numbered(2)
  grants.Site.fail_next("N1", :busy(asked_for))
  expect heights_at(ids[..1], today) fails FetchError { id: "N1", reason: :busy(wait) }

  start = Clock.monotonic()
  expect heights_at(ids[1..], today) succeeds
  expect seconds_since(start) == wait.seconds()
}

// Answers 429, with a page that never comes.
type Stalling {}

Stalling is grants.Site {
  fn send(self, _service: Str, _path: Str, _request: web.Request) -> grants.Site.send {
    _ = tasks.sleep(1h)
    :ok(:canceled(429))
  }
}

test "a pause holds even if the task that was asked for it is past its deadline" {
  ids = publish_numbered(1)
  with grants.Site = Stalling {} {
    expect tasks.limit_waits(5s, () => heights_at(ids, today)) fails FetchError {
      id: "N1",
      reason: :busy(1m),
    }
  }

  start = Clock.monotonic()
  expect heights_at(ids, today) succeeds
  expect seconds_since(start) == 60
}

test "whatever fails, no benchmark is fetched twice, and an answer is whole and right" {
  _ = publish_numbered(3)
  simulate(() => {
    heights = heights_at(["N2", "N1", "N2", "N3", "N1"], today) catch FetchError(_) {
      expect Sim.has_faults()
      return
    }

    expect heights.map(height => height.height_um) == [1980, 980, 1980, 2980, 980]
  })

  expect Set.of(grants.Site.asked).size == grants.Site.asked.size
}

test "requests that are slow to arrive still keep to the rate" {
  ids = publish_numbered(1)
  with grants.Site = Delayed { by: :slow_before(Clock.monotonic() + 1s) } {
    _ = tasks.map_index(120, _ => heights_at(ids, today))
  }

  expect grants.Site.asked.size == 120
  expect grants.Site.over_rate == 0
}

test "requests that the lent client holds back don't arrive with later ones" {
  ids = publish_numbered(1)
  with grants.Site = Delayed { by: :rest_of_period(100s, Clock.monotonic()) } {
    _ = tasks.map_index(120, _ => heights_at(ids, today))
  }

  expect grants.Site.asked.size == 120
  expect grants.Site.over_rate == 0
}

type Seconds = Int where 0 <= it <= 150
type CrowdSize = Int where 30 <= it <= 70
data Crowd { size: CrowdSize, starts_after: Seconds, deadline: Seconds? }
type Crowds = List<Crowd> where it.size <= 4

// Each caller asks for one benchmark, and may fail only if it has a deadline.
fn ask_in_crowds(ids: [Text], crowds: Crowds) {
  _ = tasks.map(crowds, crowd => {
    _ = tasks.sleep(1s * crowd.starts_after)
    deadline = crowd.deadline.map(seconds => 1s * seconds) else forever
    tasks.each_index(crowd.size, _ => {
      _ = tasks.limit_waits(deadline, () => heights_at(ids, today)) catch e {
        expect crowd.deadline is not none
        expect e is FetchError(FetchError { reason: :no_turn(:timed_out) | :no_answer(_), .. })
      }
    })
  })
}

test "callers keep to the rate, however they come, give up or are delayed" (crowds: Crowds) {
  ids = publish_numbered(1)
  with grants.Site = Delayed { by: :uneven } { ask_in_crowds(ids, crowds) }
  expect grants.Site.over_rate == 0
}

type Period = Int where 1 <= it <= 400

test "callers keep to the rate, however long they're held back" (crowds: Crowds, seconds: Period) {
  ids = publish_numbered(1)
  with grants.Site = Delayed { by: :rest_of_period(1s * seconds, Clock.monotonic()) } {
    with grants.Site = Delayed { by: :uneven } { ask_in_crowds(ids, crowds) }
  }

  expect grants.Site.over_rate == 0
}
