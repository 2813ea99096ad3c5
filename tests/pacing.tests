// Checks when an importing program's requests are sent. pacing_crowds.tests does so for generated
// crowds of tasks, and against a model.

import benchmarks { Book, FetchError, Report, fetch_records, fill, heights_at }
import grants
import tasks
import web
import ./helpers { Delayed, a, b, ids_in, line_of, publish, publish_numbered, seconds_since, today }

with benchmarks

// Answers 429, with a page that never comes.
type Stalling {}

Stalling is grants.Site {
  fn send(self, _service: Str, _path: Str, _request: web.Request) -> grants.Site.send {
    _ = tasks.sleep(1h)
    :ok(:canceled(429))
  }
}

// The rate

test "60 requests go at once, and the next waits for the minute and the timeout to pass" {
  (times, seconds) = each((60, 0), (61, 70), (120, 70), (121, 140))
  ids = publish_numbered(1)
  start = Clock.monotonic()
  for _ in 0..times { _ = fetch_records(ids) }
  expect seconds_since(start) == seconds
}

test "requests that fail count toward the rate" {
  start = Clock.monotonic()
  for _ in 0..61 {
    expect fetch_records(["A"]) fails FetchError { id: "A", reason: :unknown }
  }

  expect seconds_since(start) == 70
}

test "requests that are made at the same time share the rate" {
  ids = publish_numbered(50)
  answers = simulate(only: [], () => tasks.map_index(4, _ => heights_at(ids, today)))
  for heights in answers {
    expect heights.map(height => height.height_um) == List.filled_by(50, n => n * 1000 + 980)
  }

  expect grants.Site.asked.size == 200
  expect grants.Site.over_rate == 0
}

test "fills share the rate with each other and with other requests" {
  ids = publish_numbered(50)
  simulate(only: [], () => tasks.each_index(4, n => {
    if n == 0 {
      expect heights_at(ids, today).size == 50
    } else {
      filled = fill(Book.new(), ids)
      expect ids_in(filled.book) == ids.sorted() and filled.report == Report {}
    }
  }))

  expect grants.Site.asked.size == 200
  expect grants.Site.over_rate == 0
}

test "requests that are slow to arrive still keep to the rate" {
  ids = publish_numbered(1)
  with grants.Site = Delayed { by: :slow_before(Clock.monotonic() + 1s) } {
    _ = tasks.map_index(120, _ => heights_at(ids, today))
  }

  expect grants.Site.asked.size == 120
  expect grants.Site.over_rate == 0
}

test "requests that the lent client holds back don't arrive with later ones" {
  ids = publish_numbered(1)
  with grants.Site = Delayed { by: :rest_of_period(100s, Clock.monotonic()) } {
    _ = tasks.map_index(120, _ => heights_at(ids, today))
  }

  expect grants.Site.asked.size == 120
  expect grants.Site.over_rate == 0
}

// Order and deadlines

test "a fetch whose turn would be after its deadline sends nothing" {
  _ = fetch_records(publish_numbered(60))
  expect tasks.limit_waits(30s, () => fetch_records(["N1"])) fails FetchError {
    id: "N1",
    reason: :no_turn(:timed_out),
  }

  expect grants.Site.asked.size == 60
}

test "a request whose turn might still come in time keeps its place until its deadline" {
  publish(["A", "B", "C"].map(id => line_of(id)))
  start = Clock.monotonic()
  _ = tasks.all(
    () => tasks.each_index(120, _ => { _ = fetch_records(["A"]) }),
    () => {
      _ = tasks.sleep(2s)
      expect tasks.limit_waits(100s, () => fetch_records(["B"])) fails FetchError {
        id: "B",
        reason: :no_turn(:timed_out),
      }

      expect seconds_since(start) == 102
    },
    () => {
      _ = tasks.sleep(3s)
      expect fetch_records(["C"])[0].line() == line_of("C")
      expect seconds_since(start) == 140
    },
  )
  expect grants.Site.asked == List<Text>.filled(120, "A") + ["C"]
}

test "a long request joins the back of the line for each fetch, so a short one gets in" {
  ids = List.filled_by(160, n => "N{n + 1}")
  publish((ids + ["A"]).map(id => line_of(id)))
  start = Clock.monotonic()
  _ = tasks.all(
    () => {
      expect fetch_records(ids).map(published => published.line()) == ids.map(id => line_of(id))
      expect seconds_since(start) == 140
    },
    () => {
      _ = tasks.sleep(2s)
      expect fetch_records(["A"])[0].line() == line_of("A")
      expect seconds_since(start) == 70
    },
  )
  expect grants.Site.asked == ids[..61] + ["A"] + ids[61..]
}

// Pauses

test "a pause that one task is asked for holds up the others" {
  ids = publish_numbered(2)
  grants.Site.fail_next("N1", :busy(5m))
  start = Clock.monotonic()
  _ = tasks.all(
    () => {
      expect heights_at(ids[..1], today) fails FetchError { id: "N1", reason: :busy(5m) }
    },
    () => {
      _ = tasks.sleep(1s)
      expect heights_at(ids[1..], today) succeeds
    },
  )
  expect seconds_since(start) == 300
}

test "a pause holds up a request for another benchmark, and is never empty" {
  (asked_for, wait) = each((0s, 1m), (999ms, 1m), (1s, 1s))
  ids = publish_numbered(2)
  grants.Site.fail_next("N1", :busy(asked_for))
  expect heights_at(ids[..1], today) fails FetchError { id: "N1", reason: :busy(wait) }

  start = Clock.monotonic()
  expect heights_at(ids[1..], today) succeeds
  expect seconds_since(start) == wait.seconds()
}

test "a pause holds even if the task that was asked for it is past its deadline" {
  ids = publish_numbered(1)
  with grants.Site = Stalling {} {
    expect tasks.limit_waits(5s, () => heights_at(ids, today)) fails FetchError {
      id: "N1",
      reason: :busy(1m),
    }
  }

  start = Clock.monotonic()
  expect heights_at(ids, today) succeeds
  expect seconds_since(start) == 60
}

test "a pause that a fill is asked for holds up other requests" {
  publish([a, b])
  grants.Site.fail_next("A", :busy(5m))
  _ = fill(Book.new(), ["A"])

  start = Clock.monotonic()
  expect heights_at(["B"], today) succeeds
  expect seconds_since(start) == 300
}
