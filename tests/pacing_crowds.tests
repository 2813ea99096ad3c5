// Has many tasks share a Pacer, and checks when each is served and that all keep to the rate.

import benchmarks { Pace, fetch_records }
import grants
import sim
import tasks
import ./helpers { Delayed, line_of, publish }

with benchmarks

// One task's request for one record. Its client holds the request back for `held_for`.
data Caller { starts_at: Duration, time_limit: Duration = forever, held_for: Duration = 0s }

type Outcome = served | no_turn | no_answer
data Ending { outcome: Outcome, at: Duration }

type CrowdSize = Int where 30 <= it <= 90
type Seconds = Int where 0 <= it <= 150
type Patience = Int where 0 <= it <= 300

// Callers that ask alike, starting `gap` seconds after the crowd before them.
data Crowd { size: CrowdSize, gap: Seconds, time_limit: Patience?, held_for: Seconds? }
type Crowds = List<Crowd> where it.size <= 5
type Period = Int where 1 <= it <= 400

fn Crowd.caller(self, starts_at: Duration, extra_time: Duration = 0s) -> Caller {
  Caller {
    starts_at,
    time_limit: @time_limit.map(seconds => 1s * seconds + extra_time) else forever,
    held_for: 1s * (@held_for else 0),
  }
}

fn ask(caller: Caller) -> Outcome {
  with grants.Site = Delayed { by: :fixed(caller.held_for) } {
    _ = tasks.limit_waits(caller.time_limit, () => fetch_records(["A"])) catch e {
      expect e.reason is :no_turn(:timed_out) | :no_answer(_)
      return if e.reason is :no_turn(_) { :no_turn } else { :no_answer }
    }
  }

  :served
}

// Returns how and when each request ended. The stand-in must refuse none for its rate.
fn run(callers: [Caller]) -> List<Ending> {
  sim.set_max_delay(0ms)
  publish([line_of("A")])
  start = Clock.monotonic()
  endings = tasks.map(callers, caller => {
    _ = tasks.sleep(caller.starts_at)
    outcome = ask(caller)
    Ending { outcome, at: Clock.monotonic() - start }
  })

  expect grants.Site.over_rate == 0
  endings
}

// README.md's rules, for callers in order of starting. Each gets the first turn that's free once
// those before it have theirs, unless its deadline comes first. A call lasts until its deadline at
// most. For a caller that gets no turn, this gives the latest time at which it may be told.
fn model(callers: [Caller]) -> List<Ending> {
  var counted_until = List<Duration>(), latest_turn = 0s, endings = List<Ending>()
  for caller in callers {
    deadline = caller.starts_at + caller.time_limit
    free_at = counted_until.sorted().reversed().get(59) else 0s
    turn = max(max(caller.starts_at, latest_turn), free_at)
    if turn >= deadline {
      endings.push(Ending { outcome: :no_turn, at: deadline })
      continue
    }

    end = min(turn + caller.held_for, deadline)
    endings.push(Ending { outcome: if end < deadline { :served } else { :no_answer }, at: end })
    counted_until.push(max(turn + 70s, end + 1m))
    latest_turn = turn
  }

  endings
}

// Callers start a millisecond apart, and deadlines fall in the other half of each second. So
// nothing depends on which of two tasks runs first at the same instant.
fn expect_as_model(crowds: [Crowd]) {
  var callers = List<Caller>(), start = 0s
  for crowd in crowds {
    start += 1s * crowd.gap
    for _ in 0..crowd.size {
      callers.push(crowd.caller(start + 1ms * callers.size, extra_time: 500ms))
    }
  }

  expected = model(callers)
  for n, ending in run(callers) {
    if expected[n].outcome is :no_turn {
      expect ending.outcome is :no_turn and ending.at <= expected[n].at
    } else {
      expect ending == expected[n]
    }
  }
}

// All of a crowd's callers ask at the same instant, and may fail only if they have a deadline.
fn ask_all_at_once(crowds: [Crowd]) {
  tasks.each_index(crowds.size, n => {
    crowd = crowds[n]
    caller = crowd.caller(1s * crowds.first_items(n + 1).sum(earlier => earlier.gap))
    _ = tasks.sleep(caller.starts_at)
    tasks.each_index(crowd.size, _ => {
      expect ask(caller) is :served or crowd.time_limit is not none
    })
  })
}

test "a deadline doesn't cost a request its place in line" {
  (count, first, last) = each((241, 181, 182), (270, 61, 210))
  endings = run(List.filled_by(count, n => {
    Caller { starts_at: 10ms * n, time_limit: if first <= n + 1 <= last { 4m } else { forever } }
  }))

  expect endings.count(ending => ending.outcome is not :served) == 0
  expect endings.map(ending => ending.at.seconds()) == List.filled_by(count, n => n / 60 * 70)
}

test "requests that got no turn use none of the rate" {
  (count, time_limit) = each((1, 30s), (60, 30s), (60, forever))
  endings = run(
    List.filled(60, Caller { starts_at: 0s, held_for: 30s })
      + List.filled(60, Caller { starts_at: 65s, time_limit: 15s })
      + List.filled(count, Caller { starts_at: 100s, time_limit })
  )

  expect endings[..60] == List.filled(60, Ending { outcome: :served, at: 30s })
  expect endings[60..120].all(ending => ending.outcome is :no_turn and ending.at <= 80s)
  expect endings[120..] == List.filled(count, Ending { outcome: :served, at: 100s })
  expect grants.Site.asked.size == 60 + count
}

test "a request is refused at once if no turn could come in time, even from the back of the line" {
  (ahead, pause) = each((60, 0s), (61, 0s), (60, 5s), (0, 5m))
  (endings, _) = tasks.all(
    () => run(
      List.filled(ahead, Caller { starts_at: 0s }) + [Caller { starts_at: 2s, time_limit: 1m }]
    ),
    () => {
      _ = tasks.sleep(1s)
      Pace.pause(pause)
    },
  )
  expect endings[ahead] == Ending { outcome: :no_turn, at: 2s }
}

test "callers are served in order, each as soon as its turn is due" (crowds: Crowds) {
  expect_as_model(crowds)
}

// Generated crowds seldom make a long line in which deadlines are only just met or missed.
test "callers are served in order from a long line, whatever their deadlines" {
  expect_as_model([
    Crowd { size: 60, gap: 0, time_limit: none, held_for: each(none, 30) },
    Crowd { size: 90, gap: 0, time_limit: each(none, 80, 240), held_for: each(none, 100) },
    Crowd { size: 90, gap: 0, time_limit: each(none, 80, 240), held_for: none },
    Crowd { size: 60, gap: each(0, 100), time_limit: none, held_for: none },
  ])
}

test "callers keep to the rate, however they come, give up or are delayed" (crowds: Crowds) {
  publish([line_of("A")])
  with grants.Site = Delayed { by: :uneven } { ask_all_at_once(crowds) }
  expect grants.Site.over_rate == 0
}

test "callers keep to the rate, however long they're held back" (crowds: Crowds, seconds: Period) {
  publish([line_of("A")])
  with grants.Site = Delayed { by: :rest_of_period(1s * seconds, Clock.monotonic()) } {
    with grants.Site = Delayed { by: :uneven } { ask_all_at_once(crowds) }
  }

  expect grants.Site.over_rate == 0
}
