// Holds the stand-in to the register's rate, which the tests of pacing lean on. These requests go
// straight to it, with no Pacer.

import benchmarks { Record }
import grants
import sim
import tasks
import web

with benchmarks

// Sends one request, and returns whether the stand-in let it in.
fn is_admitted(id: Str = "A") -> Bool {
  sent = grants.send_to_site(benchmarks.service, "/benchmarks/{id}", web.Request {})
  sent.status() != some(429)
}

// Sends this many requests at the same instant, and returns how many were let in.
fn admitted_of(count: Int) -> Int {
  sim.set_max_delay(0ms)
  List.filled_by(count, _ => is_admitted()).count(is_in => is_in)
}

test "the 61st request is refused until a whole minute has passed" {
  (gap, admitted) = each((0s, 0), (1s, 0), (59_999ms, 0), (1m, 60))
  expect admitted_of(60) == 60
  _ = tasks.sleep(gap)
  expect admitted_of(61) == admitted
  expect grants.Site.over_rate == 61 - admitted
  expect grants.Site.asked.size == 121
}

test "each request counts for its own minute, and one that's over the rate doesn't count" {
  expect admitted_of(20) == 20
  _ = tasks.sleep(45s)
  expect admitted_of(60) == 40
  _ = tasks.sleep(15s)
  expect admitted_of(60) == 20
  _ = tasks.sleep(45s)
  expect admitted_of(60) == 40
}

test "requests share one count, whatever they ask for and however they're answered" {
  grants.Site.publish(Record.parse("B0 R1 2020-01-01 0 0 0 0"))
  grants.Site.fail_next("B1", :status(500))
  for n in 0..60 { expect is_admitted("B{n}") }
  expect not is_admitted("B60")
}

type Gap = Int where 0 <= it <= 61
type BurstSize = Int where 0 <= it <= 61
data Burst { seconds_before: Gap, size: BurstSize }
type Bursts = List<Burst> where it.size <= 6

test "the stand-in agrees with a plain count of the last minute" (bursts: Bursts) {
  var second = 0, admitted_at = List<Int>()
  for burst in bursts {
    _ = tasks.sleep(1s * burst.seconds_before)
    second += burst.seconds_before
    room = 60 - admitted_at.count(earlier => second - earlier < 60)
    expected = min(burst.size, room)
    expect admitted_of(burst.size) == expected
    admitted_at.grow_by(expected, second)
  }
}
