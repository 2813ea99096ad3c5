// Keeps all of a program's requests within the register's published rate.
//
// The limiter lines up the tasks that are waiting, and wakes each when its turn is due. It has no
// claims, so `Turns`, which is proved, has the last word. They count alike, except that only
// `Turns` goes on counting a request whose call outlasts its timeout.

part of benchmarks

import rate_limit { micros_of }
import tasks
import ./turns { Turns, request_timeout }

// What `Pace.take_turn` returns. A program has no need to call that itself.
pub type Decision = turns.Decision

pub const published_rate: rate_limit.WindowLimit = turns.published_rate

// The fields are private, so that a program can't give it another rate. It's unique, since a copy
// would have a count of its own.
pub unique type Pacer { limiter: rate_limit.Limiter, turns: Turns }
  claim every method { turns.keeps_turns(old @turns.given, @turns.given) }
  claim every method { @turns.paused_until >= old @turns.paused_until }

// Provide this once, around everything that fetches. Each Pacer has a count of its own.
pub locked port Pace = Pacer { handle, take_turn, end_turn, pause }

// Hold this for as long as its request's call lasts. The turn ends when it's dropped, even if
// that's because its task was stopped.
unique type HeldTurn { number: Int } cleanup Pace.end_turn(number)

pub fn Pacer.new() -> Pacer uses tasks {
  claim result.turns == Turns.new()

  // The register counts a request when it arrives, which may be any time before its timeout.
  limiter = rate_limit.Limiter.new(published_rate, margin: request_timeout)
  Pacer { limiter, turns: Turns.new() }
}

fn Pacer.handle(edit self, request: rate_limit.Request) -> rate_limit.Response {
  claim @turns == old @turns

  @limiter.handle(request)
}

// The clock is read under the lock, so the turns of all cores are in order.
fn Pacer.take_turn(edit self) -> Decision {
  claim any Clock.monotonic() returned now { @turns.has_decided(result, old @turns, now) }

  @turns.try_take(Clock.monotonic())
}

fn Pacer.end_turn(edit self, number: Int) {
  claim any Clock.monotonic() returned now { @turns.has_ended(number, old @turns, now) }

  @turns.end(number, Clock.monotonic())
}

fn Pacer.pause(edit self, wait: Duration) {
  claim any Clock.monotonic() returned now {
    @turns.paused_until == max(old @turns.paused_until, now + wait)
  }

  claim @turns.given == old @turns.given and @turns.latest == old @turns.latest

  @turns.pause_until(Clock.monotonic() + wait)
  @limiter.pause(wait)
}

// Waits until one more request may be sent, and counts it.
fn wait_for_turn() -> HeldTurn fails tasks.CancelReason {
  claim if succeeds {
    last Pace.take_turn returned :allowed(number) and number == result.number
  }

  claim if fails { rate_limit.wait_for_turn_from failed _ or sleep failed _ }

  // It waits in the program's own line.
  claim never uses Pacer.new

  // Nothing waits once it has its turn, or the request could be sent during a later pause.
  claim before tasks.Tasks.sleep { Pace.take_turn never returned :allowed(_) }
  claim before tasks.Tasks.wait { Pace.take_turn never returned :allowed(_) }

  rate_limit.wait_for_turn_from(request => Pace.handle(request))
  loop {
    match Pace.take_turn() {
      :allowed(number) => return HeldTurn { number }
      :wait(wait) => sleep(wait)
    }
  }
}

fn sleep(wait: Duration) fails tasks.CancelReason {
  claim fails == (tasks.Tasks.sleep never returned :woke)
  claim tasks.Tasks.sleep called

  if tasks.sleep(wait) is not :woke { fail tasks.cancel_reason() else :timed_out }
}
