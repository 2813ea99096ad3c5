// Keeps all of a program's requests within the register's published rate.

part of benchmarks

import rate_limit
import tasks
import ./turns { request_timeout }

pub const published_rate: rate_limit.WindowLimit = turns.published_rate

// The limiter is private, so that a program can't give it another rate.
pub type Pacer { limiter: rate_limit.Limiter }

// Provide this once, around everything that fetches. Each Pacer has a count of its own.
pub locked port Pace = Pacer { handle, pause }

pub fn Pacer.new() -> Pacer uses tasks {
  // The register counts a request when it arrives, which may be any time before its timeout.
  Pacer { limiter: rate_limit.Limiter.new(published_rate, margin: request_timeout) }
}

fn Pacer.handle(edit self, request: rate_limit.Request) -> rate_limit.Response {
  @limiter.handle(request)
}

fn Pacer.pause(edit self, wait: Duration) { @limiter.pause(wait) }

// Waits until one more request may be sent, and counts it.
fn wait_for_turn() fails tasks.CancelReason {
  rate_limit.wait_for_turn_from(request => Pace.handle(request))
}
