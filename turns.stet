// Counts the turns that have been given, and decides whether there's room for one more.
//
// The claims spell out their own numbers, so that they'd catch a slip in the constants. Their times
// are in microseconds.

must only panic explicitly

import rate_limit { Decision, Window, WindowLimit, micros_of }

pub const published_rate: WindowLimit = WindowLimit { n: 60, per: 1m }

// How long a request may take, including the time to connect.
pub const request_timeout = 10s

// The register counts a request when it arrives, which may be any time before its timeout.
const counted_rate: WindowLimit = WindowLimit {
  ..published_rate,
  per: published_rate.per + request_timeout,
}

pub type Turns {
  window: Window = Window.new(),
  pub readonly paused_until: MonotonicTime = MonotonicTime.distant_past(),
  pub readonly given: ProofOnly<List<Int>> = proof_only([]),  // The time of every turn so far.
}
  // No 70 seconds ever have more than 60 turns, and no turn is forgotten.
  claim every start: Int { count_within(@given, start, 70s) <= 60 }
  claim every method { (old @given).is_prefix_of(@given) }

  // No pause is cut short.
  claim every method { @paused_until >= old @paused_until }

  // The window is an exact summary of those turns.
  claim @window.is_well_formed(counted_rate) and every turn in @given { turn <= @latest_time() }
  claim every now: Int {
    now < @latest_time() or @window.used_at(counted_rate, now) == still_counting(@given, now)
  }

pub fn Turns.new() -> Turns {
  claim result.given == [] and result.paused_until == MonotonicTime.distant_past()
  claim result.latest_time() == micros_of(MonotonicTime.distant_past())

  Turns {}
}

// Gives a turn and counts it, or else says how long to wait. If `now` is earlier than it was in
// some call before, that call's time is used.
pub fn Turns.try_take(edit self, now: MonotonicTime) -> Decision {
  claim @has_decided(result, old self, now)

  if now < @paused_until { return :wait(@paused_until - now) }

  spec at = max(micros_of(now), @latest_time())
  spec earlier = @window
  decision = @window.try_take(counted_rate, now)
  proof rate_limit.take_keeps_well_formed(earlier, @window, counted_rate, now, 1)
  spec taken = Int(decision is :allowed)
  prove every time: Int {
    @window.has_counted_take(earlier, counted_rate, micros_of(now), taken, time)
  } by {
    rate_limit.take_counts_once(earlier, @window, counted_rate, now, 1, time)
  }

  // Any 70 seconds that hold this moment hold only turns that are still counting.
  prove every start: Int {
    not (start <= at < start + 70s.micros())
      or count_within(@given, start, 70s) <= still_counting(@given, at)
  }

  if decision is :allowed { @given = proof_only(@given + [at]) }
  decision
}

// Gives no turn before this time.
pub fn Turns.pause_until(edit self, end: MonotonicTime) {
  claim @paused_until == max(old @paused_until, end)
  claim @given == old @given and @latest_time() == (old self).latest_time()

  @paused_until = max(@paused_until, end)
}

// A turn is given exactly when there's room and no pause, and is then counted from that time.
pub spec fn Turns.has_decided(
  self,
  decision: Decision,
  earlier: Turns,
  now: MonotonicTime,
) -> Bool {
  at = max(micros_of(now), earlier.latest_time())
  is_due = now >= earlier.paused_until and still_counting(earlier.given, at) < 60

  (decision is :allowed) == is_due
    and @given == if is_due { earlier.given + [at] } else { earlier.given }
    and earlier.latest_time() <= @latest_time() <= at
    and @paused_until == earlier.paused_until
}

pub spec fn Turns.latest_time(self) -> Int { @window.last_seen_micros() }

spec fn still_counting(turns: [Int], now: Int) -> Int {
  turns.count(turn => now - turn < 70s.micros())
}

spec fn count_within(times: [Int], start: Int, length: Duration) -> Int {
  times.count(time => start <= time < start + length.micros())
}

// The register never sees more than 60 requests in a minute, in whatever order they arrive, so long
// as each arrives within 10 seconds of its turn.
pub proof fn arrivals_keep_to_the_rate(turns: Turns, arrivals: [Int], minute: MonotonicTime) {
  require arrivals.size == turns.given.size
  require every i, turn in turns.given { turn <= arrivals[i] <= turn + 10s.micros() }
  claim count_within(arrivals, micros_of(minute), 1m) <= 60

  arrivals_are_among_turns(turns.given, arrivals, micros_of(minute))
}

proof fn arrivals_are_among_turns(turns: [Int], arrivals: [Int], start: Int) {
  require arrivals.size == turns.size
  require every i, turn in turns { turn <= arrivals[i] <= turn + 10s.micros() }
  claim count_within(arrivals, start, 1m) <= count_within(turns, start - 10s.micros(), 70s)

  last = turns.size - 1
  if last >= 0 {
    arrivals_are_among_turns(turns[..last], arrivals[..last], start)
  }
}
