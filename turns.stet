// Counts the turns that have been given, and decides whether there's room for one more.
//
// The register counts a request for a minute from when it arrives. That may be any time until its
// call ends, since the program's client can hold it back. One that's given up on may still be on
// its way, until its timeout. So a turn counts until a minute after both of those.
//
// The claims spell out their own numbers, so that they'd catch a slip in the constants. Their times
// are in microseconds.

must only panic explicitly

import rate_limit { WindowLimit, micros_of }

pub const published_rate: WindowLimit = WindowLimit { n: 60, per: 1m }

// How long a request may take, including the time to connect.
pub const request_timeout = 10s

// Turns are numbered as they're given.
pub type TurnNumber = Int

pub data Turn { number: TurnNumber, given_at: MonotonicTime, ended_at: MonotonicTime? = none }

// A turn's number, or else the least time until there could be room for one.
pub type Decision = allowed(TurnNumber) | wait(Duration)

pub type Turns {
  counting: List<Turn> = [],
  next_number: TurnNumber = 0,
  pub readonly latest: MonotonicTime = MonotonicTime.distant_past(),
  pub readonly paused_until: MonotonicTime = MonotonicTime.distant_past(),
  pub readonly given: ProofOnly<List<Turn>> = proof_only([]),  // Every turn so far.
}
  // No minute could ever have the requests of more than 60 turns, and no turn is forgotten.
  claim every start: Int {
    @given.count(turn => may_arrive_in_minute(turn, start)) <= 60
  }
  claim every method { keeps_turns(old @given, @given) }

  // No pause is cut short.
  claim every method { @paused_until >= old @paused_until }

  // The other fields are an exact summary of those turns.
  claim @counting == still_counting(@given, @latest)
  claim @next_number == @given.size and every at, turn in @given { turn.number == at }

pub fn Turns.new() -> Turns {
  claim result.given == [] and result.paused_until == MonotonicTime.distant_past()
  claim result.latest == MonotonicTime.distant_past()

  Turns {}
}

// Gives a turn and counts it, or else says how long to wait. If `now` is earlier than it was in
// some call before, that call's time is used.
pub fn Turns.try_take(edit self, now: MonotonicTime) -> Decision {
  claim @has_decided(result, old self, now)

  at = max(now, @latest)
  proof counting_drops_the_expired(@given, @latest, at)
  @latest = at
  @counting.retain(turn => turn.time_left(at) > 0s)

  if now < @paused_until or @counting.size >= published_rate.n {
    return :wait(@time_until_room(now))
  }

  turn = Turn { number: @next_number, given_at: at }
  @next_number += 1
  @counting.push(turn)
  @given = proof_only(@given + [turn])
  :allowed(turn.number)
}

// The least time until there could be a turn, or zero if there's one now. It counts nothing.
pub fn Turns.time_until_room(self, now: MonotonicTime) -> Duration {
  pause = max(@paused_until - now, 0s)
  if @counting.size < published_rate.n { return pause }

  at = max(now, @latest)
  max(pause, @counting.map(turn => turn.time_left(at)).min() else never)
}

// Notes that this turn's call has ended. Saying so again changes nothing.
pub fn Turns.end(edit self, number: TurnNumber, now: MonotonicTime) {
  claim @has_ended(number, old self, now)

  at = max(now, @latest)
  @counting = @counting.map(turn => turn.after_end_of(number, at))
  @given = proof_only(@given.map(turn => turn.after_end_of(number, at)))
}

// Gives no turn before this time.
pub fn Turns.pause_until(edit self, end: MonotonicTime) {
  claim @paused_until == max(old @paused_until, end)
  claim @given == old @given and @latest == old @latest

  @paused_until = max(@paused_until, end)
}

// How much longer the turn counts. If its call hasn't ended, this is the least that it could be.
fn Turn.time_left(self, now: MonotonicTime) -> Duration {
  ended_at = @ended_at else now
  published_rate.per + max(request_timeout + (@given_at - now), ended_at - now)
}

fn Turn.after_end_of(self, number: TurnNumber, now: MonotonicTime) -> Turn {
  if @number == number and @ended_at is none { Turn { ..self, ended_at: now } } else { self }
}

// A turn is given exactly when there's room and no pause, and is then counted from that time.
pub spec fn Turns.has_decided(
  self,
  decision: Decision,
  earlier: Turns,
  now: MonotonicTime,
) -> Bool {
  is_due = now >= earlier.paused_until and still_counting(earlier.given, @latest).size < 60
  is_counted = if decision is :allowed(number) {
    number == earlier.given.size and @given == earlier.given + [Turn { number, given_at: @latest }]
  } else {
    @given == earlier.given
  }

  (decision is :allowed(_)) == is_due
    and is_counted
    and @latest == max(now, earlier.latest)
    and @paused_until == earlier.paused_until
}

// Only the turn with this number is ended, and not before now.
pub spec fn Turns.has_ended(self, number: Int, earlier: Turns, now: MonotonicTime) -> Bool {
  @given.size == earlier.given.size
    and @latest == earlier.latest
    and @paused_until == earlier.paused_until
    and every at, turn in earlier.given {
      if at == number and turn.ended_at is none {
        @given[at] == Turn { ..turn, ended_at: max(now, @latest) }
      } else {
        @given[at] == turn
      }
    }
}

pub spec fn keeps_turns(earlier: [Turn], later: [Turn]) -> Bool {
  earlier.size <= later.size and every at, turn in earlier {
    later[at].given_at == turn.given_at and (turn.ended_at is none or later[at] == turn)
  }
}

spec fn still_counting(turns: [Turn], now: MonotonicTime) -> [Turn] {
  turns.filter(turn => may_arrive_after(turn, micros_of(now) - 1m.micros()))
}

spec fn may_arrive_after(turn: Turn, time: Int) -> Bool {
  is_in_time = time < micros_of(turn.given_at) + 10s.micros()
  is_in_time or if turn.ended_at is some(end) { time < micros_of(end) } else { true }
}

spec fn may_arrive_in_minute(turn: Turn, start: Int) -> Bool {
  micros_of(turn.given_at) < start + 1m.micros() and may_arrive_after(turn, start - 1)
}

// A request arrives after its turn, and either before its call ends or within 10 seconds.
spec fn is_arrival(time: Int, turn: Turn) -> Bool {
  given_at = micros_of(turn.given_at)
  is_during_call = if turn.ended_at is some(end) { time <= micros_of(end) } else { true }
  given_at <= time and (is_during_call or time <= given_at + 10s.micros())
}

// The register never sees more than 60 requests in a minute, in whatever order they arrive.
pub proof fn arrivals_keep_to_the_rate(turns: Turns, arrivals: [Int], minute: MonotonicTime) {
  require arrivals.size == turns.given.size
  require every i, turn in turns.given { is_arrival(arrivals[i], turn) }
  claim count_within(arrivals, micros_of(minute), 1m) <= 60

  arrivals_are_among_turns(turns.given, arrivals, micros_of(minute))
}

// No 70 seconds ever have more than 60 turns, however soon their calls end.
pub proof fn turns_keep_their_margin(turns: Turns, start: MonotonicTime) {
  claim turns.given.count(turn => 0s <= turn.given_at - start < 70s) <= 60

  spec minute = micros_of(start) + 10s.micros()
  prove turns.given.count(turn => 0s <= turn.given_at - start < 70s)
    <= turns.given.count(turn => may_arrive_in_minute(turn, minute))
}

proof fn counting_drops_the_expired(turns: [Turn], earlier: MonotonicTime, now: MonotonicTime) {
  require earlier <= now
  claim still_counting(turns, earlier).filter(turn => turn.time_left(now) > 0s)
    == still_counting(turns, now)

  last = turns.size - 1
  if last >= 0 { counting_drops_the_expired(turns[..last], earlier, now) }
}

spec fn count_within(times: [Int], start: Int, length: Duration) -> Int {
  times.count(time => start <= time < start + length.micros())
}

proof fn arrivals_are_among_turns(turns: [Turn], arrivals: [Int], start: Int) {
  require arrivals.size == turns.size
  require every i, turn in turns { is_arrival(arrivals[i], turn) }
  claim count_within(arrivals, start, 1m) <= turns.count(turn => may_arrive_in_minute(turn, start))

  last = turns.size - 1
  if last >= 0 {
    arrivals_are_among_turns(turns[..last], arrivals[..last], start)
  }
}
