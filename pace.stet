// Keeps all of a program's requests within the register's published rate.
//
// The life of one request, of which `wait_for_turn` does the first four steps:
// 1. If no turn could be free before its task's deadline, it gives up at once.
// 2. It joins the back of the `Line`, and holds a `Place` there until it's first.
// 3. It asks `Turns`, which keeps the count and any pause, for a turn. If there's no room, it
//    sleeps for as long as it's told to, and asks again. A deadline or a cancel ends either of
//    these waits.
// 4. With a turn or without, it drops its place, which wakes the task that's now first.
// 5. `fetch` sends it, and drops its `HeldTurn` when the call ends. The turn goes on counting for a
//    while after that, as turns.stet explains.
//
// std's Limiter and Semaphore wouldn't do for the line, since they may pass over a task that has a
// deadline.

part of benchmarks

import rate_limit
import tasks
import ./turns { TurnNumber, Turns, request_timeout }
import ./waiting_line { Line, PlaceNumber }

// What `Pace.take_turn` returns. A program has no need to call that itself.
pub type Decision = turns.Decision

pub const published_rate: rate_limit.WindowLimit = turns.published_rate

// The fields are private, so that a program can't give it another rate. It's unique, since a copy
// would have a count of its own.
pub unique type Pacer { line: Line, turns: Turns }
  claim every method { turns.keeps_turns(old @turns.given, @turns.given) }
  claim every method { @turns.paused_until >= old @turns.paused_until }

// Provide this once, around everything that fetches. Each Pacer has a count of its own.
//
// The operations are the package's own, and aren't for programs to call. They're listed because
// they're how its tasks reach the one Pacer, under its lock. A program that called them could take
// turns out of order, or hold up every request.
pub locked port Pace = Pacer {
  time_until_room,
  join_line,
  is_first,
  leave_line,
  take_turn,
  end_turn,
  pause,
}

pub fn Pacer.new() -> Pacer {
  claim result.turns == Turns.new()

  Pacer { line: Line.new(), turns: Turns.new() }
}

fn Pacer.time_until_room(self) -> Duration { @turns.time_until_room(Clock.monotonic()) }

fn Pacer.join_line(edit self, key: tasks.Notify) -> PlaceNumber {
  claim @turns == old @turns

  @line.join(key)
}

fn Pacer.is_first(self, number: PlaceNumber) -> Bool { @line.is_first(number) }

fn Pacer.leave_line(edit self, number: PlaceNumber) -> tasks.Notify? {
  claim @turns == old @turns

  @line.leave(number)
}

// The clock is read under the lock, so the turns of all cores are in order.
fn Pacer.take_turn(edit self) -> Decision {
  claim any Clock.monotonic() returned now { @turns.has_decided(result, old @turns, now) }

  @turns.try_take(Clock.monotonic())
}

fn Pacer.end_turn(edit self, number: TurnNumber) {
  claim any Clock.monotonic() returned now { @turns.has_ended(number, old @turns, now) }

  @turns.end(number, Clock.monotonic())
}

fn Pacer.pause(edit self, wait: Duration) {
  claim any Clock.monotonic() returned now {
    @turns.paused_until == max(old @turns.paused_until, now + wait)
  }

  claim @turns.given == old @turns.given and @turns.latest == old @turns.latest

  @turns.pause_until(Clock.monotonic() + wait)
}

// A task leaves the line when this is dropped, even if that's because it was stopped.
unique type Place { number: PlaceNumber, key: tasks.Notify } cleanup leave_and_wake_next(number)

// A stop that comes before the wake has the cleanup run again, so the next task is always woken.
fn leave_and_wake_next(place_number: PlaceNumber) {
  if Pace.leave_line(place_number) is some(next) { next.wake_all() }
}

// Hold this for as long as its request's call lasts. The turn ends when it's dropped, even if
// that's because its task was stopped.
unique type HeldTurn { number: TurnNumber } cleanup Pace.end_turn(number)

// Waits until one more request may be sent, and counts it.
fn wait_for_turn() -> HeldTurn fails tasks.CancelReason {
  claim if succeeds {
    last Pace.take_turn returned :allowed(turn_number) and turn_number == result.number
  }

  // A request that gets no turn uses none of the rate.
  claim if fails { Pace.take_turn never returned :allowed(_) }

  // It gives up only for its task's deadline or a cancel.
  claim if fails {
    is_too_late returned true or wait_until_first failed _ or sleep failed _
  }

  // It asks for a turn only from the front of the line, and always gives its place up.
  claim before Pace.take_turn() {
    last Pace.join_line(_) returned place_number
      and Pace.is_first(place_number) returned true
      and Pace.leave_line never called
  }

  claim after Pace.join_line(_) returned place_number { Pace.leave_line(place_number) called }

  // It waits in the program's own line.
  claim never uses Pacer.new

  // Nothing waits once it has its turn, or the request could be sent during a later pause.
  claim before tasks.Tasks.sleep { Pace.take_turn never returned :allowed(_) }
  claim before tasks.Tasks.wait { Pace.take_turn never returned :allowed(_) }

  if is_too_late() { fail why_stopped() }

  key = tasks.Notify.new()
  place = Place { number: Pace.join_line(key), key }
  loop {
    wait_until_first(place)
    match Pace.take_turn() {
      :allowed(turn_number) => return HeldTurn { number: turn_number }
      :wait(wait) => sleep(wait)
    }
  }
}

fn wait_until_first(place: Place) fails tasks.CancelReason {
  is_first = place.key.wait_until(() => Pace.is_first(place.number))

  // A task that's canceled could send nothing, so it mustn't go on to take a turn.
  if not is_first or not tasks.may_wait() { fail why_stopped() }
}

// This doesn't count the tasks that are ahead in line, since any of them may give up.
fn is_too_late() -> Bool { Pace.time_until_room() >= tasks.deadline_left() }

// A request that's too late gives up before its deadline, when its task has no reason to report
// yet. It would have timed out, so that's what it's told.
fn why_stopped() -> tasks.CancelReason { tasks.cancel_reason() else :timed_out }

fn sleep(wait: Duration) fails tasks.CancelReason {
  claim fails == (tasks.Tasks.sleep never returned :woke)
  claim tasks.Tasks.sleep called

  if tasks.sleep(wait) is not :woke { fail why_stopped() }
}
