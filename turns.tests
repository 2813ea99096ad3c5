// Asks for this many turns, each of which ends at once, and returns how many were given.
fn Turns.take_up_to(edit self, count: Int, now: MonotonicTime) -> Int {
  var given = 0
  for _ in 0..count {
    if @try_take(now) is :allowed(number) {
      @end(number, now)
      given += 1
    }
  }

  given
}

test "a turn counts for 70 seconds, and the wait ends when the oldest stops counting" {
  start = Clock.monotonic()
  var turns = Turns.new()
  expect turns.take_up_to(20, start) == 20
  expect turns.take_up_to(60, start + 30s) == 40
  expect turns.try_take(start + 30s) == :wait(40s)
  expect turns.try_take(start + 70s - 1us) == :wait(1us)
  expect turns.take_up_to(60, start + 70s) == 20
  expect turns.try_take(start + 70s) == :wait(30s)
}

test "a quiet day saves up no more than 60 turns" {
  start = Clock.monotonic()
  var turns = Turns.new()
  expect turns.take_up_to(1, start) == 1
  expect turns.take_up_to(100, start + 24h) == 60
}

test "a time that goes backward frees no turn" {
  start = Clock.monotonic()
  var turns = Turns.new()
  expect turns.take_up_to(30, start) == 30
  expect turns.take_up_to(60, start - 5m) == 30
  expect turns.take_up_to(60, start + 69s) == 0
}

test "no turn is given during a pause, which a shorter one doesn't end" {
  start = Clock.monotonic()
  var turns = Turns.new()
  turns.pause_until(start + 5m)
  turns.pause_until(start + 1m)
  expect turns.try_take(start + 1m) == :wait(4m)
  expect turns.take_up_to(100, start + 5m) == 60
}

test "a turn counts until a minute after its call ends, and never for less than 70 seconds" {
  (lasts, counts_for) = each((0s, 70s), (10s, 70s), (11s, 71s), (1h, 61m))
  start = Clock.monotonic()
  var turns = Turns.new()
  for number in 0..60 { expect turns.try_take(start) == :allowed(number) }
  expect turns.try_take(start + lasts) == :wait(counts_for - lasts)

  turns.end(7, start + lasts)
  turns.end(7, start + lasts + 30s)
  expect turns.try_take(start + counts_for - 1us) == :wait(1us)
  expect turns.take_up_to(60, start + counts_for) == 1
}

test "there's room once the pause is over and the oldest turn has stopped counting" {
  start = Clock.monotonic()
  var turns = Turns.new()
  expect turns.take_up_to(59, start) == 59
  expect turns.time_until_room(start) == 0s
  expect turns.take_up_to(1, start + 5s) == 1
  expect turns.time_until_room(start + 5s) == 65s
  expect turns.time_until_room(start + 1h) == 0s

  turns.pause_until(start + 20s)
  expect turns.time_until_room(start + 5s) == 65s
  turns.pause_until(start + 5m)
  expect turns.time_until_room(start + 5s) == 295s
}
