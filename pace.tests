// Tests `wait_for_turn` by itself, with no register. tests/pacing.tests goes through the public
// calls.

import cores
import sim

with Pace = Pacer.new()

test "tasks that ask at once get 60 turns in each 70 seconds" {
  sim.set_max_delay(0ms)
  start = Clock.monotonic()
  waits = tasks.map_index(130, _ => {
    _ = wait_for_turn()
    Clock.monotonic() - start
  })

  expect waits.sorted() == List.filled(60, 0s) + List.filled(60, 70s) + List.filled(10, 140s)
}

test "a task whose turn would come after its deadline gives up" {
  for _ in 0..60 { _ = wait_for_turn() }
  expect tasks.limit_waits(30s, () => { _ = wait_for_turn() }) fails :timed_out
  expect Pace.take_turn.calls.count(call => call.result is some(:allowed(_))) == 60
}

test "a pause holds up a task that's already first in line" {
  for _ in 0..60 { _ = wait_for_turn() }
  start = Clock.monotonic()
  _ = tasks.all(
    () => { _ = wait_for_turn() },
    () => {
      _ = tasks.sleep(1m)
      Pace.pause(5m)
    },
  )
  expect (Clock.monotonic() - start).seconds() == 360
}

test "a turn that a pause puts past the deadline is refused at once" {
  Pace.pause(5m)
  start = Clock.monotonic()
  expect tasks.limit_waits(1m, () => { _ = wait_for_turn() }) fails :timed_out
  expect (Clock.monotonic() - start).seconds() == 0
}

test "tasks get their turns in the order that they asked" {
  for _ in 0..60 { _ = wait_for_turn() }
  start = Clock.monotonic()
  seconds = tasks.map_index(70, n => {
    _ = tasks.sleep(100ms * n)
    _ = wait_for_turn()
    (Clock.monotonic() - start).seconds()
  })

  expect seconds == List.filled(60, 70) + List.filled(10, 140)
}

test "tasks on several cores share the rate" {
  for _ in 0..58 { _ = wait_for_turn() }
  start = Clock.monotonic()
  is_held = simulate(only: [], () => cores.map([1, 2, 3, 4], _ => {
    _ = wait_for_turn()
    Clock.monotonic() - start >= 1m
  }))

  expect is_held.sorted() == [false, false, true, true]
}

test "a task that's stopped while it holds a turn doesn't keep it" {
  sim.allow_panics(60)
  for _ in 0..60 {
    expect tasks.isolated(() => {
      turn = wait_for_turn()
      if turn.number >= 0 { panic("the provider has a bug") }
    }) fails _
  }

  start = Clock.monotonic()
  _ = tasks.limit_waits(5m, () => wait_for_turn())
  expect (Clock.monotonic() - start).seconds() <= 70
}

test "a task that's stopped while it waits doesn't hold up the line" {
  sim.allow_panics(1)
  for _ in 0..60 { _ = wait_for_turn() }
  start = Clock.monotonic()
  expect tasks.isolated(() => tasks.each_index(3, n => {
    if n < 2 { _ = wait_for_turn() }
    _ = tasks.sleep(1s)
    if n == 2 { panic("another part of this work has a bug") }
  })) fails _

  _ = tasks.limit_waits(5m, () => wait_for_turn())
  expect (Clock.monotonic() - start).seconds() == 70
}

test "tasks that are canceled take no turn, and hold up nobody" {
  sim.set_max_delay(0ms)
  for _ in 0..60 { _ = wait_for_turn() }
  start = Clock.monotonic()
  seconds = simulate(only: [], () => tasks.map_index(120, n => {
    if n % 2 == 0 {
      _ = wait_for_turn()
    } else {
      expect tasks.cancel_when(
        () => { _ = wait_for_turn() },
        () => { _ = tasks.sleep(10s) },
      ) fails :by_sibling
    }

    (Clock.monotonic() - start).seconds()
  }))

  expect seconds == List.filled_by(120, n => if n % 2 == 0 { 70 } else { 10 })
}

test "a task that's canceled or out of time takes no turn, though one is free" {
  expect tasks.limit_waits(0s, () => { _ = wait_for_turn() }) fails :timed_out
  expect tasks.cancel_when(
    () => {
      _ = tasks.sleep(1h)
      _ = wait_for_turn()
    },
    () => {},
  ) fails :by_sibling
  expect Pace.take_turn never called
}
