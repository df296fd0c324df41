import sim
import ./tests/helpers/interrupting { Interruption, interrupt }

data Locked {}

// Runs one cleanup for each wait, and returns when each one ended.
fn end_times(waits: [Duration], then_fails: Bool) -> List<Duration> {
  start = Clock.monotonic()
  List.filled_by(waits.size, index => {
    use_share(followers: waits.size - 1 - index, () => {
      if waits[index] > 0s { _ = tasks.sleep(waits[index]) }
      if then_fails { fail Locked {} }
    }) catch Locked(_) {}

    Clock.monotonic() - start
  })
}

fn end_times_anywhere(waits: [Duration]) -> List<Duration> {
  then_fails = each(false, true)
  is_in_cleanup = each(false, true)
  if is_in_cleanup {
    as_cleanup(() => end_times(waits, then_fails))
  } else {
    end_times(waits, then_fails)
  }
}

// A cleanup has to be timed in the same way, however it's interrupted and however it ends, and even
// if it's inside a cleanup of the program's.
fn interrupted_at(limit: Duration, waits: [Duration]) -> List<Duration> {
  sim.set_max_delay(0ms)
  interrupt(each(Interruption.all), limit, () => end_times_anywhere(waits))
}

test "until its task is interrupted, a cleanup has no limit" {
  expect interrupted_at(1h, [0s, 59m]) == [0s, 59m]
}

test "a cleanup that ends in time is neither cut short nor held up" {
  expect interrupted_at(1s, [3s, 0s, 1s]) == [3s, 3s, 4s]
}

test "cleanups that hang each use half of the time that's left, and the last one all of it" {
  expect interrupted_at(1s, [1h, 1h, 1h]) == [3500ms, 4750ms, 6s]
}

test "cleanups that hang share the time in halves, even if they begin after the interruption" {
  expect interrupted_at(0s, [1h, 1h, 1h]) == [2500ms, 3750ms, 5s]
}

test "a deadline that's near doesn't limit a cleanup until it has passed" {
  expect interrupted_at(4s, [6s, 0s]) == [6s, 6s]
}

test "when little time is left, cleanups that hang use equal parts of it" {
  expect interrupted_at(1s, List.filled(7, 1h)) == [3500ms, 4750ms, 5s, 5250ms, 5500ms, 5750ms, 6s]
}
