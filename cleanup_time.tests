import sim

type Interruption = deadline | cancel

data Locked {}

// Runs one cleanup for each wait, and returns when each one ended.
fn end_times(waits: [Duration], then_fails: Bool) -> List<Duration> {
  start = Clock.monotonic()
  waits.map(wait => {
    use_half(() => {
      if wait > 0s { _ = tasks.sleep(wait) }
      if then_fails { fail Locked {} }
    }) catch Locked(_) {}

    Clock.monotonic() - start
  })
}

// A cleanup has to be timed in the same way, however it's interrupted and however it ends.
fn interrupted_at(limit: Duration, waits: [Duration]) -> List<Duration> {
  sim.set_max_delay(0ms)
  then_fails = each(false, true)
  match each(Interruption.all) {
    :deadline => tasks.limit_waits(limit, () => end_times(waits, then_fails))
    :cancel => tasks.cancel_when(() => end_times(waits, then_fails), () => _ = tasks.sleep(limit))
  }
}

test "until its task is interrupted, a cleanup has no limit" {
  expect interrupted_at(1h, [0s, 59m]) == [0s, 59m]
}

test "a cleanup that ends in time is neither cut short nor held up" {
  expect interrupted_at(1s, [3s, 0s, 1s]) == [3s, 3s, 4s]
}

test "each cleanup that hangs uses half of the time that's left" {
  expect interrupted_at(1s, [1h, 1h, 1h]) == [3500ms, 4750ms, 5375ms]
}
