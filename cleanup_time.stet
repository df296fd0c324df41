// Shares out the 5 seconds that all of a task's cleanups have after a cancel or a deadline.

import tasks

// Runs `work` as `as_cleanup` does. But once the task is interrupted, whether before this call or
// during it, `work` may only wait for half of the time that's left. A device that hangs would
// otherwise use it all, and the undos that follow would never reach the devices that still work.
pub fn use_half<R: Owned, E: Copy>(work: fn() -> R fails E) -> R fails E {
  overdue = tasks.Notify.new()
  finished = tasks.Notify.new()
  finished.watch(
    finish => tasks.cancel_when(
      () => wake_after(finished, () => as_cleanup(() => tasks.cancel_on_wake(overdue, work))),
      () => {
        _ = finish.wait()  // This is outside the cleanup, so an interruption ends it too.
        if as_cleanup(() => finish.wait(tasks.deadline_left() / 2)) is not :woke {
          overdue.wake_all()
        }
      },
    )
  )
}

// Wakes `key` once `work` has returned or failed.
fn wake_after<R: Owned, E: Copy>(key: tasks.Notify, work: fn() -> R fails E) -> R fails E {
  result = work() catch failure {
    key.wake_all()
    fail failure
  }

  key.wake_all()
  result
}
