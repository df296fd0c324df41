// Shares out the 5 seconds that all of a task's cleanups have after a cancel or a deadline.

import tasks

// The end of the time, which a slow cleanup can't take from the others.
const reserve = 1s

// How long a cleanup may wait, when `followers` more have to run in the time that's left. Half
// suits a device that's merely slow, but a router that hangs on a dozen routes would halve the time
// away. So once that would cut into the reserve, they all get the same.
fn share(left: Duration, followers: Size) -> Duration {
  require left >= 0s

  // It gets at least an equal part of the reserve, and leaves as much for each of the others.
  spec part = min(left, reserve) / (followers + 1)

  claim result >= part
  claim if followers > 0 { min(left - result, reserve) / followers >= part }

  if followers > 0 and left / 2 >= reserve { left / 2 } else { left / (followers + 1) }
}

// Runs `work` as `as_cleanup` does. But once the task is interrupted, whether before this call or
// during it, `work` may only wait for its share of the time that's left. A device that hangs would
// otherwise use it all, and the undos that follow would never reach the devices that still work.
pub fn use_share<R: Owned, E: Copy>(followers: Size, work: fn() -> R fails E) -> R fails E {
  overdue = tasks.Notify.new()
  finished = tasks.Notify.new()
  finished.watch(
    finish => tasks.cancel_when(
      () => wake_after(finished, () => as_cleanup(() => tasks.cancel_on_wake(overdue, work))),
      () => {
        _ = finish.wait()  // This is outside the cleanup, so an interruption ends it too.
        if as_cleanup(() => finish.wait(share(tasks.deadline_left(), followers))) is not :woke {
          overdue.wake_all()
        }
      },
    )
  )
}

// Wakes `key` once `work` has returned or failed.
fn wake_after<R: Owned, E: Copy>(key: tasks.Notify, work: fn() -> R fails E) -> R fails E {
  result = work() catch failure {
    key.wake_all()
    fail failure
  }

  key.wake_all()
  result
}
