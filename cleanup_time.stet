// Shares out the 5 seconds that all of a task's cleanups have after a cancel or a deadline.

import tasks

// The runtime sets this.
const allowance = 5s

// The end of the time, which a slow cleanup can't take from the others.
const reserve = 1s

// A timer that's set for less than this can overshoot by as much again.
const shortest_wait = 5ms

// How long cleanups may go on waiting. It's over the allowance until the task is interrupted.
fn time_left() -> Duration { as_cleanup(() => tasks.deadline_left()) }

// Unlike `tasks.is_canceled`, this also works inside a cleanup.
fn is_interrupted() -> Bool { time_left() <= allowance }

// How long a cleanup may wait, when `followers` more have to run in the time that's left. Half
// suits a device that's merely slow, but a router that hangs on a dozen routes would halve the time
// away. So once that would cut into the reserve, they all get the same.
fn share(left: Duration, followers: Size) -> Duration {
  require left >= 0s

  // It gets at least an equal part of the reserve, and leaves as much for each of the others.
  spec part = min(left, reserve) / (followers + 1)

  claim result >= part
  claim if followers > 0 { min(left - result, reserve) / followers >= part }

  if followers > 0 and left / 2 >= reserve { left / 2 } else { left / (followers + 1) }
}

fn share_now(followers: Size) -> Duration {
  as_cleanup(() => share(tasks.deadline_left(), followers))
}

// Runs `work` as `as_cleanup` does. But once the task is interrupted, whether before this call or
// during it, `work` may only wait for its share of the time that's left. A device that hangs would
// otherwise use it all, and the undos that follow would never reach the devices that still work.
pub fn use_share<R: Owned, E: Copy>(followers: Size, work: fn() -> R fails E) -> R fails E {
  // A deadline is all that a handler can see of its time. This one tells `use_part_of_share` how
  // much there is, and is late enough that it never ends a wait.
  deadline = if is_interrupted() { share_now(followers) * 2 } else { forever }

  overdue = tasks.Notify.new()
  finished = tasks.Notify.new()
  finished.watch(
    finish => tasks.cancel_when(
      () => wake_after(finished, () => as_cleanup(() => {
        tasks.limit_waits(deadline, () => tasks.cancel_on_wake(overdue, work))
      })),
      () => {
        rest = wait_for_interruption(finish, followers)
        if as_cleanup(() => finish.wait(rest)) is not :woke { overdue.wake_all() }
      },
    )
  )
}

// Waits until `finish` is woken or the task is interrupted, and returns what remains of the share.
fn wait_for_interruption(finish: tasks.Watch, followers: Size) -> Duration {
  if is_interrupted() { return share_now(followers) }

  // An interruption ends this wait at once, unless the caller is in a cleanup of its own. There it
  // only shows in the time that's left, so this looks again before a whole share can have passed.
  whole_share = share(allowance, followers)
  while finish.wait(whole_share) is :timed_out and not tasks.is_canceled() {
    if is_interrupted() {
      return whole_share - min(allowance - time_left(), whole_share)
    }
  }

  share_now(followers)
}

// Runs a step inside `use_share`, and leaves about half of the share for what follows it. Until the
// task is interrupted, it has no limit.
pub fn use_part_of_share<R: Owned>(step: fn() -> R) -> R {
  tasks.cancel_when(step, () => {
    // Nothing wakes a cleanup when its task is canceled. Only its deadline changes.
    while tasks.deadline_left() > allowance {
      if tasks.sleep(50ms) is not :woke { return }
    }

    // A share is at least half of the time to the deadline, whenever the interruption came.
    part = tasks.deadline_left() / 4
    _ = tasks.sleep(if part >= shortest_wait { part } else { 0s })
  })
}

// Wakes `key` once `work` has returned or failed.
fn wake_after<R: Owned, E: Copy>(key: tasks.Notify, work: fn() -> R fails E) -> R fails E {
  result = work() catch failure {
    key.wake_all()
    fail failure
  }

  key.wake_all()
  result
}
