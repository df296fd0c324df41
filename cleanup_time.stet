// Shares out the 5 seconds that all of a task's cleanups have after a cancel or a deadline.
//
// The work runs as a cleanup, beside a timer that stops it once its share has been spent. Cleanups
// are shielded from interruptions, and that makes three tricks necessary.
//
// 1. Nothing wakes a cleanup when its task is interrupted, and `tasks.is_canceled` stays false. The
//    only sign is that its deadline comes within the allowance, so `is_interrupted` is polled.
// 2. `tasks.cancel_when` can't end a wait that's in a cleanup, so the work and the timer stop each
//    other by waking a Notify. The timer's is watched from the start, so that no wake is missed.
// 3. A take's handler comes between `use_share` and `use_half_of_share`, and only a deadline passes
//    through it. So the share travels as one. That's twice as far off, since the timer has to be
//    what stops the work. It can't be later than the end of the allowance, so the last cleanup's
//    share looks half as long as it is. If the interruption comes midway, the deadline is that end,
//    which is again at most two shares away.

import tasks

// The runtime sets this.
const allowance = 5s

// The end of the time, which a slow cleanup can't take from the others.
const reserve = 1s

// A timer that's set for less than this can overshoot by as much again.
const shortest_wait = 5ms

// How often `use_half_of_share` looks for an interruption.
const poll_interval = 50ms

// How many shares away the work's deadline is (trick 3).
const shares_to_deadline = 2

// How long a cleanup may wait, when `followers` more have to run in the time that's left. Half
// suits a device that's merely slow, but a router that hangs on a dozen routes would halve the time
// away. So once that would cut into the reserve, they all get the same.
fn share(left: Duration, followers: Size) -> Duration {
  require left >= 0s

  // It gets at least an equal part of the reserve, and leaves as much for each of the others.
  spec part = min(left, reserve) / (followers + 1)

  claim result >= part
  claim if followers > 0 { min(left - result, reserve) / followers >= part }

  // `use_half_of_time` relies on this.
  claim if followers == 1 { result == left / 2 }

  if followers > 0 and left / 2 >= reserve { left / 2 } else { left / (followers + 1) }
}

// Runs `work` as `as_cleanup` does. But once the task is interrupted, whether before this call or
// during it, `work` may only wait for its share of the time that's left. A device that hangs would
// otherwise use it all, and the undos that follow would never reach the devices that still work.
pub fn use_share<R: Owned, E: Copy>(followers: Size, work: fn() -> R fails E) -> R fails E {
  deadline = if as_cleanup(is_interrupted) {
    share_now(followers) * shares_to_deadline
  } else {
    forever
  }

  share_spent = tasks.Notify.new()
  work_ended = tasks.Notify.new()
  work_ended.watch(
    watch => tasks.cancel_when(
      () => wake_after(work_ended, () => run_until(share_spent, deadline, work)),
      () => run_timer(followers, watch, share_spent),
    )
  )
}

// Runs `work` in the same way, with half of the time that's left as its share.
pub fn use_half_of_time<R: Owned, E: Copy>(work: fn() -> R fails E) -> R fails E {
  use_share(followers: 1, work)
}

// Runs a step inside `use_share`, and leaves about half of the share for what follows it. Until the
// task is interrupted, it has no limit.
pub fn use_half_of_share<R: Owned>(step: fn() -> R) -> R {
  tasks.cancel_when(step, () => {
    while not is_interrupted() {
      if tasks.sleep(poll_interval) is not :woke { return }
    }

    half = tasks.deadline_left() / shares_to_deadline / 2
    _ = tasks.sleep(if half >= shortest_wait { half } else { 0s })
  })
}

// Runs `work` as a cleanup, whose waits end once `stop` is woken.
fn run_until<R: Owned, E: Copy>(
  stop: tasks.Notify,
  deadline: Duration,
  work: fn() -> R fails E,
) -> R fails E {
  as_cleanup(() => tasks.limit_waits(deadline, () => tasks.cancel_on_wake(stop, work)))
}

// Wakes `key` once `work` has returned or failed.
fn wake_after<R: Owned, E: Copy>(key: tasks.Notify, work: fn() -> R fails E) -> R fails E {
  result = work() catch failure {
    key.wake_all()
    fail failure
  }

  key.wake_all()
  result
}

// Waits for an interruption and then for the share to pass, and says so unless the work ends first.
fn run_timer(followers: Size, work_ended: tasks.Watch, share_spent: tasks.Notify) {
  rest_of_share = wait_for_interruption(work_ended, followers)
  if as_cleanup(() => work_ended.wait(rest_of_share)) is not :woke { share_spent.wake_all() }
}

// Waits until the work ends or the task is interrupted, and returns what remains of the share.
fn wait_for_interruption(work_ended: tasks.Watch, followers: Size) -> Duration {
  if as_cleanup(is_interrupted) { return share_now(followers) }

  // An interruption ends this wait at once, unless the caller is in a cleanup of its own. For that,
  // it's enough to look again before a whole share can have passed.
  whole_share = share(allowance, followers)
  while work_ended.wait(whole_share) is :timed_out and not tasks.is_canceled() {
    if as_cleanup(is_interrupted) {
      time_since = allowance - as_cleanup(tasks.deadline_left)
      return whole_share - min(time_since, whole_share)
    }
  }

  share_now(followers)
}

// This is for use inside a cleanup (trick 1). It's also true near a deadline that was set in that
// cleanup, so a read leaves time for its set when a program limits the undo itself.
fn is_interrupted() -> Bool { tasks.deadline_left() <= allowance }

fn share_now(followers: Size) -> Duration {
  as_cleanup(() => share(tasks.deadline_left(), followers))
}
