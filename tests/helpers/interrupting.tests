// The two ways in which a task can be told to stop.

import tasks

pub type Interruption = deadline | cancel

// Runs `work`, and interrupts it once `after` has passed.
pub fn interrupt<R: Owned, E>(how: Interruption, after: Duration, work: fn() -> R fails E) -> R
    fails E {
  match how {
    :deadline => tasks.limit_waits(after, work)
    :cancel => tasks.cancel_when(work, () => _ = tasks.sleep(after))
  }
}
