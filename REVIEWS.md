# Reviews

## 2027-01-07, of f748489
I added the package to another project, and called it from tests with its fakes and from a built program with real timers. Besides the cases below, I tried these and found nothing wrong:
- Every frame of the day at every rate, shown as text and parsed again.
- Empty, multi-line, quoted and 5,000-byte names in the log, and moves by the largest and smallest Int.
- Nested schedules, and the ids of 80,000 schedules on four cores.
- Rolling back 100,000 takes (0.6 s), and 5,000 after a cancel or a deadline, isolated or not.
- A million salvos through one schedule, committed or rolled back. Memory stayed at 14 MB.

### Bug 1: two salvos both report a clean rollback, and one's take stays on air
**Input.** Two schedules run at once at 25 fps, and the clock starts at 10:00:00:00. Program starts as studio. Each `Devices.read` and `Devices.set` sleeps 50 ms, and then reads or sets the control. The first schedule's salvo, at 10:00:00:00, changes program to remote. The second's, at 10:00:01:03, changes it to ads. Each then has a take that's refused after a second. Nothing is canceled, and every call is answered.

**Right answer.** Program ends as studio, or one of the salvos needs an operator. SPEC.md says that no half-fired salvo stays on air, and README.md that `:rolled_back` means that none of its takes is. Neither of README.md's blind spots applies, since the states differ, and nothing lands between an undo's read and its set.

**What it did.** Program went remote, studio, ads, remote. Both endings were `:rolled_back`, so remote stayed on air with no alarm, in 9 runs of 9. With the second salvo a frame earlier there's an alarm, and a frame later program ends as studio.

### Bug 2: in a salvo that's fired from a cleanup, one hung undo keeps the other takes on air
**Input.** A program runs under `sockets.until_signal`. After SIGTERM it fires its close-down salvo with `as_cleanup(() => schedule.fire_now(id))`, since a canceled task can't otherwise read the clock. The salvo changes program, logo, a third control and a keyer. The keyer refuses, and the third control never answers its undo. Program and logo work, in 50 ms a call. No handler or provider uses `as_cleanup`. In a test, `tasks.limit_waits(0s, …)` can stand in for the signal.

**Right answer.** Only the third undo fails, and logo and program are restored. NOTES.md says that after a cancel an undo is given up on after its share, so that a device that hangs can't use up the 5 seconds. Its exception is for a handler's or a provider's own cleanup. With `tasks.uncanceled(5s, …)` in place of `as_cleanup`, both are restored.

**What it did.** The hung undo took all of the time, and logo and program stayed on air. The salvo did need an operator, but said of both working devices that "the device didn't answer".

### For the owner to decide
I saw each of these known gaps. Earlier tickets settled most of them, and they're listed because they could hurt.

With no alarm:
- **A rollback can overwrite an operator's cut and report `:rolled_back`.** It does if the read before the undo goes unanswered, or if the take is the program's own, even one that names its `control`. Program went remote, slate (the operator), studio.
- **A rollback can take another schedule's salvo off air,** if both set the same state. One reported `:rolled_back` and the other `:committed`, and program was studio instead of news.
- **One bad clock reading uses a salvo up.** A single reading ten hours ahead put the fallback of a salvo that was an hour away on air, and that salvo was gone once the clock was right again.
- **A panic can stop a salvo midway,** with no undos, no report and no line for the waiting salvos. One in a task beside the schedule does. One in a provider's shared `edit self` method ends the whole process, even with the `tasks.isolated` that README.md asks for.

With an alarm, a log line or a refusal:
- **Setting back an unanswered change doesn't read the control first.** It put studio over an operator's slate, and the report didn't mention the slate.
- **After a deadline, a large salvo on healthy devices is only partly undone.** With 128 routes at 20 ms a call, a full rollback needs about 5.4 s. The equal shares of the last 2 seconds were too short for almost any undo, and 53 routes stayed on air. With 64, all were undone.
- **A take stays on air** if it's the program's own and is cut short after it has landed, or if its provider reads "remote" back as "REMOTE".
- **Last night's hard out skips tomorrow's salvo at once,** a day early, if the block's name is reused.
- **One salvo of a held block can't be fired by hand.** That's the open question in NOTES.md.
