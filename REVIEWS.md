# Reviews

## 2027-01-07, of f748489
I added the package to another project, and called it from tests with its fakes and from a built program with real timers. Besides the cases below, I tried these and found nothing wrong:
- Every frame of the day at every rate, shown as text and parsed again.
- Empty, multi-line, quoted and 5,000-byte names in the log, and moves by the largest and smallest Int.
- Nested schedules, and the ids of 80,000 schedules on four cores.
- Rolling back 100,000 takes (0.6 s), and 5,000 after a cancel or a deadline, isolated or not.
- A million salvos through one schedule, committed or rolled back. Memory stayed at 14 MB.

### Bug 1: two salvos both report a clean rollback, and one's take stays on air
**Input.** Two schedules run at once at 25 fps, and the clock starts at 10:00:00:00. Program starts as studio. Each `Devices.read` and `Devices.set` sleeps 50 ms, and then reads or sets the control. The first schedule's salvo, at 10:00:00:00, changes program to remote. The second's, at 10:00:01:03, changes it to ads. Each then has a take that's refused after a second. Nothing is canceled, and every call is answered.

**Right answer.** Program ends as studio, or one of the salvos needs an operator. SPEC.md says that no half-fired salvo stays on air, and README.md that `:rolled_back` means that none of its takes is. Neither of README.md's blind spots applies, since the states differ, and nothing lands between an undo's read and its set.

**What it did.** Program went remote, studio, ads, remote. Both endings were `:rolled_back`, so remote stayed on air with no alarm, in 9 runs of 9. With the second salvo a frame earlier there's an alarm, and a frame later program ends as studio.

### Bug 2: in a salvo that's fired from a cleanup, one hung undo keeps the other takes on air
**Input.** A program runs under `sockets.until_signal`. After SIGTERM it fires its close-down salvo with `as_cleanup(() => schedule.fire_now(id))`, since a canceled task can't otherwise read the clock. The salvo changes program, logo, a third control and a keyer. The keyer refuses, and the third control never answers its undo. Program and logo work, in 50 ms a call. No handler or provider uses `as_cleanup`. In a test, `tasks.limit_waits(0s, …)` can stand in for the signal.

**Right answer.** Only the third undo fails, and logo and program are restored. NOTES.md says that after a cancel an undo is given up on after its share, so that a device that hangs can't use up the 5 seconds. Its exception is for a handler's or a provider's own cleanup. With `tasks.uncanceled(5s, …)` in place of `as_cleanup`, both are restored.

**What it did.** The hung undo took all of the time, and logo and program stayed on air. The salvo did need an operator, but said of both working devices that "the device didn't answer".

### For the owner to decide
I saw each of these known gaps. Earlier tickets settled most of them, and they're listed because they could hurt.

With no alarm:
- **A rollback can overwrite an operator's cut and report `:rolled_back`.** It does if the read before the undo goes unanswered, or if the take is the program's own, even one that names its `control`. Program went remote, slate (the operator), studio.
- **A rollback can take another schedule's salvo off air,** if both set the same state. One reported `:rolled_back` and the other `:committed`, and program was studio instead of news.
- **One bad clock reading uses a salvo up.** A single reading ten hours ahead put the fallback of a salvo that was an hour away on air, and that salvo was gone once the clock was right again.
- **A panic can stop a salvo midway,** with no undos, no report and no line for the waiting salvos. One in a task beside the schedule does. One in a provider's shared `edit self` method ends the whole process, even with the `tasks.isolated` that README.md asks for.

With an alarm, a log line or a refusal:
- **Setting back an unanswered change doesn't read the control first.** It put studio over an operator's slate, and the report didn't mention the slate.
- **After a deadline, a large salvo on healthy devices is only partly undone.** With 128 routes at 20 ms a call, a full rollback needs about 5.4 s. The equal shares of the last 2 seconds were too short for almost any undo, and 53 routes stayed on air. With 64, all were undone.
- **A take stays on air** if it's the program's own and is cut short after it has landed, or if its provider reads "remote" back as "REMOTE".
- **Last night's hard out skips tomorrow's salvo at once,** a day early, if the block's name is reused.
- **One salvo of a held block can't be fired by hand.** That's the open question in NOTES.md.

## 2027-01-07, second review, of 10c3834
I looked where the review above didn't, and didn't try its bugs or gaps again. I added the package to new projects with `stet add`, and built, tested and released those. Besides the cases below, I tried these and found nothing wrong:
- Rolling back past a hung take and a hung undo, with real timers, after twelve kinds of interruption, isolated or not: a race, `cancel_when`, `cancel_on_wake`, and deadlines nested in and around `tasks.uncanceled`. The working devices were restored each time.
- A take and an undo that overflow the stack, and a busy task beside the schedule.
- The slowest single call as 50,000 salvos reach their hard outs, in 1 to 50,000 blocks (12 ms). Salvos with a window of 0 on the next frames still fired, and the real log had all 50,000 lines.
- Two million blocks that were each held, given a hard out, released, cleared and emptied. Memory stayed at 14 MB.
- `nearest` over a clock that wanders both ways from day -2, at every rate, and the fakes with two slow controls at once or one that's slow forever.

### Bug 1: a program that moves or releases a block can't be released
**Input.** Make a project with `stet new DIR tool`, remove its sample and the limits in its package.stet, and add and grant the package as README.md says. Give src/main.stet README.md's first example and its `play_after_match`, providers that give fixed answers, and a `main` that calls both. It has no claims or `must` lines of its own. Run `stet release`. One call of `schedule.move("post", 25)` in place of `play_after_match` will do too.

**Right answer.** It's released. SPEC.md asks for a package that other programs import, this is README.md's own example, and a release is how a Stet program ships. The same program is released if it calls `fire_now` instead, or `hold`, `set_hard_out` and `list`.

**What it did.** It built no release, and said `release: FAILED: the claim at deps/studio.salvo/blocks.stet:94 isn't proved`, as the search reached its limit at the step on overruns.stet:219. With `move`, the claim at overruns.stet:196 wasn't proved either. Both failed on every run, with `--fresh`, and with the package's proofs/found/ copied in. Marking the package `trusted` didn't help the example. Nothing suggests that the claims are false. `stet build` and `stet prove deps` pass in that project, and so does `stet release` in the package itself, so this only shows when a user comes to ship.

### Bug 2: a `devices.change` can end as unconfirmed without being set back, and stay on air
**Input.** `Devices.set` takes 20 ms to set a control, and returns `:no_answer` if that's interrupted. Once the control is set, it lets the cut settle for a frame with `_ = tasks.sleep(40ms)`, and returns `:done`. Reads are instant. A salvo changes logo and then program from off to on, and is fired with `tasks.limit_waits(100ms, () => schedule.fire_next())`, so the deadline comes while program settles. Nothing panics or hangs, and nobody else touches a control.

**Right answer.** Program is set back, or else the salvo commits. Under "What's proved", README.md says of `devices.change`, "If it ends as unconfirmed, it has tried to set the old state back", and SPEC.md says that no half-fired salvo stays on air. NOTES.md does count a take that's cut short as failed, but the gap that's listed above is only for a program's own takes. With a deadline of 70 ms, before the device has answered, both controls are set back.

**What it did.** The changes were logo=on, program=on, logo=off, and program was never sent its old state, in 5 runs of 5. So half of the salvo stayed on air, on a working device. There was an alarm: "needs an operator, as program to on was unconfirmed (it was cut short)".

### For the owner to decide
I saw each of these. NOTES.md allows or doesn't mention them, and they're listed because they could hurt.

With no alarm:
- **A salvo's first change can be sent long after its window and its hard out, and be reported as 0 frames late.** `devices.change` reads the control after the salvo has started. With reads that take a second, credits (window 2) was first sent 20 frames past its hard out, and the news at that hard out was skipped as late.
- **A stalled log holds up a salvo that's fired by hand,** since its line comes between the clock's reading and its first take. With standard error a full pipe for 3 seconds, it went on air 49 frames past its hard out, and was reported as 0 frames late.

With an alarm:
- **A stall can use up the 5 seconds before a rollback begins.** A salvo with a 2-second deadline had its process stopped for 8 seconds during its third take. No undo was sent, all three changes stayed on air, and the report said of two working devices that "the device didn't answer".
- **A change isn't set back if its provider panics after it has landed,** as on a reply that it can't parse. The earlier takes were undone, and that one stayed on air.
