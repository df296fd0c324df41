# Notes

## Open questions about the spec
There are none.

## Rules that must always hold
1. A timecode that's turned into a frame count and back is the same timecode, at drop-frame rates too.
2. No salvo fires twice, by the clock or by hand. It fires as itself, as its fallback or not at all.
3. Nothing goes on air before its current time, even around midnight. Firing a salvo by hand first makes the clock's reading its time, and rule 4 then goes by that too.
4. A salvo that's within its window fires as itself, unless rule 5 stops it. One that has missed its window never does, and its fallback never starts after its own window.
5. Nothing of a block starts while it's held, or once the clock has reached its hard out. A call to fire it by hand is refused. The clock's latest reading is what counts, even after a jump back.
6. No salvo goes missing silently. One that's skipped is logged, and so are those still waiting, held or not, when `with_schedule` returns or fails.
7. An id only ever refers to the salvo that it was given out for, whichever schedule it's given to and however the salvo is moved.
8. Moving or releasing a block keeps its salvos' order and spacing, and never loses or repeats one. No other salvo moves, and nor does the hard out.
9. Firing a salvo by hand touches no other salvo. It's logged once, and its takes and undos never wait for that.
10. A call on a block, or to fire by hand, changes nothing if it's refused.
11. When a take fails, no later take runs, and the takes before it are undone, newest first, unless rule 12 spares them.
12. A rollback never overwrites a control that it has found changed, and always tells the operator. The salvo's earlier changes of that control count as failed undos too. A program's own take is only spared if it names its `control`, since the package can't see what a handler sets.
13. A `devices.change` that may have landed, and ends as unconfirmed, has always tried to set its old state back. It does so once, before the earlier takes are undone.
14. After a cancel or a deadline, a hung undo leaves time for the others, even during a program's cleanup. The limits of that are under "Other rules".

## Other rules
- Each salvo and each clock reading has a day number as well as a timecode. Otherwise, at 23:59 a salvo for 00:00:10:00 would look almost a day late.
- A window, whether a salvo's or its fallback's, is counted in real frames and includes its last one. It limits when a salvo starts, and not how long its takes last.
- Salvos with the same time fire in the order that they were added, one after the other. The clock is read again for each, so a slow take can make the next salvo late.
- A salvo that's added after its time is treated as late, and isn't refused.
- The clock is believed when it jumps. A jump back never brings back a salvo, and a jump forward makes the salvos that it passes late. After a jump back to before a hard out, the salvos that haven't been skipped yet wait again, and can fire.
- A schedule has one rate, and refuses a salvo or a clock reading at any other. While the clock has no signal or the wrong rate, `fire_next` and `fire_now` fail and every salvo goes on waiting.
- Any text names a block, even an empty one, and names are compared exactly. Each schedule has its own blocks.
- A hold or a hard out only keeps a salvo from starting. One that has started runs to its end.
- A salvo whose time is past its block's hard out can be fired by hand until the clock reaches that hard out.
- If there are several reasons to refuse to fire by hand, the first of these is given: the id isn't waiting, its block is held, the clock's reading is no good, the hard out has been reached.
- A block that's held and empty can be released, but holding it again is refused, as for any empty block. Clearing a hard out is never refused.
- A move or a release is only refused for its range if a waiting salvo would leave the days that can be numbered. Either may put salvos past the hard out, and a hard out may be set in the past.
- A drop-frame timecode may be written with colons or semicolons. At any other rate a semicolon is refused.
- A take that fails doesn't bring on the fallback.
- An undo that fails doesn't stop the others. The salvo needs an operator, and the report names the takes to check.
- Once a control has been found changed, the undos of the salvo's earlier changes of it don't read it again, and fail with the same reason. A device that refuses an undo or doesn't answer hasn't been found changed, unless it gives that very reason, "it has since been changed to …".
- A program has to isolate each schedule from other code's panics. One in the same unit of work stops a salvo where it is, with no undos and no report, and the waiting salvos aren't logged.
- A take that fails isn't undone by the rollback. A `devices.change` that's set back under rule 13 doesn't read its control first, and the salvo needs an operator however that goes. One whose first read panics is unconfirmed too, but sends nothing. A program's own take is never set back.
- A take or an undo that returns as usual after a cancel or a deadline has cut one of its waits short counts as failed, and needs an operator, since it may be half done.
- Undos still run after their task is canceled or passes its deadline, and then share 5 seconds, unless the program allows longer. The same goes for a salvo that's fired from a cleanup, whether the cancel came before that or during it, though its takes use the same 5 seconds, and aren't limited to a share. So that a device that hangs can't use them up, an undo is given up on after its share, and reported as failed. That's half of the time that's left, until less than 2 seconds are. From then on it's an equal part for each undo that remains, and the last always has all that's left. `devices.change` has half for setting an old state back. A handler or a provider that waits inside its own `as_cleanup` can't be given up on, and can use all of the time. When hundreds of undos hang, a share is too short for the timers, and the earliest takes' undos may not be sent. When thousands do, the runtime can stop the caller's unit of work before it gets a report.
- After a cancel or a deadline, the read before an undo may use about half of that undo's share, or a quarter for the last undo. It isn't waited for at all if that's under 5 ms. A read that takes longer, or panics, counts as unanswered, so the old state is sent.
- Only skips, salvos fired by hand and dropped salvos are logged. One that's fired by hand is logged after its last take or undo, since a stalled log blocks every task. Its line is the same however it ends, even if a panic beside it stops it midway. But the line is lost if the process ends first, or if that panic also ends the program's own `Log` provider. The dropped ones share a line, which names the earliest by its current time and counts the rest. Everything else is in the report that `fire_next` or `fire_now` returns.
- A schedule lives in memory. A program that restarts has to remember which salvos it shouldn't add again.
