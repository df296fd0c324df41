# Notes

## Rules that must always hold
1. A timecode that's turned into a frame count and back is the same timecode, at drop-frame rates too.
2. No salvo fires twice, by the clock or by hand. It fires as itself, as its fallback or not at all.
3. Nothing goes on air before its current time, even around midnight. Firing a salvo by hand first makes the clock's reading its time, and rule 4 then goes by that too.
4. A salvo that's within its window fires as itself, unless rule 5 stops it. One that has missed its window never does, and its fallback never starts after its own window.
5. Nothing of a block starts while it's held, or once the clock has reached its hard out. A call to fire it by hand is refused. The clock's latest reading is what counts, even after a jump back.
6. No salvo goes missing silently. One that's skipped is logged, and so are those still waiting, held or not, when `with_schedule` returns or fails.
7. An id only ever refers to the salvo that it was given out for, whichever schedule it's given to and however the salvo is moved.
8. Moving or releasing a block keeps its salvos' order and spacing, and never loses or repeats one. No other salvo moves, and nor does the hard out.
9. Firing a salvo by hand touches no other salvo. It's logged once, and its takes and undos never wait for that.
10. A call on a block, or to fire by hand, changes nothing if it's refused.
11. When a take fails, no later take runs, and the takes before it are undone, newest first, unless rule 12 spares them.
12. A rollback never overwrites a control that it has found changed, and always tells the operator. The salvo's earlier changes of that control count as failed undos too. A program's own take is only spared if it names its `control`, since the package can't see what a handler sets.
13. A `devices.change` that may have landed, and ends as unconfirmed, has always tried to set its old state back. It does so once, before the earlier takes are undone.
14. After a cancel or a deadline, a hung undo leaves time for the others, even during a program's cleanup. README.md and the rules below give the limits of that.

## Other rules
**Time**
- Each salvo and each clock reading has a day number as well as a timecode. Otherwise, at 23:59 a salvo for 00:00:10:00 would look almost a day late.
- A drop-frame timecode may be written with colons or semicolons. At any other rate a semicolon is refused.
- A schedule has one rate, and refuses a salvo at any other.
- Windows and moves are counted in real frames. A window includes its last frame, and a fallback's never shortens its salvo's.
- The clock is read again for each salvo, so a slow take can make the next one late. One that's added after its time is late too, and isn't refused.
- A jump back of the clock never brings back a salvo. After one to before a hard out, the salvos that haven't been skipped yet wait again, and can fire.
- `list` is in order of current time, and then of when the salvos were added. Ids sort by the times that their salvos were added with, even after a move.

**Blocks and firing by hand**
- Any text names a block, even an empty one, and names are compared exactly. Each schedule has its own blocks.
- A salvo that's moved into the past is late, and one that joins a block after a move keeps its own time.
- A hard out replaces any that the block had, and may be in the past. A salvo may be moved past it, and can be fired by hand until the clock reaches it. If it's skipped ahead of its time, its `frames_late` is negative.
- A block that's held and empty can be released, but can't be held again. Clearing a hard out is never refused, and returns false if there wasn't one.
- A call with several reasons to be refused gives the first of these: the id, the block's being empty, held or not held, the clock's reading or the rate, and the hard out or the range of days.
- The report of a salvo that's fired by hand has the same id, and is 0 frames late.

**Rollbacks**
- A take that fails isn't undone by the rollback, and doesn't bring on the fallback. An undo that fails doesn't stop the others.
- An unconfirmed change needs an operator however its set-back goes. One whose first read panics is unconfirmed too, but sends nothing.
- A take or an undo whose wait was cut short counts as failed even if it returns as usual, since it may be half done.
- Once a control has been found changed, its earlier undos don't read it again, and fail with the same reason. A device that refuses an undo or doesn't answer hasn't been found changed, unless it gives that very reason, "it has since been changed to …".
- After a cancel or a deadline, an undo's share is half of the time that's left, until less than 2 seconds are. From then on it's an equal part for each undo that remains, and the last has all that's left. Setting a change back has half. In a salvo that's fired from a cleanup, the undos share what its takes leave.
- The read before an undo may then use about half of that undo's share, or a quarter for the last undo, and isn't waited for if that's under 5 ms. A read that takes longer, or panics, counts as unanswered.
- When hundreds of undos hang, their shares are too short for the timers, and the earliest takes' undos may not be sent. When thousands do, the runtime can stop the caller's unit of work before it gets a report.

**The log**
- Only skips, salvos fired by hand and dropped salvos are logged. The dropped ones share a line, which names the earliest and counts the rest. They aren't logged if a panic stops the schedule.
- The line for a salvo that's fired by hand is the same however it ends, even if a panic beside it stops it midway. It's lost if the process ends first, or if that panic also ends the program's own `Log` provider.
