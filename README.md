# salvo
A Stet package that fires salvos of broadcast takes on exact timecodes. A salvo that has missed its lateness window gives way to its fallback, or is skipped and logged if it has none or that's too late as well. If a take fails, the takes before it are undone in reverse order. When a live item overruns, a block of salvos can be held, released and moved. When one ends early, a salvo can be fired by hand.

Add it with `stet add DIR studio/salvo`, and put `may use tasks, Log, Clock` below its entry in package.stet. Only the fake house clock uses `Clock`.

```stet
import studio/salvo { ClockError, Fallback, HouseTime, Report, Salvo, Timecode }
import studio/salvo/devices { change }
import tasks

fn at(timecode: Str) -> HouseTime {
  HouseTime { day: 0, timecode: Timecode.parse(:fps_29_97_drop, timecode) }
}

fn play_news() {
  salvo.with_schedule(:fps_29_97_drop, (edit schedule) => {
    _ = schedule.add(Salvo {
      name: "live report",
      at: at("18:00:00;00"),
      window: 5,  // Frames.
      takes: [change("program", "remote"), change("logo", "on")],
      // Without a window, a long stall would put the slate on air after the report was over.
      fallback: Fallback { name: "slate", window: 150, takes: [change("program", "slate")] },
    })

    while not schedule.is_empty() {
      // Salvos wait out a gap in the clock's signal. Any other failure drops them, and logs that.
      due = schedule.fire_next() catch ClockError.no_signal { none }
      if due is some(report) { show(report) } else { _ = tasks.sleep(2ms) }
    }
  })
}

fn show(report: Report) {
  match report.outcome {
    :fired(ending) | :fell_back(_, ending) => Console.print("{report.name}: {ending}")
    :skipped => {}  // It has been logged.
  }
}
```

**Give each fallback a window.** One that has none fires however late it is, so after a stall the fallbacks of items that are over flash on air one after another, and can make a salvo that was on time miss its own window. Both windows are counted from the salvo's timecode. A fallback's never shortens the salvo's, so it has to be the longer one for the fallback to fire at all.

Your program provides two ports around `with_schedule`: `salvo.HouseClock`, which gives the day and timecode, and `devices.Devices`, which reads and sets named controls. demo/main.stet provides both, and `stet run demo/main.stet` plays it. Takes run as tasks, so a provider that changes its own state has to be a `shared type`.

| Call | What it does |
|-|-|
| `schedule.add(salvo)` | Stores a salvo, and returns its id for this schedule's `has`, `cancel` and `fire_now`. Any other schedule returns false for that id or refuses it, and ids from different schedules are never equal. |
| `schedule.fire_next()` | Reads the clock, and deals with the earliest salvo that's due. Call it until it returns none, at least once a frame. |
| `schedule.fire_now(id)` | Fires a waiting salvo by hand, whatever its time. See below. |
| `schedule.next_time()` | Returns the time of the earliest salvo that isn't held, or the hard out of a block with salvos waiting if that's earlier. |
| `schedule.is_empty()`, `schedule.list()` | Say whether nothing is waiting, and list what is, by time and then in the order added. Both count held salvos. Each line has `id`, `name`, the current time `at`, `block` and `is_held`. |
| `devices.change(control, state)` | Makes a take whose undo restores the state that it replaced, unless the control has been changed again. |
| `Take { name, run, undo }` | Makes a take from your own handlers, which may use any port. `undo` is given the text that `run` returned. Either can fail with a `Fault`. |
| `timecode.frame_count()`, `Timecode.from_frame_count(rate, count)` | Convert to and from frames since midnight. The rates go from 23.976 to 60, with drop-frame at 29.97 and 59.94. |
| `last_reading.nearest(timecode)` | Works out the day, for a clock that only gives timecodes. It has to be read more often than every 12 hours. |

A salvo or a fallback that fires has one of three endings. `:committed` means that every take is on air, and `:rolled_back` that none is, subject to the three limits below. `:needs_operator` names the takes that may have been left on air, because one went unanswered, was cut short or panicked, or an undo failed. **Raise an alarm for that one.** If a `devices.change` has tried to send its new state and is then unconfirmed for any reason, its old state is sent once, before the earlier takes are undone. Nothing sets back a take of your own.

Before a `devices.change` is undone, its control is read. If it shows any state but the one that the change set, nothing is sent, and the undo fails with a reason that gives that state. If it can't be read, the old state is sent. Once a control has been found changed, it's sent nothing more, and the salvo's earlier changes of it count as failed undos too. The rollback knows those by their `control`, so to adapt a change, write `Take { ..change(…), name: "fade" }`. If you replace its `undo`, call the old one and pass its fault on. **A take of your own that only calls a change's handlers has to set `control` too,** or the rollback can't tell what it sets.

An undo restores the state that its change read, and there are three limits on what it can see. Someone else's change can't be seen if:
- it's to the same state as the salvo's change,
- it comes between the change's read and its send, or
- it comes between the undo's read and its send.

**A `:rolled_back` ending is subject to all three.** So with no alarm, a rollback can overwrite an operator's cut, or put back a take that another schedule has just undone.

For a rollback to work, your program has to see to these:
- **Give each control to one schedule at a time.**
- A `Devices` provider reads a state back just as it was set. One that's sent "remote" and reads back "REMOTE" makes the control look changed, so the take stays on air.
- A schedule that runs beside other tasks has its own `tasks.isolated` around `with_schedule`. Otherwise a panic in one of them stops the salvo midway. If you provide `Log`, do so outside that call.
- Handlers and providers have their own time limits, and don't wait inside `as_cleanup`. The package only limits an undo after a cancel or a deadline, and can't limit one that's in a cleanup of its own.

After a cancel or a deadline, a salvo's undos share 5 seconds, and one that overruns its share is reported as failed. To allow longer, write `tasks.uncanceled(30s, () => schedule.fire_next())`. The salvo then carries on through a cancel or an outer deadline, with 30 seconds for its takes and undos before those 5 begin. Have your loop test `tasks.is_canceled()`, since that call no longer fails when it's interrupted from outside.

A canceled program can fire a close-down salvo with `as_cleanup(() => schedule.fire_now(id))`. Its undos share what its takes leave of the 5 seconds. **A take that hangs there uses all of them,** and leaves no time for any undo, so have your provider give up well before that.

## When a live item overruns
Give the salvos that follow it a block, as in `Salvo { name: "break", …, block: "after the final" }`. Hold that, and release it when the item ends. The other salvos go on firing meanwhile. Here `Match` is a port of your own.

```stet
fn play_after_match(edit schedule: Schedule, block: Str) {
  schedule.hold(block)
  schedule.set_hard_out(block, at("22:00:00;00"))  // What doesn't fit before the news is skipped.
  var is_held = true

  // `next_time` won't do here, since it can be none while salvos are held.
  while not schedule.is_empty() {
    // A release that finds no signal changes nothing, so it's tried again.
    due = {
      if is_held and Match.is_over() {
        schedule.release(block, 60)  // Its first salvo is then 60 frames from now.
        is_held = false
      }

      schedule.fire_next()
    } catch ClockError.no_signal {
      none
    }

    if due is some(report) { show(report) } else { _ = tasks.sleep(2ms) }
  }
}
```

| Call | What it does |
|-|-|
| `schedule.move(block, frames)` | Shifts the block's waiting salvos by real frames, later or, if negative, earlier. Their windows go by their new times, so one that's moved into the past is late. Their ids still work, but no longer sort by time. A salvo that's added afterwards has the time it's given. |
| `schedule.hold(block)` | Keeps them waiting, however late it gets. They can still be moved or canceled. |
| `schedule.release(block, lead)` | Reads the clock, ends the hold, and moves the block so that its earliest salvo is `lead` frames after that reading. It fires nothing itself. |
| `schedule.set_hard_out(block, time)` | Once the clock reads that time or later, the block's salvos are skipped and logged, held or not, after any others that are due. Their reports are `:skipped` with `hit_hard_out` set, and `frames_late` may be negative. The time doesn't move with the block, and replaces any that it had. |
| `schedule.clear_hard_out(block)` | Removes the hard out, and returns false if there wasn't one. |

A call that's refused changes nothing. It fails with a `BlockError` if you move, hold or set a hard out for a block with no waiting salvos, release one that isn't held, or would take a salvo beyond the days that an i32 can number. A release can also fail as `fire_next` does, and a hard out with `WrongRate`.

**Don't reuse a block's name** unless you've released it and cleared its hard out. Both outlast the block's salvos, and cover any that are added later. So if tomorrow's salvos join tonight's block, a hard out that has passed skips them all at once, and a hold that was left on keeps them from ever firing. A name that includes the date is safest.

## Firing a salvo by hand
`schedule.fire_now(id)` reads the clock, makes that reading the salvo's time, and fires it at once as itself, however early or late that is. The report has the same id, and is 0 frames late. A take that fails rolls it back as usual, and however it ends, it's no longer waiting. No other salvo is fired, skipped or moved, even one that's due or in the same block.

```stet
fn fire_for_operator(edit schedule: Schedule, id: SalvoId) {
  report = schedule.fire_now(id) catch refusal {
    Console.print("not fired: {refusal}")  // Nothing has changed.
    return
  }

  show(report)
}
```

After its takes and any undos, and before the call returns, one line is logged, such as `salvo break was fired by hand at "21:44:20:00 on day 0": it was due at "21:45:00:00 on day 0"`. So a stalled log holds up the call, but not the salvo.

A call that's refused changes, sends and logs nothing. **It doesn't override a hold or a hard out,** so release the block or clear its hard out first.

| It fails with | If |
|-|-|
| `FireError.not_waiting` | The salvo has been fired, skipped or canceled, or the id is another schedule's. |
| `FireError.held(block)` | The salvo's block is held. |
| `ClockError` or `WrongRate` | The clock can't be read or has another rate, as for `fire_next`. |
| `FireError.past_hard_out(block)` | The reading is at or past the block's hard out. The salvo is left for `fire_next` to skip. |

## Testing your automation
`with salvo, devices` gives a test a fake house clock and fake devices. The clock runs in simulated time once it's `set`, and can `lose_signal`. A control can work, be slow, refuse or go silent.

```stet
import studio/salvo { HouseClock }
import studio/salvo/devices { Devices }

test "a locked logo takes the live report off air again" with salvo, devices {
  HouseClock.set(at("17:59:59;00"))
  Devices.add("program", "studio")
  Devices.add("logo", "off", :refuses("locked"))
  play_news()
  expect Devices.changes == ["program=remote", "program=studio"]
}
```

## What's proved
**Timecodes**
- Each rate runs at the speed that it's named for, and has exactly the standard's timecodes. Counted from midnight, drop-frame stays within 150 ms of real time all day.
- Every valid timecode, at every rate, comes back unchanged from its frame count. Counts keep timecodes in order with no gaps, across midnight too.
- `Timecode.parse` accepts exactly the text that spells a valid timecode, and returns that timecode.
- `nearest` picks the closest day. At the same rate it always finds one, unless it starts from the first or last day that an i32 can number.

**The schedule**
- No salvo or fallback fires before its day and timecode, by the clock's latest reading. Moving a salvo or firing it by hand gives it a new time.
- A salvo is fired, replaced by its fallback or skipped at most once, and never after it's canceled.
- A schedule never gives out an id twice, and only holds ids that carry its own identity. That no two schedules have the same identity is only tested.
- Unless a hard out skips it, `fire_next` fires a salvo's own takes within its window, and its fallback's after that. A late salvo that has no fallback, or is past the fallback's window too, is skipped and logged. The takes are the ones that were stored, and the report says what happened.
- Given a reading at the schedule's rate, `fire_next` deals with the earliest salvo that's due and is neither held nor past its hard out. A tie goes to the one that was added first. The others stay as they were.
- `next_time` is the time of the earliest salvo that isn't held, or the earliest hard out of a block with salvos waiting if that's sooner. It's none only if there's neither.
- `list` has each waiting salvo once, in order, with its name, current time, block and hold. `is_empty` is true exactly when none is waiting.
- When `with_schedule` returns or fails with salvos still waiting, a line is logged.

**Blocks**
- Nothing of a block starts while it's held, or while the clock's latest reading is at or past its hard out, even by hand.
- A hard out skips nothing until the clock has reached it. It then skips its block's salvos, earliest first, after any others that are due. Each skip is reported and logged.
- A move or a release shifts each of the block's waiting salvos by the same number of frames, and changes nothing else about them or any other salvo. None is lost or repeated. After a release, the earliest is exactly the lead after the clock's reading.
- A hold or a hard out is only changed by the call that sets or ends it for that block, so it outlasts the block's salvos.
- A call on a block is refused exactly in the cases listed under "When a live item overruns", and then changes nothing.

**Firing by hand**
- `fire_now` fires the salvo with that id once, with its own takes and never its fallback's. One line is logged by the time it returns. The report has its id, name and ending, and is 0 frames late.
- That salvo never fires again, as itself or as its fallback.
- Every other salvo, hold and hard out stays as it was.
- It's refused exactly in the cases in its table, and then changes nothing, runs no take and logs nothing.

**Takes**
- Takes are started in order, and none after one has failed.
- Neither `fire_next` nor `fire_now` logs anything before starting a take or an undo. That leaves out what your own code logs, and the runtime's reports, as of a panic.
- The earlier takes' undos are then started, newest first, once each, with what their takes returned. But once an undo reports that its control has been changed, that control's remaining undos aren't started, and count as failed.
- The ending is `:committed` exactly when every take succeeded, and `:rolled_back` exactly when one was refused and no undo failed. It names the take that failed, and every undo that did.
- After a cancel or a deadline, an undo's share of the time leaves each later undo an equal part of the last second, or of what's left of it. Only that arithmetic is proved.

**`devices.change`**
- It never sets a control whose state it couldn't read. It sends the new state, and after that nothing but the old one.
- It only succeeds if the device confirmed the change, and is only refused if nothing was sent or the device refused it. If it fails as unconfirmed, it has tried once to set the old state back, and otherwise it hasn't. That it fails in that way if its provider panics or is cut short as it sends is only tested.
- Its undo tries to read the control first. If the answer is another state, it sends nothing, and reports that the control has been changed. If it's the same state, or there's no answer, it sends the old state once, and succeeds exactly when the device confirms that.

**The proofs cover the calls that one salvo makes, and not what ends up on air.** The air is also subject to the three limits on seeing someone else's change.

The proofs suppose that your handlers don't themselves fire salvos, and that no panic or limit stops the call midway, as a panic in a task beside it or in a shared provider's `edit self` method would. They can't know that your clock is right, that a device tells the truth, or that your undo really undoes its take. The rates are proved against a second description of the standard, in timecode.stet.

## What's only tested
- The last step to a handler: that starting a take calls its `run` and starting an undo calls its `undo`, that their results, faults and panics are passed back, that one which is cut short counts as failed, and that `devices.change` joins its code to those two correctly and names its control. Generated schedules, with their moves, holds, hard outs and salvos fired by hand, are also compared with a plain model.
- That `devices.change` sends its change whenever it can read the control. That once it has, it's set back whenever its salvo reports it as unconfirmed, and that it sends nothing if its first read panics.
- That the read before an undo is given time to answer, and that an undo which fails in an ordinary way isn't mistaken for a changed control.
- That undos, and setting back an unconfirmed change, still reach their devices after a cancel or a deadline, and that devices that hang leave time for the others, in salvos of up to 80 takes. That a hung undo does so in a salvo that's fired inside `as_cleanup` too.
- That `tasks.uncanceled` allows a rollback longer, that a read which hangs after a cancel or a deadline leaves time to send the old state, and that the reason for a failed undo gives the state that was found.
- That the air matches the reports when an operator or a second schedule changes a salvo's controls between its takes and its undos, and when several schedules run at once on separate controls while calls are lost or delayed.
- Showing timecodes and endings as text, which error a bad timecode or a refused call gets, and what the log's lines say. That a salvo that's fired by hand is still logged if a panic beside it stops it.
- That 50,000 held salvos don't slow the firing of others, by the clock or by hand, whether they're in one block or each in its own.
- That a new project which makes every call can be released with nothing cached (test/release.sh), as can one with this page's first example and its overrun (slow/release.sh). Each release proves some of the package's claims again, which takes about half a minute.
- The fakes, and a whole day at 29.97 drop-frame with a salvo on every second, which takes under a second and about 55 MB.
