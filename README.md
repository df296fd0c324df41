# salvo
This Stet package is for broadcast playout. It fires salvos, which are groups of takes such as routing changes and graphics cues, on exact timecodes. A salvo that has missed its lateness window gives way to its fallback, or is skipped and logged. If a take fails, the takes before it are undone in reverse order.

## A first program
Run `stet new playout tool empty`, and in that folder run `stet add DIR studio/salvo`, where DIR is this package's folder. Put `may use tasks, Log, Clock` below the new entry in package.stet, and save this as src/main.stet.

```stet
import studio/salvo { ClockError, Fallback, HouseClock, HouseTime, Report, Salvo, Timecode }
import studio/salvo/devices { Devices, change }
import tasks

fn main() {
  with HouseClock = StoppedClock { time: at("18:00:02;00") }, Devices = PretendStudio {} {
    play_news()
  }
}

fn play_news() {
  salvo.with_schedule(:fps_29_97_drop, (edit schedule) => {
    _ = schedule.add(Salvo {
      name: "titles",
      at: at("18:00:00;00"),
      window: 5,  // Frames.
      takes: [change("program", "titles")],
      fallback: Fallback { name: "slate", window: 150, takes: [change("program", "slate")] },
    })

    _ = schedule.add(Salvo {
      name: "live report",
      at: at("18:00:02;00"),
      window: 5,
      takes: [change("program", "remote"), change("logo", "on")],
    })

    while not schedule.is_empty() {
      // Salvos wait out a gap in the clock's signal. Any other failure drops them, and logs that.
      due = schedule.fire_next() catch ClockError.no_signal { none }
      if due is some(report) { show(report) } else { _ = tasks.sleep(2ms) }
    }
  })
}

fn at(timecode: Str) -> HouseTime {
  HouseTime { day: 0, timecode: Timecode.parse(:fps_29_97_drop, timecode) }
}

fn show(report: Report) {
  match report.outcome {
    :fired(ending) => Console.print("{report.name}: {ending}")
    :fell_back(fallback, ending) => Console.print("{fallback}, for {report.name}: {ending}")
    :skipped => {}  // It has been logged.
  }
}

// Yours would read the station's timecode.
type StoppedClock { time: HouseTime }

StoppedClock is HouseClock {
  fn now(self) -> HouseClock.now { :reading(@time) }
}

// Takes run as tasks, so a provider that changes its own state has to be shared.
shared type PretendStudio { states: Map<Text, Text> = Map() }

PretendStudio is Devices {
  fn read(self, control: Str) -> Devices.read { :state(@states.get(control) else "off") }

  fn set(edit self, control: Str, state: Str) -> Devices.set {
    if control == "logo" { return :refused("locked") }
    @states[control] = state
    Console.print("{control} is now {state}")
    :done
  }
}
```

The titles are two seconds late and the logo is locked, so `stet run` prints this:

```text
program is now slate
slate, for titles: on air
program is now remote
program is now slate
live report: rolled back, as logo to on was refused (locked)
```

Provide the clock and the devices around `with_schedule`, and **make every take inside it.** For a clock that runs, see demo/main.stet.

A salvo that fires has one of three endings. `:committed` means that every take is on air, and `:rolled_back` that they were all undone. `:needs_operator` names the takes that may have been left on air, because one went unanswered, was cut short or panicked, or an undo failed. **Raise an alarm for that one.**

| Call | What it does |
|-|-|
| `schedule.add(salvo)` | Stores a salvo, and returns its id for this schedule's `has`, `cancel` and `fire_now`. |
| `schedule.fire_next()` | Reads the clock, and deals with the earliest salvo that's due. Call it until it returns none, at least once a frame. |
| `schedule.next_time()` | Returns when the next salvo or hard out is due. It leaves out held salvos. |
| `schedule.list()`, `schedule.is_empty()` | Say what's waiting, held or not. |
| `change(control, state)` | Makes a take that reads a control and sets it. Its undo reads the control again, and restores the old state unless someone else has changed it. If the change goes unconfirmed, its old state is sent once. |
| `Take { name, run, undo }` | Makes a take from your own handlers, which can fail with a `Fault`. `undo` is given the text that `run` returned. |
| `timecode.frame_count()`, `Timecode.from_frame_count(rate, count)` | Convert to and from frames since midnight, at rates from 23.976 to 60. |
| `last_reading.nearest(timecode)` | Works out the day, for a clock that only gives timecodes and is read more often than every 12 hours. |

## When a live item overruns
Give the salvos that follow it a block, as in `Salvo { …, block: "post" }`. Hold that, and release it when the item ends. The other salvos go on firing meanwhile. This example and the next add to the first program, with their imports at its top.

```stet
import studio/salvo { Schedule }

port Match {
  is_over() -> Bool
}

fn play_after_match(edit schedule: Schedule, block: Str) {
  schedule.hold(block)
  schedule.set_hard_out(block, at("22:00:00;00"))  // What doesn't fit before the news is skipped.
  var is_held = true

  while not schedule.is_empty() {
    // A release that finds no signal changes nothing, so it's tried again.
    due = {
      if is_held and Match.is_over() {
        schedule.release(block, 60)  // Its first salvo is then 60 frames from now.
        is_held = false
      }

      schedule.fire_next()
    } catch ClockError.no_signal {
      none
    }

    if due is some(report) { show(report) } else { _ = tasks.sleep(2ms) }
  }
}
```

`schedule.move(block, frames)` shifts a block later, or earlier if that's negative. Once the clock reaches a block's hard out, its salvos are skipped and logged, held or not, and their reports have `hit_hard_out` set. `schedule.clear_hard_out(block)` removes it.

You get a `BlockError` if you move, hold or set a hard out for a block with no waiting salvos, release one that isn't held, or take a salvo beyond the days that an i32 can number. A release is also refused if the clock can't be read, and so is a reading or a hard out at another rate.

## Firing a salvo by hand
`schedule.fire_now(id)` makes the clock's reading a waiting salvo's time, fires it at once as itself, and then logs that.

```stet
import studio/salvo { SalvoId }

fn fire_for_operator(edit schedule: Schedule, id: SalvoId) {
  report = schedule.fire_now(id) catch refusal {
    Console.print("not fired: {refusal}")  // Nothing has changed.
    return
  }

  show(report)
}
```

It's refused with a `FireError` if the salvo isn't waiting, or its block is held or has reached its hard out. Like `fire_next`, it fails with a `ClockError` or `WrongRate` if the clock can't be read or has another rate.

## Testing your automation
`with salvo, devices` gives a test a fake clock and fake devices. The clock runs in simulated time once it's `set`, and can `lose_signal`. A control can work, be slow, refuse or go silent. This goes in src/main.tests, and needs no more imports.

```stet
test "a locked logo takes the live report off air again" with salvo, devices {
  HouseClock.set(at("17:59:59;00"))
  Devices.add("program", "studio")
  Devices.add("logo", "off", :refuses("locked"))
  play_news()
  expect Devices.changes == ["program=titles", "program=remote", "program=titles"]
}
```

## Limits
**Timing**
- Give each fallback a window, which is counted from the salvo's time and has to be longer than the salvo's. A fallback with none fires however late it is, so after a stall, stale ones flash on air and can make the next salvo late.
- A window or a hard out only limits when a salvo starts. A slow read can put a change on air past both, reported as 0 frames late.
- One bad clock reading can use a salvo up, and a restart forgets what has fired.
- Don't reuse a block's name until you've released it and cleared its hard out. Both outlast the block's salvos, and would cover tomorrow's.

**Controls that others use**
- Give each control to one schedule at a time. A rollback can't see someone else's change if it's to the same state, or comes between a read and the send that follows it. It can then overwrite an operator's cut, or put back another schedule's take, and still end as `:rolled_back`.
- Setting back an unconfirmed change doesn't read first. That can overwrite an operator's cut, as can an undo whose read goes unanswered, or your own undo.
- A provider has to read a state back just as it was set. If "remote" comes back as "REMOTE", the control looks changed, and the take stays on air.
- A take of your own is never set back. If it wraps a change, keep the change's `control` and pass on its undo's fault, or the rollback can't spare a control that it has found changed.

**Cancels, deadlines and panics**
- Until a cancel or a deadline, the package limits no wait. Give your handlers and providers their own time limits, and don't have them wait inside `as_cleanup`.
- After one, a salvo's undos share 5 seconds, and any that overruns its share is reported as failed. So a large salvo on healthy devices may be only partly undone. At 20 ms a call, 39 of 120 routes stayed on air. A stall of the process can also use up the 5 seconds.
- To allow longer, write `tasks.uncanceled(30s, () => schedule.fire_next())`. The salvo then has 30 seconds before those 5 begin, and carries on through an interruption, so have your loop test `tasks.is_canceled()`.
- A canceled program can fire a close-down salvo with `as_cleanup(() => schedule.fire_now(id))`. **A take that hangs there uses all 5 seconds,** and leaves none for any undo.
- A panic in a task beside the schedule stops a salvo midway, with no undos or report. So put `tasks.isolated` around `with_schedule`, and provide any `Log` outside that. It doesn't help with a panic in a shared provider's `edit self` method, which ends the process.

## What's proved
- Each rate has its named speed and exactly the standard's timecodes, which `Timecode.parse` reads correctly. Every timecode comes back unchanged from its frame count, counts keep timecodes in order across midnight, and `nearest` picks the closest day.
- No salvo or fallback fires before its current time, by the clock's latest reading. Each salvo is fired, replaced by its fallback or skipped at most once, and never after it's canceled.
- Given a good reading, `fire_next` deals with the earliest salvo that's due, and with those past a hard out last. Ties go by the order added. Unless a hard out skips it, a salvo's own takes fire within its window, and after that its fallback's, within theirs. Otherwise it's skipped.
- Every skip is logged, and a line is logged if `with_schedule` returns or fails with salvos waiting. `list`, `is_empty` and `next_time` agree with what's waiting, and a schedule never gives out an id twice.
- Nothing of a block starts while it's held or the clock has reached its hard out, even by hand. A hard out skips nothing before then. A move or a release shifts all of the block's salvos equally, and no others.
- `fire_now` fires just that salvo, as itself, and logs one line. It and the calls on a block are refused exactly in the cases above, and then change nothing.
- Takes are started in order, none after one has failed, and none after the package has logged anything in that call. The earlier takes' undos are then started once each, newest first, except on a control that an undo has found changed.
- The ending is `:committed` exactly when every take succeeded, and `:rolled_back` exactly when one was refused and no undo failed. It names each that failed.
- A change never sets a control that it couldn't read, and only succeeds if the device confirms it. If it fails as unconfirmed, it has tried once to set the old state back. Its undo sends the old state once, unless its read gave a state other than the change's.
- The arithmetic of an undo's share leaves each later undo an equal part of the last second, or of what's left of it.

The proofs cover the calls that one salvo makes, and not what ends up on air. They suppose that your handlers don't fire salvos, and that no panic or limit stops the call midway. They can't know that your clock is right or that a device tells the truth.

## What's only tested
- Starting a take or an undo calls the right handler, and passes back its result, fault or panic. One that's cut short counts as failed.
- A change is sent whenever its control can be read, is set back if its provider panics or is cut short as it sends, and tells the rollback which control it sets.
- After a cancel or a deadline, undos still reach their devices, and those that hang leave time for the others, in salvos of up to 80 takes.
- The air matches the reports when an operator changes a control between a take and its undo, and when calls are lost or delayed. Generated schedules agree with a plain model.
- One schedule's ids never reach another's salvos. The fakes, the choice of error, and the wording of errors, endings and log lines are only tested too.
- A whole day with a salvo on every second fires on time, and 50,000 held salvos don't slow the others.
- This page's examples work as shown, and a new project that makes every call can be released. Each release proves some of the package's claims again, which takes under a minute.

To check all of this, run `stet prove --thorough`, `stet test --thorough --scripts` and `slow/release.sh`. NOTES.md has the finer rules.
