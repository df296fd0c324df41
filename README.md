# salvo
A Stet package that fires salvos of broadcast takes on exact timecodes. A salvo that has missed its lateness window gives way to its fallback, or is skipped and logged. If a take fails, the takes before it are undone in reverse order.

Add it with `stet add DIR studio/salvo`, and put `may use tasks, Log, Clock` below its entry in package.stet. Only the fake house clock uses `Clock`.

```stet
import studio/salvo { ClockError, Fallback, HouseTime, Report, Salvo, Timecode }
import studio/salvo/devices { change }
import tasks

fn at(timecode: Str) -> HouseTime {
  HouseTime { day: 0, timecode: Timecode.parse(:fps_29_97_drop, timecode) }
}

fn play_news() {
  salvo.with_schedule(:fps_29_97_drop, (edit schedule) => {
    _ = schedule.add(Salvo {
      name: "live report",
      at: at("18:00:00;00"),
      window: 5,  // Frames.
      takes: [change("program", "remote"), change("logo", "on")],
      fallback: Fallback { name: "slate", takes: [change("program", "slate")] },
    })

    while schedule.next_time() is not none {
      // Salvos wait out a gap in the clock's signal, and any other failure ends the loop.
      due = schedule.fire_next() catch ClockError.no_signal { none }
      if due is some(report) { show(report) } else { _ = tasks.sleep(2ms) }
    }
  })
}

fn show(report: Report) {
  match report.outcome {
    :fired(ending) | :fell_back(_, ending) => Console.print("{report.name}: {ending}")
    :skipped => {}  // It has been logged.
  }
}
```

Your program provides two ports around `with_schedule`: `salvo.HouseClock`, which gives the day and timecode, and `devices.Devices`, which reads and sets named controls. demo/main.stet provides both, and `stet run demo/main.stet` plays it. Takes run as tasks, so a provider that changes its own state has to be a `shared type`.

| Call | What it does |
|-|-|
| `schedule.add(salvo)` | Stores a salvo, and returns its id for `has` and `cancel`. |
| `schedule.fire_next()` | Reads the clock, and deals with the earliest salvo that's due. Call it until it returns none, at least once a frame. |
| `schedule.next_time()` | Returns the time of the earliest salvo that's waiting. |
| `devices.change(control, state)` | Makes a take whose undo restores the state that it replaced. |
| `Take { name, run, undo }` | Makes a take from your own handlers, which may use any port. `undo` is given the text that `run` returned. Either can fail with a `Fault`. |
| `timecode.frame_count()`, `Timecode.from_frame_count(rate, count)` | Convert to and from frames since midnight. The rates go from 23.976 to 60, with drop-frame at 29.97 and 59.94. |
| `last_reading.nearest(timecode)` | Works out the day, for a clock that only gives timecodes. It has to be read more often than every 12 hours. |

A salvo or a fallback that fires has one of three endings. `:committed` means that every take is on air, and `:rolled_back` that none is. `:needs_operator` names the takes that may have been left on air, because one went unanswered or panicked, or an undo failed. **Raise an alarm for that one.**

## Testing your automation
`with salvo, devices` gives a test a fake house clock and fake devices. The clock runs in simulated time once it's `set`, and can `lose_signal`. A control can work, be slow, refuse or go silent.

```stet
import studio/salvo { HouseClock }
import studio/salvo/devices { Devices }

test "a locked logo takes the live report off air again" with salvo, devices {
  HouseClock.set(at("17:59:59;00"))
  Devices.add("program", "studio")
  Devices.add("logo", "off", :refuses("locked"))
  play_news()
  expect Devices.changes == ["program=remote", "program=studio"]
}
```

## What's proved
- Every valid timecode, at every rate, comes back unchanged from its frame count. Counts keep timecodes in order with no gaps, and keep times in order across midnight.
- No salvo or fallback fires before the clock's latest reading has reached its day and timecode.
- A salvo is dealt with at most once, as itself, as its fallback or by skipping it, and never after it's canceled.
- If the clock gives a reading at the schedule's rate and a salvo is due, the earliest one is dealt with, and the others stay as they were.
- A salvo is reported as fired exactly when it's within its window. One that's late and has no fallback runs nothing, and a line is logged.
- Takes run in order, and none runs after one has failed. Each earlier take's undo is then called once, newest first, with what that take returned. `:rolled_back` is only reported if the take was refused and no undo failed.
- `devices.change` never sets a control whose state it couldn't read.

The proofs suppose that your handlers don't themselves fire salvos. They can't know that your clock is right, or that your undo really undoes its take.

## What's only tested
- That the right handlers are called: a salvo's own when it's on time, its fallback's when it's late, and each take's own `run` and `undo`. Generated schedules are compared with a plain model.
- Which timecodes are valid, reading and showing them, and the order of salvos that tie.
- Rolling back after a panic or a deadline, and what `devices.change` restores when commands or answers are lost.
- The fakes, and a whole day at 29.97 drop-frame with a salvo on every second, which takes under a second and about 40 MB.
