// Fires 50,000 salvos through the built package, alone and then beside 50,000 that are held, which
// mustn't slow them, or as many more that are fired by hand. The held ones are then skipped for
// their hard outs.

import salvo { HouseClock, HouseTime, Salvo, Schedule }
import system

const count = 50_000

shared port Studio = StudioState { set_frame, frame }

type StudioState { now: Int = 0 }

fn StudioState.set_frame(edit self, now: Int) { @now = now }
fn StudioState.frame(self) -> Int { @now }

type StudioClock {}

StudioClock is HouseClock {
  fn now(self) -> HouseClock.now { :reading(time_of_frame(Studio.frame())) }
}

// Keeps 50,000 lines out of the test's output.
type QuietLog {}

QuietLog is Log {
  forward is_enabled
  fn line(self, _line: LogLine) {}
  fn record(self, _record: system.LogRecord) {}
}

fn time_of_frame(frame: Int) -> HouseTime {
  HouseTime.from_frame_count(:fps_25, frame) else panic("it's on day 0")
}

// The held salvos are all overdue by the time that the others start.
fn add_held(edit schedule: Schedule, blocks: Int) {
  for index in 0..count {
    block = "block {index % blocks}"
    _ = schedule.add(Salvo { name: "held", at: time_of_frame(index), window: 0, takes: [], block })
  }

  for index in 0..blocks {
    schedule.hold("block {index}")
    schedule.set_hard_out("block {index}", time_of_frame(2 * count - 1 - index))
  }
}

// Returns how long it took. Each has to fire on its own frame.
fn fire_others(edit schedule: Schedule) -> Duration {
  for frame in count..2 * count {
    _ = schedule.add(Salvo { name: "other", at: time_of_frame(frame), window: 0, takes: [] })
  }

  start = Clock.monotonic()
  for frame in count..2 * count {
    Studio.set_frame(frame)
    if schedule.next_time() is none or schedule.fire_next()?.outcome != :fired(:committed) {
      panic("a salvo didn't fire on its own frame")
    }
  }

  Clock.monotonic() - start
}

// They're all in one block, and the held ones are past their hard outs by now.
fn fire_by_hand(edit schedule: Schedule) -> Duration {
  ids = List.filled_by(count, index => schedule.add(Salvo {
    name: "early",
    at: time_of_frame(3 * count + index),
    window: 0,
    takes: [],
    block: "next",
  }))

  start = Clock.monotonic()

  // 7 has no factor in common with the count, so this picks each one, out of order.
  for index in 0..count {
    id = ids[index * 7 % count]
    report = schedule.fire_now(id)
    if report.id != id or report.frames_late != 0 or report.outcome != :fired(:committed) {
      panic("a salvo wasn't fired by hand")
    }
  }

  Clock.monotonic() - start
}

fn skip_held(edit schedule: Schedule) -> Duration {
  start = Clock.monotonic()
  for index in 0..count {
    report = schedule.fire_next() else panic("a held salvo was lost")
    if not report.hit_hard_out or report.frames_late != Studio.frame() - index {
      panic("a held salvo wasn't skipped in its turn")
    }
  }

  if not schedule.is_empty() { panic("a salvo was repeated") }
  Clock.monotonic() - start
}

fn main() {
  with Studio = StudioState {}, Log = QuietLog {} {
    with HouseClock = StudioClock {} {
      alone = salvo.with_schedule(:fps_25, (edit schedule) => fire_others(edit schedule))

      // This allows for a busy machine. To look at each held salvo would take 1,000 times as long.
      limit = alone * 10 + 1s
      for blocks in [1, count] {
        salvo.with_schedule(:fps_25, (edit schedule) => {
          add_held(edit schedule, blocks)
          firing = fire_others(edit schedule)
          by_hand = fire_by_hand(edit schedule)
          skipping = skip_held(edit schedule)
          Console.print(
            "{blocks} blocks: firing {firing} ({alone} alone), by hand {by_hand}, skipping {skipping}"
          )
          if firing > limit or by_hand > limit or skipping > limit {
            panic("held salvos slowed the schedule")
          }
        })
      }
    }
  }
}
