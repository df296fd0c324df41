// Runs a whole drop-frame day through the built package, frame by frame, with a salvo on every
// second. Each has to fire on its own frame.

import salvo { HouseClock, HouseTime, Salvo, Schedule, Take, Timecode }

shared port Studio = StudioState { set_time, time, count_take, takes }

type StudioState { now: HouseTime, take_count: Int = 0 }

fn StudioState.set_time(edit self, now: HouseTime) { @now = now }
fn StudioState.time(self) -> HouseTime { @now }
fn StudioState.count_take(edit self) { @take_count += 1 }
fn StudioState.takes(self) -> Int { @take_count }

type StudioClock {}

StudioClock is HouseClock {
  fn now(self) -> HouseClock.now { :reading(Studio.time()) }
}

fn time_of_second(second: Int, frames: Int) -> HouseTime {
  HouseTime {
    day: 0,
    timecode: Timecode(:fps_29_97_drop, second / 3600, second / 60 % 60, second % 60, frames),
  }
}

fn counted_take() -> Take {
  Take {
    name: "count",
    run: () => {
      Studio.count_take()
      ""
    },
    undo: _ => panic("no take fails"),
  }
}

const seconds_per_day = 86_400
const salvo_frame = 2  // The first frame number that every second has.

fn play_day(edit schedule: Schedule) {
  // 7 has no factor in common with 86,400, so this adds every second, out of order.
  for index in 0..seconds_per_day {
    second = index * 7 % seconds_per_day
    takes: List<Take> = [counted_take(), counted_take(), counted_take()]
    _ = schedule.add(Salvo {
      name: "{second}",
      at: time_of_second(second, salvo_frame),
      window: 0,
      takes,
    })
  }

  for second in 0..seconds_per_day {
    first = if second % 60 == 0 and second % 600 != 0 { 2 } else { 0 }
    for frames in first..30 {
      Studio.set_time(time_of_second(second, frames))
      is_right = match schedule.fire_next() {
        some(report) => frames == salvo_frame
          and report.name == "{second}"
          and report.outcome == :fired(:committed)
        none => frames != salvo_frame
      }

      if not is_right { panic("a salvo didn't fire on its own frame") }
    }
  }
}

fn main() {
  with Studio = StudioState { now: time_of_second(0, 0) } {
    with HouseClock = StudioClock {} {
      salvo.with_schedule(:fps_29_97_drop, (edit schedule) => play_day(edit schedule))
    }

    if Studio.takes() != 3 * seconds_per_day { panic("a take was lost or repeated") }
  }
}
