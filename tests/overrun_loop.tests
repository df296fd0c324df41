// Runs README.md's loop for an overrun in simulated time. It uses only what the package's users
// see.

import salvo { ClockError, HouseClock, Report, Schedule }
import system { FakeLog }
import tasks
import salvo/devices { Devices }
import ./helpers/salvos { item }
import ./helpers/times { drop_frame }

shared port Match = Referee { is_over, blow_whistle }

type Referee { has_blown: Bool = false }

fn Referee.is_over(self) -> Bool { @has_blown }
fn Referee.blow_whistle(edit self) { @has_blown = true }

with salvo, devices, Match = Referee {}, Log = FakeLog.new()

fn show(report: Report) { Log.line("{report.name}") }

fn play_after_match(edit schedule: Schedule, block: Str) {
  schedule.hold(block)
  schedule.set_hard_out(block, drop_frame("22:00:00;00"))
  var is_held = true

  while not schedule.is_empty() {
    due = {
      if is_held and Match.is_over() {
        schedule.release(block, 60)
        is_held = false
      }

      schedule.fire_next()
    } catch ClockError.no_signal {
      none
    }

    if due is some(report) { show(report) } else { _ = tasks.sleep(2ms) }
  }
}

// The clock has no signal as the match ends, and comes back at the given time. Returns what went on
// air.
fn match_ends_by(timecode: Str) -> List<Text> {
  Devices.add("program", "match")
  HouseClock.set(drop_frame("21:59:49;00"))
  _ = tasks.all(
    () => salvo.with_schedule(:fps_29_97_drop, (edit schedule) => {
      _ = schedule.add(item("break", drop_frame("21:45:00;02"), "post"))
      _ = schedule.add(item("credits", drop_frame("21:45:03;02"), "post"))
      _ = schedule.add(item("logo", drop_frame("21:59:50;00")))
      _ = schedule.add(item("news", drop_frame("22:00:00;00")))
      play_after_match(edit schedule, "post")
    }),
    () => {
      _ = tasks.sleep(2s)
      HouseClock.lose_signal()
      Match.blow_whistle()
      _ = tasks.sleep(1s)
      HouseClock.set(drop_frame(timecode))
    },
  )

  Devices.changes.map(change => change.trim_prefix("program="))
}

test match_ends_by {
  "21:59:53;00" => ["logo", "break", "credits", "news"]
  "21:59:56;00" => ["logo", "break", "news"]
  "22:00:00;00" => ["logo", "news"]
}

test "schedules that run at once have their own blocks, even of the same name" {
  Devices.add("program", "match")
  HouseClock.set(drop_frame("21:59:59;00"))
  _ = tasks.map_index(3, channel => salvo.with_schedule(:fps_29_97_drop, (edit schedule) => {
    _ = schedule.add(item("break {channel}", drop_frame("21:59:59;15"), "post"))
    if channel == 0 { schedule.hold("post") }
    if channel == 1 { schedule.set_hard_out("post", drop_frame("21:59:59;10")) }
    while schedule.next_time() is not none {
      if schedule.fire_next() is none { _ = tasks.sleep(2ms) }
    }
  }))

  expect Devices.changes == ["program=break 2"]
}
