// Fires salvos while each line of the log takes three seconds to write. It uses only what the
// package's users see.

import salvo { HouseClock, Report, Salvo }
import sim { Sim }
import system
import salvo/devices { Devices }
import ./helpers/salvos { item, takes_for }
import ./helpers/studio { Rack, ScriptedDevices, Studio }
import ./helpers/times { at }

// Each line takes three seconds to write.
shared type StalledLog { lines: List<Text> = [] }

StalledLog is Log {
  forward is_enabled, record

  fn line(edit self, line: LogLine) {
    Sim.delay(3000)
    @lines.push("{line}")
  }
}

with salvo, Studio = Rack {}, Log = StalledLog {}
with Devices = ScriptedDevices {}

const credits_line =
  `salvo credits was fired by hand at "21:59:59:00 on day 0": it was due at "21:59:59:20 on day 0"`

// Every change has to land at once, and the line has to be written by the time the call returns.
fn fire_credits(changes: [(Str, Str)]) -> Report {
  sim.set_max_delay(0ms)
  start = Clock.monotonic()
  HouseClock.set(at("21:59:59:00"))
  report = salvo.with_schedule(:fps_25, (edit schedule) => {
    id = schedule.add(Salvo {
      ..item("credits", at("21:59:59:20"), "post"),
      takes: takes_for(changes),
    })

    schedule.set_hard_out("post", at("22:00:00:00"))
    by_hand = schedule.fire_now(id)
    expect Log.lines == [credits_line]
    by_hand
  })

  expect Studio.landed_at.all(time => time == start) and Log.lines == [credits_line]
  report
}

test "a stalled log doesn't hold up the takes of a salvo that's fired by hand" {
  report = fire_credits([("program", "credits")])
  expect report.frames_late == 0 and report.outcome == :fired(:committed)
  expect Studio.landed == ["program=credits"]
}

test "a stalled log doesn't hold up the undos of a salvo that's fired by hand" {
  Studio.script("logo=on", [:refuses("locked")])
  report = fire_credits([("program", "credits"), ("logo", "on")])
  expect report.outcome is :fired(:rolled_back(_))
  expect Studio.landed == ["program=credits", "program=studio"]
}
