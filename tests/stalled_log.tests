// Fires salvos while each line of the log takes three seconds to write. It uses only what the
// package's users see.

import salvo { HouseClock, Report, Salvo }
import sim { Sim }
import system
import salvo/devices { Devices }
import ./helpers/salvos { takes_for }
import ./helpers/studio { Rack, Studio }
import ./helpers/times { at }

port Journal {
  note(event: Str)
}

// It has the changes that have landed and the lines that have been written, in order.
shared type Notebook { events: List<Text> = [] }

Notebook is Journal {
  fn note(edit self, event: Str) { @events.push(event) }
}

type StalledLog {}

StalledLog is Log {
  forward is_enabled, record

  fn line(self, line: LogLine) {
    Sim.delay(3000)
    Journal.note("{line}")
  }
}

// They're instant, and logo refuses.
type TimedDevices {}

TimedDevices is Devices {
  fn read(self, control: Str) -> Devices.read { :state(Studio.state(control)) }

  fn set(self, control: Str, state: Str) -> Devices.set {
    if control == "logo" { return :refused("locked") }
    :reading(now) = HouseClock.now() else panic("the clock has been set")
    Studio.switch(control, state)
    Journal.note("{control}={state} at {now.timecode}")
    :done
  }
}

with salvo, Studio = Rack {}, Journal = Notebook {}
with Devices = TimedDevices {}, Log = StalledLog {}

fn fire_credits(changes: [(Str, Str)]) -> Report {
  sim.set_max_delay(0ms)
  HouseClock.set(at("21:59:59:00"))
  salvo.with_schedule(:fps_25, (edit schedule) => {
    takes = takes_for(changes)
    id = schedule.add(Salvo {
      name: "credits",
      at: at("21:59:59:20"),
      window: 5,
      takes,
      block: "post",
    })

    schedule.set_hard_out("post", at("22:00:00:00"))
    report = schedule.fire_now(id)
    expect Journal.events.count(event => event == credits_line) == 1
    report
  })
}

const credits_line =
  `salvo credits was fired by hand at "21:59:59:00 on day 0": it was due at "21:59:59:20 on day 0"`

test "a stalled log doesn't hold up the takes of a salvo that's fired by hand" {
  report = fire_credits([("program", "credits")])
  expect report.frames_late == 0 and report.outcome == :fired(:committed)
  expect Journal.events == ["program=credits at 21:59:59:00", credits_line]
}

test "a stalled log doesn't hold up its undos" {
  report = fire_credits([("program", "credits"), ("logo", "on")])
  expect report.outcome is :fired(:rolled_back(_))
  expect Journal.events
    == ["program=credits at 21:59:59:00", "program=studio at 21:59:59:00", credits_line]
}
