// Runs four channels side by side, each with its own schedule, while calls to the clock and the
// devices are lost or delayed and a deadline cuts in. It uses only what the package's users see.

import salvo { Fallback, HouseClock, Report, Salvo }
import system { FakeLog }
import tasks
import salvo/devices { Devices, change }
import ./helpers/times { at }

with salvo, devices, Log = FakeLog.new()

const channels: List<Text> = ["one", "two", "three", "four"]
const controls: List<Text> = ["program", "server", "logo"]

// Keeps calling `fire_next` well past the salvo's time, and returns all that it reported.
fn play_channel(channel: Str) -> List<Report> {
  salvo.with_schedule(:fps_25, (edit schedule) => {
    id = schedule.add(Salvo {
      name: channel,
      at: at("10:00:00:02"),
      window: 1,
      takes: controls.map(control => change("{channel} {control}", "live")),
      fallback: Fallback {
        name: "slate",
        takes: controls.map(control => change("{channel} {control}", "slate")),
      },
    })

    var reports = List<Report>()
    for _ in 0..6 {
      if (schedule.fire_next() catch _ { none }) is some(report) { reports.push(report) }
      _ = tasks.sleep(40ms)
    }

    expect schedule.has(id) == reports.is_empty()
    reports
  })
}

fn expect_air_to_match(channel: Str, reports: [Report]) {
  expect reports.size <= 1

  (fired, ending) = match reports.first()?.outcome {
    some(:fired(ending)) => ("live", some(ending))
    some(:fell_back(_, ending)) => ("slate", some(ending))
    some(:skipped) => panic("the salvo has a fallback")
    none => ("off", none)
  }

  for control in controls.map(control => "{channel} {control}") {
    // Nothing but what was reported has been on air, even for a moment, and that only once.
    for state in ["live", "slate"] {
      times = Devices.changes.count(landed => landed == "{control}={state}")
      expect times <= if state == fired { 1 } else { 0 }
    }

    name = "{control} to {fired}"
    is_named = ending is some(:needs_operator(cause, failed_undos))
      and (cause.name == name or failed_undos.any(undo => undo.name == name))
    expect is_named
      or Devices.states.get(control) == if ending == :committed { fired } else { "off" }
  }
}

test "whatever fails, each channel's air is as its one report says" {
  for channel in channels {
    Devices.add("{channel} program", "off")
    Devices.add("{channel} server", "off", :slow(30ms))
  }

  Devices.add("one logo", "off")
  Devices.add("two logo", "off", :refuses("locked"))
  Devices.add("three logo", "off", :slow(1h))
  Devices.add("four logo", "off", :silent)
  if each(false, true) {
    HouseClock.now.answer_next(:no_signal)
    Devices.read.answer_next(:no_answer)
  }

  // The salvos are either still to come, or already late.
  HouseClock.set(at(each("10:00:00:00", "10:00:00:04")))
  limit = each(20ms, 100ms, 1s, 3h)
  reports =
    simulate(() => tasks.limit_waits(limit, () => tasks.map(channels, name => play_channel(name))))
  for index, channel in channels { expect_air_to_match(channel, reports[index]) }
}
