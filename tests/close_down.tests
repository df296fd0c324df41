// Fires salvos from a program's cleanup, where a cancel doesn't end any wait. It uses only what the
// package's users see.

import salvo { Ending, HouseClock, Salvo, TakeFailure }
import sim
import system { FakeLog }
import tasks
import salvo/devices { Devices }
import ./helpers/interrupting { interrupt }
import ./helpers/salvos { takes_for }
import ./helpers/studio { Rack, ScriptedDevices, Studio }
import ./helpers/times { at }

with salvo, Studio = Rack {}, Log = FakeLog.new()
with Devices = ScriptedDevices {}

const changes: [(Str, Str)] = [
  ("program", "slate"),
  ("logo", "on"),
  ("audio", "on"),
  ("keyer", "on"),
]

// The program's cleanup begins after `start`, and it's canceled after `limit`.
fn close_down(start: Duration, limit: Duration) -> Ending {
  sim.set_max_delay(0ms)
  Studio.slow_down(50ms)
  HouseClock.set(at("10:00:00:00"))
  interrupt(:cancel, limit, () => salvo.with_schedule(:fps_25, (edit schedule) => {
    takes = takes_for(changes)
    id = schedule.add(Salvo { name: "close-down", at: at("23:00:00:00"), window: 0, takes })
    _ = tasks.sleep(start)
    :fired(ending) = as_cleanup(() => schedule.fire_now(id)).outcome else panic("it's on time")
    ending
  }))
}

test "only the undo that hangs fails, whether the cancel comes before the cleanup or during it" {
  Studio.script("keyer=on", [:waits(50ms), :refuses("locked")])
  Studio.script("audio=off", [:waits(1h)])
  expect close_down(start: each(1h, 0s), limit: 1s)
    is :needs_operator(TakeFailure { name: "keyer to on", fault: :refused(_) }, [
      TakeFailure { name: "audio to on", .. },
    ])
  expect Studio.landed == ["program=slate", "logo=on", "audio=on", "logo=off", "program=studio"]
}

test "a device that hangs as its change is set back leaves time for the undos" {
  Studio.script("audio=on", [:acts, :gives_up])
  Studio.script("audio=off", [:waits(1h)])
  expect close_down(start: each(1h, 0s), limit: 1s)
    is :needs_operator(TakeFailure { name: "audio to on", fault: :unconfirmed(_) }, [])
  expect Studio.landed == ["program=slate", "logo=on", "audio=on", "logo=off", "program=studio"]
}

test "a slow take isn't limited to a share" {
  Studio.script("audio=on", [:waits(4s), :acts])
  expect close_down(start: each(1h, 0s), limit: 1s) == :committed
}
