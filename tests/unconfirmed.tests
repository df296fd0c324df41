// Tests that a change which may have landed is set back, however it comes to be unconfirmed. It
// uses only what the package's users see.

import salvo { Ending, HouseClock, Salvo, TakeFailure }
import sim
import tasks
import salvo/devices { Devices, change }
import ./evening { at }
import ./studio { Rack, ScriptedDevices, Step, Studio }

with salvo, Studio = Rack {}
with Devices = ScriptedDevices {}

fn play(changes: [(Str, Str)]) -> Ending {
  sim.set_max_delay(0ms)
  HouseClock.set(at("10:00:00:00"))
  salvo.with_schedule(:fps_25, (edit schedule) => {
    takes = changes.map(((control, state)) => change(control, state))
    _ = schedule.add(Salvo { name: "salvo", at: at("10:00:00:00"), window: 5, takes })
    some(:fired(ending)) = schedule.fire_next()?.outcome else panic("the salvo is on time")
    ending
  })
}

fn is_only_program_in_doubt(ending: Ending) -> Bool {
  ending is :needs_operator(TakeFailure { name: "program to remote", fault: :unconfirmed(_) }, [])
}

fn landed_by_deadline(limit: Duration) -> List<Text> {
  Studio.usual_set = [:waits(20ms), :acts, :settles(40ms)]
  ending = tasks.limit_waits(limit, () => play([("logo", "on"), ("program", "remote")]))
  expect is_only_program_in_doubt(ending)
  Studio.landed
}

test landed_by_deadline {
  100ms => ["logo=on", "program=remote", "program=studio", "logo=off"]
  70ms  => ["logo=on", "program=studio", "logo=off"]
}

const three_changes: [(Str, Str)] = [("logo", "on"), ("program", "remote"), ("keyer", "on")]

test "a change is set back if its provider panics just after the control has switched" {
  sim.allow_panics(1)
  Studio.scripts["program=remote"] = [:acts, :panics]
  expect is_only_program_in_doubt(play(three_changes))
  expect Studio.landed == ["logo=on", "program=remote", "program=studio", "logo=off"]
  expect Studio.sent == Studio.landed
}

test "a control is sent nothing if its first read panics" {
  sim.allow_panics(1)
  Studio.scripts["program?"] = [:panics]
  expect is_only_program_in_doubt(play(three_changes))
  expect Studio.sent == ["logo=on", "logo=off"]
}
