// What a change sends, and when it's set back. tests/interruptions.tests has cancels and deadlines,
// and tests/shared_controls.tests has controls that someone else changes.

import runs
import sim
import ./firing { TakeFailure }
import ./tests/helpers/salvos { is_only_doubt, play, server_take, takes_for }
import ./tests/helpers/studio { Rack, ScriptedDevices, Studio }

with salvo, devices, Studio = Rack {}

test "a rollback restores what each take replaced, even on a control that was set twice" {
  Devices.add("program", "studio")
  Devices.add("logo", "off", :refuses("locked"))
  ending =
    play(() => [change("program", "black"), change("program", "remote"), change("logo", "on")])
  expect ending == :rolled_back(TakeFailure { name: "logo to on", fault: :refused("locked") })
  expect Devices.changes == ["program=black", "program=remote", "program=black", "program=studio"]
}

test "a control that can't be read isn't set" {
  expect play(() => [change("missing", "on")]) is :rolled_back(_)
  expect Devices.set never called
}

test "a change that isn't answered is set back, and still needs an operator" {
  Devices.add("program", "studio")
  Devices.add("logo", "off", :silent)
  expect play(() => [change("program", "remote"), change("logo", "on")]) is :needs_operator(_, [])
  expect Devices.changes == ["program=remote", "logo=on", "logo=off", "program=studio"]
}

const three_changes: [(Str, Str)] = [("logo", "on"), ("program", "remote"), ("keyer", "on")]

test "a change is set back if its provider panics just after the control has switched"
    with Devices = ScriptedDevices {} {
  sim.allow_panics(1)
  Studio.script("program=remote", [:acts, :panics])
  expect is_only_doubt(play(() => takes_for(three_changes)), "program to remote")
  expect Studio.landed == ["logo=on", "program=remote", "program=studio", "logo=off"]
  expect Studio.sent == Studio.landed
}

test "a control is sent nothing if its first read panics" with Devices = ScriptedDevices {} {
  sim.allow_panics(1)
  Studio.script("program?", [:panics])
  expect is_only_doubt(play(() => takes_for(three_changes)), "program to remote")
  expect Studio.sent == ["logo=on", "logo=off"]
}

test "a panic in the read before an undo doesn't keep the old state from being sent"
    with Devices = ScriptedDevices {} {
  sim.allow_panics(1)
  Studio.script("logo?", [:acts])
  Studio.script("logo?", [:panics])
  expect play(() => [change("logo", "on"), server_take()]) is :rolled_back(_)
  expect Studio.sent == ["logo=on", "logo=off"]
}

test "a slow control takes simulated time" {
  sim.set_max_delay(0ms)
  Devices.add("server", "stopped", :slow(2s))
  start = Clock.monotonic()
  expect play(() => [change("server", "playing")]) == :committed
  expect Clock.monotonic() - start == 2s
}

test "whatever is lost or delayed, the air is as a salvo's ending says" {
  Devices.add("program", "studio")
  Devices.add("logo", "off")
  Devices.add("audio", "studio", each(:works, :refuses("locked")))
  before = Devices.states
  changes: [(Str, Str)] = [("program", "remote"), ("logo", "on"), ("audio", "remote")]

  // It has no schedule, so that the faults are all the devices' and none is the clock's.
  ending = simulate(() => runs.keeping(() => firing.fire(takes_for(changes))))
  match ending {
    :committed => expect changes.all(((control, state)) => Devices.states.get(control) == state)
    :rolled_back(_) => expect Devices.states == before
    :needs_operator(cause, failed_undos) => {
      // Only the controls that it names may have been left changed.
      for (control, state) in changes {
        name = "{control} to {state}"
        is_named = cause.name == name or failed_undos.any(undo => undo.name == name)
        expect is_named or Devices.states.get(control) == before.get(control)
      }
    }
  }
}
