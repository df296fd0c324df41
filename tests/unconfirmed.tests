// Tests that a change which may have landed is set back, however it comes to be unconfirmed. It
// uses only what the package's users see.

import salvo
import sim
import tasks
import salvo/devices { Devices }
import ./helpers/interrupting { Interruption, interrupt }
import ./helpers/salvos { is_only_doubt, play, takes_for }
import ./helpers/studio { Rack, ScriptedDevices, Step, Studio }

with salvo, Studio = Rack {}
with Devices = ScriptedDevices {}

fn landed_by_deadline(limit: Duration) -> List<Text> {
  sim.set_max_delay(0ms)
  Studio.usual_set = [:waits(20ms), :acts, :settles(40ms)]
  ending =
    tasks.limit_waits(limit, () => play(() => takes_for([("logo", "on"), ("program", "remote")])))
  expect is_only_doubt(ending, "program to remote")
  Studio.landed
}

test landed_by_deadline {
  100ms => ["logo=on", "program=remote", "program=studio", "logo=off"]
  70ms  => ["logo=on", "program=studio", "logo=off"]
}

test "a change that's confirmed isn't set back, if no wait of its provider's was cut short" {
  sim.set_max_delay(0ms)
  Studio.usual_set = [:shields(20ms), :acts, :shields(40ms)]
  ending = interrupt(each(Interruption.all), each(10ms, 30ms), () => play(() => takes_for([
    ("program", "remote"),
  ])))
  expect ending == :committed and Studio.sent == ["program=remote"]
}

fn each_wait() -> Step { each(:waits(20ms), :settles(20ms), :shields(20ms)) }

fn each_step() -> Step {
  if each(true, false) { each_wait() } else { each(:refuses("locked"), :gives_up, :panics) }
}

// The interruption comes in each of the three waits, as each one ends, or not at all.
test "whatever its provider does, a change is set back once exactly if it's sent and unconfirmed" {
  sim.set_max_delay(0ms)
  sim.allow_panics(2)
  Studio.script("program?", [each_wait(), :acts])
  Studio.script("program=remote", [each_step(), :acts, each_step()])
  Studio.script("program=studio", each([:acts], [:acts, :panics], [:acts, :waits(1h)]))
  limit = each(10ms, 20ms, 30ms, 40ms, 50ms, 60ms, 1m)
  ending = interrupt(each(Interruption.all), limit, () => play(() => takes_for([
    ("logo", "on"),
    ("program", "remote"),
  ])))

  // A set that's interrupted before it reaches the provider has still been tried.
  tried = Devices.set.calls.map(call => "{call.args.control}={call.args.state}")
  if ending == :committed {
    expect Studio.landed == ["logo=on", "program=remote"] and tried == Studio.landed
  } else if ending is :rolled_back(_) {
    expect tried.filter(set => set != "program=remote") == ["logo=on", "logo=off"]
  } else {
    expect is_only_doubt(ending, "program to remote")
    expect tried == ["logo=on", "program=remote", "program=studio", "logo=off"]
    expect Studio.state("program") == "studio" and Studio.state("logo") == "off"
  }
}
