// Shows a limit that README.md gives: a change that someone else makes between a take's read and
// its send can't be seen, so the undo restores the state that was read. It uses only what the
// package's users see.

import salvo { HouseClock }
import sim
import tasks
import salvo/devices { Devices }
import ./helpers/times { at }
import ./studio { Rack, ScriptedDevices, Studio }
import ./shared_controls { play, server_refused }

with salvo, Studio = Rack { usual_read: [:waits(50ms), :acts], usual_set: [:waits(50ms), :acts] }
with Devices = ScriptedDevices {}

test "an operator's cut between a change's read and its send is lost in a rollback" {
  sim.set_max_delay(0ms)
  HouseClock.set(at("10:00:00:00"))
  (ending, _) = tasks.all(
    () => play("10:00:00:00", [("program", "remote")]),
    () => {
      _ = tasks.sleep(75ms)
      Studio.switch("program", "slate")
    },
  )

  expect Studio.landed == ["program=slate", "program=remote", "program=studio"]
  expect ending == :rolled_back(server_refused)
}

test "two schedules that share a control can both roll back, and leave a take on air" {
  sim.set_max_delay(0ms)
  HouseClock.set(at("10:00:00:00"))
  (first, second) = tasks.all(
    () => play("10:00:00:00", [("program", "remote")]),
    () => play("10:00:01:03", [("program", "ads")]),
  )

  expect Studio.landed == ["program=remote", "program=studio", "program=ads", "program=remote"]
  expect first == :rolled_back(server_refused) and second == first
}
