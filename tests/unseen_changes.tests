// Shows a limit that README.md gives: a change that someone else makes between a take's read and
// its send can't be seen, so the undo restores the state that was read. It uses only what the
// package's users see.

import salvo
import sim
import tasks
import salvo/devices { Devices, change }
import ./helpers/salvos { play, server_refused, server_take }
import ./helpers/studio { Rack, ScriptedDevices, Studio }

with salvo, Studio = Rack {}
with Devices = ScriptedDevices {}

test "an operator's cut between a change's read and its send is lost in a rollback" {
  sim.set_max_delay(0ms)
  Studio.slow_down(50ms)
  (ending, _) = tasks.all(
    () => play(() => [change("program", "remote"), server_take()]),
    () => {
      _ = tasks.sleep(75ms)
      Studio.switch("program", "slate")
    },
  )

  expect Studio.landed == ["program=slate", "program=remote", "program=studio"]
  expect ending == :rolled_back(server_refused)
}

test "two schedules that share a control can both roll back, and leave a take on air" {
  sim.set_max_delay(0ms)
  Studio.slow_down(50ms)
  (first, second) = tasks.all(
    () => play(() => [change("program", "remote"), server_take()]),
    () => play(() => [change("program", "ads"), server_take()], due: "10:00:01:03"),
  )

  expect Studio.landed == ["program=remote", "program=studio", "program=ads", "program=remote"]
  expect first == :rolled_back(server_refused) and second == first
}
