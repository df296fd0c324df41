import runs
import sim
import ./firing { Ending, TakeFailure }
import ./tests/helpers/interrupting { Interruption, interrupt }
import ./tests/helpers/salvos { takes_for }

with devices

fn fire(changes: [(Str, Str)]) -> Ending { runs.keeping(() => firing.fire(takes_for(changes))) }

test "a rollback restores what each take replaced, even on a control that was set twice" {
  Devices.add("program", "studio")
  Devices.add("logo", "off", :refuses("locked"))
  ending = fire([("program", "black"), ("program", "remote"), ("logo", "on")])
  expect ending == :rolled_back(TakeFailure { name: "logo to on", fault: :refused("locked") })
  expect Devices.changes == ["program=black", "program=remote", "program=black", "program=studio"]
}

test "a control that can't be read isn't set" {
  expect fire([("missing", "on")]) is :rolled_back(_)
  expect Devices.set never called
}

test "a change that isn't answered is set back, and still needs an operator" {
  Devices.add("program", "studio")
  Devices.add("logo", "off", :silent)
  expect fire([("program", "remote"), ("logo", "on")]) is :needs_operator(_, [])
  expect Devices.changes == ["program=remote", "logo=on", "logo=off", "program=studio"]
}

test "a change is set back even if a cancel or a deadline is why it wasn't answered" {
  Devices.add("program", "studio")
  Devices.add("server", "stopped", :slow(2s))
  ending = interrupt(each(Interruption.all), 1s, () => fire([
    ("program", "remote"),
    ("server", "playing"),
  ]))
  expect ending is :needs_operator(TakeFailure { name: "server to playing", .. }, [])
  expect Devices.changes == ["program=remote", "server=playing", "server=stopped", "program=studio"]
}

test "a device that hangs doesn't keep an interrupted salvo's other takes on air" {
  Devices.add("program", "studio")
  Devices.add("server", "stopped", :slow(1h))
  ending = interrupt(each(Interruption.all), 1s, () => fire([
    ("program", "remote"),
    ("server", "playing"),
  ]))
  expect ending is :needs_operator(TakeFailure { name: "server to playing", .. }, [])
  expect Devices.states.get("program") == "studio"
}

test "a slow control takes simulated time" {
  sim.set_max_delay(0ms)
  Devices.add("server", "stopped", :slow(2s))
  start = Clock.monotonic()
  expect fire([("server", "playing")]) == :committed
  expect Clock.monotonic() - start == 2s
}

test "whatever is lost or delayed, the air is as the ending says" {
  Devices.add("program", "studio")
  Devices.add("logo", "off")
  Devices.add("audio", "studio", each(:works, :refuses("locked")))
  before = Devices.states
  changes: [(Str, Str)] = [("program", "remote"), ("logo", "on"), ("audio", "remote")]
  ending = simulate(() => fire(changes))
  match ending {
    :committed => expect changes.all(((control, state)) => Devices.states.get(control) == state)
    :rolled_back(_) => expect Devices.states == before
    :needs_operator(cause, failed_undos) => {
      // Only the controls that it names may have been left changed.
      for (control, state) in changes {
        name = "{control} to {state}"
        is_named = cause.name == name or failed_undos.any(undo => undo.name == name)
        expect is_named or Devices.states.get(control) == before.get(control)
      }
    }
  }
}
