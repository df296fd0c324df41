// Rolls salvos back while an operator or another schedule uses the same controls. It uses only
// what the package's users see.

import salvo { Ending, Fault, Take, TakeFailure }
import sim
import system { FakeLog }
import tasks
import salvo/devices { Devices, change }
import ./helpers/salvos { is_only_doubt, play, server_refused, server_take, takes_for }
import ./helpers/studio { Rack, ScriptedDevices, Studio }

with salvo, devices, Studio = Rack {}, Log = FakeLog.new()

fn set_up() {
  Devices.add("program", "studio")
  Devices.add("logo", "off")
}

// The operator acts while the server take is waiting.
fn play_beside(changes: [(Str, Str)], operator: concurrent fn()) -> Ending {
  tasks.all(
    () => play(() => takes_for(changes) + [server_take()]),
    () => {
      _ = tasks.sleep(500ms)
      operator()
    },
  ).0
}

fn left_alone(name: Str, found: Str) -> TakeFailure {
  TakeFailure { name, fault: :refused("it has since been changed to {found}") }
}

test "a rollback leaves an operator's change on air, says so, and undoes the rest" {
  set_up()
  ending =
    play_beside([("logo", "on"), ("program", "remote")], () => _ = Devices.set("program", "slate"))
  expect Devices.changes == ["logo=on", "program=remote", "program=slate", "logo=off"]
  expect ending == :needs_operator(server_refused, [left_alone("program to remote", "slate")])
}

test "of two salvos that overlap on a control, the one that's left on air needs an operator" {
  set_up()
  (first, second) = tasks.all(
    () => play(() => [change("program", "remote"), server_take()]),
    () => play(() => [change("program", "ads"), server_take()], due: "10:00:00:12"),
  )
  expect Devices.changes == ["program=remote", "program=ads", "program=remote"]
  expect first == :needs_operator(server_refused, [left_alone("program to remote", "ads")])
  expect second == :rolled_back(server_refused)
}

test "a salvo's own changes to a control are undone, even if it can no longer be read" {
  set_up()
  unanswered = each(0, 2)
  ending = play_beside([("program", "remote"), ("program", "ads")], () => {
    for _ in 0..unanswered { Devices.read.answer_next(:no_answer) }
  })

  expect Devices.changes == ["program=remote", "program=ads", "program=remote", "program=studio"]
  expect ending == :rolled_back(server_refused)
}

const changed_twice: [(Str, Str)] = [("logo", "on"), ("program", "black"), ("program", "ads")]

test "a control that's found changed is sent nothing more, even if it shows an earlier change" {
  set_up()
  ending = play_beside(changed_twice, () => _ = Devices.set("program", "black"))
  expect Devices.changes == ["logo=on", "program=black", "program=ads", "program=black", "logo=off"]
  expect ending == :needs_operator(server_refused, [
    left_alone("program to ads", "black"),
    left_alone("program to black", "black"),
  ])
}

test "a control that's found changed is sent nothing more, even if it can no longer be read" {
  set_up()
  ending = play_beside(changed_twice, () => {
    _ = Devices.set("program", "slate")
    Devices.read.answer_next(:state("slate"))
    Devices.read.answer_next(:no_answer)
  })

  expect Devices.changes == ["logo=on", "program=black", "program=ads", "program=slate", "logo=off"]
  expect ending == :needs_operator(server_refused, [
    left_alone("program to ads", "slate"),
    left_alone("program to black", "slate"),
  ])
}

test "an undo that its device refuses or doesn't answer doesn't stop the control's earlier undo" {
  set_up()
  ending = play_beside([("program", "black"), ("program", "ads")], () => {
    Devices.set.answer_next(each(:refused("busy"), :no_answer))
    Devices.read.answer_next(:state("ads"))
    Devices.read.answer_next(:no_answer)
  })

  expect Devices.changes == ["program=black", "program=ads", "program=studio"]
  expect ending is :needs_operator(_, [TakeFailure { name: "program to ads", .. }])
}

test "changes that a program has adapted are still left alone once their control is found changed" {
  set_up()
  ending = play(() => {
    ads = change("program", "ads")
    [
      Take { ..change("program", "black"), name: "fade" },
      Take {
        ..ads,
        undo: replaced => {
          _ = Devices.set("program", "black")  // An operator gets there first.
          ads.undo(replaced)
        },
      },
      change("missing", "on"),
    ]
  })

  expect Devices.changes == ["program=black", "program=ads", "program=black"]
  expect ending is :needs_operator(_, [_, TakeFailure { name: "fade", .. }])
}

test "a program's own take is only spared by a rollback if it names its control" {
  set_up()
  control: Text? = each(some("program"), none)
  _ = play(() => [
    Take { name: "own", run: () => "", undo: _ => _ = Devices.set("program", "undone"), control },
    change("program", "ads"),
    Take {
      name: "refused",
      run: () => {
        _ = Devices.set("program", "slate")  // An operator steps in.
        fail Fault.refused("locked")
      },
      undo: _ => {},
    },
  ])

  expect Devices.states.get("program") == if control is none { "undone" } else { "slate" }
}

type Control = program | logo
type State = studio | remote | slate
type Changes = List<(Control, State)> where it.size <= 5

test "whatever anyone else changes, a rollback undoes a control until it finds it changed" (
  own: Changes,
  others: Changes,
) {
  set_up()
  var air = copy Devices.states, replaced = List<Text>()
  for (control, state) in own { replaced.push(replace(edit air[control.name], state.name)) }
  for (control, state) in others { air[control.name] = state.name }

  var sent = List<Text>(), failed_undos = List<TakeFailure>(), found_changed = Set<Control>()
  for index, (control, state) in reverse own {
    if air[control.name] == state.name and not found_changed.has(control) {
      air[control.name] = replaced[index]
      sent.push("{control.name}={replaced[index]}")
    } else {
      found_changed.add(control)
      failed_undos.push(left_alone("{control.name} to {state.name}", air[control.name]))
    }
  }

  ending = play_beside(own.map(((control, state)) => (control.name, state.name)), () => {
    for (control, state) in others { _ = Devices.set(control.name, state.name) }
  })

  expect Devices.changes[own.size + others.size..] == sent
  if failed_undos.is_empty() {
    expect ending == :rolled_back(server_refused)
  } else {
    expect ending == :needs_operator(server_refused, failed_undos)
  }
}

// ---- The limits that README.md gives

test "an operator's cut between a change's read and its send is lost in a rollback"
    with Devices = ScriptedDevices {} {
  sim.set_max_delay(0ms)
  Studio.slow_down(50ms)
  (ending, _) = tasks.all(
    () => play(() => [change("program", "remote"), server_take()]),
    () => {
      _ = tasks.sleep(75ms)
      Studio.switch("program", "slate")
    },
  )

  expect Studio.landed == ["program=slate", "program=remote", "program=studio"]
  expect ending == :rolled_back(server_refused)
}

test "two schedules that share a control can both roll back, and leave a take on air"
    with Devices = ScriptedDevices {} {
  sim.set_max_delay(0ms)
  Studio.slow_down(50ms)
  (first, second) = tasks.all(
    () => play(() => [change("program", "remote"), server_take()]),
    () => play(() => [change("program", "ads"), server_take()], due: "10:00:01:03"),
  )

  expect Studio.landed == ["program=remote", "program=studio", "program=ads", "program=remote"]
  expect first == :rolled_back(server_refused) and second == first
}

test "setting back an unconfirmed change overwrites an operator's cut"
    with Devices = ScriptedDevices {} {
  Studio.script("program=remote", [:acts, :waits(1s), :gives_up])
  (ending, _) = tasks.all(
    () => play(() => [change("logo", "on"), change("program", "remote")]),
    () => {
      _ = tasks.sleep(500ms)
      Studio.switch("program", "slate")
    },
  )

  expect Studio.landed
    == ["logo=on", "program=remote", "program=slate", "program=studio", "logo=off"]
  expect is_only_doubt(ending, "program to remote")
}

const keyer_locked = TakeFailure { name: "keyer to on", fault: :refused("locked") }

test "a control that's read back in capitals looks changed, and is left on air"
    with Devices = ScriptedDevices {} {
  Studio.script("program?", [:shows("STUDIO")])
  Studio.script("program?", [:shows("REMOTE")])
  Studio.script("keyer=on", [:refuses("locked")])
  ending = play(() => [change("logo", "on"), change("program", "remote"), change("keyer", "on")])
  expect Studio.landed == ["logo=on", "program=remote", "logo=off"]
  expect ending == :needs_operator(keyer_locked, [left_alone("program to remote", "REMOTE")])
}

test "a device that refuses an undo in the package's own words is taken to have been changed"
    with Devices = ScriptedDevices {} {
  Studio.script("program=black", [:acts])
  Studio.script("program=black", [:refuses("it has since been changed to slate")])
  Studio.script("keyer=on", [:refuses("locked")])
  ending = play(() => takes_for(changed_twice) + [change("keyer", "on")])
  expect Studio.landed == ["logo=on", "program=black", "program=ads", "logo=off"]
  expect ending == :needs_operator(keyer_locked, [
    left_alone("program to ads", "slate"),
    left_alone("program to black", "slate"),
  ])
}
