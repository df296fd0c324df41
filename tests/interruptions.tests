// What a cancel or a deadline does to a salvo: to its takes, to a change that has to be set back,
// to its undos and the reads before them, and to all of those when it's fired from a cleanup. It
// uses only what the package's users see.

import salvo { Ending, HouseClock, Salvo, Take, TakeFailure }
import sim
import system { FakeLog }
import tasks
import salvo/devices { Devices, FakeDevices, change }
import ./helpers/interrupting { Interruption, interrupt }
import ./helpers/journal { Behavior, Journal, Notebook, scripted }
import ./helpers/salvos { is_only_doubt, play, server_refused, server_take, takes_for }
import ./helpers/studio { Rack, ScriptedDevices, Step, Studio }
import ./helpers/times { at }

with salvo, Journal = Notebook {}, Studio = Rack {}, Log = FakeLog.new()
with Devices = ScriptedDevices {}

fn failed_undos(ending: Ending) -> List<Text> {
  match ending {
    :committed => panic("the last take fails")
    :rolled_back(_) => []
    :needs_operator(_, failures) => failures.map(undo => undo.name)
  }
}

// ---- Takes

test "a salvo that's interrupted by a deadline is still rolled back" {
  ending = interrupt(:deadline, 1s, () => play(() => [
    scripted("a"),
    scripted("b", :hangs),
    scripted("c"),
  ]))
  expect ending is :rolled_back(TakeFailure { name: "b", .. })
  expect Journal.lines == ["run a", "run b", "restore old a"]
}

test "a take that's cut short isn't reported as on air, even if it doesn't say so" {
  position = each(0..3)
  ending = interrupt(each(Interruption.all), 1s, () => play(() => {
    List.filled_by(position, index => scripted("{index}")) + [scripted("{position}", :fades)]
  }))

  expect is_only_doubt(ending, "{position}")
  expect Journal.lines.count(line => line.starts_with("restore")) == position
}

test "a time limit that a take sets for itself doesn't count as cutting it short" {
  ending = play(() => [
    Take { name: "a", run: () => tasks.limit_waits(1s, () => "{tasks.sleep(1h)}"), undo: _ => {} },
  ])
  expect ending == :committed
}

// ---- Setting a change back

test "a change is set back even if a cancel or a deadline is why it wasn't answered"
    with Devices = FakeDevices.new() {
  Devices.add("program", "studio")
  Devices.add("server", "stopped", :slow(2s))
  changes: [(Str, Str)] = [("program", "remote"), ("server", "playing")]
  ending = interrupt(each(Interruption.all), 1s, () => play(() => takes_for(changes)))
  expect ending is :needs_operator(TakeFailure { name: "server to playing", .. }, [])
  expect Devices.changes == ["program=remote", "server=playing", "server=stopped", "program=studio"]
}

test "a device that hangs doesn't keep an interrupted salvo's other takes on air"
    with Devices = FakeDevices.new() {
  Devices.add("program", "studio")
  Devices.add("server", "stopped", :slow(1h))
  changes: [(Str, Str)] = [("program", "remote"), ("server", "playing")]
  ending = interrupt(each(Interruption.all), 1s, () => play(() => takes_for(changes)))
  expect ending is :needs_operator(TakeFailure { name: "server to playing", .. }, [])
  expect Devices.states.get("program") == "studio"
}

const two_changes: [(Str, Str)] = [("logo", "on"), ("program", "remote")]

fn landed_by_deadline(limit: Duration) -> List<Text> {
  sim.set_max_delay(0ms)
  Studio.usual_set = [:waits(20ms), :acts, :settles(40ms)]
  ending = interrupt(:deadline, limit, () => play(() => takes_for(two_changes)))
  expect is_only_doubt(ending, "program to remote")
  Studio.landed
}

test landed_by_deadline {
  100ms => ["logo=on", "program=remote", "program=studio", "logo=off"]
  70ms  => ["logo=on", "program=studio", "logo=off"]
}

test "a change that's confirmed isn't set back, if no wait of its provider's was cut short" {
  sim.set_max_delay(0ms)
  Studio.usual_set = [:shields(20ms), :acts, :shields(40ms)]
  limit = each(10ms, 30ms)
  ending = interrupt(each(Interruption.all), limit, () => play(() => [change("program", "remote")]))
  expect ending == :committed and Studio.sent == ["program=remote"]
}

fn each_wait() -> Step { each(:waits(20ms), :settles(20ms), :shields(20ms)) }

fn each_step() -> Step {
  if each(true, false) { each_wait() } else { each(:refuses("locked"), :gives_up, :panics) }
}

// The interruption comes in each of the three waits, as each one ends, or not at all.
test "whatever its provider does, a change is set back once exactly if it's sent and unconfirmed" {
  sim.set_max_delay(0ms)
  sim.allow_panics(2)
  Studio.script("program?", [each_wait(), :acts])
  Studio.script("program=remote", [each_step(), :acts, each_step()])
  Studio.script("program=studio", each([:acts], [:acts, :panics], [:acts, :waits(1h)]))
  limit = each(10ms, 20ms, 30ms, 40ms, 50ms, 60ms, 1m)
  ending = interrupt(each(Interruption.all), limit, () => play(() => takes_for(two_changes)))

  // A set that's interrupted before it reaches the provider has still been tried.
  tried = Devices.set.calls.map(call => "{call.args.control}={call.args.state}")
  if ending == :committed {
    expect Studio.landed == ["logo=on", "program=remote"] and tried == Studio.landed
  } else if ending is :rolled_back(_) {
    expect tried.filter(set => set != "program=remote") == ["logo=on", "logo=off"]
  } else {
    expect is_only_doubt(ending, "program to remote")
    expect tried == ["logo=on", "program=remote", "program=studio", "logo=off"]
    expect Studio.state("program") == "studio" and Studio.state("logo") == "off"
  }
}

// ---- Undos

test "the last undo may use all of the time that's left after a deadline" {
  ending = interrupt(:deadline, 1s, () => play(() => [
    scripted("a", undo: :dawdles),
    scripted("b", :hangs),
  ]))
  expect ending is :rolled_back(_)
}

test "undos that hang leave time for the others, whenever the salvo is interrupted" {
  // The interruption comes either during the last take, or during the first undo.
  last: Behavior = each(:hangs, :refuses)
  ending = interrupt(each(Interruption.all), 1s, () => play(() => [
    scripted("a"),
    scripted("b", undo: :hangs),
    scripted("c", undo: :hangs),
    scripted("d", last),
  ]))

  expect failed_undos(ending) == ["c", "b"]
  expect Journal.lines[4..] == ["restore old c", "restore old b", "restore old a"]
}

test "a router that hangs on every route doesn't keep an interrupted salvo's other takes on air" {
  sim.set_max_delay(0ms)
  ending = interrupt(:deadline, 1s, () => play(() => {
    var takes: List<Take> = [scripted("logo", undo: :lags)]
    for index in 0..16 { takes.push(scripted("route {index}", undo: :hangs)) }
    takes + [scripted("last route", :hangs)]
  }))

  expect ending is :needs_operator(_, _) and not failed_undos(ending).has("logo")
  expect Journal.lines.last() == "restore old logo"
}

test "an undo that's cut short needs an operator, even if it doesn't say so" {
  ending = interrupt(:deadline, 1s, () => play(() => [
    scripted("a"),
    scripted("b", undo: :fades),
    scripted("c", :hangs),
  ]))
  expect ending is :needs_operator(_, [TakeFailure { name: "b", fault: :unconfirmed(_) }])
}

test "an undo that doesn't wait still counts as done when no time is left" {
  ending = interrupt(:deadline, 1s, () => play(() => [
    Take { name: "a", run: () => "", undo: _ => {} },
    Take { name: "b", run: () => as_cleanup(() => "{tasks.sleep(1h)}"), undo: _ => {} },
    scripted("c"),
  ]))
  expect ending is :rolled_back(TakeFailure { name: "c", .. })
}

test "a hundred routes at 20 ms a call are all undone after a deadline" {
  sim.set_max_delay(0ms)
  Studio.slow_down(20ms)
  ending = interrupt(:deadline, 20s, () => play(() => {
    List.filled_by(100, index => change("{index}", "on")) + [server_take(1h)]
  }))

  expect Studio.landed[100..] == List.filled_by(100, index => "{99 - index}=off")
  expect ending == :rolled_back(server_refused)
}

// The takes that a salvo has on one device, whose undos all behave alike.
data Device { undo: Undo, takes: GroupSize }

type Undo = Behavior where it is :works | :lags | :refuses | :hangs | :fades
type GroupSize = Int where 1 <= it <= 16
type FewDevices = List<Device> where it.size <= 5

fn undos_of(devices: [Device]) -> List<Undo> {
  devices.flat_map(device => List.filled(device.takes, device.undo))
}

// Has a take for each undo, and then one that fails.
fn play_undos(undos: [Undo], last: Behavior) -> Ending {
  play(() => {
    takes = List.filled_by(undos.size, index => scripted("{index}", undo: undos[index]))
    takes + [scripted("last", last)]
  })
}

fn expect_only_broken_undos_to_fail(undos: [Undo], ending: Ending) {
  var restores = List<Text>(), broken = List<Text>()
  for index, undo in reverse undos {
    restores.push("restore old {index}")
    if undo is not (:works | :lags) { broken.push("{index}") }
  }

  expect Journal.lines[undos.size + 1..] == restores
  expect failed_undos(ending) == broken
}

test "after an interruption, every undo that can work does, whatever the others do" (
  devices: FewDevices,
  how: Interruption,
  last_hangs: Bool,
) {
  sim.set_max_delay(0ms)
  undos = undos_of(devices)
  ending = interrupt(how, 1s, () => play_undos(undos, if last_hangs { :hangs } else { :refuses }))
  expect_only_broken_undos_to_fail(undos, ending)
}

// ---- The read before an undo

// How a control behaves as it's undone. Its name is its position among the routes.
data Route { read_time: Duration = 0s, set_time: Duration = 0s, is_taken_over: Bool = false }

// Turns each route on, and then has a take that's refused after a wait.
fn play_routes(routes: [Route], wait: Duration) -> Ending {
  for index, route in routes {
    state = if route.is_taken_over { "slate" } else { "on" }
    Studio.script("{index}?", [:acts])
    Studio.script("{index}?", [:lags(route.read_time), :shows(state)])
    Studio.script("{index}=off", [:lags(route.set_time), :acts])
  }

  play(() => List.filled_by(routes.size, index => change("{index}", "on")) + [server_take(wait)])
}

fn undos_sent() -> List<Text> { Studio.sent.filter(set => not set.ends_with("=on")) }

// The interruption comes either during the last take, or during the first undo.
fn play_interrupted(routes: [Route]) -> Ending {
  interrupt(each(Interruption.all), 10s, () => play_anywhere(routes))
}

// In a cleanup of the program's, the interruption doesn't end the last take's wait.
fn play_anywhere(routes: [Route]) -> Ending {
  if each(false, true) {
    as_cleanup(() => play_routes(routes, each(10_010ms, 9990ms)))
  } else {
    play_routes(routes, each(1h, 9990ms))
  }
}

test "a read that hangs after an interruption leaves time for the old state to be sent" {
  expect play_interrupted([Route { read_time: 1m, set_time: 3s }]) is :rolled_back(_)
  expect undos_sent() == ["0=off"]
}

test "a read that's merely slow still protects an operator's change after an interruption" {
  ending = play_interrupted([Route {}, Route { read_time: 1s, is_taken_over: true }])
  expect ending is :needs_operator(_, [TakeFailure { name: "1 to on", fault: :refused(_) }])
  expect undos_sent() == ["0=off"]
}

test "until its task is interrupted, the read before an undo has no limit" {
  expect play_routes([Route { read_time: 1m, is_taken_over: true }], 1s) is :needs_operator(_, [_])
  expect undos_sent().is_empty()
}

test "a time limit that a program puts on a change's undo leaves time to send the old state" {
  Studio.script("logo?", [:acts])
  Studio.script("logo?", [:waits(1h)])
  ending = play(() => {
    logo = change("logo", "on")
    [Take { ..logo, undo: was => tasks.limit_waits(2s, () => logo.undo(was)) }, server_take()]
  })

  expect ending is :rolled_back(_) and Studio.landed == ["logo=on", "logo=off"]
}

test "a program can allow a rollback longer than the 5 seconds after an interruption" {
  routes = List.filled(3, Route { read_time: 1s, set_time: 4s })
  ending = tasks.limit_waits(1s, () => tasks.uncanceled(30s, () => play_routes(routes, 2s)))
  expect ending is :rolled_back(_) and undos_sent() == ["2=off", "1=off", "0=off"]
}

// Some neighboring routes that behave alike.
data Bank { reads_hang: Bool, sets_hang: Bool, is_taken_over: Bool, size: GroupSize }

type Banks = List<Bank> where it.size <= 5

test "whatever hangs, each old state is sent unless its control is seen to have changed" (
  banks: Banks,
) {
  routes = banks.flat_map(bank => List.filled(bank.size, Route {
    read_time: if bank.reads_hang { 1m } else { 0s },
    set_time: if bank.sets_hang { 1h } else { 0s },
    is_taken_over: bank.is_taken_over,
  }))

  var sent = List<Text>(), failed = List<Text>()
  for index, route in reverse routes {
    is_seen = route.is_taken_over and route.read_time == 0s
    if not is_seen { sent.push("{index}=off") }
    if is_seen or route.set_time > 0s { failed.push("{index} to on") }
  }

  ending = play_interrupted(routes)
  expect undos_sent() == sent
  expect failed_undos(ending) == failed
}

test "a thousand reads that hang don't use up the time for sending" {
  sim.set_max_delay(0ms)  // Or each set takes 2 ms, which is more than its share.
  expect play_interrupted(List.filled(1000, Route { read_time: 1m })) is :rolled_back(_)
  expect undos_sent().size == 1000
}

// ---- Salvos that are fired from a program's cleanup, where a cancel doesn't end any wait

const close_down_changes: [(Str, Str)] = [
  ("program", "slate"),
  ("logo", "on"),
  ("audio", "on"),
  ("keyer", "on"),
]

// The program's cleanup begins after `start`, and it's canceled after `limit`.
fn close_down(start: Duration, limit: Duration) -> Ending {
  sim.set_max_delay(0ms)
  Studio.slow_down(50ms)
  HouseClock.set(at("10:00:00:00"))
  interrupt(:cancel, limit, () => salvo.with_schedule(:fps_25, (edit schedule) => {
    takes = takes_for(close_down_changes)
    id = schedule.add(Salvo { name: "close-down", at: at("23:00:00:00"), window: 0, takes })
    _ = tasks.sleep(start)
    :fired(ending) = as_cleanup(() => schedule.fire_now(id)).outcome else panic("it's on time")
    ending
  }))
}

test "in a cleanup, only the undo that hangs fails, whether the cancel comes before or during it" {
  Studio.script("keyer=on", [:waits(50ms), :refuses("locked")])
  Studio.script("audio=off", [:waits(1h)])
  expect close_down(start: each(1h, 0s), limit: 1s)
    is :needs_operator(TakeFailure { name: "keyer to on", fault: :refused(_) }, [
      TakeFailure { name: "audio to on", .. },
    ])
  expect Studio.landed == ["program=slate", "logo=on", "audio=on", "logo=off", "program=studio"]
}

test "in a cleanup, a device that hangs as its change is set back leaves time for the undos" {
  Studio.script("audio=on", [:acts, :gives_up])
  Studio.script("audio=off", [:waits(1h)])
  expect close_down(start: each(1h, 0s), limit: 1s)
    is :needs_operator(TakeFailure { name: "audio to on", fault: :unconfirmed(_) }, [])
  expect Studio.landed == ["program=slate", "logo=on", "audio=on", "logo=off", "program=studio"]
}

test "in a cleanup, a take that hangs uses all of the time, and leaves the earlier ones on air" {
  Studio.script("audio=on", [:waits(1h)])
  start = Clock.monotonic()
  ending = close_down(start: 1h, limit: 1s)
  expect Clock.monotonic() - start == 1s + 5s
  expect Studio.landed == ["program=slate", "logo=on"]
  expect ending is :needs_operator(TakeFailure { name: "audio to on", fault: :unconfirmed(_) }, _)
  expect failed_undos(ending) == ["logo to on", "program to slate"]
}

test "in a cleanup, a slow take isn't limited to a share" {
  Studio.script("audio=on", [:waits(4s), :acts])
  expect close_down(start: each(1h, 0s), limit: 1s) == :committed
}

// The program's cleanup begins before the interruption, as it comes or well after it.
test "in a cleanup, every undo that can work does, whatever the others do" (
  devices: FewDevices,
  how: Interruption,
) {
  sim.set_max_delay(0ms)
  undos = undos_of(devices)
  start = each(0s, 987ms, 1s, 3s)
  ending = interrupt(how, 1s, () => as_cleanup(() => {
    _ = tasks.sleep(start)
    play_undos(undos, :refuses)
  }))

  expect_only_broken_undos_to_fail(undos, ending)
}
