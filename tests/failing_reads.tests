// Interrupts salvos whose devices have trouble with reads, but still take what they're sent. It
// uses only what the package's users see.

import salvo { Ending, TakeFailure }
import sim
import system { FakeLog }
import tasks
import salvo/devices { Devices, change }
import ./helpers/interrupting { Interruption, interrupt }
import ./helpers/salvos { play, server_take }
import ./helpers/studio { Rack, ScriptedDevices, Studio }

with salvo, Studio = Rack {}, Log = FakeLog.new()
with Devices = ScriptedDevices {}

// How a control behaves as it's undone. Its name is its position among the routes.
data Route { read_time: Duration = 0s, set_time: Duration = 0s, is_taken_over: Bool = false }

// Turns each route on, and then has a take that's refused after a wait.
fn play_routes(routes: [Route], wait: Duration) -> Ending {
  for index, route in routes {
    state = if route.is_taken_over { "slate" } else { "on" }
    Studio.script("{index}?", [:acts])
    Studio.script("{index}?", [:lags(route.read_time), :shows(state)])
    Studio.script("{index}=off", [:lags(route.set_time), :acts])
  }

  play(() => List.filled_by(routes.size, index => change("{index}", "on")) + [server_take(wait)])
}

fn undos_sent() -> List<Text> { Studio.sent.filter(set => not set.ends_with("=on")) }

// The interruption comes either during the last take, or during the first undo.
fn play_interrupted(routes: [Route]) -> Ending {
  interrupt(each(Interruption.all), 10s, () => play_anywhere(routes))
}

// In a cleanup of the program's, the interruption doesn't end the last take's wait.
fn play_anywhere(routes: [Route]) -> Ending {
  if each(false, true) {
    as_cleanup(() => play_routes(routes, each(10_010ms, 9990ms)))
  } else {
    play_routes(routes, each(1h, 9990ms))
  }
}

test "a read that hangs leaves time for the old state to be sent and confirmed" {
  expect play_interrupted([Route { read_time: 1m, set_time: 3s }]) is :rolled_back(_)
  expect undos_sent() == ["0=off"]
}

test "a read that's merely slow still protects an operator's change after an interruption" {
  ending = play_interrupted([Route {}, Route { read_time: 1s, is_taken_over: true }])
  expect ending is :needs_operator(_, [TakeFailure { name: "1 to on", fault: :refused(_) }])
  expect undos_sent() == ["0=off"]
}

test "until its task is interrupted, a read has no limit" {
  expect play_routes([Route { read_time: 1m, is_taken_over: true }], 1s) is :needs_operator(_, [_])
  expect undos_sent().is_empty()
}

test "a program can allow a rollback longer than the 5 seconds after an interruption" {
  routes = List.filled(3, Route { read_time: 1s, set_time: 4s })
  ending = tasks.limit_waits(1s, () => tasks.uncanceled(30s, () => play_routes(routes, 2s)))
  expect ending is :rolled_back(_) and undos_sent() == ["2=off", "1=off", "0=off"]
}

// Some neighboring routes that behave alike.
data Bank { reads_hang: Bool, sets_hang: Bool, is_taken_over: Bool, size: BankSize }

type BankSize = Int where 1 <= it <= 16
type Banks = List<Bank> where it.size <= 5

test "whatever hangs, each old state is sent unless its control is seen to have changed" (
  banks: Banks,
) {
  routes = banks.flat_map(bank => List.filled(bank.size, Route {
    read_time: if bank.reads_hang { 1m } else { 0s },
    set_time: if bank.sets_hang { 1h } else { 0s },
    is_taken_over: bank.is_taken_over,
  }))

  var sent = List<Text>(), failed = List<Text>()
  for index, route in reverse routes {
    is_seen = route.is_taken_over and route.read_time == 0s
    if not is_seen { sent.push("{index}=off") }
    if is_seen or route.set_time > 0s { failed.push("{index} to on") }
  }

  ending = play_interrupted(routes)
  expect undos_sent() == sent
  match ending {
    :committed => panic("the last take fails")
    :rolled_back(_) => expect failed.is_empty()
    :needs_operator(_, failed_undos) => expect failed_undos.map(undo => undo.name) == failed
  }
}

test "a thousand reads that hang don't use up the time for sending" {
  sim.set_max_delay(0ms)  // Or each set takes 2 ms, which is more than its share.
  expect play_interrupted(List.filled(1000, Route { read_time: 1m })) is :rolled_back(_)
  expect undos_sent().size == 1000
}
