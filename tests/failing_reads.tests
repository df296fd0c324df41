// Interrupts salvos whose devices have trouble with reads, but still take what they're sent. It
// uses only what the package's users see.

import salvo { Ending, TakeFailure }
import sim { Sim }
import system { FakeLog }
import tasks
import salvo/devices { Devices, change }
import ./helpers/interrupting { Interruption, interrupt }
import ./helpers/salvos { play, server_take }

type Reading = answers | lags | hangs | panics

data Route { reading: Reading, set_time: Duration = 0s, is_taken_over: Bool = false }

// A control's name is its route's position. Every route works until the rollback begins.
shared type Router { routes: List<Route> = [], taken: Int = 0, sent: List<Int> = [] }

fn position(control: Str) -> Int { control.to_int() else panic("a control's name is a number") }

Router is Devices {
  fn read(self, control: Str) -> Devices.read {
    if @taken < @routes.size { return :state("off") }
    route = @routes[position(control)]
    match route.reading {
      :answers => {}
      :lags => Sim.delay(1000)
      :hangs => Sim.delay(60_000)
      :panics => panic("a bug in a provider")
    }

    :state(if route.is_taken_over { "slate" } else { "on" })
  }

  fn set(edit self, control: Str, state: Str) -> Devices.set {
    if state == "off" {
      @sent.push(position(control))
      Sim.delay(@routes[position(control)].set_time.ms())
    } else {
      @taken += 1
    }

    :done
  }
}

with salvo, Devices = Router {}, Log = FakeLog.new()

// Turns each route on, and then has a take that's refused after a wait.
fn play_routes(routes: [Route], wait: Duration) -> Ending {
  Devices.routes = routes
  play(() => List.filled_by(routes.size, index => change("{index}", "on")) + [server_take(wait)])
}

// The interruption comes either during the last take, or during the first undo.
fn play_interrupted(routes: [Route]) -> Ending {
  interrupt(each(Interruption.all), 10s, () => play_anywhere(routes))
}

// In a cleanup of the program's, the interruption doesn't end the last take's wait.
fn play_anywhere(routes: [Route]) -> Ending {
  if each(false, true) {
    as_cleanup(() => play_routes(routes, each(10_010ms, 9990ms)))
  } else {
    play_routes(routes, each(1h, 9990ms))
  }
}

test "a read that hangs leaves time for the old state to be sent and confirmed" {
  expect play_interrupted([Route { reading: :hangs, set_time: 3s }]) is :rolled_back(_)
  expect Devices.sent == [0]
}

test "a read that's merely slow still protects an operator's change after an interruption" {
  ending =
    play_interrupted([Route { reading: :answers }, Route { reading: :lags, is_taken_over: true }])
  expect ending is :needs_operator(_, [TakeFailure { name: "1 to on", fault: :refused(_) }])
  expect Devices.sent == [0]
}

test "until its task is interrupted, a read has no limit" {
  expect play_routes([Route { reading: :hangs, is_taken_over: true }], 1s)
    is :needs_operator(_, [_])
  expect Devices.sent.is_empty()
}

test "a read that panics doesn't keep the old state from being sent" {
  sim.allow_panics(1)
  expect play_routes([Route { reading: :panics }], 1s) is :rolled_back(_)
  expect Devices.sent == [0]
}

test "a program can allow a rollback longer than the 5 seconds after an interruption" {
  routes = List.filled(3, Route { reading: :lags, set_time: 4s })
  ending = tasks.limit_waits(1s, () => tasks.uncanceled(30s, () => play_routes(routes, 2s)))
  expect ending is :rolled_back(_) and Devices.sent == [2, 1, 0]
}

// Some neighboring routes that behave alike.
data Bank { reads_hang: Bool, sets_hang: Bool, is_taken_over: Bool, size: BankSize }

type BankSize = Int where 1 <= it <= 16
type Banks = List<Bank> where it.size <= 5

test "whatever hangs, each old state is sent unless its control is seen to have changed" (
  banks: Banks,
) {
  routes = banks.flat_map(bank => List.filled(bank.size, Route {
    reading: if bank.reads_hang { :hangs } else { :answers },
    set_time: if bank.sets_hang { 1h } else { 0s },
    is_taken_over: bank.is_taken_over,
  }))

  var sent = List<Int>(), failed = List<Text>()
  for index, route in reverse routes {
    is_seen = route.is_taken_over and route.reading is :answers
    if not is_seen { sent.push(index) }
    if is_seen or route.set_time > 0s { failed.push("{index} to on") }
  }

  ending = play_interrupted(routes)
  expect Devices.sent == sent
  match ending {
    :committed => panic("the last take fails")
    :rolled_back(_) => expect failed.is_empty()
    :needs_operator(_, failed_undos) => expect failed_undos.map(undo => undo.name) == failed
  }
}

test "a thousand reads that hang don't use up the time for sending" {
  sim.set_max_delay(0ms)  // Or each set takes 2 ms, which is more than its share.
  expect play_interrupted(List.filled(1000, Route { reading: :hangs })) is :rolled_back(_)
  expect Devices.sent.size == 1000
}
