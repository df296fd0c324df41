import runs
import sim
import ./tests/helpers/interrupting { Interruption, interrupt }
import ./tests/helpers/journal { Behavior, Journal, Notebook, scripted }

with Journal = Notebook {}

test "the takes run in order" {
  expect runs.keeping(() => fire([scripted("a"), scripted("b"), scripted("c")])) == :committed
  expect Journal.lines == ["run a", "run b", "run c"]
}

test "a salvo with no takes commits" { expect runs.keeping(() => fire([])) == :committed }

test "a refused take undoes the earlier ones in reverse, and stops the later ones" {
  ending =
    runs.keeping(() => fire([scripted("a"), scripted("b"), scripted("c", :refuses), scripted("d")]))
  expect ending == :rolled_back(TakeFailure { name: "c", fault: :refused("locked") })
  expect Journal.lines == ["run a", "run b", "run c", "restore old b", "restore old a"]
}

// No claim can see which handler is called, so this tries each position in a long salvo.
test "every take's own handlers are called, wherever a long salvo fails" {
  refused = each(0..=40)  // At 40, none is.
  ending = runs.keeping(
    () => fire(
      List.filled_by(
        40,
        index => scripted("{index}", if index == refused { :refuses } else { :works }),
      )
    )
  )
  expect (ending == :committed) == (refused == 40)

  var expected = List.filled_by(min(refused + 1, 40), index => "run {index}")
  if refused < 40 {
    for index in reverse 0..refused { expected.push("restore old {index}") }
  }

  expect Journal.lines == expected
}

test "a refused first take leaves nothing to undo" {
  expect runs.keeping(() => fire([scripted("a", :refuses), scripted("b")])) is :rolled_back(_)
  expect Journal.lines == ["run a"]
}

test "a take that may have landed needs an operator, and the earlier ones are still undone" {
  sim.allow_panics(1)
  behavior: Behavior = each(:goes_silent, :panics)
  ending = runs.keeping(() => fire([scripted("a"), scripted("b", behavior), scripted("c")]))
  expect ending is :needs_operator(TakeFailure { name: "b", fault: :unconfirmed(_) }, [])
  expect Journal.lines == ["run a", "run b", "restore old a"]
}

test "an undo that fails is reported, and doesn't stop the others" {
  sim.allow_panics(1)
  behavior: Behavior = each(:refuses, :goes_silent, :panics)
  ending = runs.keeping(() => fire([
    scripted("a"),
    scripted("b", undo: behavior),
    scripted("c", :refuses),
  ]))
  expect ending is :needs_operator(TakeFailure { name: "c", .. }, [TakeFailure { name: "b", .. }])
  expect Journal.lines == ["run a", "run b", "run c", "restore old b", "restore old a"]
}

test "a salvo that's interrupted by a deadline is still rolled back" {
  ending = runs.keeping(() => tasks.limit_waits(1s, () => fire([
    scripted("a"),
    scripted("b", :hangs),
    scripted("c"),
  ])))
  expect ending is :rolled_back(TakeFailure { name: "b", .. })
  expect Journal.lines == ["run a", "run b", "restore old a"]
}

test "a take that's cut short isn't reported as on air, even if it doesn't say so" {
  position = each(0..3)
  ending = runs.keeping(() => {
    takes =
      List.filled_by(position, index => scripted("{index}")) + [scripted("{position}", :fades)]
    interrupt(each(Interruption.all), 1s, () => fire(takes))
  })

  expect ending is :needs_operator(TakeFailure { name, fault: :unconfirmed(_) }, [])
    and name == "{position}"
  expect Journal.lines.count(line => line.starts_with("restore")) == position
}

test "a time limit that a take sets for itself doesn't count as cutting it short" {
  ending = runs.keeping(() => fire([
    Take { name: "a", run: () => tasks.limit_waits(1s, () => "{tasks.sleep(1h)}"), undo: _ => {} },
  ]))
  expect ending == :committed
}

test "the last undo may use all of the time that's left after a deadline" {
  ending = runs.keeping(() => tasks.limit_waits(1s, () => fire([
    scripted("a", undo: :dawdles),
    scripted("b", :hangs),
  ])))
  expect ending is :rolled_back(_)
}

test "undos that hang leave time for the others, whenever the salvo is interrupted" {
  // The interruption comes either during the last take, or during the first undo.
  last: Behavior = each(:hangs, :refuses)
  ending = runs.keeping(() => {
    takes: List<Take> = [
      scripted("a"),
      scripted("b", undo: :hangs),
      scripted("c", undo: :hangs),
      scripted("d", last),
    ]
    interrupt(each(Interruption.all), 1s, () => fire(takes))
  })

  expect ending
    is :needs_operator(_, [TakeFailure { name: "c", .. }, TakeFailure { name: "b", .. }])
  expect Journal.lines[4..] == ["restore old c", "restore old b", "restore old a"]
}

test "a router that hangs on every route doesn't keep an interrupted salvo's other takes on air" {
  sim.set_max_delay(0ms)
  ending = runs.keeping(() => {
    var takes: List<Take> = [scripted("logo", undo: :lags)]
    for index in 0..16 { takes.push(scripted("route {index}", undo: :hangs)) }
    takes.push(scripted("last route", :hangs))
    tasks.limit_waits(1s, () => fire(takes))
  })

  expect ending is :needs_operator(_, failed_undos)
    and not failed_undos.any(undo => undo.name == "logo")
  expect Journal.lines.last() == "restore old logo"
}

test "an undo that's cut short needs an operator, even if it doesn't say so" {
  ending = runs.keeping(() => tasks.limit_waits(1s, () => fire([
    scripted("a"),
    scripted("b", undo: :fades),
    scripted("c", :hangs),
  ])))
  expect ending is :needs_operator(_, [TakeFailure { name: "b", fault: :unconfirmed(_) }])
}

test "an undo that doesn't wait still counts as done when no time is left" {
  ending = runs.keeping(() => tasks.limit_waits(1s, () => fire([
    Take { name: "a", run: () => "", undo: _ => {} },
    Take { name: "b", run: () => as_cleanup(() => "{tasks.sleep(1h)}"), undo: _ => {} },
    scripted("c"),
  ])))
  expect ending is :rolled_back(TakeFailure { name: "c", .. })
}

// The takes that a salvo has on one device, whose undos all behave alike.
data Device { undo: Undo, takes: TakeCount }

type Undo = Behavior where it is :works | :lags | :refuses | :hangs | :fades
type TakeCount = Int where 1 <= it <= 16
type Devices = List<Device> where it.size <= 5

test "after an interruption, every undo that can work does, whatever the others do" (
  devices: Devices,
  interruption: Interruption,
  last_hangs: Bool,
) {
  sim.set_max_delay(0ms)
  undos = devices.flat_map(device => List.filled(device.takes, device.undo))
  ending = runs.keeping(() => {
    var takes = List.filled_by(undos.size, index => scripted("{index}", undo: undos[index]))
    takes.push(scripted("last", if last_hangs { :hangs } else { :refuses }))
    interrupt(interruption, 1s, () => fire(takes))
  })

  expect_only_broken_undos_to_fail(undos, ending)
}

// The program's cleanup begins before the interruption, as it comes or well after it.
test "so it does in a salvo that's fired from a cleanup" (
  devices: Devices,
  interruption: Interruption,
) {
  sim.set_max_delay(0ms)
  undos = devices.flat_map(device => List.filled(device.takes, device.undo))
  start = each(0s, 987ms, 1s, 3s)
  ending = runs.keeping(() => {
    var takes = List.filled_by(undos.size, index => scripted("{index}", undo: undos[index]))
    takes.push(scripted("last", :refuses))
    interrupt(interruption, 1s, () => as_cleanup(() => {
      _ = tasks.sleep(start)
      fire(takes)
    }))
  })

  expect_only_broken_undos_to_fail(undos, ending)
}

fn expect_only_broken_undos_to_fail(undos: [Undo], ending: Ending) {
  var restores = List<Text>(), broken = List<Text>()
  for index, undo in reverse undos {
    restores.push("restore old {index}")
    if undo is not (:works | :lags) { broken.push("{index}") }
  }

  expect Journal.lines[undos.size + 1..] == restores
  match ending {
    :committed => panic("the last take fails")
    :rolled_back(_) => expect broken.is_empty()
    :needs_operator(_, failed_undos) => expect failed_undos.map(undo => undo.name) == broken
  }
}

test "an ending tells the operator which takes to check" {
  ending = runs.keeping(() => fire([scripted("a", undo: :refuses), scripted("b", :goes_silent)]))
  expect "{ending}"
    == "needs an operator, as b was unconfirmed (silent), and the undo of a was refused (locked)"
}
