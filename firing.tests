// The order of a salvo's takes and undos. tests/interruptions.tests has cancels and deadlines.

import runs
import sim
import ./tests/helpers/journal { Behavior, Journal, Notebook, scripted }

with Journal = Notebook {}

test "the takes run in order" {
  expect runs.keeping(() => fire([scripted("a"), scripted("b"), scripted("c")])) == :committed
  expect Journal.lines == ["run a", "run b", "run c"]
}

test "a salvo with no takes commits" { expect runs.keeping(() => fire([])) == :committed }

test "a refused take undoes the earlier ones in reverse, and stops the later ones" {
  ending =
    runs.keeping(() => fire([scripted("a"), scripted("b"), scripted("c", :refuses), scripted("d")]))
  expect ending == :rolled_back(TakeFailure { name: "c", fault: :refused("locked") })
  expect Journal.lines == ["run a", "run b", "run c", "restore old b", "restore old a"]
}

// No claim can see which handler is called, so this tries each position in a long salvo.
test "every take's own handlers are called, wherever a long salvo fails" {
  refused = each(0..=40)  // At 40, none is.
  ending = runs.keeping(
    () => fire(
      List.filled_by(
        40,
        index => scripted("{index}", if index == refused { :refuses } else { :works }),
      )
    )
  )
  expect (ending == :committed) == (refused == 40)

  var expected = List.filled_by(min(refused + 1, 40), index => "run {index}")
  if refused < 40 {
    for index in reverse 0..refused { expected.push("restore old {index}") }
  }

  expect Journal.lines == expected
}

test "a refused first take leaves nothing to undo" {
  expect runs.keeping(() => fire([scripted("a", :refuses), scripted("b")])) is :rolled_back(_)
  expect Journal.lines == ["run a"]
}

test "a take that may have landed needs an operator, and the earlier ones are still undone" {
  sim.allow_panics(1)
  behavior: Behavior = each(:goes_silent, :panics)
  ending = runs.keeping(() => fire([scripted("a"), scripted("b", behavior), scripted("c")]))
  expect ending is :needs_operator(TakeFailure { name: "b", fault: :unconfirmed(_) }, [])
  expect Journal.lines == ["run a", "run b", "restore old a"]
}

test "an undo that fails is reported, and doesn't stop the others" {
  sim.allow_panics(1)
  behavior: Behavior = each(:refuses, :goes_silent, :panics)
  ending = runs.keeping(() => fire([
    scripted("a"),
    scripted("b", undo: behavior),
    scripted("c", :refuses),
  ]))
  expect ending is :needs_operator(TakeFailure { name: "c", .. }, [TakeFailure { name: "b", .. }])
  expect Journal.lines == ["run a", "run b", "run c", "restore old b", "restore old a"]
}

test "an ending tells the operator which takes to check" {
  ending = runs.keeping(() => fire([scripted("a", undo: :refuses), scripted("b", :goes_silent)]))
  expect "{ending}"
    == "needs an operator, as b was unconfirmed (silent), and the undo of a was refused (locked)"
}
