// Runs a list of takes so that either all of them stay on air, or those that landed are undone.

import tasks
import ./cleanup_time

// Why a take or its undo failed, with a reason for the operator.
pub type Fault =
  | refused(Text)      // It changed nothing.
  | unconfirmed(Text)  // Nobody knows what it changed, as when a device doesn't answer.

Fault is Shown {
  fn text(self) -> Text {
    match self {
      :refused(reason) => "refused ({reason})"
      :unconfirmed(reason) => "unconfirmed ({reason})"
    }
  }
}

// A case of its own would break the programs that match on a Fault, so this one is known by how its
// reason starts.
const changed_reason = "it has since been changed to "

// What an undo fails with when it finds that someone else has changed its control.
pub fn found_changed(state: Str) -> Fault {
  claim is_found_changed(result)

  :refused(changed_reason + state)
}

pub fn is_found_changed(fault: Fault) -> Bool {
  fault is :refused(reason) and reason.starts_with(changed_reason)
}

// One routing change, graphics cue or device command. `run` returns whatever `undo` will need,
// such as the source that it replaced, since that isn't known until the take happens.
pub data Take {
  name: Text,
  run: later fn() -> Text fails Fault,
  undo: later fn(Str) fails Fault,
  control: Text? = none,  // What it sets. It isn't undone once a rollback has found that changed.
}

pub data TakeFailure { name: Text, fault: Fault }

TakeFailure is Shown {
  fn text(self) -> Text { "{@name} was {@fault}" }
}

pub type Ending =
  | committed                        // Every take is on air.
  | rolled_back(cause: TakeFailure)  // A take was refused, and every earlier one was undone.
  // Something may be left on air, because the cause is unconfirmed or an undo failed.
  | needs_operator(cause: TakeFailure, failed_undos: List<TakeFailure>)

Ending is Shown {
  fn text(self) -> Text {
    match self {
      :committed => "on air"
      :rolled_back(cause) => "rolled back, as {cause}"
      :needs_operator(cause, failed_undos) => {
        "needs an operator, as {cause}"
          + failed_undos.map(undo => ", and the undo of {undo}").join("")
      }
    }
  }
}

// A salvo that has started. It holds what each take that has landed returned, in order.
unique type Firing { replaced: List<Text> } must finish

pub fn fire(takes: [Take]) -> Ending {
  // The takes run in order, each once, and none runs after one has failed.
  claim before run_take(list, index) {
    identical(list, takes) and index == run_take.calls.size and not run_take failed
  }

  // Nothing is undone until a take has failed. The takes before it then are, newest first.
  claim before undo_take(list, index, replaced, _) {
    run_take failed
      and identical(list, takes)
      and index == run_take.calls.size - 2 - undo_take.calls.size
      and run_take(index: index) returned replaced
  }

  // An undo is withheld exactly when a newer one has found its control changed.
  claim before undo_take(_, index, _, finding) {
    (finding is not none) == is_known_to_have_changed(takes, takes[index].control)
  }

  // A salvo is never left half fired.
  claim (result is :committed) == (not run_take failed)
  claim if result is :committed {
    run_take.calls.size == takes.size and undo_take never called
  } else {
    undo_take.calls.size == run_take.calls.size - 1
  }

  // It's reported as rolled back exactly when that's sure.
  claim (result is :rolled_back(_)) == (run_take failed :refused(_) and not undo_take failed)

  // The operator is told which take failed and why, and of every undo that failed.
  claim every run_take(_, index) failed fault {
    result is :rolled_back(cause) | :needs_operator(cause, _)
      and cause == TakeFailure { name: takes[index].name, fault }
  }

  claim every undo_take(_, index, _, _) failed fault {
    result is :needs_operator(_, failed_undos)
      and failed_undos.has(TakeFailure { name: takes[index].name, fault })
  }

  var firing = Firing { replaced: [] }
  for index in 0..takes.size {
    replaced = run_take(takes, index) catch fault {
      return firing.roll_back(takes, TakeFailure { name: takes[index].name, fault })
    }

    firing.replaced.push(replaced)
  }

  firing.commit()
}

spec fn is_known_to_have_changed(takes: [Take], control: Text?) -> Bool {
  control is not none and any undo_take(_, index, _, _) failed fault {
    takes.get(index)?.control == control and is_found_changed(fault)
  }
}

fn Firing.commit(take self) -> Ending {
  Firing { .. } = take self
  :committed
}

// An undo that fails doesn't stop the others, so that as little as possible stays on air.
fn Firing.roll_back(take self, takes: [Take], take cause: TakeFailure) -> Ending {
  require @replaced.size <= takes.size

  Firing { replaced } = take self
  var failed_undos = List<TakeFailure>(), findings = Map<Text?, Fault>()
  for index in reverse 0..replaced.size {
    invariant undo_take.calls.size == replaced.size - index
    invariant every undo_take(_, undone, _, _) failed fault {
      0 <= undone < takes.size and failed_undos.has(TakeFailure { name: takes[undone].name, fault })
    }

    invariant every name: Text? { findings.has(name) == is_known_to_have_changed(takes, name) }

    control = takes[index].control
    undo_take(takes, index, replaced[index], findings.get(control)) catch fault {
      if control is not none and is_found_changed(fault) { findings[control] = fault }
      failed_undos.push(TakeFailure { name: takes[index].name, fault })
    }
  }

  if cause.fault is :refused(_) and failed_undos.is_empty() {
    :rolled_back(cause)
  } else {
    :needs_operator(cause, failed_undos)
  }
}

// These two take an index so that claims can say which take is meant.
fn run_take(takes: [Take], index: Int) -> Text fails Fault {
  require 0 <= index < takes.size

  call_handler(() => takes[index].run())
}

// As a cleanup, an undo can still reach its device after the task has been canceled. It has to
// leave time for those of the takes before it. If a newer undo has found the take's control
// changed, `finding` is what that one failed with.
fn undo_take(takes: [Take], index: Int, replaced: Str, finding: Fault?) fails Fault {
  require 0 <= index < takes.size

  claim before call_undo(landed, given) { identical(landed, takes[index]) and given == replaced }

  claim if finding is none {
    call_undo.calls.size == 1 and fails == (call_undo failed)
  } else {
    call_undo never called and fails
  }

  if finding is some(fault) { fail fault }
  cleanup_time.use_share(followers: index, () => call_undo(takes[index], replaced))
}

fn call_undo(landed: Take, replaced: Str) fails Fault { call_handler(() => landed.undo(replaced)) }

pub const cut_short_reason = "it was cut short"

// A handler whose wait was cut short may return as usual when it's half done, so it isn't believed.
fn call_handler<R: Copy + Owned>(handler: concurrent fn() -> R fails Fault) -> R fails Fault {
  unless_stopped(() => {
    :whole(returned) = tasks.within(forever, handler) else fail :unconfirmed(cut_short_reason)
    returned
  })
}

// Isolates `work`, since a panic would otherwise abandon the salvo midway.
pub fn unless_stopped<R: Copy + Owned>(work: concurrent fn() -> R fails Fault) -> R fails Fault {
  tasks.isolated(work) catch tasks.StopReport(report) { fail :unconfirmed("{report}") }
}
