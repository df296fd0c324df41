// Takes of a program's own, whose handlers behave as they're told to. A test provides a Notebook as
// `Journal`, to see which have been called.

import salvo { Fault, Take }
import tasks

// Handlers write down what they do. It's a wait, so a canceled task can't.
pub port Journal {
  write(line: Str) within forever -> done
}

pub shared type Notebook { pub lines: List<Text> = [] }

pub Notebook is Journal {
  fn write(edit self, line: Str) -> Journal.write {
    @lines.push(line)
    :done
  }
}

pub type Behavior = works | lags | dawdles | refuses | goes_silent | panics | hangs | fades

fn act(behavior: Behavior, line: Str) fails Fault {
  if Journal.write(line) is not :done { fail :refused("canceled") }
  match behavior {
    :works => {}
    :lags => if tasks.sleep(10ms) is not :woke { fail :refused("canceled") }
    :dawdles => if tasks.sleep(4s) is not :woke { fail :refused("canceled") }
    :refuses => fail :refused("locked")
    :goes_silent => fail :unconfirmed("silent")
    :panics => panic("a bug in a handler")
    :hangs => if tasks.sleep(1h) is not :woke { fail :refused("canceled") }
    :fades => _ = tasks.sleep(1m)  // If it's cut short, it doesn't say so.
  }
}

pub fn scripted(name: Str, run: Behavior = :works, undo: Behavior = :works) -> Take {
  Take {
    name,
    run: () => {
      act(run, "run {name}")
      "old {name}"
    },
    undo: replaced => {
      expect replaced == "old {name}"  // Or it has been called in place of another take's undo.
      act(undo, "restore {replaced}")
    },
  }
}
