// Salvos that are made of changes, and a way to fire one by itself.

import salvo { Ending, Fallback, Fault, HouseClock, HouseTime, Salvo, Take, TakeFailure }
import tasks
import salvo/devices { change }
import ./times { at }

with salvo

// A salvo that changes program to its own name.
pub fn item(
  name: Str,
  at: HouseTime,
  take block: Text? = none,
  take fallback: Fallback? = none,
) -> Salvo {
  Salvo { name, at, window: 5, takes: [change("program", name)], fallback, block }
}

// A fallback that does the same.
pub fn stand_in(name: Str, window: Size?) -> Fallback {
  Fallback { name, takes: [change("program", name)], window }
}

// A take for each control and state.
pub fn takes_for(changes: [(Str, Str)]) -> List<Take> {
  changes.map(((control, state)) => change(control, state))
}

// A take that's refused after a wait, or as soon as that's cut short.
pub fn server_take(wait: Duration = 1s) -> Take {
  Take {
    name: "server",
    run: () => {
      _ = tasks.sleep(wait)
      fail Fault.refused("no clip")
    },
    undo: _ => panic("it never succeeds"),
  }
}

pub const server_refused = TakeFailure { name: "server", fault: :refused("no clip") }

// Starts the clock at 10:00:00:00, fires one salvo in a schedule of its own, and returns its
// ending.
pub fn play(make_takes: fn() -> List<Take>, due: Str = "10:00:00:00") -> Ending {
  HouseClock.set(at("10:00:00:00"))
  salvo.with_schedule(:fps_25, (edit schedule) => {
    _ = schedule.add(Salvo { name: "salvo", at: at(due), window: 0, takes: make_takes() })
    for _ in 0..1000 {
      if schedule.fire_next()?.outcome is some(:fired(ending)) { return ending }
      _ = tasks.sleep(2ms)
    }

    panic("the salvo didn't fire on its frame")
  }) catch failure {
    panic("{failure}")
  }
}

// Whether the salvo needs an operator for this take being unconfirmed, and for nothing else.
pub fn is_only_doubt(ending: Ending, take_name: Str) -> Bool {
  ending is :needs_operator(TakeFailure { name, fault: :unconfirmed(_) }, []) and name == take_name
}
