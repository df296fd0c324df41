// Plays two seconds of a news bulletin on a pretend studio, where a slow video server makes two
// salvos miss their windows and a locked keyer makes another roll back.

import salvo { Fallback, HouseClock, HouseTime, Report, Salvo, Schedule, Timecode }
import tasks
import salvo/devices { Devices, change }

fn at(timecode: Str) -> HouseTime {
  HouseTime { day: 0, timecode: Timecode.parse(:fps_29_97_drop, timecode) }
}

fn add_bulletin(edit schedule: Schedule) {
  _ = schedule.add(Salvo {
    name: "titles",
    at: at("17:59:59;15"),
    window: 5,
    takes: [change("program", "titles"), change("server", "playing")],
  })

  _ = schedule.add(Salvo {
    name: "live report",
    at: at("17:59:59;20"),
    window: 5,
    takes: [change("program", "remote")],
    fallback: Fallback { name: "studio", window: 150, takes: [change("program", "studio")] },
  })

  _ = schedule.add(Salvo {
    name: "clock",
    at: at("18:00:00;00"),
    window: 2,
    takes: [change("graphics", "clock")],
  })

  _ = schedule.add(Salvo {
    name: "weather",
    at: at("18:00:01;00"),
    window: 5,
    takes: [change("program", "weather"), change("graphics", "map"), change("keyer", "on")],
  })
}

fn main() {
  clock = FreeRunningClock { first: at("17:59:59;00"), started: Clock.monotonic() }
  with HouseClock = clock, Patch = PatchBay {} {
    with Devices = Studio {} {
      salvo.with_schedule(:fps_29_97_drop, (edit schedule) => {
        add_bulletin(edit schedule)
        while schedule.next_time() is not none {
          if schedule.fire_next() is some(report) { print(report) } else { _ = tasks.sleep(2ms) }
        }
      })
    }
  }
}

fn print(report: Report) {
  Console.print(match report.outcome {
    :fired(ending) => "{report.name}: {ending}"
    :fell_back(fallback, ending) => "{report.name}: late, so {fallback} instead: {ending}"
    :skipped => "{report.name}: late, so skipped"
  })
}

// A real clock would read the station's timecode.
type FreeRunningClock { first: HouseTime, started: MonotonicTime }

FreeRunningClock is HouseClock {
  fn now(self) -> HouseClock.now {
    frames = (Clock.monotonic() - @started).ms() * 30 / 1001
    now = HouseTime.from_frame_count(:fps_29_97_drop, @first.frame_count() + frames)
    :reading(now else panic("the demo ends on day 0"))
  }
}

// Real devices would keep their own state, and be reached over the network.
shared port Patch = PatchBay { state, put }

type PatchBay { states: Map<Text, Text> = Map() }

fn PatchBay.state(self, control: Str) -> Text { @states.get(control) else "off" }
fn PatchBay.put(edit self, control: Str, state: Str) { @states[control] = state }

type Studio {}

Studio is Devices {
  fn read(self, control: Str) -> Devices.read { :state(Patch.state(control)) }

  fn set(self, control: Str, state: Str) -> Devices.set {
    if control == "keyer" { return :refused("it's locked") }
    if control == "server" and tasks.sleep(800ms) is not :woke { return :no_answer }
    Patch.put(control, state)
    Console.print("  {control} -> {state}")
    :done
  }
}
