#!/bin/bash
# Releases programs that use the package, each from a new project with nothing cached. A user's
# release proves the package's claims again, for that program and without proofs/found/, so it can
# fail when the package's own proofs pass. Run it from the package's folder, with the names of the
# programs to release, or none for `every_call`.

set -euo pipefail

source test/user_project.sh
failures=0

providers() {
  cat <<'STET'
type FixedClock {}

FixedClock is salvo.HouseClock {
  fn now(self) -> salvo.HouseClock.now { :reading(at("18:00:00;00") catch _ { return :no_signal }) }
}

type FixedDevices {}

FixedDevices is devices.Devices {
  fn read(self, _control: Str) -> devices.Devices.read { :state("off") }
  fn set(self, _control: Str, _state: Str) -> devices.Devices.set { :done }
}
STET
}

# README.md's first program, with a main that calls its later examples too.
readme_examples() {
  readme_program | sed 's/^fn main()/fn first_program()/'
  cat <<'STET'
type FinishedMatch {}

FinishedMatch is Match {
  fn is_over(self) -> Bool { true }
}

fn main() {
  first_program()
  clock = StoppedClock { time: at("18:00:00;00") }
  with HouseClock = clock, Devices = PretendStudio {}, Match = FinishedMatch {} {
    salvo.with_schedule(:fps_29_97_drop, (edit schedule) => {
      item = Salvo { name: "break", at: at("17:45:00;02"), window: 5, takes: [], block: "post" }
      id = schedule.add(item)
      fire_for_operator(edit schedule, id)
      _ = schedule.add(item)
      play_after_match(edit schedule, "post")
    })
  }
}
STET
}

one_move() {
  cat <<'STET'
import studio/salvo { HouseTime, Salvo, Timecode }

fn main() {
  at = HouseTime { day: 0, timecode: Timecode.parse(:fps_25, "21:45:00:00") }
  salvo.with_schedule(:fps_25, (edit schedule) => {
    _ = schedule.add(Salvo { name: "break", at, window: 5, takes: [], block: "post" })
    schedule.move("post", 25)
  })
}
STET
}

every_call() {
  cat <<'STET'
import studio/salvo { Fallback, Fault, HouseTime, Salvo, Schedule, Take, Timecode }
import studio/salvo/devices { change }

fn at(timecode: Str) -> HouseTime {
  HouseTime { day: 0, timecode: Timecode.parse(:fps_29_97_drop, timecode) }
}

fn convert(time: HouseTime) {
  rate = time.timecode.rate
  timecode = Timecode.from_frame_count(rate, time.timecode.frame_count()) else Timecode.new(rate, 0, 0, 0, 0)
  nearest = time.nearest(timecode) else HouseTime.from_frame_count(rate, rate.frames_per_day()) else time
  Console.print("{nearest} is frame {nearest.frame_count()}")
}

fn play(edit schedule: Schedule) {
  own = Take { name: "own", run: () => "was", undo: was => fail Fault.refused(was) }
  item = Salvo {
    name: "break",
    at: at("17:45:00;02"),
    window: 5,
    takes: [own, change("program", "break")],
    fallback: Fallback { name: "slate", takes: [change("program", "slate")] },
    block: "post",
  }

  ids = List.filled_by(3, _ => schedule.add(item))
  schedule.move("post", 25)
  schedule.hold("post")
  schedule.set_hard_out("post", at("22:00:00;00"))
  schedule.release("post", 0)
  Console.print("{schedule.clear_hard_out("post")} {schedule.has(ids[0])} {schedule.cancel(ids[0])}")
  for line in schedule.list() { Console.print("{line.name} at {line.at}") }
  if schedule.next_time() is some(time) { convert(time) }
  if schedule.fire_now(ids[1]).outcome is :fired(ending) { Console.print("{ending}") }
  if schedule.fire_next() is some(report) { Console.print("{report.name} {schedule.is_empty()}") }
}

fn main() {
  with salvo.HouseClock = FixedClock {}, devices.Devices = FixedDevices {} {
    salvo.with_schedule(:fps_29_97_drop, (edit schedule) => play(edit schedule))
  }
}
STET
  providers
}

# A call that's added to the package has to be added to `every_call` too.
for name in $(sed -n 's/^pub fn \([A-Za-z]*\.\)\?\([a-z_]*\).*/\2/p' \
    $(grep -lx 'pub module\|part of salvo' *.stet) timecode.stet house_time.stet); do
  if ! grep -q "\b$name(" <<<"$(every_call)"; then
    echo "every_call doesn't call $name"
    failures=$((failures + 1))
  fi
done

# Releases a new project, whose main file is what the named function prints.
release() (
  enter_new_project "$1"
  sed -i '/^limits/,/^$/d' package.stet  # The starter's limits allow nothing.
  "$1" >src/main.stet
  stet fmt src/main.stet
  stet release --fresh
)

for program in "${@:-every_call}"; do
  start=$SECONDS
  release "$program" >"$projects/output" 2>&1 &  # As an `if`'s test, it would ignore `set -e`.
  if wait $!; then
    echo "$program: released in $((SECONDS - start)) s"
  else
    cat "$projects/output"
    echo "$program: FAILED"
    failures=$((failures + 1))
  fi
done

exit $((failures > 0))
