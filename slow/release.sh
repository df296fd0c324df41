#!/bin/bash
# Releases programs that use the package, each from a new project with nothing cached. A user's
# release proves the package's claims again, for that program and without proofs/found/, so it can
# fail when the package's own proofs pass. Run it from the package's folder.

set -euo pipefail

package=$PWD
projects=$(mktemp -d)
trap 'rm -rf "$projects"' EXIT
failures=0

# Prints README.md's example that defines this function.
example() {
  awk -v wanted="fn $1(" '
    /^```stet/ { code = ""; next }
    /^```/ { if (index(code, wanted)) { printf "%s", code; found = 1 }; next }
    { code = code $0 "\n" }
    END { exit !found }
  ' "$package/README.md"
}

providers() {
  cat <<'STET'
type FixedClock {}

FixedClock is salvo.HouseClock {
  fn now(self) -> salvo.HouseClock.now { :reading(at("18:00:00;00") catch _ { return :no_signal }) }
}

type FixedDevices {}

FixedDevices is devices.Devices {
  fn read(self, _control: Str) -> devices.Devices.read { :state("off") }
  fn set(self, _control: Str, _state: Str) -> devices.Devices.set { :done }
}
STET
}

readme_examples() {
  example play_news
  example play_after_match | sed 's/: Schedule/: salvo.Schedule/'
  providers
  cat <<'STET'
port Match {
  is_over() -> Bool
}

type FinishedMatch {}

FinishedMatch is Match {
  fn is_over(self) -> Bool { true }
}

fn main() {
  with salvo.HouseClock = FixedClock {}, devices.Devices = FixedDevices {}, Match = FinishedMatch {} {
    play_news()
    salvo.with_schedule(:fps_29_97_drop, (edit schedule) => {
      _ = schedule.add(Salvo { name: "break", at: at("17:45:00;02"), window: 5, takes: [], block: "post" })
      play_after_match(edit schedule, "post")
    })
  }
}
STET
}

one_move() {
  cat <<'STET'
import studio/salvo { HouseTime, Salvo, Timecode }

fn main() {
  at = HouseTime { day: 0, timecode: Timecode.parse(:fps_25, "21:45:00:00") }
  salvo.with_schedule(:fps_25, (edit schedule) => {
    _ = schedule.add(Salvo { name: "break", at, window: 5, takes: [], block: "post" })
    schedule.move("post", 25)
  })
}
STET
}

# Makes a project as README.md says, whose main file is what the named function prints.
release() (
  stet new "$projects/$1" tool empty
  cd "$projects/$1"
  sed -i '2,$d' package.stet  # The starter's limits allow nothing.
  stet add "$package" studio/salvo
  echo "  may use tasks, Log, Clock" >>package.stet
  "$1" >src/main.stet
  stet fmt src/main.stet
  stet release --fresh
)

programs=("$@")
[ $# -gt 0 ] || programs=(readme_examples one_move)
for program in "${programs[@]}"; do
  start=$SECONDS
  release "$program" >"$projects/output" 2>&1 &
  if wait $!; then
    echo "$program: released in $((SECONDS - start)) s"
  else
    cat "$projects/output"
    echo "$program: FAILED"
    failures=$((failures + 1))
  fi
done

exit $((failures > 0))
