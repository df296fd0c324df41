import system { FakeLog, FakeStdout }

test "the bulletin has a salvo that fires, one that falls back, one that's skipped and a rollback" {
  var stdout = FakeStdout.new()
  code = with Console = edit stdout, Log = FakeLog.new() { main() }
  expect code == 0
  expect stdout.out.utf8_lossy().lines() == [
    "  program -> titles",
    "  server -> playing",
    "titles: on air",
    "  program -> studio",
    "live report: late, so studio instead: on air",
    "clock: late, so skipped",
    "  program -> weather",
    "  graphics -> map",
    "  graphics -> off",
    "  program -> studio",
    "weather: rolled back, as keyer to on was refused (it's locked)",
  ]
}
