// Reads the clock late, for salvos whose fallbacks have windows of their own. It uses only what the
// package's users see.

import salvo { HouseClock, HouseTime, Outcome }
import system { FakeLog }
import salvo/devices { Devices }
import ./helpers/salvos { item, stand_in }
import ./helpers/times { at }

with salvo, devices, Log = FakeLog.new()

test "after a stall, stale fallbacks are skipped and the salvo that's on time fires" {
  Devices.add("program", "studio", :slow(120ms))
  HouseClock.set(at("10:00:20:00"))
  salvo.with_schedule(:fps_25, (edit schedule) => {
    _ = schedule.add(item("ads", at("10:00:00:00"), fallback: stand_in("slate", 50)))
    _ = schedule.add(item("promo", at("10:00:10:00"), fallback: stand_in("filler", 50)))
    _ = schedule.add(item("news", at("10:00:20:00")))
    var reports = List<(Text, Int, Outcome)>()
    while schedule.fire_next() is some(report) {
      reports.push((report.name, report.frames_late, report.outcome))
    }

    expect reports
      == [("ads", 500, :skipped), ("promo", 250, :skipped), ("news", 0, :fired(:committed))]
  })

  expect Devices.changes == ["program=news"]
  expect Log.lines == [
    `skipped salvo ads: it was due at "10:00:00:00 on day 0", and is 500 frames late`,
    `skipped salvo promo: it was due at "10:00:10:00 on day 0", and is 250 frames late`,
  ]
}

// Returns what went on air and what was logged, for a salvo with a window of 5.
fn first_read_at(timecode: Str, fallback_window: Size?, now: HouseTime) -> List<Text> {
  Devices.add("program", "studio")
  HouseClock.set(now)
  salvo.with_schedule(:fps_25, (edit schedule) => {
    _ = schedule.add(item("ads", at(timecode), fallback: stand_in("slate", fallback_window)))
    expect (schedule.fire_next()?.outcome == :skipped) == Devices.changes.is_empty()
  })

  Devices.changes + Log.lines
}

test first_read_at {
  // The window is counted from the salvo's time, across midnight, and includes its last frame.
  "23:59:59:00", 50, at("23:59:59:05")      => ["program=ads"]
  "23:59:59:00", 50, at("23:59:59:06")      => ["program=slate"]
  "23:59:59:00", 50, at("00:00:01:00", 1)   => ["program=slate"]
  "23:59:59:00", 50, at("00:00:01:01", 1)   => [
    `skipped salvo ads: it was due at "23:59:59:00 on day 0", and is 51 frames late`,
  ]
  "23:59:59:00", none, at("12:00:00:00", 3) => ["program=slate"]

  // It never shortens the salvo's.
  "10:00:00:00", 2, at("10:00:00:04")       => ["program=ads"]
  "10:00:00:00", 2, at("10:00:00:06")       => [
    `skipped salvo ads: it was due at "10:00:00:00 on day 0", and is 6 frames late`,
  ]
}
