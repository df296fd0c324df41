// Offers schedules each other's ids. It uses only what the package's users see.

import salvo { HouseClock, HouseTime, Salvo, SalvoId, Schedule, Timecode }
import system { FakeLog }
import salvo/devices { Devices, change }

with salvo, devices, Log = FakeLog.new()

fn at(hours: Int) -> HouseTime {
  HouseTime { day: 0, timecode: Timecode(:fps_25, hours, 0, 0, 0) }
}

fn news(hours: Int) -> Salvo {
  Salvo { name: "news", at: at(hours), window: 5, takes: [change("program", "news")] }
}

fn play_regional(main_id: SalvoId) {
  Devices.add("program", "studio")
  salvo.with_schedule(:fps_25, (edit regional) => {
    id = regional.add(news(18))
    expect id != main_id
    expect not regional.has(main_id) and not regional.cancel(main_id)

    HouseClock.set(at(18))
    expect regional.fire_next() is some(report) and report.id == id and report.frames_late == 0
  })

  expect Devices.changes == ["program=news"]
}

test "an id from a schedule that's still running doesn't reach another schedule's salvo" {
  salvo.with_schedule(:fps_25, (edit main) => {
    id = main.add(news(18))
    play_regional(id)
    expect main.has(id)
  })
}

test "an id from a schedule that has ended doesn't reach another schedule's salvo" {
  play_regional(salvo.with_schedule(:fps_25, (edit main) => main.add(news(18))))
}
