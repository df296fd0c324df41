// Holds, releases and moves blocks of salvos. It uses only what the package's users see.

import salvo { HouseClock, HouseTime, Report, Schedule, WaitingSalvo }
import sim
import system { FakeLog }
import salvo/devices { Devices }
import ./evening { add_evening, at, item, listed }

with salvo, devices, Log = FakeLog.new()

test "the waiting salvos are listed by time, and then in the order that they were added" {
  salvo.with_schedule(:fps_25, (edit schedule) => {
    expect schedule.is_empty() and schedule.list().is_empty()

    ids = add_evening(edit schedule)
    _ = schedule.add(item("bug", at("21:48:00:00")))
    expect schedule.cancel(ids.credits) and not schedule.is_empty()
    expect listed(schedule) == [
      "break 21:45:00:00", "logo 21:46:00:00", "wrap 21:48:00:00", "bug 21:48:00:00",
      "news 22:00:00:00",
    ]
    expect schedule.list()[2]
      == WaitingSalvo { id: ids.wrap, name: "wrap", at: at("21:48:00:00"), block: "post" }
    expect schedule.list()[3].block is none
  })
}
