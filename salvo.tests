import tasks

with salvo

fn time(text: Str, day: i32 = 0, rate: Rate = :fps_29_97_drop) -> HouseTime {
  HouseTime { day, timecode: Timecode.parse(rate, text) }
}

test "the fake clock only has a signal while it's set" {
  expect HouseClock.now() == :no_signal
  HouseClock.set(time("10:00:00;00"))
  expect HouseClock.now() == :reading(time("10:00:00;00"))
  HouseClock.lose_signal()
  expect HouseClock.now() == :no_signal
}

test "the fake clock runs at its rate's real speed, and on through midnight" {
  (rate, an_hour_later) = each(
    (Rate.fps_25, "00:30:00:00"),
    (:fps_29_97_drop, "00:30:00;00"),
    (:fps_29_97, "00:29:56:12"),
  )
  HouseClock.set(time("23:30:00:00", 0, rate))
  _ = tasks.sleep(1h)
  expect HouseClock.now() == :reading(time(an_hour_later, 1, rate))
}
