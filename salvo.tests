import system { FakeLog }
import ./tests/helpers/journal { Journal, Notebook, scripted }
import ./tests/helpers/times { at, drop_frame }

with salvo, Journal = Notebook {}, Log = FakeLog.new()

test "the fake clock only has a signal while it's set" {
  expect HouseClock.now() == :no_signal
  HouseClock.set(drop_frame("10:00:00;00"))
  expect HouseClock.now() == :reading(drop_frame("10:00:00;00"))
  HouseClock.lose_signal()
  expect HouseClock.now() == :no_signal
}

test "the fake clock runs at its rate's real speed, and on through midnight" {
  (rate, an_hour_later) = each(
    (Rate.fps_25, "00:30:00:00"),
    (:fps_29_97_drop, "00:30:00;00"),
    (:fps_29_97, "00:29:56:12"),
  )
  HouseClock.set(at("23:30:00:00", 0, rate))
  _ = tasks.sleep(1h)
  expect HouseClock.now() == :reading(at(an_hour_later, 1, rate))
}

fn simple(name: Str, at: HouseTime, window: Size = 5) -> Salvo {
  Salvo { name, at, window, takes: [scripted(name)] }
}

fn outcomes_at(edit schedule: Schedule, now: HouseTime) -> List<Outcome> {
  HouseClock.set(now)
  var outcomes = List<Outcome>()
  while schedule.fire_next() is some(report) { outcomes.push(report.outcome) }
  outcomes
}

test "a salvo fires on its frame, and neither before it nor again" {
  with_schedule(:fps_29_97_drop, (edit schedule) => {
    id = schedule.add(simple("news", drop_frame("10:01:00;02"), 0))
    expect outcomes_at(edit schedule, drop_frame("10:00:59;29")).is_empty()
    expect schedule.has(id) and schedule.next_time() == drop_frame("10:01:00;02")

    HouseClock.set(drop_frame("10:01:00;02"))
    expect schedule.fire_next()
      == Report { id, name: "news", frames_late: 0, outcome: :fired(:committed) }
    expect not schedule.has(id) and schedule.next_time() is none

    // The clock jumps back, and passes the salvo's time again.
    expect outcomes_at(edit schedule, drop_frame("10:00:59;29")).is_empty()
    expect outcomes_at(edit schedule, drop_frame("10:01:00;02")).is_empty()
  })

  expect Journal.lines == ["run news"] and Log.lines.is_empty()
}

test "the window counts real frames, and includes its last" {
  with_schedule(:fps_29_97_drop, (edit schedule) => {
    _ = schedule.add(simple("just in time", drop_frame("10:00:59;29"), 2))
    _ = schedule.add(simple("too late", drop_frame("10:00:59;28"), 2))
    expect outcomes_at(edit schedule, drop_frame("10:01:00;03")) == [:skipped, :fired(:committed)]
  })

  expect Journal.lines == ["run just in time"]
  expect Log.lines
    == [`skipped salvo "too late": it was due at "10:00:59;28 on day 0", and is 3 frames late`]
}

test "a window of any length is kept to the frame" {
  window: Size = each(0, 101, 108_000, 3_000_000, 1 << 40)
  at = drop_frame("10:00:00;00", i32.min_value())
  (frames_late, expected) = each((window, Outcome.fired(:committed)), (window + 1, Outcome.skipped))
  now = HouseTime.from_frame_count(:fps_29_97_drop, at.frame_count() + frames_late)
    else panic("its day fits in an i32")
  with_schedule(:fps_29_97_drop, (edit schedule) => {
    _ = schedule.add(simple("a", at, window))
    expect outcomes_at(edit schedule, now) == [expected]
  })
}

test "salvos fire by time, and those that tie in the order that they were added" {
  with_schedule(:fps_29_97_drop, (edit schedule) => {
    for (name, at) in [("b", "10:00:00;01"), ("z", "10:00:00;00"), ("a", "10:00:00;01")] {
      _ = schedule.add(simple(name, drop_frame(at)))
    }

    expect outcomes_at(edit schedule, drop_frame("10:00:00;01")).size == 3
  })

  expect Journal.lines == ["run z", "run b", "run a"]
}

test "tomorrow's salvo waits for midnight, and a window reaches across it" {
  with_schedule(:fps_29_97_drop, (edit schedule) => {
    _ = schedule.add(simple("tomorrow", drop_frame("00:00:00;01", 1)))
    _ = schedule.add(simple("tonight", drop_frame("23:59:59;29")))
    expect outcomes_at(edit schedule, drop_frame("23:59:59;28")).is_empty()
    expect outcomes_at(edit schedule, drop_frame("00:00:00;01", 1)).size == 2
  })

  expect Journal.lines == ["run tonight", "run tomorrow"]
}

test "a take that stalls makes the next salvo late" {
  with_schedule(:fps_29_97_drop, (edit schedule) => {
    at = drop_frame("10:00:00;00")
    _ = schedule.add(Salvo {
      name: "slow",
      at,
      window: 5,
      takes: [scripted("a", :dawdles), scripted("b")],
    })

    _ = schedule.add(simple("next", at))
    expect outcomes_at(edit schedule, at) == [:fired(:committed), :skipped]
  })

  expect Journal.lines == ["run a", "run b"]
}

test "a salvo at another rate is refused" {
  with_schedule(:fps_25, (edit schedule) => {
    expect schedule.add(simple("a", drop_frame("10:00:00;00"))) fails WrongRate {
      expected: :fps_25,
      found: :fps_29_97_drop,
    }

    expect schedule.next_time() is none
  })
}

test "without a good reading of the clock, salvos go on waiting" {
  with_schedule(:fps_29_97_drop, (edit schedule) => {
    _ = schedule.add(simple("a", drop_frame("10:00:00;00")))
    expect schedule.fire_next() fails ClockError.no_signal
    HouseClock.set(at("11:00:00:00", 0, :fps_30))
    expect schedule.fire_next() fails WrongRate { found: :fps_30, .. }
    HouseClock.now.answer_next(each(:canceled, :timed_out))
    expect schedule.fire_next() fails ClockError.interrupted
    expect outcomes_at(edit schedule, drop_frame("10:00:00;00")) == [:fired(:committed)]
  })
}

test "a bad reading of the clock says what was wrong with it" {
  expect "{ClockError.no_signal}" == "the house clock has no signal"
  expect "{ClockError.interrupted}"
    == "the house clock wasn't read, because of a cancel or a timeout"
  wrong_rate = WrongRate { expected: :fps_25, found: :fps_30 }
  expect "{wrong_rate}" == "the schedule runs at fps_25, but was given a time at fps_30"
}

fn with_slate(take takes: List<Take>, take slate: List<Take>) -> Salvo {
  Salvo {
    name: "remote",
    at: drop_frame("10:00:00;00"),
    window: 5,
    takes,
    fallback: Fallback { name: "slate", takes: slate },
  }
}

test "past its window, only a salvo's fallback fires" {
  now = each(drop_frame("10:00:00;06"), drop_frame("09:00:00;00", 400))
  with_schedule(:fps_29_97_drop, (edit schedule) => {
    _ = schedule.add(with_slate([scripted("remote")], [scripted("slate")]))
    expect outcomes_at(edit schedule, now) == [:fell_back("slate", :committed)]
    expect outcomes_at(edit schedule, drop_frame("10:00:00;00")).is_empty()
  })

  expect Journal.lines == ["run slate"] and Log.lines.is_empty()
}

test "a salvo that's rolled back isn't tried again, and its fallback doesn't fire" {
  with_schedule(:fps_29_97_drop, (edit schedule) => {
    _ = schedule.add(
      with_slate([scripted("remote"), scripted("locked", :refuses)], [scripted("slate")])
    )
    expect outcomes_at(edit schedule, drop_frame("10:00:00;05")) is [:fired(:rolled_back(_))]
    expect outcomes_at(edit schedule, drop_frame("10:00:00;06")).is_empty()
  })

  expect Journal.lines == ["run remote", "run locked", "restore old remote"]
}

test "a fallback is rolled back like any other salvo" {
  with_schedule(:fps_29_97_drop, (edit schedule) => {
    _ = schedule.add(
      with_slate(
        [scripted("remote")],
        [scripted("slate"), scripted("locked", :refuses), scripted("music")],
      )
    )
    expect outcomes_at(edit schedule, drop_frame("10:00:01;00"))
      is [:fell_back("slate", :rolled_back(_))]
  })

  expect Journal.lines == ["run slate", "run locked", "restore old slate"]
}

test "a canceled salvo never fires, and its id doesn't reach one that replaces it" {
  with_schedule(:fps_29_97_drop, (edit schedule) => {
    withdrawn = schedule.add(with_slate([scripted("remote")], [scripted("slate")]))
    expect schedule.cancel(withdrawn)
    replacement = schedule.add(simple("studio", drop_frame("10:00:00;00")))
    expect not schedule.cancel(withdrawn)
    expect outcomes_at(edit schedule, drop_frame("10:00:00;00")) == [:fired(:committed)]
    expect not schedule.cancel(replacement)
  })

  expect Journal.lines == ["run studio"]
}

test "salvos that are dropped because the clock ended the loop are logged" {
  HouseClock.set(at("09:00:00:00", 0, :fps_30))
  expect with_schedule(:fps_29_97_drop, (edit schedule) => {
    _ = schedule.add(simple("weather", drop_frame("10:05:00;02")))
    _ = schedule.add(simple("news", drop_frame("10:00:00;00")))
    while schedule.next_time() is not none { _ = schedule.fire_next() }
  }) fails WrongRate { .. }

  expect Log.lines
    == [`the schedule ended, and dropped salvo news, due at "10:00:00;00 on day 0", and 1 more`]
}
