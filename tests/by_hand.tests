// Fires waiting salvos by hand. It uses only what the package's users see.

import salvo {
  ClockError, Fault, FireError, HouseClock, HouseTime, Report, Salvo, SalvoId, Schedule, Take,
  TakeFailure, WrongRate,
}
import sim { Sim }
import system { FakeLog }
import tasks
import salvo/devices { Devices, change }
import ./helpers/evening { ad_break, add_evening, news }
import ./helpers/reports { fired, listed, reports_at }
import ./helpers/salvos { item, takes_for }
import ./helpers/studio { Rack, ScriptedDevices, Studio }
import ./helpers/times { at }

with salvo, devices, Studio = Rack {}, Log = FakeLog.new()

fn fire_at(edit schedule: Schedule, id: SalvoId, now: HouseTime) -> Report {
  HouseClock.set(now)
  schedule.fire_now(id)
}

const break_line =
  `salvo break was fired by hand at "21:44:20:00 on day 0": it was due at "21:45:00:00 on day 0"`

test "a salvo that's fired early goes on air as itself, is logged, and doesn't fire again" {
  Devices.add("program", "studio")
  salvo.with_schedule(:fps_25, (edit schedule) => {
    id = schedule.add(ad_break())
    _ = schedule.add(news())
    expect fire_at(edit schedule, id, at("21:44:20:00")) == fired(id, "break")
    expect schedule.next_time() == at("22:00:00:00")
    expect reports_at(edit schedule, at("21:45:00:00")).is_empty()
    expect reports_at(edit schedule, at("21:45:00:06")).is_empty()
    expect Devices.changes == ["program=break"] and Log.lines == [break_line]
  })
}

fn offer_bad_ids(foreign: SalvoId) {
  salvo.with_schedule(:fps_25, (edit schedule) => {
    id = schedule.add(ad_break())
    _ = schedule.add(news())
    canceled = schedule.add(item("promo", at("21:50:00:00")))
    expect schedule.cancel(canceled)
    expect fire_at(edit schedule, foreign, at("21:44:20:00")) fails FireError.not_waiting
    expect schedule.fire_now(id) == fired(id, "break")

    for bad in [id, canceled, foreign] { expect schedule.fire_now(bad) fails FireError.not_waiting }
    expect Devices.set.calls.size == 1 and Log.lines == [break_line]
    expect listed(schedule) == ["news 22:00:00:00"]
  })
}

test "firing by hand refuses an id that was fired, canceled or given out by another schedule" {
  Devices.add("program", "studio")
  salvo.with_schedule(:fps_25, (edit other) => {
    foreign = other.add(ad_break())
    offer_bad_ids(foreign)
    expect other.has(foreign)
  })
}

test "when a salvo is fired by hand, the rest of its block stays put, and later moves without it" {
  Devices.add("program", "studio")
  salvo.with_schedule(:fps_25, (edit schedule) => {
    id = schedule.add(ad_break("post"))
    wrap = schedule.add(item("wrap", at("21:48:00:00"), "post"))
    credits = schedule.add(item("credits", at("21:57:00:00"), "post"))
    expect fire_at(edit schedule, wrap, at("21:40:00:00")) == fired(wrap, "wrap")
    expect listed(schedule) == ["break 21:45:00:00", "credits 21:57:00:00"]

    schedule.move("post", 1500)
    expect reports_at(edit schedule, at("21:46:00:00")) == [fired(id, "break")]
    expect reports_at(edit schedule, at("21:49:00:00")).is_empty()
    expect reports_at(edit schedule, at("21:58:00:00")) == [fired(credits, "credits")]
  })
}

test "a salvo that's already due goes on waiting when another is fired by hand" {
  Devices.add("program", "studio")
  salvo.with_schedule(:fps_25, (edit schedule) => {
    due = schedule.add(ad_break())
    id = schedule.add(news())
    expect fire_at(edit schedule, id, at("21:45:00:02")) == fired(id, "news")
    expect Devices.changes == ["program=news"] and schedule.has(due)
    expect reports_at(edit schedule, at("21:45:00:02")) == [fired(due, "break", 2)]
  })
}

test "without a good reading of the clock, firing by hand is refused and the salvo goes on waiting" {
  Devices.add("program", "studio")
  salvo.with_schedule(:fps_25, (edit schedule) => {
    id = schedule.add(ad_break())
    expect schedule.fire_now(id) fails ClockError.no_signal
    HouseClock.set(at("21:44:00:00", rate: :fps_30))
    expect schedule.fire_now(id) fails WrongRate { expected: :fps_25, found: :fps_30 }
    HouseClock.now.answer_next(each(:canceled, :timed_out))
    expect schedule.fire_now(id) fails ClockError.interrupted
    expect Devices.set never called and Log.lines.is_empty()
    expect listed(schedule) == ["break 21:45:00:00"]

    expect fire_at(edit schedule, id, at("21:44:00:00")) == fired(id, "break")
  })
}

test "a salvo that fails by hand is rolled back, and neither it nor its fallback fires later" {
  Devices.add("program", "studio")
  Devices.add("logo", "off", :refuses("locked"))
  salvo.with_schedule(:fps_25, (edit schedule) => {
    id = schedule.add(Salvo {
      ..ad_break(),
      takes: [change("program", "break"), change("logo", "on")],
    })

    cause = TakeFailure { name: "logo to on", fault: :refused("locked") }
    expect fire_at(edit schedule, id, at("21:44:20:00"))
      == Report { id, name: "break", frames_late: 0, outcome: :fired(:rolled_back(cause)) }
    expect not schedule.has(id)
    expect reports_at(edit schedule, at("21:45:00:00")).is_empty()
    expect reports_at(edit schedule, at("21:45:00:06")).is_empty()
  })

  expect Devices.changes == ["program=break", "program=studio"] and Log.lines == [break_line]
}

test "a salvo that has missed its window still fires as itself by hand, on any day" {
  Devices.add("program", "studio")
  now = each(
    at("21:45:04:00"),
    at("21:50:00:00"),
    at("23:59:59:24", i32.max_value()),
    at("00:00:00:00", i32.min_value()),
  )
  salvo.with_schedule(:fps_25, (edit schedule) => {
    id = schedule.add(ad_break())
    expect fire_at(edit schedule, id, now) == fired(id, "break")
    expect reports_at(edit schedule, at("21:45:04:00")).is_empty()
  })

  expect Devices.changes == ["program=break"]
}

test "a salvo of a held block can't be fired by hand until the block is released" {
  Devices.add("program", "studio")
  salvo.with_schedule(:fps_25, (edit schedule) => {
    ids = add_evening(edit schedule)
    schedule.hold("post")
    held = schedule.list()
    expect schedule.fire_now(ids.wrap) fails FireError.held("post")
    expect fire_at(edit schedule, ids.wrap, at("21:44:20:00")) fails FireError.held("post")
    expect schedule.list() == held and Devices.set never called and Log.lines.is_empty()

    expect schedule.fire_now(ids.logo) == fired(ids.logo, "logo")
    schedule.release("post", 250)
    expect schedule.fire_now(ids.wrap) == fired(ids.wrap, "wrap")

    // The time that it had is the one that the release gave it.
    expect Log.lines[1].ends_with(`it was due at "21:47:30:00 on day 0"`)
  })
}

test "firing by hand is refused at or past the hard out, and doesn't skip the salvo" {
  Devices.add("program", "studio")
  salvo.with_schedule(:fps_25, (edit schedule) => {
    ids = add_evening(edit schedule)
    schedule.set_hard_out("post", at("21:50:00:00"))
    before = schedule.list()
    now = each(at("21:50:00:00"), at("00:00:00:00", 1))
    expect fire_at(edit schedule, ids.credits, now) fails FireError.past_hard_out("post")
    expect schedule.list() == before and Devices.set never called and Log.lines.is_empty()

    // The clock jumps back. It doesn't matter that the salvo's own time is past the hard out.
    expect fire_at(edit schedule, ids.credits, at("21:49:59:24")) == fired(ids.credits, "credits")
  })
}

test "a salvo that's fired by hand and cut short is undone, then logged, and no longer waits" {
  Devices.add("program", "studio")
  Devices.add("logo", "off", :slow(2s))
  salvo.with_schedule(:fps_25, (edit schedule) => {
    id = schedule.add(Salvo {
      ..ad_break(),
      takes: [change("program", "break"), change("logo", "on")],
    })

    (report, logged_midway) = tasks.all(
      () => tasks.limit_waits(1s, () => fire_at(edit schedule, id, at("21:44:20:00"))),
      () => {
        _ = tasks.sleep(500ms)
        Log.lines
      },
    )

    expect report.outcome is :fired(:needs_operator(_, [])) and schedule.is_empty()
    expect logged_midway.is_empty() and Log.lines == [break_line]
  })

  expect Devices.states.get("program") == "studio"
}

test "a salvo that's fired by hand is logged once, even if its undo uses all of the time" {
  salvo.with_schedule(:fps_25, (edit schedule) => {
    hangs = Take { name: "hangs", run: () => "", undo: _ => _ = tasks.sleep(1h) }
    refused = Take { name: "refused", run: () => fail Fault.refused("locked"), undo: _ => {} }
    id = schedule.add(Salvo { ..ad_break(), takes: [hangs, refused] })
    report = tasks.limit_waits(1s, () => fire_at(edit schedule, id, at("21:44:20:00")))
    expect report.outcome is :fired(:needs_operator(_, [_])) and Log.lines == [break_line]
  })
}

fn fire_beside_a_bug() {
  _ = tasks.all(
    () => salvo.with_schedule(:fps_25, (edit schedule) => {
      id = schedule.add(ad_break())
      _ = schedule.fire_now(id)
    }),
    () => if tasks.sleep(1s) is :woke { panic("a bug in another task") },
  )
}

test "a salvo that's fired by hand is logged, even if a panic beside it stops it midway" {
  sim.allow_panics(1)
  Devices.add("program", "studio", :slow(2s))
  HouseClock.set(at("21:44:20:00"))
  expect tasks.isolated(fire_beside_a_bug) fails tasks.StopReport { .. }
  expect Log.lines == [break_line]
}

// Each line takes three seconds to write.
shared type StalledLog { lines: List<Text> = [] }

StalledLog is Log {
  forward is_enabled, record

  fn line(edit self, line: LogLine) {
    Sim.delay(3000)
    @lines.push("{line}")
  }
}

const credits_line =
  `salvo credits was fired by hand at "21:59:59:00 on day 0": it was due at "21:59:59:20 on day 0"`

// Fires a salvo while the log is stalled. Every change has to land at once, and the line has to be
// written by the time the call returns.
fn fire_credits(changes: [(Str, Str)]) -> Report {
  sim.set_max_delay(0ms)
  start = Clock.monotonic()
  HouseClock.set(at("21:59:59:00"))
  with Devices = ScriptedDevices {}, Log = StalledLog {} {
    report = salvo.with_schedule(:fps_25, (edit schedule) => {
      credits = item("credits", at("21:59:59:20"), "post")
      id = schedule.add(Salvo { ..credits, takes: takes_for(changes) })
      schedule.set_hard_out("post", at("22:00:00:00"))
      by_hand = schedule.fire_now(id)
      expect Log.lines == [credits_line]
      by_hand
    })

    expect Studio.landed_at.all(time => time == start) and Log.lines == [credits_line]
    report
  }
}

test "a stalled log doesn't hold up the takes of a salvo that's fired by hand" {
  report = fire_credits([("program", "credits")])
  expect report.frames_late == 0 and report.outcome == :fired(:committed)
  expect Studio.landed == ["program=credits"]
}

test "a stalled log doesn't hold up the undos of a salvo that's fired by hand" {
  Studio.script("logo=on", [:refuses("locked")])
  report = fire_credits([("program", "credits"), ("logo", "on")])
  expect report.outcome is :fired(:rolled_back(_))
  expect Studio.landed == ["program=credits", "program=studio"]
}

fn reason(error: FireError) -> Text { "{error}" }

test reason {
  :not_waiting           => "the salvo isn't waiting in this schedule"
  :held("post")          => "the salvo's block post is held"
  :past_hard_out("post") => "the salvo's block post has reached its hard out"
}
