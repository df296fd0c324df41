// Runs blocks into their hard outs. It uses only what the package's users see.

import salvo { BlockError, HouseClock, Report, Salvo, SalvoId, WrongRate }
import sim
import system { FakeLog }
import salvo/devices { Devices }
import ./helpers/evening { add_evening, news }
import ./helpers/reports { fired, listed, reports_at }
import ./helpers/salvos { item }
import ./helpers/studio { Rack, ScriptedDevices, Studio }
import ./helpers/times { at }

with salvo, devices, Studio = Rack {}, Log = FakeLog.new()

fn cut(id: SalvoId, name: Str, frames_late: Int) -> Report {
  Report { id, name, frames_late, outcome: :skipped, hit_hard_out: true }
}

test "after an overrun, the block plays late and loses what no longer fits before the news" {
  Devices.add("program", "match")
  salvo.with_schedule(:fps_25, (edit schedule) => {
    ids = add_evening(edit schedule)
    schedule.hold("post")
    schedule.set_hard_out("post", at("22:00:00:00"))
    expect schedule.next_time() == at("21:46:00:00")
    expect reports_at(edit schedule, at("21:46:00:00")) == [fired(ids.logo, "logo")]
    expect reports_at(edit schedule, at("21:49:10:00")).is_empty()

    schedule.release("post", 50)
    expect listed(schedule)
      == ["break 21:49:12:00", "wrap 21:52:12:00", "news 22:00:00:00", "credits 22:01:12:00"]
    expect not schedule.list().any(entry => entry.is_held)
    expect reports_at(edit schedule, at("21:49:12:00")) == [fired(ids.ad_break, "break")]
    expect reports_at(edit schedule, at("21:52:12:00")) == [fired(ids.wrap, "wrap")]
    expect reports_at(edit schedule, at("22:00:00:00"))
      == [fired(ids.news, "news"), cut(ids.credits, "credits", -1800)]
  })

  expect Devices.changes == ["program=logo", "program=break", "program=wrap", "program=news"]
  expect Log.lines == [
    `skipped salvo credits for the hard out of block post: it was due at "22:01:12:00 on day 0", and is -1800 frames late`,
  ]
}

test "a block that's never released is skipped at its hard out, after the news" {
  Devices.add("program", "match")
  has_news = each(true, false)
  salvo.with_schedule(:fps_25, (edit schedule) => {
    ids = add_evening(edit schedule)
    schedule.hold("post")
    schedule.set_hard_out("post", at("22:00:00:00"))
    expect reports_at(edit schedule, at("21:46:00:00")) == [fired(ids.logo, "logo")]
    if not has_news { expect schedule.cancel(ids.news) }
    expect schedule.next_time() == at("22:00:00:00")

    var expected: List<Report> = [
      cut(ids.ad_break, "break", 22_500),
      cut(ids.wrap, "wrap", 18_000),
      cut(ids.credits, "credits", 4500),
    ]
    if has_news { expected.insert(0, fired(ids.news, "news")) }
    expect reports_at(edit schedule, at("22:00:00:00")) == expected
    expect schedule.next_time() is none
  })

  expect not Devices.changes.has("program=slate")
  expect Log.lines.size == 3 and Log.lines.all(line => line.contains("for the hard out"))
}

// Returns the report's lateness, and whether it's for the hard out.
fn first_read_at(timecode: Str, is_cleared: Bool) -> (Int, Bool) {
  Devices.add("program", "match")
  salvo.with_schedule(:fps_25, (edit schedule) => {
    _ = schedule.add(item("sting", at("21:59:59:22"), "post"))
    schedule.set_hard_out("post", at("22:00:00:00"))
    if is_cleared { expect schedule.clear_hard_out("post") }
    [report] = reports_at(edit schedule, at(timecode)) else panic("the salvo is due")
    expect report.outcome == if report.hit_hard_out { :skipped } else { :fired(:committed) }
    expect Devices.changes.is_empty() == report.hit_hard_out
    (report.frames_late, report.hit_hard_out)
  })
}

test first_read_at {
  "21:59:59:24", false => (2, false)
  "22:00:00:00", false => (3, true)
  "22:00:00:00", true  => (3, false)
}

test "a hard out that's refused leaves the one that the block had" {
  salvo.with_schedule(:fps_25, (edit schedule) => {
    _ = schedule.add(item("credits", at("22:05:00:00"), "post"))
    schedule.set_hard_out("post", at("22:00:00:00"))
    other_rate = at("21:00:00:00", rate: :fps_30)
    expect schedule.set_hard_out("post", other_rate) fails WrongRate { found: :fps_30, .. }
    expect schedule.set_hard_out("psot", at("21:00:00:00")) fails BlockError.no_salvos("psot")
    expect not schedule.clear_hard_out("psot")
    expect schedule.next_time() == at("22:00:00:00")
  })
}

test "a hard out outlasts its block's salvos, and skips the next day's that reuse the name" {
  salvo.with_schedule(:fps_25, (edit schedule) => {
    today = schedule.add(item("credits", at("21:57:00:00"), "post"))
    schedule.set_hard_out("post", at("22:00:00:00"))
    expect schedule.cancel(today) and schedule.next_time() is none

    tomorrow = schedule.add(item("credits", at("21:57:00:00", 1), "post"))
    expect reports_at(edit schedule, at("21:57:00:00")).is_empty()
    expect reports_at(edit schedule, at("22:57:00:00")) == [cut(tomorrow, "credits", -23 * 90_000)]
  })
}

test "when the clock jumps back before a hard out, the salvos that are left can still fire" {
  Devices.add("program", "match")
  salvo.with_schedule(:fps_25, (edit schedule) => {
    ids = add_evening(edit schedule)
    schedule.set_hard_out("post", at("21:45:00:00"))
    HouseClock.set(at("21:45:00:00"))
    expect schedule.fire_next() == cut(ids.ad_break, "break", 0)
    schedule.move("post", -5000)
    expect reports_at(edit schedule, at("21:44:40:00")) == [fired(ids.wrap, "wrap")]
  })
}

test "a slow read puts a change on air past its hard out, and it's reported as on time"
    with Devices = ScriptedDevices {} {
  sim.set_max_delay(0ms)
  Studio.usual_read = [:waits(1s), :acts]
  salvo.with_schedule(:fps_25, (edit schedule) => {
    credits = schedule.add(Salvo { ..item("credits", at("21:59:59:20"), "post"), window: 2 })
    id = schedule.add(news())
    schedule.set_hard_out("post", at("22:00:00:00"))
    HouseClock.set(at("21:59:59:20"))
    expect schedule.fire_next() == fired(credits, "credits")
    expect HouseClock.now() == :reading(at("22:00:00:20"))
    expect schedule.fire_next() == Report { id, name: "news", frames_late: 20, outcome: :skipped }
  })

  expect Studio.landed == ["program=credits"]
}

test "a call that has two reasons to be refused gives the one that's checked first" {
  salvo.with_schedule(:fps_25, (edit schedule) => {
    credits = schedule.add(item("credits", at("21:57:00:00"), "post"))
    schedule.set_hard_out("post", at("22:00:00:00"))
    expect schedule.release("post", 0) fails BlockError.not_held("post")  // There's no signal.

    other_rate = at("22:30:00:00", rate: :fps_30)
    expect schedule.set_hard_out("psot", other_rate) fails BlockError.no_salvos("psot")
    HouseClock.set(other_rate)
    expect schedule.fire_now(credits) fails WrongRate { expected: :fps_25, found: :fps_30 }
    expect schedule.has(credits)
  })
}
