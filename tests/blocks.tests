// Holds, releases and moves blocks of salvos. It uses only what the package's users see.

import salvo { BlockError, ClockError, HouseClock, Report, WaitingSalvo, WrongRate }
import system { FakeLog }
import salvo/devices { Devices }
import ./helpers/evening { ad_break, add_evening }
import ./helpers/reports { fired, listed, reports_at }
import ./helpers/salvos { item }
import ./helpers/times { at, drop_frame }

with salvo, devices, Log = FakeLog.new()

test "the waiting salvos are listed by time, and then in the order that they were added" {
  salvo.with_schedule(:fps_25, (edit schedule) => {
    expect schedule.is_empty() and schedule.list().is_empty()

    ids = add_evening(edit schedule)
    _ = schedule.add(item("bug", at("21:48:00:00")))
    expect schedule.cancel(ids.credits) and not schedule.is_empty()
    expect listed(schedule) == [
      "break 21:45:00:00", "logo 21:46:00:00", "wrap 21:48:00:00", "bug 21:48:00:00",
      "news 22:00:00:00",
    ]
    expect schedule.list()[2] == WaitingSalvo {
      id: ids.wrap,
      name: "wrap",
      at: at("21:48:00:00"),
      block: "post",
      is_held: false,
    }

    expect schedule.list()[3].block is none
  })
}

test "a move shifts only the block's waiting salvos, whose ids still work" {
  Devices.add("program", "match")
  salvo.with_schedule(:fps_25, (edit schedule) => {
    ids = add_evening(edit schedule)
    expect reports_at(edit schedule, at("21:45:00:00")) == [fired(ids.ad_break, "break")]
    schedule.move("post", 1500)
    expect reports_at(edit schedule, at("21:46:00:00")) == [fired(ids.logo, "logo")]
    expect listed(schedule) == ["wrap 21:49:00:00", "credits 21:58:00:00", "news 22:00:00:00"]
    expect schedule.cancel(ids.wrap)
    expect schedule.hold("psot") fails BlockError.no_salvos("psot")
    expect schedule.move("psot", 1500) fails BlockError.no_salvos("psot")
    expect listed(schedule) == ["credits 21:58:00:00", "news 22:00:00:00"]
  })
}

test "a move counts real frames, crosses midnight, and keeps ties in the order added" {
  Devices.add("program", "match")
  salvo.with_schedule(:fps_29_97_drop, (edit schedule) => {
    a = schedule.add(item("a", drop_frame("23:59:59;28", 0), "post"))
    b = schedule.add(item("b", drop_frame("00:00:59;28", 1), "post"))
    c = schedule.add(item("c", drop_frame("00:00:00;00", 1)))
    before = schedule.list()
    schedule.move("post", 2)
    schedule.move("post", -2)
    expect schedule.list() == before

    schedule.move("post", 2)
    expect schedule.list().map(entry => (entry.id, entry.at)) == [
      (a, drop_frame("00:00:00;00", 1)),
      (c, drop_frame("00:00:00;00", 1)),
      (b, drop_frame("00:01:00;02", 1)),
    ]
    expect reports_at(edit schedule, drop_frame("00:00:00;00", 1)) == [fired(a, "a"), fired(c, "c")]
    expect reports_at(edit schedule, drop_frame("00:01:00;02", 1)) == [fired(b, "b")]
  })
}

test "a move that would take any salvo out of the numbered days moves none" {
  salvo.with_schedule(:fps_25, (edit schedule) => {
    _ = schedule.add(item("first", at("00:00:00:02", i32.min_value()), "post"))
    _ = schedule.add(item("middle", at("12:00:00:00"), "post"))
    _ = schedule.add(item("last", at("23:59:59:22", i32.max_value()), "post"))
    before = schedule.list()
    expect schedule.move(
      "post",
      each(3, -3, Int.max_value(), Int.min_value()),
    ) fails BlockError.out_of_range("post")
    expect schedule.list() == before

    schedule.move("post", 2)
    expect listed(schedule) == ["first 00:00:00:04", "middle 12:00:00:02", "last 23:59:59:24"]
    schedule.move("post", -4)
    expect listed(schedule) == ["first 00:00:00:00", "middle 11:59:59:23", "last 23:59:59:20"]
  })
}

test "the line for dropped salvos names the one that's now the earliest" {
  salvo.with_schedule(:fps_25, (edit schedule) => {
    _ = add_evening(edit schedule)
    schedule.move("post", 3000)
  })

  expect Log.lines
    == [`the schedule ended, and dropped salvo logo, due at "21:46:00:00 on day 0", and 4 more`]
}

test "a release needs a hold and a good reading, and can bring a block forward" {
  Devices.add("program", "match")
  salvo.with_schedule(:fps_25, (edit schedule) => {
    ids = add_evening(edit schedule)
    schedule.hold("post")
    held = schedule.list()
    expect held.map(entry => entry.is_held) == [true, false, true, true, false]
    schedule.hold("post")
    expect schedule.release("post", 0) fails ClockError.no_signal
    HouseClock.set(drop_frame("21:40:00;00", 0))
    expect schedule.release("post", 0) fails WrongRate { found: :fps_29_97_drop, .. }
    HouseClock.set(at("21:40:00:00"))
    HouseClock.now.answer_next(:canceled)
    expect schedule.release("post", 0) fails ClockError.interrupted
    expect schedule.release("post", Size.largest()) fails BlockError.out_of_range("post")
    expect schedule.list() == held

    HouseClock.set(at("21:40:00:00"))
    schedule.release("post", 0)
    released = schedule.list()
    expect Devices.changes.is_empty() and not released.any(entry => entry.is_held)
    expect listed(schedule) == [
      "break 21:40:00:00",
      "wrap 21:43:00:00",
      "logo 21:46:00:00",
      "credits 21:52:00:00",
      "news 22:00:00:00",
    ]

    HouseClock.set(at("21:40:00:06"))
    expect schedule.release("post", 0) fails BlockError.not_held("post")
    expect schedule.list() == released
    expect reports_at(edit schedule, at("21:40:00:06")) == [
      Report {
        id: ids.ad_break,
        name: "break",
        frames_late: 6,
        outcome: :fell_back("slate", :committed),
      },
    ]
  })
}

test "a hold outlasts its block's salvos, covers new ones, and doesn't hide their being dropped" {
  salvo.with_schedule(:fps_25, (edit schedule) => {
    first = schedule.add(ad_break("post"))
    schedule.hold("post")
    expect schedule.next_time() is none and not schedule.is_empty()

    expect schedule.cancel(first)
    id = schedule.add(item("promo", at("21:50:00:00"), "post"))
    expect reports_at(edit schedule, at("21:55:00:00")).is_empty()
    expect schedule.list()
      == [WaitingSalvo { id, name: "promo", at: at("21:50:00:00"), block: "post", is_held: true }]
  })

  expect Log.lines
    == [`the schedule ended, and dropped salvo promo, due at "21:50:00:00 on day 0", and 0 more`]
}

test "a block whose name is empty isn't the salvos that have no block" {
  salvo.with_schedule(:fps_25, (edit schedule) => {
    _ = schedule.add(item("news", at("22:00:00:00")))
    expect schedule.hold("") fails BlockError.no_salvos("")
    _ = schedule.add(item("promo", at("21:50:00:00"), ""))
    schedule.hold("")
    expect schedule.next_time() == at("22:00:00:00")
  })
}

test "a refused call on a block says why" {
  expect "{BlockError.no_salvos("post")}" == "block post has no salvos waiting"
  expect "{BlockError.not_held("post")}" == "block post isn't held"
  expect "{BlockError.out_of_range("post")}"
    == "block post would leave the days that can be numbered"
}
