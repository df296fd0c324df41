// A timecode together with its day, so that times on either side of midnight stay in order.

must not panic

import ./timecode { Rate, Timecode }

// Days can be numbered from any start, as long as the salvos and the house clock agree on it.
pub data HouseTime { day: i32, timecode: Timecode }

HouseTime is Shown {
  fn text(self) -> Text { "{@timecode} on day {@day}" }
}

// The number of frames since day 0 began.
pub fn HouseTime.frame_count(self) -> Int {
  Int(@day) * @timecode.rate.frames_per_day() + @timecode.frame_count()
}

// Returns none if the day's number wouldn't fit in an i32.
pub fn HouseTime.from_frame_count(rate: Rate, count: Int) -> HouseTime? {
  claim if result is some(time) { time.timecode.rate == rate and time.frame_count() == count }
  claim (result is not none)
    == (i32.min_value() <= count.floor_div(rate.frames_per_day()) <= i32.max_value())

  HouseTime {
    day: try i32.of(count.floor_div(rate.frames_per_day())),
    timecode: try Timecode.from_frame_count(rate, count.floor_mod(rate.frames_per_day())),
  }
}

// Puts a timecode on the day that brings it closest to this time, or on the earlier of two that
// are as close. A clock that only gives timecodes can count days by calling this on its last
// reading. Returns none if the rates differ, or if the day's number wouldn't fit in an i32.
pub fn HouseTime.nearest(self, timecode: Timecode) -> HouseTime? {
  spec day = timecode.rate.frames_per_day()

  claim if result is some(time) {
    time.timecode == timecode and -day <= 2 * (time.frame_count() - @frame_count()) < day
  }

  claim if timecode.rate != @timecode.rate {
    result is none
  } else {
    result is not none or @day == i32.min_value() or @day == i32.max_value()
  }

  if timecode.rate != @timecode.rate { return none }
  half_day = timecode.rate.frames_per_day() / 2
  ahead = timecode.frame_count() - @timecode.frame_count()
  days = if ahead >= half_day { -1 } else if ahead < -half_day { 1 } else { 0 }
  HouseTime { day: try i32.of(Int(@day) + days), timecode }
}

// Whether a comes first on a calendar and a clock face, with no frames counted.
pub spec fn is_earlier(a: HouseTime, b: HouseTime) -> Bool {
  (a.day, a.timecode.hours, a.timecode.minutes, a.timecode.seconds, a.timecode.frames)
    < (b.day, b.timecode.hours, b.timecode.minutes, b.timecode.seconds, b.timecode.frames)
}

pub proof fn frame_counts_follow_the_calendar(a: HouseTime, b: HouseTime) {
  require a.timecode.rate == b.timecode.rate

  claim (a.frame_count() < b.frame_count()) == is_earlier(a, b)
}

// A window that reaches across midnight is neither stretched nor cut short by it.
pub proof fn midnight_takes_one_frame(last: HouseTime, first: HouseTime) {
  require last.timecode.rate == first.timecode.rate and first.day == last.day + 1
  require (last.timecode.hours, last.timecode.minutes, last.timecode.seconds) == (23, 59, 59)
    and last.timecode.frames == last.timecode.rate.frames_per_second - 1
  require (first.timecode.hours, first.timecode.minutes, first.timecode.seconds) == (0, 0, 0)
    and first.timecode.frames == 0

  claim first.frame_count() == last.frame_count() + 1
}
