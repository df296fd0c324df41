// SMPTE timecodes, and their conversion to and from frame counts.

must not panic

// `frames_per_second` is how many frames a timecode's second has. The fractional rates really run
// at 1000/1001 of that, and drop-frame makes up for it by leaving out the first `dropped` frame
// numbers of each minute, apart from every tenth.
pub table Rate   | frames_per_second: Int | dropped: Int | is_fractional: Bool {
  fps_23_976     | 24                     | 0            | true
  fps_24         | 24                     | 0            | false
  fps_25         | 25                     | 0            | false
  fps_29_97      | 30                     | 0            | true
  fps_29_97_drop | 30                     | 2            | true
  fps_30         | 30                     | 0            | false
  fps_50         | 50                     | 0            | false
  fps_59_94      | 60                     | 0            | true
  fps_59_94_drop | 60                     | 4            | true
  fps_60         | 60                     | 0            | false
}

// The speed that each rate is named for, as so many frames in so many real seconds. Claims use this
// to judge the table above, so it mustn't be worked out from it.
spec fn real_speed(rate: Rate) -> (Int, Int) {
  match rate {
    :fps_23_976 => (24_000, 1001)
    :fps_24 => (24, 1)
    :fps_25 => (25, 1)
    :fps_29_97 | :fps_29_97_drop => (30_000, 1001)
    :fps_30 => (30, 1)
    :fps_50 => (50, 1)
    :fps_59_94 | :fps_59_94_drop => (60_000, 1001)
    :fps_60 => (60, 1)
  }
}

pub proof fn each_rate_runs_at_its_named_speed(rate: Rate) {
  claim real_speed(rate)
    == if rate.is_fractional {
      (1000 * rate.frames_per_second, 1001)
    } else {
      (rate.frames_per_second, 1)
    }
}

pub fn Rate.frames_per_day(self) -> Int { 24 * 6 * @frames_per_ten_minutes() }

fn Rate.frames_per_ten_minutes(self) -> Int { 10 * 60 * @frames_per_second - 9 * @dropped }

// Whether drop-frame counting leaves out this frame number.
fn Rate.drops(self, minutes: Int, seconds: Int, frames: Int) -> Bool {
  minutes % 10 != 0 and seconds == 0 and frames < @dropped
}

// The label of one frame of the day. Only labels that exist at their rate can be built.
pub type Timecode {
  pub readonly rate: Rate,
  pub readonly hours: Int,
  pub readonly minutes: Int,
  pub readonly seconds: Int,
  pub readonly frames: Int,
}
  where 0 <= hours < 24
    and 0 <= minutes < 60
    and 0 <= seconds < 60
    and 0 <= frames < rate.frames_per_second
    and not rate.drops(minutes, seconds, frames)

Timecode is Equal

Timecode is Shown {
  fn text(self) -> Text {
    separator = if @rate.dropped > 0 { ";" } else { ":" }
    "{@hours.zero_pad(2)}:{@minutes.zero_pad(2)}:{@seconds.zero_pad(2)}{separator}{@frames.zero_pad(2)}"
  }
}

pub type TimecodeError = malformed | not_drop_frame | out_of_range | dropped_frame

TimecodeError is Shown {
  fn text(self) -> Text {
    match self {
      :malformed => "a timecode is written as HH:MM:SS:FF"
      :not_drop_frame => "a semicolon marks a drop-frame timecode, but the rate isn't drop-frame"
      :out_of_range => "the timecode's hours, minutes, seconds or frames are out of range"
      :dropped_frame => "drop-frame counting leaves out that frame number"
    }
  }
}

// Whether SMPTE's standard has this label. Like `real_speed`, it doesn't read the table of rates.
spec fn is_label(rate: Rate, hours: Int, minutes: Int, seconds: Int, frames: Int) -> Bool {
  (real_frames, real_seconds) = real_speed(rate)
  starts_short_minute = seconds == 0 and minutes is not (0 | 10 | 20 | 30 | 40 | 50)
  is_dropped = starts_short_minute
    and (rate, frames) is (:fps_29_97_drop, 0 | 1) | (:fps_59_94_drop, 0 | 1 | 2 | 3)
  hours is 0..=23
    and minutes is 0..=59
    and seconds is 0..=59
    and 0 <= frames * real_seconds < real_frames
    and not is_dropped
}

pub fn Timecode.new(rate: Rate, hours: Int, minutes: Int, seconds: Int, frames: Int) -> Timecode
    fails TimecodeError {
  claim succeeds == is_label(rate, hours, minutes, seconds, frames)
  claim if succeeds {
    (result.rate, result.hours, result.minutes, result.seconds, result.frames)
      == (rate, hours, minutes, seconds, frames)
  }

  is_in_range = 0 <= hours < 24
    and 0 <= minutes < 60
    and 0 <= seconds < 60
    and 0 <= frames < rate.frames_per_second
  if not is_in_range { fail :out_of_range }
  if rate.drops(minutes, seconds, frames) { fail :dropped_frame }
  Timecode { rate, hours, minutes, seconds, frames }
}

// Reads "HH:MM:SS:FF". At a drop-frame rate, any of the colons may be a semicolon.
pub fn Timecode.parse(rate: Rate, text: Str) -> Timecode fails TimecodeError {
  // It accepts every way of writing a timecode, and never takes text for a time that it doesn't
  // say.
  claim if succeeds { result.rate == rate and spells(text.bytes, result) }
  claim every timecode: Timecode {
    if timecode.rate == rate and spells(text.bytes, timecode) { succeeds }
  }

  [h1, h2, ':' | ';', m1, m2, ':' | ';', s1, s2, ':' | ';', f1, f2] =
    text.bytes else fail :malformed
  timecode =
    Timecode(rate, two_digits(h1, h2), two_digits(m1, m2), two_digits(s1, s2), two_digits(f1, f2))

  // It was written for another clock, which drifts from this one by up to 86 seconds a day.
  if text.has(';') and rate.dropped == 0 { fail :not_drop_frame }
  timecode
}

spec fn spells(text: [u8], timecode: Timecode) -> Bool {
  fields = [timecode.hours, timecode.minutes, timecode.seconds, timecode.frames]
  is_drop_frame = timecode.rate is :fps_29_97_drop | :fps_59_94_drop
  text.size == 11
    and every i in 0..4 {
      text[3 * i] == '0' + fields[i] / 10 and text[3 * i + 1] == '0' + fields[i] % 10
    }
    and every i in [2, 5, 8] { text[i] == ':' or (text[i] == ';' and is_drop_frame) }
}

fn two_digits(tens: u8, ones: u8) -> Int fails TimecodeError {
  if not (tens.is_digit() and ones.is_digit()) { fail :malformed }
  Int(tens - '0') * 10 + Int(ones - '0')
}

// The number of frames since midnight.
pub fn Timecode.frame_count(self) -> Int {
  claim 0 <= result < @rate.frames_per_day()

  minutes = @hours * 60 + @minutes
  frame_numbers = (minutes * 60 + @seconds) * @rate.frames_per_second + @frames
  frame_numbers - (minutes - minutes / 10) * @rate.dropped
}

// The timecode that's `count` frames after midnight, or none if that's outside the day.
pub fn Timecode.from_frame_count(rate: Rate, count: Int) -> Timecode? {
  claim (result is not none) == (0 <= count < rate.frames_per_day())
  claim if result is some(timecode) { timecode.rate == rate and timecode.frame_count() == count }

  if not (0 <= count < rate.frames_per_day()) { return none }

  // Ten minutes are one whole minute and then nine short ones, which each begin at frame `dropped`.
  tens = count / rate.frames_per_ten_minutes()
  within_ten = count % rate.frames_per_ten_minutes()
  short_minute = 60 * rate.frames_per_second - rate.dropped
  minute = max(within_ten - rate.dropped, 0) / short_minute
  within_minute = within_ten - minute * short_minute
  Timecode {
    rate,
    hours: tens / 6,
    minutes: tens % 6 * 10 + minute,
    seconds: within_minute / rate.frames_per_second,
    frames: within_minute % rate.frames_per_second,
  }
}

pub proof fn every_timecode_survives_a_round_trip(timecode: Timecode) {
  claim Timecode.from_frame_count(timecode.rate, timecode.frame_count()) == timecode
}

// A round trip would survive counts that were shuffled, but a salvo could then fire early.
pub proof fn frame_counts_follow_the_clock(a: Timecode, b: Timecode) {
  require a.rate == b.rate

  claim (a.frame_count() < b.frame_count())
    == ((a.hours, a.minutes, a.seconds, a.frames) < (b.hours, b.minutes, b.seconds, b.frames))
}

// Drop-frame is there to keep timecode in step with the clock on the wall, as whole rates are by
// themselves. Counting from midnight, a frame is due within 150 ms of the time that its label
// shows.
pub proof fn timecodes_keep_up_with_real_time(timecode: Timecode) {
  require timecode.rate is not (:fps_23_976 | :fps_29_97 | :fps_59_94)

  spec speed = real_speed(timecode.rate)
  spec due_ms = 1000 * timecode.frame_count() * speed.1 / speed.0
  spec shown_ms = 1000 * (3600 * timecode.hours + 60 * timecode.minutes + timecode.seconds)
    + 1000 * timecode.frames / timecode.rate.frames_per_second

  claim -150 <= due_ms - shown_ms <= 150
}
