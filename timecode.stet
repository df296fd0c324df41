// SMPTE timecodes, and their conversion to and from frame counts.

must not panic

// `frames_per_second` is how many frames a timecode's second has. The fractional rates really run
// at 1000/1001 of that, and drop-frame makes up for it by leaving out the first `dropped` frame
// numbers of each minute, apart from every tenth.
pub table Rate   | frames_per_second: Int | dropped: Int | is_fractional: Bool {
  fps_23_976     | 24                     | 0            | true
  fps_24         | 24                     | 0            | false
  fps_25         | 25                     | 0            | false
  fps_29_97      | 30                     | 0            | true
  fps_29_97_drop | 30                     | 2            | true
  fps_30         | 30                     | 0            | false
  fps_50         | 50                     | 0            | false
  fps_59_94      | 60                     | 0            | true
  fps_59_94_drop | 60                     | 4            | true
  fps_60         | 60                     | 0            | false
}

pub fn Rate.frames_per_day(self) -> Int { 24 * 6 * @frames_per_ten_minutes() }

fn Rate.frames_per_ten_minutes(self) -> Int { 10 * 60 * @frames_per_second - 9 * @dropped }

// Whether drop-frame counting leaves out this frame number.
fn Rate.drops(self, minutes: Int, seconds: Int, frames: Int) -> Bool {
  minutes % 10 != 0 and seconds == 0 and frames < @dropped
}

// The label of one frame of the day. Only labels that exist at their rate can be built.
pub type Timecode {
  pub readonly rate: Rate,
  pub readonly hours: Int,
  pub readonly minutes: Int,
  pub readonly seconds: Int,
  pub readonly frames: Int,
}
  where 0 <= hours < 24
    and 0 <= minutes < 60
    and 0 <= seconds < 60
    and 0 <= frames < rate.frames_per_second
    and not rate.drops(minutes, seconds, frames)

Timecode is Equal

Timecode is Shown {
  fn text(self) -> Text {
    separator = if @rate.dropped > 0 { ";" } else { ":" }
    "{@hours.zero_pad(2)}:{@minutes.zero_pad(2)}:{@seconds.zero_pad(2)}{separator}{@frames.zero_pad(2)}"
  }
}

pub type TimecodeError = malformed | not_drop_frame | out_of_range | dropped_frame

TimecodeError is Shown {
  fn text(self) -> Text {
    match self {
      :malformed => "a timecode is written as HH:MM:SS:FF"
      :not_drop_frame => "a semicolon marks a drop-frame timecode, but the rate isn't drop-frame"
      :out_of_range => "the timecode's hours, minutes, seconds or frames are out of range"
      :dropped_frame => "drop-frame counting leaves out that frame number"
    }
  }
}

pub fn Timecode.new(rate: Rate, hours: Int, minutes: Int, seconds: Int, frames: Int) -> Timecode
    fails TimecodeError {
  is_in_range = 0 <= hours < 24
    and 0 <= minutes < 60
    and 0 <= seconds < 60
    and 0 <= frames < rate.frames_per_second
  if not is_in_range { fail :out_of_range }
  if rate.drops(minutes, seconds, frames) { fail :dropped_frame }
  Timecode { rate, hours, minutes, seconds, frames }
}

// Reads "HH:MM:SS:FF". At a drop-frame rate, any of the colons may be a semicolon.
pub fn Timecode.parse(rate: Rate, text: Str) -> Timecode fails TimecodeError {
  [h1, h2, ':' | ';', m1, m2, ':' | ';', s1, s2, ':' | ';', f1, f2] =
    text.bytes else fail :malformed
  timecode =
    Timecode(rate, two_digits(h1, h2), two_digits(m1, m2), two_digits(s1, s2), two_digits(f1, f2))

  // It was written for another clock, which drifts from this one by up to 86 seconds a day.
  if text.has(';') and rate.dropped == 0 { fail :not_drop_frame }
  timecode
}

fn two_digits(tens: u8, ones: u8) -> Int fails TimecodeError {
  if not (tens.is_digit() and ones.is_digit()) { fail :malformed }
  Int(tens - '0') * 10 + Int(ones - '0')
}

// The number of frames since midnight.
pub fn Timecode.frame_count(self) -> Int {
  claim 0 <= result < @rate.frames_per_day()

  minutes = @hours * 60 + @minutes
  frame_numbers = (minutes * 60 + @seconds) * @rate.frames_per_second + @frames
  frame_numbers - (minutes - minutes / 10) * @rate.dropped
}

// The timecode that's `count` frames after midnight, or none if that's outside the day.
pub fn Timecode.from_frame_count(rate: Rate, count: Int) -> Timecode? {
  claim (result is not none) == (0 <= count < rate.frames_per_day())
  claim if result is some(timecode) { timecode.rate == rate and timecode.frame_count() == count }

  if not (0 <= count < rate.frames_per_day()) { return none }

  // Ten minutes are one whole minute and then nine short ones, which each begin at frame `dropped`.
  tens = count / rate.frames_per_ten_minutes()
  within_ten = count % rate.frames_per_ten_minutes()
  short_minute = 60 * rate.frames_per_second - rate.dropped
  minute = max(within_ten - rate.dropped, 0) / short_minute
  within_minute = within_ten - minute * short_minute
  Timecode {
    rate,
    hours: tens / 6,
    minutes: tens % 6 * 10 + minute,
    seconds: within_minute / rate.frames_per_second,
    frames: within_minute % rate.frames_per_second,
  }
}

pub proof fn every_timecode_survives_a_round_trip(timecode: Timecode) {
  claim Timecode.from_frame_count(timecode.rate, timecode.frame_count()) == timecode
}

// A round trip would survive counts that were shuffled, but a salvo could then fire early.
pub proof fn frame_counts_follow_the_clock(a: Timecode, b: Timecode) {
  require a.rate == b.rate

  claim (a.frame_count() < b.frame_count())
    == ((a.hours, a.minutes, a.seconds, a.frames) < (b.hours, b.minutes, b.seconds, b.frames))
}
