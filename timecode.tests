fn count(rate: Rate, hours: Int, minutes: Int, seconds: Int, frames: Int) -> Int {
  Timecode(rate, hours, minutes, seconds, frames).frame_count()
}

test count {
  :fps_29_97_drop, 0, 0, 59, 29   => 1799
  :fps_29_97_drop, 0, 1, 0, 2     => 1800
  :fps_29_97_drop, 0, 10, 0, 0    => 17_982
  :fps_29_97_drop, 1, 0, 0, 0     => 107_892
  :fps_29_97_drop, 23, 59, 59, 29 => 2_589_407
  :fps_59_94_drop, 0, 1, 0, 4     => 3600
  :fps_59_94_drop, 1, 0, 0, 0     => 215_784
  :fps_29_97, 1, 0, 0, 0          => 108_000
  :fps_25, 1, 0, 0, 0             => 90_000
  :fps_23_976, 1, 0, 0, 0         => 86_400
}

// This reads the speed out of the name, so it also covers a rate that's added later.
test "each rate is what its name says" {
  rate = each(Rate.all)
  named_speed = rate.name.trim_prefix("fps_").trim_suffix("_drop").replace("_", ".").to_float()
    else panic("a rate's name has its speed")
  speed = F64(rate.frames_per_second) / if rate.is_fractional { 1.001 } else { 1.0 }
  expect (speed - named_speed).abs() < 0.001
  expect (rate.dropped > 0) == rate.name.ends_with("_drop")
}

fn frames_per_day(rate: Rate) -> Int { rate.frames_per_day() }

test frames_per_day {
  :fps_23_976     => 2_073_600
  :fps_24         => 2_073_600
  :fps_25         => 2_160_000
  :fps_29_97      => 2_592_000
  :fps_29_97_drop => 2_589_408
  :fps_30         => 2_592_000
  :fps_50         => 4_320_000
  :fps_59_94      => 5_184_000
  :fps_59_94_drop => 5_178_816
  :fps_60         => 5_184_000
}

test "a dropped frame number isn't a timecode" {
  expect Timecode(:fps_29_97_drop, 0, 1, 0, each(0, 1)) fails :dropped_frame
  expect Timecode(:fps_59_94_drop, 5, 59, 0, each(0..4)) fails :dropped_frame
}

test "each field has to be in range" {
  expect Timecode(:fps_25, each(-1, 24), 0, 0, 0) fails :out_of_range
  expect Timecode(:fps_25, 0, each(-1, 60), 0, 0) fails :out_of_range
  expect Timecode(:fps_25, 0, 0, each(-1, 60), 0) fails :out_of_range
  expect Timecode(:fps_25, 0, 0, 0, each(-1, 25)) fails :out_of_range
}

test "a count outside the day has no timecode" {
  expect Timecode.from_frame_count(:fps_29_97_drop, each(-1, 2_589_408, Int.max_value())) is none
}

test "the first eleven minutes agree with counting frame by frame" {
  (rate, per_second, dropped) =
    each((Rate.fps_29_97_drop, 30, 2), (:fps_59_94_drop, 60, 4), (:fps_25, 25, 0))
  var counted = 0
  for minutes in 0..11 {
    for seconds in 0..60 {
      first = if seconds == 0 and minutes is not (0 | 10) { dropped } else { 0 }
      for frames in first..per_second {
        timecode = Timecode(rate, 0, minutes, seconds, frames)
        expect timecode.frame_count() == counted
        expect Timecode.from_frame_count(rate, counted) == timecode
        counted += 1
      }
    }
  }
}

test "a drop-frame timecode is read with either separator, and shown with a semicolon" {
  timecode = Timecode.parse(:fps_29_97_drop, each("01:02:03;04", "01:02:03:04", "01;02;03;04"))
  expect timecode == Timecode(:fps_29_97_drop, 1, 2, 3, 4)
  expect "{timecode}" == "01:02:03;04"
}

test "any other timecode is written with colons" {
  expect "{Timecode.parse(:fps_25, "23:59:58:24")}" == "23:59:58:24"
  expect Timecode.parse(:fps_29_97, "01:02:03;04") fails :not_drop_frame
}

test "text that isn't a timecode is refused" {
  text =
    each("", "1:02:03:04", "01:02:03", "01:02:03:045", "+1:02:03:04", "01-02-03-04", "01:02:03:é")
  expect Timecode.parse(:fps_25, text) fails :malformed
  expect Timecode.parse(:fps_25, "24:00:00:00") fails :out_of_range
  expect Timecode.parse(:fps_29_97_drop, "00:01:00;00") fails :dropped_frame
}

test "a timecode reads back as it was shown" (rate: Rate, number: u32) {
  timecode = Timecode.from_frame_count(rate, Int(number) % rate.frames_per_day())
    else panic("it's in the day")
  expect Timecode.parse(rate, "{timecode}") == timecode
}
