import ./tests/helpers/times { drop_frame }

test "midnight is one frame after the last frame of the day before" {
  day: i32 = each(-1, 0, 20_000)
  next = drop_frame("23:59:59;29", day).frame_count() + 1
  expect HouseTime.from_frame_count(:fps_29_97_drop, next) == drop_frame("00:00:00;00", day + 1)
}

test "a time survives being counted" (original: HouseTime) {
  expect HouseTime.from_frame_count(original.timecode.rate, original.frame_count()) == original
}

test "a time is shown with its day" {
  expect "{drop_frame("10:00:00;00", 3)}" == "10:00:00;00 on day 3"
}

fn nearest_day(last: Str, next: Str) -> i32? {
  drop_frame(last, 5).nearest(drop_frame(next).timecode)?.day
}

test nearest_day {
  "10:00:00;00", "10:00:00;01" => 5
  "10:00:00;01", "10:00:00;00" => 5
  "23:59:59;29", "00:00:00;00" => 6
  "00:00:00;00", "23:59:59;29" => 4
  "00:00:00;00", "11:59:59;29" => 5
  "00:00:00;00", "12:00:00;00" => 4
  "12:00:00;00", "00:00:00;00" => 5
  "12:00:00;01", "00:00:00;00" => 6
}

test "there's no nearest time at another rate, or after the last day" {
  expect drop_frame("10:00:00;00").nearest(Timecode(:fps_25, 10, 0, 0, 0)) is none
  expect drop_frame("23:59:59;29", i32.max_value()).nearest(drop_frame("00:00:00;00").timecode)
    is none
  expect HouseTime.from_frame_count(:fps_25, Int.max_value()) is none
}
