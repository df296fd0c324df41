// House times, written as timecodes.

import salvo { HouseTime, Rate, Timecode }

pub fn at(timecode: Str, day: i32 = 0, rate: Rate = :fps_25) -> HouseTime {
  HouseTime { day, timecode: Timecode.parse(rate, timecode) }
}

pub fn drop_frame(timecode: Str, day: i32 = 0) -> HouseTime { at(timecode, day, :fps_29_97_drop) }
