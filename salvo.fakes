// A house clock for the tests of programs that use this package.

// It has no signal until it's set. From then on it runs with the test's simulated time, so a sleep
// or a slow device moves it on as it would a real one.
pub shared type FakeHouseClock { setting: Setting? }

data Setting { time: HouseTime, made_at: MonotonicTime }

pub fn FakeHouseClock.new() -> FakeHouseClock { FakeHouseClock { setting: none } }

// Makes the clock jump, forward or back, to the start of a frame.
pub fn FakeHouseClock.set(edit self, time: HouseTime) {
  @setting = Setting { time, made_at: Clock.monotonic() }
}

pub fn FakeHouseClock.lose_signal(edit self) { @setting = none }

pub FakeHouseClock is HouseClock {
  fn now(self) -> HouseClock.now {
    setting = @setting else return :no_signal
    rate = setting.time.timecode.rate
    micros_per_timecode_second = if rate.is_fractional { 1_001_000 } else { 1_000_000 }
    elapsed = Clock.monotonic() - setting.made_at
    frames = elapsed.micros() * rate.frames_per_second / micros_per_timecode_second
    time = HouseTime.from_frame_count(rate, setting.time.frame_count() + frames)
    :reading(time else panic("the fake house clock ran past the last day"))
  }
}

with HouseClock = replaceable(FakeHouseClock.new())
