// Stores salvos of broadcast takes, and fires each one when the house clock reaches its timecode.
// This file has the data that programs pass in and get back, and the calls are in its parts.

pub module

must only panic explicitly

part errors, schedule, waiting, by_clock, by_hand, overruns

import runs
import sorted { SortedMap }
import tasks
import ./blocks { Blocks }
import ./firing
import ./house_time
import ./lineup { Restrictions, Turn }
import ./timecode

// The claims on `fire_next` and `fire_now` cover all that goes on air, as nothing else here can
// fire a salvo.
claim never uses firing.fire except [play]
claim never uses play except [Schedule.fire_next, Schedule.fire_now]

pub type Rate = timecode.Rate
pub type Timecode = timecode.Timecode
pub type TimecodeError = timecode.TimecodeError
pub type HouseTime = house_time.HouseTime
pub type Take = firing.Take
pub type Fault = firing.Fault
pub type TakeFailure = firing.TakeFailure
pub type Ending = firing.Ending

// The automation provides this, from its timecode reader or its time server.
pub port HouseClock {
  now() within forever -> reading(HouseTime) | no_signal
}

fn read_clock() -> HouseTime fails ClockError {
  match HouseClock.now() {
    :reading(time) => time
    :no_signal | :malformed => fail :no_signal
    :timed_out | :canceled => fail :interrupted
  }
}

pub data Salvo {
  name: Text,
  at: HouseTime,
  window: Size,  // How many frames late it may start. With 0, it only fires on its own frame.
  takes: List<Take>,
  fallback: Fallback? = none,
  block: Text? = none,  // Names the salvos that are held and moved together.
}

// The salvo that fires in place of one that has missed its window.
pub data Fallback {
  name: Text,
  takes: List<Take>,
  window: Size? = none,  // How many frames after the salvo's time it may start, if there's a limit.
}

fn Fallback.is_in_window(self, frames_late: Int) -> Bool {
  window = @window else return true
  frames_late <= window
}

// Refers to a salvo in the schedule that returned it, and to nothing in any other. A schedule's ids
// sort by the times that their salvos were added with, and then by when they were added.
pub type SalvoId { original_frame: Int, number: Size, schedule: Int }

SalvoId is Equal, Ordered

fn SalvoId.turn_at(self, time: HouseTime) -> Turn {
  Turn { current_frame: time.frame_count(), number: @number, id: self }
}

pub type Outcome = fired(Ending) | fell_back(fallback: Text, ending: Ending) | skipped

// What became of a salvo.
pub data Report {
  id: SalvoId,
  name: Text,
  frames_late: Int,  // It's only negative for a salvo that a hard out skips ahead of its time.
  outcome: Outcome,
  hit_hard_out: Bool = false,  // Whether it was skipped for its block's hard out.
}

// A line of a schedule's list.
pub data WaitingSalvo { id: SalvoId, name: Text, at: HouseTime, block: Text?, is_held: Bool }
