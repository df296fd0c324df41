// Stores salvos of broadcast takes, and fires each one when the house clock reaches its timecode.

pub module

import ./house_time
import ./timecode

pub type Rate = timecode.Rate
pub type Timecode = timecode.Timecode
pub type TimecodeError = timecode.TimecodeError
pub type HouseTime = house_time.HouseTime

// The automation provides this, from its timecode reader or its time server.
pub port HouseClock {
  now() within forever -> reading(HouseTime) | no_signal
}
