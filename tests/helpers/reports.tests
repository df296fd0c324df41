// Asks a schedule what it has done and what it has left, and builds the reports to expect.

import salvo { HouseClock, HouseTime, Report, SalvoId, Schedule }

with salvo

pub fn listed(schedule: Schedule) -> List<Text> {
  schedule.list().map(entry => "{entry.name} {entry.at.timecode}")
}

// Sets the clock, and returns the reports of all that's then due.
pub fn reports_at(edit schedule: Schedule, now: HouseTime) -> List<Report> {
  var reports = List<Report>()
  loop {
    HouseClock.set(now)
    reports.push(schedule.fire_next() else return reports)
  }
}

pub fn fired(id: SalvoId, name: Str, frames_late: Int = 0) -> Report {
  Report { id, name, frames_late, outcome: :fired(:committed) }
}
