// The evening that the tests of blocks share. It uses only what the package's users see.

import salvo { Fallback, HouseClock, HouseTime, Report, Salvo, SalvoId, Schedule }
import salvo/devices { change }
import ./helpers/times { at }

with salvo

pub fn item(name: Str, at: HouseTime, take block: Text? = none) -> Salvo {
  Salvo { name, at, window: 5, takes: [change("program", name)], block }
}

pub data Ids { ad_break: SalvoId, wrap: SalvoId, credits: SalvoId, logo: SalvoId, news: SalvoId }

pub fn add_break(edit schedule: Schedule) -> SalvoId {
  slate = Fallback { name: "slate", takes: [change("program", "slate")], window: 250 }
  schedule.add(Salvo { ..item("break", at("21:45:00:00"), "post"), fallback: slate })
}

pub fn add_evening(edit schedule: Schedule) -> Ids {
  ad_break = add_break(edit schedule)
  wrap = schedule.add(item("wrap", at("21:48:00:00"), "post"))
  credits = schedule.add(item("credits", at("21:57:00:00"), "post"))
  logo = schedule.add(item("logo", at("21:46:00:00")))
  news = schedule.add(item("news", at("22:00:00:00")))
  Ids { ad_break, wrap, credits, logo, news }
}

pub fn listed(schedule: Schedule) -> List<Text> {
  schedule.list().map(entry => "{entry.name} {entry.at.timecode}")
}

// Sets the clock, and returns the reports of all that's then due.
pub fn reports_at(edit schedule: Schedule, now: HouseTime) -> List<Report> {
  var reports = List<Report>()
  loop {
    HouseClock.set(now)
    reports.push(schedule.fire_next() else return reports)
  }
}

pub fn fired(id: SalvoId, name: Str, frames_late: Int = 0) -> Report {
  Report { id, name, frames_late, outcome: :fired(:committed) }
}
