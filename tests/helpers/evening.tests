// An evening whose block "post" follows a live match.

import salvo { Salvo, SalvoId, Schedule }
import ./salvos { item, stand_in }
import ./times { at }

pub fn ad_break(take block: Text? = none) -> Salvo {
  item("break", at("21:45:00:00"), block, stand_in("slate", 250))
}

pub fn news() -> Salvo { item("news", at("22:00:00:00")) }

pub data Ids { ad_break: SalvoId, wrap: SalvoId, credits: SalvoId, logo: SalvoId, news: SalvoId }

pub fn add_evening(edit schedule: Schedule) -> Ids {
  Ids {
    ad_break: schedule.add(ad_break("post")),
    wrap: schedule.add(item("wrap", at("21:48:00:00"), "post")),
    credits: schedule.add(item("credits", at("21:57:00:00"), "post")),
    logo: schedule.add(item("logo", at("21:46:00:00"))),
    news: schedule.add(news()),
  }
}
