// Offers schedules each other's ids. It uses only what the package's users see.

import salvo { HouseClock, SalvoId }
import system { FakeLog }
import tasks
import salvo/devices { Devices }
import ./helpers/evening { news }
import ./helpers/salvos { item }
import ./helpers/times { at }

with salvo, devices, Log = FakeLog.new()

fn play_regional(main_id: SalvoId) {
  Devices.add("program", "studio")
  salvo.with_schedule(:fps_25, (edit regional) => {
    id = regional.add(news())
    expect id != main_id
    expect not regional.has(main_id) and not regional.cancel(main_id)

    HouseClock.set(news().at)
    expect regional.fire_next() is some(report) and report.id == id and report.frames_late == 0
  })

  expect Devices.changes == ["program=news"]
}

test "an id from a schedule that's still running doesn't reach another schedule's salvo" {
  salvo.with_schedule(:fps_25, (edit main) => {
    id = main.add(news())
    play_regional(id)
    expect main.has(id)
  })
}

test "an id from a schedule that has ended doesn't reach another schedule's salvo" {
  play_regional(salvo.with_schedule(:fps_25, (edit main) => main.add(news())))
}

type Hours = List<Hour> where it.size <= 4
type Hour = Int where 18 <= it <= 19
type Setting = plain | isolated | canceled

data Channel { hours: Hours, setting: Setting }

type Channels = List<Channel> where it.size <= 4

// Fills a schedule, offers it the ids of others, and returns its own.
fn fill(hours: [Hour], others: [SalvoId]) -> List<SalvoId> {
  salvo.with_schedule(:fps_25, (edit schedule) => {
    ids = hours.map(hour => schedule.add(item("news", at("{hour}:00:00:00"))))
    _ = tasks.sleep(1s)
    for other in others {
      expect not schedule.has(other) and not schedule.cancel(other)
    }

    for id in ids { expect schedule.cancel(id) }
    ids
  })
}

fn run_channel(channel: Channel, others: [SalvoId]) -> List<SalvoId> {
  match channel.setting {
    :plain => fill(channel.hours, others)
    :isolated => tasks.isolated(() => fill(channel.hours, others))
    :canceled => tasks.limit_waits(0s, () => fill(channel.hours, others))
  }
}

test "no id is given out twice or reaches another schedule, however the schedules are run" (
  in_turn: Channels,
  at_once: Channels,
) {
  var ids = List<SalvoId>()
  for channel in in_turn { ids += run_channel(channel, ids) }
  all = ids + tasks.map(at_once, channel => run_channel(channel, ids)).flat_map(own => own)
  expect Set.of(all).size == all.size
}

test "a schedule's ids sort in the order that its salvos fire" {
  ids = fill([19, 18, 18], [])
  expect ids.sorted() == [ids[1], ids[2], ids[0]]
}
