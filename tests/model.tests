// Runs generated steps on a schedule and on a plain list, using only what the package's users see.

import salvo { Fallback, HouseClock, HouseTime, Outcome, Salvo, SalvoId, Schedule, Timecode }
import sim
import system { FakeLog }
import salvo/devices { Devices }

// One of eight frames, with midnight in the middle.
type Slot = Int where 0 <= it < 8
type Window = Int where 0 <= it < 3
type FallbackWindow = Int where 0 <= it < 6
type Control = program | preview | locked
type Controls = List<Control> where it.size <= 3

data Plan { slot: Slot, window: Window, controls: Controls, fallback: FallbackPlan? }
data FallbackPlan { window: FallbackWindow?, controls: Controls }

type Step = add(Plan) | cancel(u8) | fire_at(Slot) | fire_all_at(Slot)

// A salvo's number is its position here.
type Model { plans: List<Plan?> = [], air: Map<Text, Text>, changes: List<Text> = [] }

// Returns the number of the salvo that was dealt with, and what became of it.
fn Model.fire_next(edit self, now: Slot) -> (Int, Text)? {
  for slot in 0..=now {
    number = @plans.find_where(plan => plan?.slot == slot) else continue
    plan = try @plans[number].take()
    if now - slot <= plan.window {
      return (number, "fired, {@fire(plan.controls, "s{number}")}")
    }

    fallback = plan.fallback else return (number, "skipped")
    if fallback.window is some(window) and now > slot + window { return (number, "skipped") }
    return (number, "fell back, {@fire(fallback.controls, "f{number}")}")
  }

  none
}

fn Model.next_slot(self) -> Slot? { @plans.filter_map(plan => plan?.slot).min() }

// Returns whether the takes stay on air.
fn Model.fire(edit self, controls: [Control], state: Str) -> Bool {
  var history = List<(Text, Map<Text, Text>)>()
  for control in controls {
    if control is :locked {
      while history.pop() is some((name, earlier)) {
        @changes.push("{name}={earlier.get(name) else "?"}")
        @air = earlier
      }

      return false
    }

    history.push((control.name, @air))
    @air[control.name] = state
    @changes.push("{control.name}={state}")
  }

  true
}

fn time(slot: Slot) -> HouseTime {
  if slot < 4 {
    HouseTime { day: 7, timecode: Timecode(:fps_29_97_drop, 23, 59, 59, 26 + slot) }
  } else {
    HouseTime { day: 8, timecode: Timecode(:fps_29_97_drop, 0, 0, 0, slot - 4) }
  }
}

fn build(plan: Plan, number: Int) -> Salvo {
  var built = Salvo {
    name: "s{number}",
    at: time(plan.slot),
    window: plan.window,
    takes: plan.controls.map(control => devices.change(control.name, "s{number}")),
  }

  if plan.fallback is some(fallback) {
    takes = fallback.controls.map(control => devices.change(control.name, "f{number}"))
    built.fallback = Fallback { name: "f{number}", takes, window: fallback.window }
  }

  built
}

fn describe(outcome: Outcome) -> Text {
  match outcome {
    :fired(ending) => "fired, {ending is :committed}"
    :fell_back(_, ending) => "fell back, {ending is :committed}"
    :skipped => "skipped"
  }
}

// Returns whether a salvo was due.
fn fire_both(edit schedule: Schedule, edit model: Model, ids: [SalvoId], now: Slot) -> Bool {
  HouseClock.set(time(now))
  logged = Log.lines.size
  report = schedule.fire_next()
  expected = model.fire_next(now)
  expect report.map(it => (it.id, describe(it.outcome))) == expected.map(it => (ids[it.0], it.1))
  expect Log.lines.size == logged + if report?.outcome == :skipped { 1 } else { 0 }
  report is not none
}

with salvo, devices, Log = FakeLog.new()

test "a schedule agrees with a plain list, however the clock jumps" (steps: List<Step>) {
  sim.set_max_delay(0ms)
  Devices.add("program", "black")
  Devices.add("preview", "black")
  Devices.add("locked", "black", :refuses("locked"))
  (waiting, logged) = salvo.with_schedule(:fps_29_97_drop, (edit schedule) => {
    var model = Model { air: Devices.states }, ids = List<SalvoId>()
    for step in steps {
      match step {
        :add(plan) => {
          ids.push(schedule.add(build(plan, ids.size)))
          model.plans.push(plan)
        }
        :cancel(pick) => if not ids.is_empty() {
          number = Int(pick) % ids.size
          expect schedule.cancel(ids[number]) == (model.plans[number].take() is not none)
        }
        :fire_at(now) => _ = fire_both(edit schedule, edit model, ids, now)
        :fire_all_at(now) => while fire_both(edit schedule, edit model, ids, now) {}
      }

      expect Devices.changes == model.changes and Devices.states == model.air
      expect ids.map(id => schedule.has(id)) == model.plans.map(plan => plan is not none)
      expect schedule.next_time() == model.next_slot().map(slot => time(slot))
    }

    (model.plans.count(plan => plan is not none), Log.lines.size)
  })

  // The salvos that were left are owned up to, in one line.
  expect Log.lines.size == logged + min(waiting, 1)
  expect waiting == 0 or Log.lines[logged].ends_with("and {waiting - 1} more")
}
