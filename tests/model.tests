// Runs generated steps on a schedule and on a plain list, using only what the package's users see.

import salvo {
  BlockError, Fallback, FireError, HouseClock, HouseTime, Report, Salvo, SalvoId, Schedule,
  Timecode, WaitingSalvo,
}
import sim
import system { FakeLog }
import salvo/devices { Devices }

// One of eight frames, with midnight in the middle. A move can take a salvo beyond them.
type Slot = Int where 0 <= it < 8
type Window = Int where 0 <= it < 3
type FallbackWindow = Int where 0 <= it < 6
type Control = program | preview | locked
type Controls = List<Control> where it.size <= 3
type Block = pre | half_time | post
type Shift = Int where -4 <= it <= 4

data Plan { slot: Slot, window: Window, controls: Controls, fallback: FallbackPlan?, block: Block? }
data FallbackPlan { window: FallbackWindow?, controls: Controls }

type Step =
  | add(Plan)
  | cancel(u8)
  | fire_at(Slot)
  | fire_all_at(Slot)
  | fire_by_hand(u8, now: Slot)
  | move(Block, Shift)
  | hold(Block)
  | release(Block, now: Slot, lead: Window)
  | set_hard_out(Block, Slot)
  | clear_hard_out(Block)

data Waiting { number: Int, slot: Int, plan: Plan }

// The salvos are in the order that they were added.
type Model {
  waiting: List<Waiting> = [],
  held: Set<Block> = Set(),
  hard_outs: Map<Block, Int> = Map(),
  air: Map<Text, Text>,
  changes: List<Text> = [],
}

fn Model.by_time(self) -> List<Waiting> { @waiting.sorted_by(it => it.slot) }

fn Model.is_held(self, it: Waiting) -> Bool { it.plan.block is some(block) and @held.has(block) }

fn Model.hard_out(self, it: Waiting) -> Int? { @hard_outs.get(try it.plan.block) }

fn Model.is_out(self, it: Waiting, now: Slot) -> Bool {
  @hard_out(it) is some(slot) and now >= slot
}

fn Model.has(self, number: Int) -> Bool { @waiting.any(it => it.number == number) }

fn Model.remove(edit self, number: Int) { @waiting.retain(it => it.number != number) }

// Returns the number of the salvo that was dealt with, how late it was, and what became of it.
fn Model.fire_next(edit self, now: Slot) -> (Int, Int, Text)? {
  by_time = @by_time()
  due = by_time.first_where(it => it.slot <= now and not @is_held(it) and not @is_out(it, now))
  Waiting { number, slot, plan } = try (due else by_time.first_where(it => @is_out(it, now)))
  @remove(number)
  late = now - slot
  if due is none { return (number, late, "skipped for the hard out") }
  if late <= plan.window {
    return (number, late, "fired, {@fire(plan.controls, "s{number}")}")
  }

  fallback = plan.fallback else return (number, late, "skipped")
  if fallback.window is some(window) and late > window { return (number, late, "skipped") }
  (number, late, "fell back, {@fire(fallback.controls, "f{number}")}")
}

// Returns what became of the salvo, or why it was refused.
fn Model.fire_by_hand(edit self, number: Int, now: Slot) -> Text {
  chosen = @waiting.first_where(it => it.number == number) else return "not waiting"
  if @is_held(chosen) { return "held" }
  if @is_out(chosen, now) { return "past its hard out" }
  @remove(number)
  "fired, {@fire(chosen.plan.controls, "s{number}")}"
}

fn Model.next_slot(self) -> Int? {
  slots = @waiting.filter(it => not @is_held(it)).map(it => it.slot)
  (slots + @waiting.filter_map(it => @hard_out(it))).min()
}

fn Model.has_salvos(self, block: Block) -> Bool { @waiting.any(it => it.plan.block == block) }

fn Model.move(edit self, block: Block, frames: Int) {
  for edit it in @waiting {
    if it.plan.block == block { it.slot += frames }
  }
}

fn Model.release(edit self, block: Block, start: Int) {
  _ = @held.swap_remove(block)
  earliest = @waiting.filter(it => it.plan.block == block).map(it => it.slot).min() else return
  @move(block, start - earliest)
}

// Returns whether the takes stay on air.
fn Model.fire(edit self, controls: [Control], state: Str) -> Bool {
  var history = List<(Text, Map<Text, Text>)>()
  for control in controls {
    if control is :locked {
      while history.pop() is some((name, earlier)) {
        @changes.push("{name}={earlier.get(name) else "?"}")
        @air = earlier
      }

      return false
    }

    history.push((control.name, @air))
    @air[control.name] = state
    @changes.push("{control.name}={state}")
  }

  true
}

fn time(slot: Int) -> HouseTime {
  midnight = HouseTime { day: 8, timecode: Timecode(:fps_29_97_drop, 0, 0, 0, 0) }
  HouseTime.from_frame_count(:fps_29_97_drop, midnight.frame_count() + slot - 4)
    else panic("it's near day 8")
}

fn build(plan: Plan, number: Int) -> Salvo {
  var built = Salvo {
    name: "s{number}",
    at: time(plan.slot),
    window: plan.window,
    takes: plan.controls.map(control => devices.change(control.name, "s{number}")),
    block: plan.block?.name,
  }

  if plan.fallback is some(fallback) {
    takes = fallback.controls.map(control => devices.change(control.name, "f{number}"))
    built.fallback = Fallback { name: "f{number}", takes, window: fallback.window }
  }

  built
}

fn describe(report: Report) -> Text {
  outcome = match report.outcome {
    :fired(ending) => "fired, {ending is :committed}"
    :fell_back(_, ending) => "fell back, {ending is :committed}"
    :skipped => "skipped"
  }

  if report.hit_hard_out { "{outcome} for the hard out" } else { outcome }
}

// Returns whether a salvo was due.
fn fire_both(edit schedule: Schedule, edit model: Model, ids: [SalvoId], now: Slot) -> Bool {
  HouseClock.set(time(now))
  logged = Log.lines.size
  report = schedule.fire_next()
  expected = model.fire_next(now)
  expect report.map(it => (it.id, it.frames_late, describe(it)))
    == expected.map(it => (ids[it.0], it.1, it.2))
  expect Log.lines.size == logged + if report?.outcome == :skipped { 1 } else { 0 }
  report is not none
}

// Returns what became of the salvo, or why it was refused.
fn fire_by_hand(edit schedule: Schedule, id: SalvoId, now: Slot) -> Text {
  HouseClock.set(time(now))
  logged = Log.lines.size
  report = schedule.fire_now(id) catch FireError(refusal) {
    expect Log.lines.size == logged
    return match refusal {
      :not_waiting => "not waiting"
      :held(_) => "held"
      :past_hard_out(_) => "past its hard out"
    }
  }

  expect report.id == id and report.frames_late == 0 and Log.lines.size == logged + 1
  describe(report)
}

with salvo, devices, Log = FakeLog.new()

test "a schedule agrees with a plain list, however the clock jumps" (steps: List<Step>) {
  sim.set_max_delay(0ms)
  Devices.add("program", "black")
  Devices.add("preview", "black")
  Devices.add("locked", "black", :refuses("locked"))
  (waiting, logged) = salvo.with_schedule(:fps_29_97_drop, (edit schedule) => {
    var model = Model { air: Devices.states }, ids = List<SalvoId>()
    for step in steps {
      match step {
        :add(plan) => {
          model.waiting.push(Waiting { number: ids.size, slot: plan.slot, plan })
          ids.push(schedule.add(build(plan, ids.size)))
        }
        :cancel(pick) => if not ids.is_empty() {
          number = Int(pick) % ids.size
          expect schedule.cancel(ids[number]) == model.has(number)
          model.remove(number)
        }
        :fire_at(now) => _ = fire_both(edit schedule, edit model, ids, now)
        :fire_all_at(now) => while fire_both(edit schedule, edit model, ids, now) {}
        :fire_by_hand(pick, now) => if not ids.is_empty() {
          number = Int(pick) % ids.size
          expect fire_by_hand(edit schedule, ids[number], now) == model.fire_by_hand(number, now)
        }
        :move(block, frames) => if model.has_salvos(block) {
          schedule.move(block.name, frames)
          model.move(block, frames)
        } else {
          expect schedule.move(block.name, frames) fails :no_salvos(_)
        }
        :hold(block) => if model.has_salvos(block) {
          schedule.hold(block.name)
          model.held.add(block)
        } else {
          expect schedule.hold(block.name) fails :no_salvos(_)
        }
        :release(block, now, lead) => if model.held.has(block) {
          HouseClock.set(time(now))
          schedule.release(block.name, lead)
          model.release(block, now + lead)
        } else {
          expect schedule.release(block.name, lead) fails BlockError.not_held(_)
        }
        :set_hard_out(block, slot) => if model.has_salvos(block) {
          schedule.set_hard_out(block.name, time(slot))
          model.hard_outs[block] = slot
        } else {
          expect schedule.set_hard_out(block.name, time(slot)) fails BlockError.no_salvos(_)
        }
        :clear_hard_out(block) => expect schedule.clear_hard_out(block.name)
          == (model.hard_outs.swap_remove(block) is not none)
      }

      expect Devices.changes == model.changes and Devices.states == model.air
      expect ids.map(id => schedule.has(id))
        == List.filled_by(ids.size, number => model.has(number))
      expect schedule.is_empty() == model.waiting.is_empty()
      expect schedule.list() == model.by_time().map(it => WaitingSalvo {
        id: ids[it.number],
        name: "s{it.number}",
        at: time(it.slot),
        block: it.plan.block?.name,
        is_held: model.is_held(it),
      })

      expect schedule.next_time() == model.next_slot().map(slot => time(slot))
    }

    (model.waiting.size, Log.lines.size)
  })

  // The salvos that were left are owned up to, in one line.
  expect Log.lines.size == logged + min(waiting, 1)
  expect waiting == 0 or Log.lines[logged].ends_with("and {waiting - 1} more")
}
