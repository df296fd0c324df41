// Stores salvos of broadcast takes, and fires each one when the house clock reaches its timecode.

pub module

must only panic explicitly

part overruns

import runs
import sorted { SortedMap }
import tasks
import ./blocks { Blocks }
import ./firing
import ./house_time
import ./lineup { Rules, Turn }
import ./timecode

// The claims on `fire_next` and `fire_now` cover all that goes on air, as nothing else here can
// fire a salvo.
claim never uses firing.fire except [play]
claim never uses play except [Schedule.fire_next, Schedule.fire_now]

pub type Rate = timecode.Rate
pub type Timecode = timecode.Timecode
pub type TimecodeError = timecode.TimecodeError
pub type HouseTime = house_time.HouseTime
pub type Take = firing.Take
pub type Fault = firing.Fault
pub type TakeFailure = firing.TakeFailure
pub type Ending = firing.Ending

// The automation provides this, from its timecode reader or its time server.
pub port HouseClock {
  now() within forever -> reading(HouseTime) | no_signal
}

pub data Salvo {
  name: Text,
  at: HouseTime,
  window: Size,  // How many frames late it may start. With 0, it only fires on its own frame.
  takes: List<Take>,
  fallback: Fallback? = none,
  block: Text? = none,  // Names the salvos that are held and moved together.
}

// The salvo that fires in place of one that has missed its window.
pub data Fallback {
  name: Text,
  takes: List<Take>,
  window: Size? = none,  // How many frames after the salvo's time it may start, if there's a limit.
}

fn Fallback.may_start(self, frames_late: Int) -> Bool {
  window = @window else return true
  frames_late <= window
}

// Refers to a salvo in the schedule that returned it, and to nothing in any other. A schedule's ids
// sort by the times that their salvos were added with, and then by when they were added.
pub type SalvoId { frame: Int, number: Size, schedule: Int }

SalvoId is Equal, Ordered

fn SalvoId.turn_at(self, time: HouseTime) -> Turn {
  Turn { frame: time.frame_count(), number: @number, id: self }
}

pub type Outcome = fired(Ending) | fell_back(fallback: Text, ending: Ending) | skipped

// What became of a salvo.
pub data Report {
  id: SalvoId,
  name: Text,
  frames_late: Int,  // It's only negative for a salvo that a hard out skips ahead of its time.
  outcome: Outcome,
  hit_hard_out: Bool = false,  // Whether it was skipped for its block's hard out.
}

// A line of a schedule's list.
pub data WaitingSalvo { id: SalvoId, name: Text, at: HouseTime, block: Text?, is_held: Bool }

// Counting frames at one rate against a clock at another would fire salvos at the wrong time.
pub data WrongRate { expected: Rate, found: Rate }

WrongRate is Shown {
  fn text(self) -> Text {
    "the schedule runs at {@expected}, but was given a time at {@found}"
  }
}

pub type ClockError = no_signal | interrupted

ClockError is Shown {
  fn text(self) -> Text {
    match self {
      :no_signal => "the house clock has no signal"
      :interrupted => "the house clock wasn't read, because of a cancel or a timeout"
    }
  }
}

// Why a salvo couldn't be fired by hand.
pub type FireError = not_waiting | held(block: Text) | past_hard_out(block: Text)

FireError is Shown {
  fn text(self) -> Text {
    match self {
      :not_waiting => "the salvo isn't waiting in this schedule"
      :held(block) => "the salvo's block {block} is held"
      :past_hard_out(block) => "the salvo's block {block} has reached its hard out"
    }
  }
}

// A copy would fire each of the salvos again, and dropping it would lose them without a word.
pub unique type Schedule {
  pub readonly rate: Rate,
  identity: Int,
  waiting: SortedMap<SalvoId, Salvo>,  // Each has its current time.
  blocks: Blocks,
  added: Size,
} must finish
  claim @waiting.is_valid()
  claim every entry in @waiting.entries() {
    entry.value.at.timecode.rate == @rate
      and entry.key.number < @added
      and entry.key.schedule == @identity
  }

  // The blocks have the turn of each waiting salvo, and no other.
  claim every id: SalvoId {
    if @waiting.get(id) is some(salvo) { @blocks.has(salvo.block, id.turn_at(salvo.at)) }
  }

  claim every name: Text?, turn: Turn {
    if @blocks.has(name, turn) {
      @waiting.get(turn.id) is some(salvo)
        and salvo.block == name
        and turn == turn.id.turn_at(salvo.at)
    }
  }

  // A salvo that has no block is never held, and has no hard out.
  claim @blocks.rules(none) == Rules {}

  claim every pub method { @identity == old @identity }

  // A salvo that has left the schedule never comes back.
  claim every pub method {
    every id: SalvoId {
      if (old self).is_over(id) { @is_over(id) }
    }
  }

// Whether the salvo has been fired, skipped or canceled.
spec fn Schedule.is_over(self, id: SalvoId) -> Bool {
  id.schedule == @identity and id.number < @added and not @has(id)
}

// Whether the same salvos are waiting in both, leaving aside the one with this id.
spec fn others_still_wait(before: Schedule, after: Schedule, id: SalvoId) -> Bool {
  every other: SalvoId {
    other == id or identical(after.waiting.get(other), before.waiting.get(other))
  }
}

// Whether each block has the same hold and hard out in both.
spec fn rules_stay(before: Schedule, after: Schedule) -> Bool {
  every name: Text? { after.blocks.rules(name) == before.blocks.rules(name) }
}

spec fn Schedule.is_held(self, salvo: Salvo) -> Bool { @blocks.rules(salvo.block).is_held }

spec fn Schedule.hard_out(self, salvo: Salvo) -> Int? { @blocks.rules(salvo.block).hard_out }

spec fn Schedule.is_out(self, salvo: Salvo, now: HouseTime) -> Bool {
  @hard_out(salvo) is some(frame) and now.frame_count() >= frame
}

spec fn Schedule.may_start(self, salvo: Salvo, now: HouseTime) -> Bool {
  now.frame_count() >= salvo.at.frame_count() and not @is_held(salvo) and not @is_out(salvo, now)
}

// Runs `work` with an empty schedule, which lasts until it returns or fails. Any salvos that are
// still waiting then are dropped and logged. The ports that takes use have to be provided around
// this call.
pub fn with_schedule<R: Owned, E>(rate: Rate, work: scope fn(edit Schedule) -> R fails E) -> R
    fails E uses Log, tasks {
  claim Schedule.close called

  identity = new_identity()
  runs.keeping(() => run_and_close(rate, identity, (edit schedule) => work(edit schedule)))
}

fn run_and_close<R: Owned, E>(rate: Rate, identity: Int, work: fn(edit Schedule) -> R fails E) -> R
    fails E {
  claim Schedule.close called

  var schedule = Schedule {
    rate,
    identity,
    waiting: SortedMap.new(),
    blocks: Blocks.new(),
    added: 0,
  }

  result = work(edit schedule) catch failure {
    schedule.close()
    fail failure
  }

  schedule.close()
  result
}

// Returns a number that no other call does, since a run's number is a fresh key from the runtime.
// A `tasks.Notify` is one too, but ids that held one couldn't be ordered.
fn new_identity() -> Int {
  runs.scope(() => runs.start(() => {}).number)
}

// One line says which salvos are lost, since they're the earliest and all that follow it.
fn Schedule.close(take self) {
  claim (Log.line called) == (any id: SalvoId { (old self).has(id) })

  dropped = @list()
  Schedule { .. } = take self
  first = dropped.first() else return
  Log.line(
    "the schedule ended, and dropped salvo {first.name}, due at {first.at}, and {dropped.size - 1} more"
  )
}

// Stores a salvo. If its time has already passed, it's simply late.
pub fn Schedule.add(edit self, take salvo: Salvo) -> SalvoId fails WrongRate {
  claim fails == (old salvo.at.timecode.rate != @rate)
  claim rules_stay(old self, self)
  claim if succeeds {
    not (old self).has(result)
      and not (old self).is_over(result)
      and identical(@waiting.get(result), some(old salvo))
      and others_still_wait(old self, self, result)
  } else {
    identical(self, old self)
  }

  // It takes its turn after the salvos that are earlier or at the same time, and before the rest.
  claim if succeeds {
    every entry in (old self).waiting.entries() {
      (result.turn_at(old salvo.at) < entry.key.turn_at(entry.value.at))
        == house_time.is_earlier(old salvo.at, entry.value.at)
    }
  }

  // Its id sorts in the same way among those of the salvos that haven't been moved.
  claim if succeeds {
    result.frame == (old salvo.at).frame_count() and every entry in (old self).waiting.entries() {
      if entry.key.frame == entry.value.at.frame_count() {
        (result < entry.key) == house_time.is_earlier(old salvo.at, entry.value.at)
      }
    }
  }

  @check_rate(salvo.at)
  id = SalvoId { frame: salvo.at.frame_count(), number: @added, schedule: @identity }
  var block = @blocks.take_out(salvo.block)
  _ = block.turns.put(id.turn_at(salvo.at), ())
  @blocks.put_back(salvo.block, block)
  _ = @waiting.put(id, salvo)
  @added += 1
  id
}

// Withdraws a salvo along with its fallback. Returns false if it wasn't waiting here.
pub fn Schedule.cancel(edit self, id: SalvoId) -> Bool {
  claim result == (old self).has(id) and not @has(id) and others_still_wait(old self, self, id)
  claim rules_stay(old self, self)

  @remove(id) is not none
}

fn Schedule.remove(edit self, id: SalvoId) -> Salvo? {
  claim identical(result, (old self).waiting.get(id))
  claim not @has(id) and others_still_wait(old self, self, id) and rules_stay(old self, self)

  salvo = try @waiting.remove(id)
  var block = @blocks.take_out(salvo.block)
  _ = block.turns.remove(id.turn_at(salvo.at))
  @blocks.put_back(salvo.block, block)
  salvo
}

// Whether the salvo is still waiting for its time.
pub fn Schedule.has(self, id: SalvoId) -> Bool { @waiting.has(id) }

// Whether no salvo is waiting, held or not.
pub fn Schedule.is_empty(self) -> Bool {
  claim result == not any id: SalvoId { @has(id) }

  @waiting.is_empty()
}

// The salvos that are waiting, by time and then in the order that they were added.
pub fn Schedule.list(self) -> List<WaitingSalvo> {
  claim every line in result {
    @waiting.get(line.id) is some(salvo)
      and (line.name, line.at, line.block, line.is_held)
        == (salvo.name, salvo.at, salvo.block, @is_held(salvo))
  }

  claim every entry in @waiting.entries() {
    any line in result { line.id == entry.key }
  }

  claim every i in 1..result.size {
    result[i - 1].id.turn_at(result[i - 1].at) < result[i].id.turn_at(result[i].at)
  }

  var list = @waiting.iter().map((id, salvo) => WaitingSalvo {
    id,
    name: salvo.name,
    at: salvo.at,
    block: salvo.block,
    is_held: @blocks.rules(salvo.block).is_held,
  })

  prove every i in 0..list.size {
    every j in 0..list.size { i == j or list[i].id != list[j].id }
  }

  list.sort_by(entry => entry.id.turn_at(entry.at))
  list
}

// The time of the earliest salvo that isn't held, or the hard out of a block with salvos waiting if
// that's earlier.
pub fn Schedule.next_time(self) -> HouseTime? {
  // Automation that sleeps until then misses no salvo or hard out, and wakes for a real one.
  claim every entry in @waiting.entries() {
    @is_held(entry.value)
      or (result is some(time) and not house_time.is_earlier(entry.value.at, time))
  }

  claim every entry in @waiting.entries() {
    if @hard_out(entry.value) is some(frame) {
      result is some(time) and time.frame_count() <= frame
    }
  }

  claim if result is some(time) {
    time.timecode.rate == @rate and any entry in @waiting.entries() {
      (entry.value.at == time and not @is_held(entry.value))
        or @hard_out(entry.value) == time.frame_count()
    }
  }

  prove every entry in @waiting.entries() {
    @blocks.has(entry.value.block, entry.key.turn_at(entry.value.at))
  }

  frame = try @blocks.next_frame()
  time = HouseTime.from_frame_count(@rate, frame) else panic("the frame was counted from a time")
  prove every entry in @waiting.entries() {
    (entry.value.at.frame_count() < frame) == house_time.is_earlier(entry.value.at, time)
      and (entry.value.at.frame_count() == frame) == (entry.value.at == time)
  } by {
    house_time.frame_counts_follow_the_calendar(entry.value.at, time)
    house_time.frame_counts_follow_the_calendar(time, entry.value.at)
  }

  prove any id: SalvoId {
    @waiting.get(id) is some(salvo)
      and ((salvo.at.frame_count() == frame and not @is_held(salvo)) or @hard_out(salvo) == frame)
  }

  time
}

// Reads the house clock and deals with the earliest salvo that's due, or returns none if there
// isn't one. Those that are past a hard out come after all others. It stops at one salvo, since
// takes can stall and the next needs a fresh reading.
pub fn Schedule.fire_next(edit self) -> Report? fails ClockError | WrongRate
    uses HouseClock, Log, tasks {
  // Takes only run for one salvo, exactly as it was stored, and by the clock's latest reading.
  claim play.calls.size <= 1
  claim before play(id, salvo, now) {
    identical((old self).waiting.get(id), some(salvo))
      and last HouseClock.now returned :reading(now)
  }

  // Nothing of a block starts while it's held, or once the clock has reached its hard out.
  claim before play(_, salvo, now) { (old self).may_start(salvo, now) }

  // A log that stalls blocks every task, so nothing is logged until the takes and undos are over.
  claim before firing.run_take(_, _) { Log.line never called and Log.record never called }
  claim before firing.undo_take(_, _, _, _) { Log.line never called and Log.record never called }

  // A salvo is only skipped for a hard out that's been reached.
  claim before skip_for_hard_out(id, salvo, now) {
    identical((old self).waiting.get(id), some(salvo))
      and last HouseClock.now returned :reading(now)
      and (old self).is_out(salvo, now)
  }

  // That salvo is then over, and no other is lost.
  claim rules_stay(old self, self)
  claim if succeeds and result is some(report) {
    @is_over(report.id)
      and others_still_wait(old self, self, report.id)
      and if report.hit_hard_out {
        skip_for_hard_out(report.id) returned report and play never called
      } else {
        play(report.id) returned report and skip_for_hard_out never called
      }
  } else {
    play never called and skip_for_hard_out never called and identical(@waiting, old @waiting)
  }

  // No salvo that's due is passed over, and the skips for hard outs come last.
  claim HouseClock.now called
  claim every HouseClock.now() returned answer {
    if answer is :reading(now) and now.timecode.rate == @rate {
      succeeds and every entry in (old self).waiting.entries() {
        is_out = (old self).is_out(entry.value, now)
        if is_out or (old self).may_start(entry.value, now) {
          result is some(report)
            and (old self).waiting.get(report.id) is some(salvo)
            and (report.hit_hard_out, report.id.turn_at(salvo.at))
              <= (is_out, entry.key.turn_at(entry.value.at))
        }
      }
    }
  }

  now = read_clock()
  @check_rate(now)
  prove every entry in @waiting.entries() {
    its = entry.key.turn_at(entry.value.at)
    @blocks.has(entry.value.block, its)
      and lineup.is_due(its, @blocks.rules(entry.value.block), now.frame_count())
        == (@is_out(entry.value, now) or @may_start(entry.value, now))
  }

  turn = try @blocks.next_due(now.frame_count())

  // The salvo leaves the schedule before any take runs, so nothing can bring it round again.
  salvo = @remove(turn.id) else panic("each turn is a waiting salvo's")
  prove (old @blocks).has(salvo.block, turn) and turn == turn.id.turn_at(salvo.at)
  prove lineup.is_due(turn, @blocks.rules(salvo.block), now.frame_count())
  prove every name: Text?, other: Turn {
    rules = (old @blocks).rules(name)
    if (old @blocks).has(name, other) and lineup.is_due(other, rules, now.frame_count()) {
      lineup.rank(turn, (old @blocks).rules(salvo.block), now.frame_count())
        <= lineup.rank(other, rules, now.frame_count())
    }
  }

  prove every entry in (old self).waiting.entries() {
    is_out = (old self).is_out(entry.value, now)
    if is_out or (old self).may_start(entry.value, now) {
      ((old self).is_out(salvo, now), turn) <= (is_out, entry.key.turn_at(entry.value.at))
    }
  }

  proof house_time.frame_counts_follow_the_calendar(now, salvo.at)
  if @blocks.rules(salvo.block).is_out_at(now.frame_count()) {
    skip_for_hard_out(turn.id, salvo, now)
  } else {
    play(turn.id, salvo, now)
  }
}

// Reads the house clock, makes that reading a waiting salvo's time, and fires it at once. It
// doesn't override a hold or a hard out.
pub fn Schedule.fire_now(edit self, id: SalvoId) -> Report fails FireError | ClockError | WrongRate
    uses HouseClock, Log, tasks {
  // Takes only run for that salvo, as it was stored but with the clock's reading as its time.
  claim play.calls.size <= 1
  claim before play(played, salvo, now) {
    played == id
      and (old self).waiting.get(id) is some(stored)
      and identical(salvo, Salvo { ..stored, at: now })
      and last HouseClock.now returned :reading(now)
  }

  // Nothing of a block starts while it's held, or once the clock has reached its hard out.
  claim before play(_, salvo, now) { (old self).may_start(salvo, now) }

  // A log that stalls blocks every task, so nothing is logged until the takes and undos are over.
  claim before firing.run_take(_, _) { Log.line never called and Log.record never called }
  claim before firing.undo_take(_, _, _, _) { Log.line never called and Log.record never called }

  // It fires as itself and on time, is logged once, and is then over.
  claim if succeeds {
    play(id) returned result
      and result.frames_late == 0
      and result.outcome is :fired(_)
      and Log.line.calls.size == 1
      and @is_over(id)
  }

  // A refusal does nothing at all.
  claim if fails {
    play never called and Log.line never called and identical(self, old self)
  }

  claim others_still_wait(old self, self, id) and rules_stay(old self, self)

  // A waiting salvo is only refused for its hold, its hard out or the want of a good reading.
  claim if (old self).waiting.get(id) is some(salvo) and not (old self).is_held(salvo) {
    HouseClock.now called
      and every HouseClock.now() returned answer {
        succeeds
          == (answer is :reading(now)
            and now.timecode.rate == @rate
            and not (old self).is_out(salvo, now))
      }
  } else {
    fails
  }

  salvo = @waiting.get(id) else fail FireError.not_waiting
  rules = @blocks.rules(salvo.block)
  if salvo.block is some(block) and rules.is_held { fail FireError.held(block) }
  now = read_clock()
  @check_rate(now)
  if salvo.block is some(block) and rules.is_out_at(now.frame_count()) {
    fail FireError.past_hard_out(block)
  }

  // Both come before any take runs, so it's over and is logged however the takes end.
  removed = @remove(id) else panic("the salvo was just seen")
  _line = OwedLine { name: removed.name, fired_at: now, due_at: removed.at }
  play(id, Salvo { ..removed, at: now }, now)
}

// The line for a salvo that's fired by hand. It's logged as it's dropped, once the salvo has ended,
// or a panic in a task beside it has stopped it.
unique type OwedLine { name: Text, fired_at: HouseTime, due_at: HouseTime }
  cleanup Log.line("salvo {name} was fired by hand at {fired_at}: it was due at {due_at}")

fn Schedule.check_rate(self, time: HouseTime) fails WrongRate {
  if time.timecode.rate != @rate {
    fail WrongRate { expected: @rate, found: time.timecode.rate }
  }
}

fn read_clock() -> HouseTime fails ClockError {
  match HouseClock.now() {
    :reading(time) => time
    :no_signal | :malformed => fail :no_signal
    :timed_out | :canceled => fail :interrupted
  }
}

fn skip_for_hard_out(id: SalvoId, salvo: Salvo, now: HouseTime) -> Report {
  claim result.id == id and result.name == salvo.name
  claim result.frames_late == now.frame_count() - salvo.at.frame_count()
  claim result.outcome is :skipped and result.hit_hard_out and Log.line called

  block = salvo.block else panic("only a block has a hard out")
  frames_late = now.frame_count() - salvo.at.frame_count()
  Log.line(
    "skipped salvo {salvo.name} for the hard out of block {block}: it was due at {salvo.at}, and is {frames_late} frames late"
  )
  Report { id, name: salvo.name, frames_late, outcome: :skipped, hit_hard_out: true }
}

fn play(id: SalvoId, salvo: Salvo, now: HouseTime) -> Report {
  // Nothing goes on air before its timecode.
  proved require now.timecode.rate == salvo.at.timecode.rate
    and not house_time.is_earlier(now, salvo.at)

  claim result.id == id and result.name == salvo.name and not result.hit_hard_out
  claim result.frames_late == now.frame_count() - salvo.at.frame_count()
  claim (result.outcome is :fired(_)) == (result.frames_late <= salvo.window)
  claim (result.outcome is :skipped) == is_past_every_window(salvo, result.frames_late)

  // Nothing goes on air for an item that's over.
  claim before firing.fire(_) {
    not is_past_every_window(salvo, now.frame_count() - salvo.at.frame_count())
  }

  // It fires as itself within its window, as its fallback after that, or not at all.
  claim firing.fire.calls.size <= 1
  claim before firing.fire(takes) {
    if now.frame_count() <= salvo.at.frame_count() + salvo.window {
      identical(takes, salvo.takes)
    } else {
      salvo.fallback is some(fallback) and identical(takes, fallback.takes)
    }
  }

  // The report says what fired, and how that ended.
  claim match result.outcome {
    :fired(ending) => firing.fire returned ending
    :fell_back(name, ending) => name == salvo.fallback?.name and firing.fire returned ending
    :skipped => firing.fire never called and Log.line called
  }

  frames_late = now.frame_count() - salvo.at.frame_count()
  outcome: Outcome = if frames_late <= salvo.window {
    :fired(firing.fire(salvo.takes))
  } else if salvo.fallback is some(fallback) and fallback.may_start(frames_late) {
    :fell_back(fallback.name, firing.fire(fallback.takes))
  } else {
    Log.line(
      "skipped salvo {salvo.name}: it was due at {salvo.at}, and is {frames_late} frames late"
    )
    :skipped
  }

  Report { id, name: salvo.name, frames_late, outcome }
}

spec fn is_past_every_window(salvo: Salvo, frames_late: Int) -> Bool {
  match salvo.fallback {
    none => frames_late > salvo.window
    some(fallback) => fallback.window is some(window) and frames_late > max(salvo.window, window)
  }
}
