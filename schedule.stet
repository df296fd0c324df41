// What a schedule holds, the terms that claims use to describe it, and how it begins and ends.

part of salvo

// A copy would fire each of the salvos again, and dropping it would lose them without a word.
pub unique type Schedule {
  pub readonly rate: Rate,
  identity: Int,
  waiting: SortedMap<SalvoId, Salvo>,  // Each has its current time.
  blocks: Blocks,
  added: Size,
} must finish
  claim @waiting.is_valid()
  claim every entry in @waiting.entries() {
    entry.value.at.timecode.rate == @rate
      and entry.key.number < @added
      and entry.key.schedule == @identity
  }

  // The blocks have the turn of each waiting salvo, and no other.
  claim every id: SalvoId {
    if @waiting.get(id) is some(salvo) { @blocks.has(salvo.block, id.turn_at(salvo.at)) }
  }

  claim every name: Text?, turn: Turn {
    if @blocks.has(name, turn) {
      @waiting.get(turn.id) is some(salvo)
        and salvo.block == name
        and turn == turn.id.turn_at(salvo.at)
    }
  }

  // A salvo that has no block is never held, and has no hard out.
  claim @blocks.restrictions(none) == Restrictions {}

  claim every pub method { @identity == old @identity }

  // A salvo that has left the schedule never comes back.
  claim every pub method {
    every id: SalvoId {
      if (old self).is_over(id) { @is_over(id) }
    }
  }

// Whether the salvo has been fired, skipped or canceled.
spec fn Schedule.is_over(self, id: SalvoId) -> Bool {
  id.schedule == @identity and id.number < @added and not @has(id)
}

// Whether the same salvos are waiting in both, leaving aside the one with this id.
spec fn others_still_wait(before: Schedule, after: Schedule, id: SalvoId) -> Bool {
  every other: SalvoId {
    other == id or identical(after.waiting.get(other), before.waiting.get(other))
  }
}

// Whether each block has the same hold and hard out in both.
spec fn restrictions_stay(before: Schedule, after: Schedule) -> Bool {
  every name: Text? {
    after.blocks.restrictions(name) == before.blocks.restrictions(name)
  }
}

spec fn Schedule.is_held(self, salvo: Salvo) -> Bool { @blocks.restrictions(salvo.block).is_held }

spec fn Schedule.hard_out(self, salvo: Salvo) -> Int? { @blocks.restrictions(salvo.block).hard_out }

spec fn Schedule.is_out(self, salvo: Salvo, now: HouseTime) -> Bool {
  @hard_out(salvo) is some(frame) and now.frame_count() >= frame
}

spec fn Schedule.may_start(self, salvo: Salvo, now: HouseTime) -> Bool {
  now.frame_count() >= salvo.at.frame_count() and not @is_held(salvo) and not @is_out(salvo, now)
}

// Runs `work` with an empty schedule, which lasts until it returns or fails. Any salvos that are
// still waiting then are dropped and logged. The ports that takes use have to be provided around
// this call.
pub fn with_schedule<R: Owned, E>(rate: Rate, work: scope fn(edit Schedule) -> R fails E) -> R
    fails E uses Log, tasks {
  claim Schedule.close called

  identity = new_identity()
  runs.keeping(() => run_and_close(rate, identity, (edit schedule) => work(edit schedule)))
}

fn run_and_close<R: Owned, E>(rate: Rate, identity: Int, work: fn(edit Schedule) -> R fails E) -> R
    fails E {
  claim Schedule.close called

  var schedule = Schedule {
    rate,
    identity,
    waiting: SortedMap.new(),
    blocks: Blocks.new(),
    added: 0,
  }

  result = work(edit schedule) catch failure {
    schedule.close()
    fail failure
  }

  schedule.close()
  result
}

// Returns a number that no other call does, since a run's number is a fresh key from the runtime.
// A `tasks.Notify` is one too, but ids that held one couldn't be ordered.
fn new_identity() -> Int {
  runs.scope(() => runs.start(() => {}).number)
}

// One line says which salvos are lost, since they're the earliest and all that follow it.
fn Schedule.close(take self) {
  claim (Log.line called) == (any id: SalvoId { (old self).has(id) })

  dropped = @list()
  Schedule { .. } = take self
  first = dropped.first() else return
  Log.line(
    "the schedule ended, and dropped salvo {first.name}, due at {first.at}, and {dropped.size - 1} more"
  )
}

fn Schedule.check_rate(self, time: HouseTime) fails WrongRate {
  if time.timecode.rate != @rate {
    fail WrongRate { expected: @rate, found: time.timecode.rate }
  }
}
