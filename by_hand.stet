// Fires a waiting salvo when an operator asks, whatever its time.

part of salvo

// Reads the house clock, makes that reading a waiting salvo's time, and fires it at once. It
// doesn't override a hold or a hard out.
pub fn Schedule.fire_now(edit self, id: SalvoId) -> Report fails FireError | ClockError | WrongRate
    uses HouseClock, Log, tasks {
  // Takes only run for that salvo, as it was stored but with the clock's reading as its time.
  claim play.calls.size <= 1
  claim before play(played, salvo, now) {
    played == id
      and (old self).waiting.get(id) is some(stored)
      and identical(salvo, Salvo { ..stored, at: now })
      and last HouseClock.now returned :reading(now)
  }

  // Nothing of a block starts while it's held, or once the clock has reached its hard out.
  claim before play(_, salvo, now) { (old self).may_start(salvo, now) }

  // A log that stalls blocks every task, so nothing is logged until the takes and undos are over.
  claim before firing.run_take(_, _) { Log.line never called and Log.record never called }
  claim before firing.undo_take(_, _, _, _) { Log.line never called and Log.record never called }

  // It fires as itself and on time, is logged once, and is then over.
  claim if succeeds {
    play(id) returned result
      and result.frames_late == 0
      and result.outcome is :fired(_)
      and Log.line.calls.size == 1
      and @is_over(id)
  }

  // A refusal does nothing at all.
  claim if fails {
    play never called and Log.line never called and identical(self, old self)
  }

  claim others_still_wait(old self, self, id) and restrictions_stay(old self, self)

  // A waiting salvo is only refused for its hold, its hard out or the want of a good reading.
  claim if (old self).waiting.get(id) is some(salvo) and not (old self).is_held(salvo) {
    HouseClock.now called
      and every HouseClock.now() returned answer {
        succeeds
          == (answer is :reading(now)
            and now.timecode.rate == @rate
            and not (old self).is_out(salvo, now))
      }
  } else {
    fails
  }

  salvo = @waiting.get(id) else fail FireError.not_waiting
  restrictions = @blocks.restrictions(salvo.block)
  if salvo.block is some(block) and restrictions.is_held { fail FireError.held(block) }
  now = read_clock()
  @check_rate(now)
  if salvo.block is some(block) and restrictions.is_out_at(now.frame_count()) {
    fail FireError.past_hard_out(block)
  }

  // Both come before any take runs, so it's over and is logged however the takes end.
  removed = @remove(id) else panic("the salvo was just seen")
  _line = OwedLine { name: removed.name, fired_at: now, due_at: removed.at }
  play(id, Salvo { ..removed, at: now }, now)
}

// The line for a salvo that's fired by hand. It's logged as it's dropped, once the salvo has ended,
// or a panic in a task beside it has stopped it.
unique type OwedLine { name: Text, fired_at: HouseTime, due_at: HouseTime }
  cleanup Log.line("salvo {name} was fired by hand at {fired_at}: it was due at {due_at}")
