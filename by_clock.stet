// Fires each salvo, or its fallback, or skips it, once the house clock says that it's due.

part of salvo

// Reads the house clock and deals with the earliest salvo that's due, or returns none if there
// isn't one. Those that are past a hard out come after all others. It stops at one salvo, since
// takes can stall and the next needs a fresh reading.
pub fn Schedule.fire_next(edit self) -> Report? fails ClockError | WrongRate
    uses HouseClock, Log, tasks {
  // Takes only run for one salvo, exactly as it was stored, and by the clock's latest reading.
  claim play.calls.size <= 1
  claim before play(id, salvo, now) {
    identical((old self).waiting.get(id), some(salvo))
      and last HouseClock.now returned :reading(now)
  }

  // Nothing of a block starts while it's held, or once the clock has reached its hard out.
  claim before play(_, salvo, now) { (old self).may_start(salvo, now) }

  // A log that stalls blocks every task, so nothing is logged until the takes and undos are over.
  claim before firing.run_take(_, _) { Log.line never called and Log.record never called }
  claim before firing.undo_take(_, _, _, _) { Log.line never called and Log.record never called }

  // A salvo is only skipped for a hard out that's been reached.
  claim before skip_for_hard_out(id, salvo, now) {
    identical((old self).waiting.get(id), some(salvo))
      and last HouseClock.now returned :reading(now)
      and (old self).is_out(salvo, now)
  }

  // That salvo is then over, and no other is lost.
  claim restrictions_stay(old self, self)
  claim if succeeds and result is some(report) {
    @is_over(report.id)
      and others_still_wait(old self, self, report.id)
      and if report.hit_hard_out {
        skip_for_hard_out(report.id) returned report and play never called
      } else {
        play(report.id) returned report and skip_for_hard_out never called
      }
  } else {
    play never called and skip_for_hard_out never called and identical(@waiting, old @waiting)
  }

  // No salvo that's due is passed over, and the skips for hard outs come last.
  claim HouseClock.now called
  claim every HouseClock.now() returned answer {
    if answer is :reading(now) and now.timecode.rate == @rate {
      succeeds and every entry in (old self).waiting.entries() {
        is_out = (old self).is_out(entry.value, now)
        if is_out or (old self).may_start(entry.value, now) {
          result is some(report)
            and (old self).waiting.get(report.id) is some(salvo)
            and (report.hit_hard_out, report.id.turn_at(salvo.at))
              <= (is_out, entry.key.turn_at(entry.value.at))
        }
      }
    }
  }

  now = read_clock()
  @check_rate(now)
  prove every entry in @waiting.entries() {
    its = entry.key.turn_at(entry.value.at)
    @blocks.has(entry.value.block, its)
      and lineup.is_due(its, @blocks.restrictions(entry.value.block), now.frame_count())
        == (@is_out(entry.value, now) or @may_start(entry.value, now))
  }

  turn = try @blocks.next_due(now.frame_count())

  // The salvo leaves the schedule before any take runs, so nothing can bring it round again.
  salvo = @remove(turn.id) else panic("each turn is a waiting salvo's")
  prove (old @blocks).has(salvo.block, turn) and turn == turn.id.turn_at(salvo.at)
  prove lineup.is_due(turn, @blocks.restrictions(salvo.block), now.frame_count())
  prove every name: Text?, other: Turn {
    restrictions = (old @blocks).restrictions(name)
    if (old @blocks).has(name, other) and lineup.is_due(other, restrictions, now.frame_count()) {
      lineup.rank(turn, (old @blocks).restrictions(salvo.block), now.frame_count())
        <= lineup.rank(other, restrictions, now.frame_count())
    }
  }

  prove every entry in (old self).waiting.entries() {
    is_out = (old self).is_out(entry.value, now)
    if is_out or (old self).may_start(entry.value, now) {
      ((old self).is_out(salvo, now), turn) <= (is_out, entry.key.turn_at(entry.value.at))
    }
  }

  proof house_time.frame_counts_follow_the_calendar(now, salvo.at)
  if @blocks.restrictions(salvo.block).is_out_at(now.frame_count()) {
    skip_for_hard_out(turn.id, salvo, now)
  } else {
    play(turn.id, salvo, now)
  }
}

fn skip_for_hard_out(id: SalvoId, salvo: Salvo, now: HouseTime) -> Report {
  claim result.id == id and result.name == salvo.name
  claim result.frames_late == now.frame_count() - salvo.at.frame_count()
  claim result.outcome is :skipped and result.hit_hard_out and Log.line called

  block = salvo.block else panic("only a block has a hard out")
  frames_late = now.frame_count() - salvo.at.frame_count()
  Log.line(
    "skipped salvo {salvo.name} for the hard out of block {block}: it was due at {salvo.at}, and is {frames_late} frames late"
  )
  Report { id, name: salvo.name, frames_late, outcome: :skipped, hit_hard_out: true }
}

fn play(id: SalvoId, salvo: Salvo, now: HouseTime) -> Report {
  // Nothing goes on air before its timecode.
  proved require now.timecode.rate == salvo.at.timecode.rate
    and not house_time.is_earlier(now, salvo.at)

  claim result.id == id and result.name == salvo.name and not result.hit_hard_out
  claim result.frames_late == now.frame_count() - salvo.at.frame_count()
  claim (result.outcome is :fired(_)) == (result.frames_late <= salvo.window)
  claim (result.outcome is :skipped) == is_past_every_window(salvo, result.frames_late)

  // Nothing goes on air for an item that's over.
  claim before firing.fire(_) {
    not is_past_every_window(salvo, now.frame_count() - salvo.at.frame_count())
  }

  // It fires as itself within its window, as its fallback after that, or not at all.
  claim firing.fire.calls.size <= 1
  claim before firing.fire(takes) {
    if now.frame_count() <= salvo.at.frame_count() + salvo.window {
      identical(takes, salvo.takes)
    } else {
      salvo.fallback is some(fallback) and identical(takes, fallback.takes)
    }
  }

  // The report says what fired, and how that ended.
  claim match result.outcome {
    :fired(ending) => firing.fire returned ending
    :fell_back(name, ending) => name == salvo.fallback?.name and firing.fire returned ending
    :skipped => firing.fire never called and Log.line called
  }

  frames_late = now.frame_count() - salvo.at.frame_count()
  outcome: Outcome = if frames_late <= salvo.window {
    :fired(firing.fire(salvo.takes))
  } else if salvo.fallback is some(fallback) and fallback.is_in_window(frames_late) {
    :fell_back(fallback.name, firing.fire(fallback.takes))
  } else {
    Log.line(
      "skipped salvo {salvo.name}: it was due at {salvo.at}, and is {frames_late} frames late"
    )
    :skipped
  }

  Report { id, name: salvo.name, frames_late, outcome }
}

spec fn is_past_every_window(salvo: Salvo, frames_late: Int) -> Bool {
  match salvo.fallback {
    none => frames_late > salvo.window
    some(fallback) => fallback.window is some(window) and frames_late > max(salvo.window, window)
  }
}
