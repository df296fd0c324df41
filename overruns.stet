// The calls that hold, move and cut off a block of salvos when a live item overruns.

part of salvo

spec fn Schedule.has_salvos(self, block: Str) -> Bool {
  any id: SalvoId { @waiting.get(id) is some(salvo) and salvo.block == block }
}

// Whether the frame is on a day that can be numbered.
spec fn is_numbered(rate: Rate, frame: Int) -> Bool {
  i32.min_value() <= frame.floor_div(rate.frames_per_day()) <= i32.max_value()
}

spec fn Schedule.has_room(self, block: Str, frames: Int) -> Bool {
  every id: SalvoId {
    if @waiting.get(id) is some(salvo) and salvo.block == block {
      is_numbered(@rate, salvo.at.frame_count() + frames)
    }
  }
}

// Whether the same salvos are waiting in both, and differ only in that the block's are all so many
// frames later. They then have the same order and spacing.
spec fn is_moved(before: Schedule, after: Schedule, block: Str, frames: Int) -> Bool {
  every id: SalvoId {
    if before.waiting.get(id) is some(salvo) and salvo.block == block {
      after.waiting.get(id) is some(moved) and is_later_by(salvo, moved, frames)
    } else {
      identical(after.waiting.get(id), before.waiting.get(id))
    }
  }
}

spec fn is_later_by(salvo: Salvo, moved: Salvo, frames: Int) -> Bool {
  identical(moved, Salvo { ..salvo, at: moved.at })
    and moved.at.timecode.rate == salvo.at.timecode.rate
    and moved.at.frame_count() == salvo.at.frame_count() + frames
}

spec fn Schedule.starts_at(self, block: Str, frame: Int) -> Bool {
  (any id: SalvoId {
    @waiting.get(id) is some(salvo) and salvo.block == block and salvo.at.frame_count() == frame
  })
    and every id: SalvoId {
      if @waiting.get(id) is some(salvo) and salvo.block == block {
        salvo.at.frame_count() >= frame
      }
    }
}

// Whether the block now has this hold and hard out, and the others have what they had.
spec fn has_restrictions(
  before: Schedule,
  after: Schedule,
  block: Str,
  is_held: Bool,
  hard_out: Int?,
) -> Bool {
  every name: Text? {
    restrictions = after.blocks.restrictions(name)
    if name == block {
      restrictions.is_held == is_held and restrictions.hard_out == hard_out
    } else {
      restrictions == before.blocks.restrictions(name)
    }
  }
}

// Shifts a block's waiting salvos by a number of frames, which is negative for earlier.
pub fn Schedule.move(edit self, block: Str, frames: Int) fails BlockError {
  claim succeeds == ((old self).has_salvos(block) and (old self).has_room(block, frames))
  claim if succeeds {
    is_moved(old self, self, block, frames) and restrictions_stay(old self, self)
  } else {
    identical(self, old self)
  }

  @check_has_salvos(block)
  @shift(block, frames)
}

// Keeps a block's salvos waiting until it's released, including any that are added meanwhile.
pub fn Schedule.hold(edit self, block: Str) fails BlockError {
  claim succeeds == (old self).has_salvos(block)
  claim if succeeds {
    identical(@waiting, old @waiting)
      and has_restrictions(old self, self, block, true, (old @blocks).restrictions(block).hard_out)
  } else {
    identical(self, old self)
  }

  @check_has_salvos(block)
  @blocks.set_restrictions(block, Restrictions { ..@blocks.restrictions(block), is_held: true })
}

// Ends a block's hold, and moves it so that its earliest salvo is `lead` frames from now.
pub fn Schedule.release(edit self, block: Str, lead: Size) fails BlockError | ClockError | WrongRate
    uses HouseClock {
  spec restrictions = (old @blocks).restrictions(block)

  claim if succeeds {
    restrictions.is_held and has_restrictions(old self, self, block, false, restrictions.hard_out)
  } else {
    identical(self, old self)
  }

  // A block that's held is released if the clock gives a good reading, and there's room.
  claim if restrictions.is_held { HouseClock.now.calls.size == 1 }
  claim every HouseClock.now() returned answer {
    if answer is :reading(now) and now.timecode.rate == @rate {
      if (old @blocks).first(block) is some(first) {
        frames = now.frame_count() + lead - first.current_frame
        succeeds == (old self).has_room(block, frames)
          and (fails or is_moved(old self, self, block, frames))
      } else {
        succeeds and identical(@waiting, old @waiting)
      }
    } else {
      fails
    }
  }

  // However late it was held, its earliest salvo is then just `lead` frames ahead of that reading.
  claim every HouseClock.now() returned answer {
    if succeeds and answer is :reading(now) and (old self).has_salvos(block) {
      @starts_at(block, now.frame_count() + lead)
    }
  }

  if not @blocks.restrictions(block).is_held { fail BlockError.not_held(block) }
  now = read_clock()
  @check_rate(now)
  if @blocks.first(block) is some(first) {
    prove @waiting.get(first.id) is some(salvo)
      and salvo.block == block
      and salvo.at.frame_count() == first.current_frame
    prove @starts_at(block, first.current_frame)
    frames = (now.frame_count() + lead).checked_sub(first.current_frame)
      else panic("a frame count is under 2^55")
    @shift(block, frames)
    prove @waiting.get(first.id) is some(salvo)
      and salvo.block == block
      and salvo.at.frame_count() == now.frame_count() + lead
    prove @starts_at(block, now.frame_count() + lead)
  }

  @blocks.set_restrictions(block, Restrictions { ..@blocks.restrictions(block), is_held: false })
}

// Has a block's salvos skipped once the clock reaches this time, which replaces any that it had.
pub fn Schedule.set_hard_out(edit self, block: Str, at: HouseTime) fails BlockError | WrongRate {
  claim succeeds == ((old self).has_salvos(block) and at.timecode.rate == @rate)
  claim if succeeds {
    identical(@waiting, old @waiting)
      and has_restrictions(
        old self,
        self,
        block,
        (old @blocks).restrictions(block).is_held,
        at.frame_count(),
      )
  } else {
    identical(self, old self)
  }

  @check_has_salvos(block)
  @check_rate(at)
  @blocks.set_restrictions(block, Restrictions {
    ..@blocks.restrictions(block),
    hard_out: at.frame_count(),
  })
}

// Returns false if the block had no hard out.
pub fn Schedule.clear_hard_out(edit self, block: Str) -> Bool {
  claim result == ((old @blocks).restrictions(block).hard_out is not none)
  claim identical(@waiting, old @waiting)
    and has_restrictions(old self, self, block, (old @blocks).restrictions(block).is_held, none)

  restrictions = @blocks.restrictions(block)
  @blocks.set_restrictions(block, Restrictions { ..restrictions, hard_out: none })
  restrictions.hard_out is not none
}

fn Schedule.check_has_salvos(self, block: Str) fails BlockError {
  claim succeeds == @has_salvos(block)

  if @blocks.first(block) is none { fail :no_salvos(block) }
}

fn Schedule.shift(edit self, name: Str, frames: Int) fails BlockError {
  claim succeeds == (old self).has_room(name, frames)
  claim if succeeds {
    is_moved(old self, self, name, frames) and restrictions_stay(old self, self)
  } else {
    identical(self, old self)
  }

  // The others are between these two, so nothing can fail once a salvo has moved.
  if @blocks.first(name) is some(first)
      and @blocks.last(name) is some(last)
      and (shifted(@rate, first, frames) is none or shifted(@rate, last, frames) is none) {
    prove @waiting.get(first.id) is some(salvo)
      and salvo.block == name
      and salvo.at.frame_count() == first.current_frame
    prove @waiting.get(last.id) is some(salvo)
      and salvo.block == name
      and salvo.at.frame_count() == last.current_frame
    fail :out_of_range(name)
  }

  // A user's release doesn't find this if it's left until after the loop.
  prove @has_room(name, frames)
  var block = @blocks.take_out(name)
  var unmoved = replace(edit block.turns, SortedMap.new())
  while unmoved.pop_first() is some(entry) {
    invariant @waiting.is_valid() and unmoved.is_valid() and block.turns.is_valid()
    invariant every turn: Turn {
      if unmoved.has(turn) { (old @blocks).has(name, turn) }
    }

    invariant every id: SalvoId {
      if (old @waiting).get(id) is some(was)
          and was.block == name
          and not unmoved.has(id.turn_at(was.at)) {
        @waiting.get(id) is some(moved)
          and is_later_by(was, moved, frames)
          and block.turns.has(id.turn_at(moved.at))
      } else {
        identical(@waiting.get(id), (old @waiting).get(id))
      }
    }

    invariant every turn: Turn {
      if block.turns.has(turn) {
        (old @waiting).get(turn.id) is some(was)
          and was.block == name
          and not unmoved.has(turn.id.turn_at(was.at))
          and turn.number == turn.id.number
          and turn.current_frame == was.at.frame_count() + frames
      }
    }

    prove (old @blocks).has(name, entry.key)
    prove (old @waiting).get(entry.key.id) is some(was)
      and was.block == name
      and entry.key == entry.key.id.turn_at(was.at)
    prove identical(@waiting.get(entry.key.id), (old @waiting).get(entry.key.id))
    at = shifted(@rate, entry.key, frames) else panic("the first and the last are in range")
    set_time(edit @waiting, entry.key.id, at)
    _ = block.turns.put(entry.key.id.turn_at(at), ())
  }

  @blocks.put_back(name, block)
}

// It has claims of its own because `shift`'s proof is otherwise too long a search. A program that
// uses the package has to repeat that search to be released (test/release.sh).
fn set_time(edit waiting: SortedMap<SalvoId, Salvo>, id: SalvoId, at: HouseTime) {
  claim if (old waiting).is_valid() {
    waiting.is_valid()
      and (old waiting).get(id) is some(salvo)
      and identical(waiting.get(id), some(Salvo { ..salvo, at }))
      and every other: SalvoId {
        other == id or identical(waiting.get(other), (old waiting).get(other))
      }
  }

  edit salvo = waiting.get(id) else panic("each turn is a waiting salvo's")
  salvo.at = at
}

fn shifted(rate: Rate, turn: Turn, frames: Int) -> HouseTime? {
  claim (result is not none) == is_numbered(rate, turn.current_frame + frames)
  claim if result is some(time) {
    time.timecode.rate == rate and time.frame_count() == turn.current_frame + frames
  }

  HouseTime.from_frame_count(rate, try turn.current_frame.checked_add(frames))
}
