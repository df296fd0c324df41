// The calls that add, cancel and list a schedule's waiting salvos.

part of salvo

// Stores a salvo. If its time has already passed, it's simply late.
pub fn Schedule.add(edit self, take salvo: Salvo) -> SalvoId fails WrongRate {
  claim fails == (old salvo.at.timecode.rate != @rate)
  claim restrictions_stay(old self, self)
  claim if succeeds {
    not (old self).has(result)
      and not (old self).is_over(result)
      and identical(@waiting.get(result), some(old salvo))
      and others_still_wait(old self, self, result)
  } else {
    identical(self, old self)
  }

  // It takes its turn after the salvos that are earlier or at the same time, and before the rest.
  claim if succeeds {
    every entry in (old self).waiting.entries() {
      (result.turn_at(old salvo.at) < entry.key.turn_at(entry.value.at))
        == house_time.is_earlier(old salvo.at, entry.value.at)
    }
  }

  // Its id sorts in the same way among those of the salvos that haven't been moved.
  claim if succeeds {
    result.original_frame == (old salvo.at).frame_count()
      and every entry in (old self).waiting.entries() {
        if entry.key.original_frame == entry.value.at.frame_count() {
          (result < entry.key) == house_time.is_earlier(old salvo.at, entry.value.at)
        }
      }
  }

  @check_rate(salvo.at)
  id = SalvoId { original_frame: salvo.at.frame_count(), number: @added, schedule: @identity }
  var block = @blocks.take_out(salvo.block)
  _ = block.turns.put(id.turn_at(salvo.at), ())
  @blocks.put_back(salvo.block, block)
  _ = @waiting.put(id, salvo)
  @added += 1
  id
}

// Withdraws a salvo along with its fallback. Returns false if it wasn't waiting here.
pub fn Schedule.cancel(edit self, id: SalvoId) -> Bool {
  claim result == (old self).has(id) and not @has(id) and others_still_wait(old self, self, id)
  claim restrictions_stay(old self, self)

  @remove(id) is not none
}

fn Schedule.remove(edit self, id: SalvoId) -> Salvo? {
  claim identical(result, (old self).waiting.get(id))
  claim not @has(id) and others_still_wait(old self, self, id) and restrictions_stay(old self, self)

  salvo = try @waiting.remove(id)
  var block = @blocks.take_out(salvo.block)
  _ = block.turns.remove(id.turn_at(salvo.at))
  @blocks.put_back(salvo.block, block)
  salvo
}

// Whether the salvo is still waiting for its time.
pub fn Schedule.has(self, id: SalvoId) -> Bool { @waiting.has(id) }

// Whether no salvo is waiting, held or not.
pub fn Schedule.is_empty(self) -> Bool {
  claim result == not any id: SalvoId { @has(id) }

  @waiting.is_empty()
}

// The salvos that are waiting, by time and then in the order that they were added.
pub fn Schedule.list(self) -> List<WaitingSalvo> {
  claim every line in result {
    @waiting.get(line.id) is some(salvo)
      and (line.name, line.at, line.block, line.is_held)
        == (salvo.name, salvo.at, salvo.block, @is_held(salvo))
  }

  claim every entry in @waiting.entries() {
    any line in result { line.id == entry.key }
  }

  claim every i in 1..result.size {
    result[i - 1].id.turn_at(result[i - 1].at) < result[i].id.turn_at(result[i].at)
  }

  var list = @waiting.iter().map((id, salvo) => WaitingSalvo {
    id,
    name: salvo.name,
    at: salvo.at,
    block: salvo.block,
    is_held: @blocks.restrictions(salvo.block).is_held,
  })

  prove every i in 0..list.size {
    every j in 0..list.size { i == j or list[i].id != list[j].id }
  }

  list.sort_by(entry => entry.id.turn_at(entry.at))
  list
}

// The time of the earliest salvo that isn't held, or the hard out of a block with salvos waiting if
// that's earlier.
pub fn Schedule.next_time(self) -> HouseTime? {
  // Automation that sleeps until then misses no salvo or hard out, and wakes for a real one.
  claim every entry in @waiting.entries() {
    @is_held(entry.value)
      or (result is some(time) and not house_time.is_earlier(entry.value.at, time))
  }

  claim every entry in @waiting.entries() {
    if @hard_out(entry.value) is some(frame) {
      result is some(time) and time.frame_count() <= frame
    }
  }

  claim if result is some(time) {
    time.timecode.rate == @rate and any entry in @waiting.entries() {
      (entry.value.at == time and not @is_held(entry.value))
        or @hard_out(entry.value) == time.frame_count()
    }
  }

  prove every entry in @waiting.entries() {
    @blocks.has(entry.value.block, entry.key.turn_at(entry.value.at))
  }

  frame = try @blocks.next_frame()
  time = HouseTime.from_frame_count(@rate, frame) else panic("the frame was counted from a time")
  prove every entry in @waiting.entries() {
    (entry.value.at.frame_count() < frame) == house_time.is_earlier(entry.value.at, time)
      and (entry.value.at.frame_count() == frame) == (entry.value.at == time)
  } by {
    house_time.frame_counts_follow_the_calendar(entry.value.at, time)
    house_time.frame_counts_follow_the_calendar(time, entry.value.at)
  }

  prove any id: SalvoId {
    @waiting.get(id) is some(salvo)
      and ((salvo.at.frame_count() == frame and not @is_held(salvo)) or @hard_out(salvo) == frame)
  }

  time
}
