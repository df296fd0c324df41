// Chooses among the blocks, by the first salvo and the restrictions of each. However many there
// are, it only looks at the one that it chooses, and at those whose hard outs the clock has just
// crossed.

must only panic explicitly

import sorted { SortedMap }
import ./salvo { SalvoId }

// A salvo's place in the order of firing, which is by its current time and then by when it was
// added.
pub data Turn { current_frame: Int, number: Size, id: SalvoId }

Turn is Ordered

// A block's hold and hard out, which cover all of its salvos, and last even while it has none.
pub data Restrictions { is_held: Bool = false, hard_out: Int? = none }

pub fn Restrictions.is_out_at(self, now: Int) -> Bool { @hard_out is some(frame) and frame <= now }

// Whether a salvo has to be dealt with, by firing or skipping it.
pub spec fn is_due(turn: Turn, restrictions: Restrictions, now: Int) -> Bool {
  restrictions.is_out_at(now) or (not restrictions.is_held and turn.current_frame <= now)
}

// The first frame at which it is.
pub spec fn due_from(turn: Turn, restrictions: Restrictions) -> Int? {
  if restrictions.is_held or restrictions.is_out_at(turn.current_frame) {
    restrictions.hard_out
  } else {
    turn.current_frame
  }
}

// Of the salvos that are due, the one with the least rank is dealt with first.
pub spec fn rank(turn: Turn, restrictions: Restrictions, now: Int) -> (Bool, Turn) {
  (restrictions.is_out_at(now), turn)
}

// `out` has those whose hard outs were found to have been reached, and `open` has the rest. That's
// only brought up to date as far as each reading of the clock needs.
pub type Lineup { open: Group, out: Group }
  claim every turn: Turn {
    if @out.get(turn) is some(restrictions) {
      restrictions.hard_out is not none and @open.get(turn) is none
    }
  }

pub spec fn Lineup.get(self, turn: Turn) -> Restrictions? { @open.get(turn) else @out.get(turn) }

pub spec fn Lineup.is_same_as(self, other: Lineup) -> Bool {
  every turn: Turn { @get(turn) == other.get(turn) }
}

pub fn Lineup.new() -> Lineup {
  claim every turn: Turn { result.get(turn) is none }

  Lineup { open: Group.new(), out: Group.new() }
}

pub fn Lineup.add(edit self, turn: Turn, restrictions: Restrictions) {
  proved require @get(turn) is none

  claim every other: Turn {
    @get(other) == if other == turn { some(restrictions) } else { (old self).get(other) }
  }

  @open.add(turn, restrictions)
}

pub fn Lineup.remove(edit self, turn: Turn) {
  claim every other: Turn {
    @get(other) == if other == turn { none } else { (old self).get(other) }
  }

  if @open.remove(turn) is none { _ = @out.remove(turn) }
}

// The first frame at which anything is due.
pub fn Lineup.next_frame(self) -> Int? {
  claim every turn: Turn {
    if @get(turn) is some(restrictions) and due_from(turn, restrictions) is some(frame) {
      result is some(next) and next <= frame
    }
  }

  claim if result is not none {
    any turn: Turn {
      @get(turn) is some(restrictions) and due_from(turn, restrictions) == result
    }
  }

  earlier(@open.next_frame(), @out.next_frame())
}

// The earliest salvo that's due and may start, or else the earliest that's past its hard out.
pub fn Lineup.next_due(edit self, now: Int) -> Turn? {
  claim terminates
  claim @is_same_as(old self)
  claim if result is some(chosen) {
    @get(chosen) is some(restrictions) and is_due(chosen, restrictions, now)
  }

  claim every turn: Turn {
    if @get(turn) is some(restrictions) and is_due(turn, restrictions, now) {
      result is some(chosen)
        and @get(chosen) is some(its)
        and rank(chosen, its, now) <= rank(turn, restrictions, now)
    }
  }

  // The clock may have jumped back.
  while @out.hard_outs.last()?.key is some((hard_out, turn)) and hard_out > now {
    decreases @out.hard_outs.size
    invariant @is_same_as(old self)

    @reopen(turn)
  }

  while @open.unheld.first() is some(first) and first.key.current_frame <= now {
    decreases @open.unheld.size
    invariant @is_same_as(old self) and @out.is_all_out_at(now)

    if not first.value.is_out_at(now) { return first.key }
    @mark_out(first.key)
  }

  // This comes last so that no salvo that can start has to wait for it.
  while @open.hard_outs.first()?.key is some((hard_out, turn)) and hard_out <= now {
    decreases @open.hard_outs.size
    invariant @is_same_as(old self) and @out.is_all_out_at(now)
    invariant every other: Turn {
      if @open.unheld.has(other) { other.current_frame > now }
    }

    @mark_out(turn)
  }

  earlier(@out.unheld.first()?.key, @out.held.first()?.key)
}

fn Lineup.reopen(edit self, turn: Turn) {
  @open.add(turn, @out.remove(turn) else panic("the turn was just seen"))
}

fn Lineup.mark_out(edit self, turn: Turn) {
  proved require @open.get(turn)?.hard_out is not none

  @out.add(turn, @open.remove(turn) else panic("the turn was just seen"))
}

fn earlier<T: Ordered + Copy>(a: T?, b: T?) -> T? {
  if a is some(x) and b is some(y) and y < x { b } else { a else b }
}

type Group {
  unheld: SortedMap<Turn, Restrictions>,
  held: SortedMap<Turn, Restrictions>,
  hard_outs: SortedMap<(Int, Turn), ()>,
}
  claim @unheld.is_valid() and @held.is_valid() and @hard_outs.is_valid()
  claim every turn: Turn {
    @unheld.get(turn)?.is_held != true
      and @held.get(turn)?.is_held != false
      and not (@unheld.has(turn) and @held.has(turn))
  }
  claim every turn: Turn {
    if @get(turn)?.hard_out is some(frame) { @hard_outs.has((frame, turn)) }
  }
  claim every entry in @hard_outs.entries() { @get(entry.key.1)?.hard_out == entry.key.0 }

spec fn Group.get(self, turn: Turn) -> Restrictions? {
  @unheld.value_of(turn) else @held.value_of(turn)
}

spec fn Group.is_all_out_at(self, now: Int) -> Bool {
  every turn: Turn {
    if @get(turn) is some(restrictions) { restrictions.is_out_at(now) }
  }
}

fn Group.new() -> Group {
  Group { unheld: SortedMap.new(), held: SortedMap.new(), hard_outs: SortedMap.new() }
}

fn Group.add(edit self, turn: Turn, restrictions: Restrictions) {
  proved require @get(turn) is none

  claim every other: Turn {
    @get(other) == if other == turn { some(restrictions) } else { (old self).get(other) }
  }

  if restrictions.is_held {
    _ = @held.put(turn, restrictions)
  } else {
    _ = @unheld.put(turn, restrictions)
  }

  if restrictions.hard_out is some(frame) { _ = @hard_outs.put((frame, turn), ()) }
}

fn Group.remove(edit self, turn: Turn) -> Restrictions? {
  claim result == (old self).get(turn)
  claim every other: Turn {
    @get(other) == if other == turn { none } else { (old self).get(other) }
  }

  restrictions = try (@unheld.remove(turn) else @held.remove(turn))
  if restrictions.hard_out is some(frame) { _ = @hard_outs.remove((frame, turn)) }
  restrictions
}

fn Group.next_frame(self) -> Int? {
  claim every turn: Turn {
    if @get(turn) is some(restrictions) and due_from(turn, restrictions) is some(frame) {
      result is some(next) and next <= frame
    }
  }

  claim if result is not none {
    any turn: Turn {
      @get(turn) is some(restrictions) and due_from(turn, restrictions) == result
    }
  }

  earlier(@unheld.first()?.key.current_frame, @hard_outs.first()?.key.0)
}
