// Chooses among the blocks, by the first salvo and the rules of each. However many there are, it
// only looks at the one that it chooses, and at those whose hard outs the clock has just crossed.

must only panic explicitly

import sorted { SortedMap }
import ./salvo { SalvoId }

// A salvo's place in the order of firing, which is by its current time and then by when it was
// added.
pub data Turn { frame: Int, number: Size, id: SalvoId }

Turn is Ordered

// What covers all of a block's salvos. It lasts even while the block has none.
pub data Rules { is_held: Bool = false, hard_out: Int? = none }

pub fn Rules.is_out_at(self, now: Int) -> Bool { @hard_out is some(frame) and frame <= now }

// `out` has those whose hard outs were found to have been reached, and `open` has the rest. That's
// only brought up to date as far as each reading of the clock needs.
pub type Lineup { open: Group, out: Group }

pub fn Lineup.new() -> Lineup { Lineup { open: Group.new(), out: Group.new() } }

pub fn Lineup.add(edit self, turn: Turn, rules: Rules) { @open.add(turn, rules) }

pub fn Lineup.remove(edit self, turn: Turn) {
  if @open.remove(turn) is none { _ = @out.remove(turn) }
}

// The first frame at which anything is due.
pub fn Lineup.next_frame(self) -> Int? { earlier(@open.next_frame(), @out.next_frame()) }

// The earliest salvo that's due and may start, or else the earliest that's past its hard out.
pub fn Lineup.next_due(edit self, now: Int) -> Turn? {
  // The clock may have jumped back.
  while @out.hard_outs.last()?.key is some((hard_out, turn)) and hard_out > now {
    transfer(turn, edit @out, edit @open)
  }

  while @open.unheld.first() is some(first) and first.key.frame <= now {
    if not first.value.is_out_at(now) { return first.key }
    transfer(first.key, edit @open, edit @out)
  }

  // This comes last so that no salvo that can start has to wait for it.
  while @open.hard_outs.first()?.key is some((hard_out, turn)) and hard_out <= now {
    transfer(turn, edit @open, edit @out)
  }

  earlier(@out.unheld.first()?.key, @out.held.first()?.key)
}

fn transfer(turn: Turn, edit source: Group, edit target: Group) {
  target.add(turn, source.remove(turn) else panic("the turn was just seen"))
}

fn earlier<T: Ordered + Copy>(a: T?, b: T?) -> T? {
  if a is some(x) and b is some(y) and y < x { b } else { a else b }
}

type Group {
  unheld: SortedMap<Turn, Rules>,
  held: SortedMap<Turn, Rules>,
  hard_outs: SortedMap<(Int, Turn), ()>,
}

fn Group.new() -> Group {
  Group { unheld: SortedMap.new(), held: SortedMap.new(), hard_outs: SortedMap.new() }
}

fn Group.add(edit self, turn: Turn, rules: Rules) {
  if rules.is_held { _ = @held.put(turn, rules) } else { _ = @unheld.put(turn, rules) }
  if rules.hard_out is some(frame) { _ = @hard_outs.put((frame, turn), ()) }
}

fn Group.remove(edit self, turn: Turn) -> Rules? {
  rules = try (@unheld.remove(turn) else @held.remove(turn))
  if rules.hard_out is some(frame) { _ = @hard_outs.remove((frame, turn)) }
  rules
}

fn Group.next_frame(self) -> Int? {
  earlier(@unheld.first()?.key.frame, @hard_outs.first()?.key.0)
}
