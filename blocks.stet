// Keeps each block's salvos in order, and finds the one to deal with next. Only the first salvo of
// each block is compared with the others, so a block's size costs them nothing.

must only panic explicitly

import sorted { SortedMap }
import ./lineup { Lineup, Restrictions, Turn, due_from, is_due, rank }

pub data Block { turns: SortedMap<Turn, ()>, restrictions: Restrictions = Restrictions {} }

// The salvos that name no block are kept as a block whose name is none.
pub type Blocks { by_name: Map<Text?, Block>, lineup: Lineup }
  claim every _, block in @by_name { block.turns.is_valid() }
  claim every a: Text?, b: Text?, turn: Turn {
    if @has(a, turn) and @has(b, turn) { a == b }
  }

  // The lineup has each block's first turn, and no other.
  claim every name: Text?, turn: Turn {
    if @has(name, turn) {
      any first: Turn {
        @has(name, first) and first <= turn and @lineup.get(first) == @restrictions(name)
      }
    }
  }

  claim every turn: Turn {
    if @lineup.get(turn) is not none {
      any name: Text? { @is_first(name, turn) }
    }
  }

spec fn Blocks.is_first(self, name: Text?, turn: Turn) -> Bool {
  @has(name, turn) and every other: Turn {
    if @has(name, other) { turn <= other }
  }
}

pub spec fn Blocks.has(self, name: Text?, turn: Turn) -> Bool {
  @by_name.get(name) is some(block) and block.turns.value_of(turn) is not none
}

pub spec fn Blocks.is_same_at(self, other: Blocks, name: Text?) -> Bool {
  identical(@by_name.get(name), other.by_name.get(name))
}

pub fn Blocks.new() -> Blocks { Blocks { by_name: Map(), lineup: Lineup.new() } }

pub fn Blocks.first(self, name: Text?) -> Turn? {
  claim if result is some(first) { @has(name, first) }
  claim every turn: Turn {
    if @has(name, turn) { result is some(first) and first <= turn }
  }

  (try @by_name.get(name)).turns.first()?.key
}

pub fn Blocks.last(self, name: Text?) -> Turn? {
  claim if result is some(last) { @has(name, last) }
  claim every turn: Turn {
    if @has(name, turn) { result is some(last) and turn <= last }
  }

  (try @by_name.get(name)).turns.last()?.key
}

pub fn Blocks.restrictions(self, name: Text?) -> Restrictions {
  @by_name.get(name)?.restrictions else Restrictions {}
}

pub fn Blocks.set_restrictions(edit self, name: Text?, restrictions: Restrictions) {
  claim every other: Text? {
    @restrictions(other)
      == if other == name { restrictions } else { (old self).restrictions(other) }
  }

  claim every other: Text?, turn: Turn { @has(other, turn) == (old self).has(other, turn) }

  var block = @take_out(name)
  block.restrictions = restrictions
  @put_back(name, block)
}

// A block is taken out to be changed, and then put back. One that wasn't here is empty.
pub fn Blocks.take_out(edit self, name: Text?) -> Block {
  claim result.turns.is_valid() and result.restrictions == (old self).restrictions(name)
  claim every turn: Turn { result.turns.has(turn) == (old self).has(name, turn) }
  claim not @by_name.has(name)
  claim every other: Text? { other == name or @is_same_at(old self, other) }

  block = @by_name.swap_remove(name) else return Block { turns: SortedMap.new() }
  if block.turns.first() is some(first) { @lineup.remove(first.key) }
  block
}

pub fn Blocks.put_back(edit self, take name: Text?, take block: Block) {
  proved require block.turns.is_valid() and not @by_name.has(name)
  proved require every other: Text?, turn: Turn {
    not (block.turns.has(turn) and @has(other, turn))
  }

  claim @restrictions(old name) == old block.restrictions
  claim every turn: Turn { @has(old name, turn) == (old block).turns.has(turn) }
  claim every other: Text? { other == old name or @is_same_at(old self, other) }

  if block.turns.first() is some(first) { @lineup.add(first.key, block.restrictions) }
  if not block.turns.is_empty() or block.restrictions != (Restrictions {}) {
    @by_name[name] = block
  }
}

pub fn Blocks.next_frame(self) -> Int? {
  claim every name: Text?, turn: Turn {
    if @has(name, turn) and due_from(turn, @restrictions(name)) is some(frame) {
      result is some(next) and next <= frame
    }
  }

  claim if result is not none {
    any name: Text?, turn: Turn {
      @has(name, turn) and due_from(turn, @restrictions(name)) == result
    }
  }

  @lineup.next_frame()
}

pub fn Blocks.next_due(edit self, now: Int) -> Turn? {
  claim identical(@by_name, old @by_name)
  claim if result is some(chosen) {
    any name: Text? {
      @has(name, chosen) and is_due(chosen, @restrictions(name), now)
    }
  }

  claim every name: Text?, turn: Turn {
    if @has(name, turn) and is_due(turn, @restrictions(name), now) {
      result is some(chosen) and every its: Text? {
        if @has(its, chosen) {
          rank(chosen, @restrictions(its), now) <= rank(turn, @restrictions(name), now)
        }
      }
    }
  }

  @lineup.next_due(now)
}
