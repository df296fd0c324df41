// Keeps each block's salvos in order, and finds the one to deal with next. Only the first salvo of
// each block is compared with the others, so a block's size costs them nothing.

must only panic explicitly

import sorted { SortedMap }
import ./lineup { Lineup, Rules, Turn }

pub data Block { turns: SortedMap<Turn, ()>, rules: Rules = Rules {} }

// The salvos that name no block are kept as a block whose name is none.
pub type Blocks { by_name: Map<Text?, Block>, lineup: Lineup }

pub fn Blocks.new() -> Blocks { Blocks { by_name: Map(), lineup: Lineup.new() } }

pub fn Blocks.first(self, name: Text?) -> Turn? { (try @by_name.get(name)).turns.first()?.key }

pub fn Blocks.last(self, name: Text?) -> Turn? { (try @by_name.get(name)).turns.last()?.key }

pub fn Blocks.rules(self, name: Text?) -> Rules { @by_name.get(name)?.rules else Rules {} }

pub fn Blocks.set_rules(edit self, name: Text?, rules: Rules) {
  var block = @take_out(name)
  block.rules = rules
  @put_back(name, block)
}

// A block is taken out to be changed, and then put back. One that wasn't here is empty.
pub fn Blocks.take_out(edit self, name: Text?) -> Block {
  block = @by_name.swap_remove(name) else return Block { turns: SortedMap.new() }
  if block.turns.first() is some(first) { @lineup.remove(first.key) }
  block
}

pub fn Blocks.put_back(edit self, take name: Text?, take block: Block) {
  if block.turns.first() is some(first) { @lineup.add(first.key, block.rules) }
  if not block.turns.is_empty() or block.rules != Rules {} { @by_name[name] = block }
}

pub fn Blocks.next_frame(self) -> Int? { @lineup.next_frame() }

pub fn Blocks.next_due(edit self, now: Int) -> Turn? { @lineup.next_due(now) }
