// The calls that hold, move and cut off a block of salvos when a live item overruns.

part of salvo

// Why a call on a block was refused. Each case has the block's name.
pub type BlockError = no_salvos(Text) | not_held(Text) | out_of_range(Text)

BlockError is Shown {
  fn text(self) -> Text {
    match self {
      :no_salvos(block) => "block {block} has no salvos waiting"
      :not_held(block) => "block {block} isn't held"
      :out_of_range(block) => "block {block} would leave the days that can be numbered"
    }
  }
}

// Shifts a block's waiting salvos by a number of frames, which is negative for earlier.
pub fn Schedule.move(edit self, block: Str, frames: Int) fails BlockError {
  @check_has_salvos(block)
  @shift(block, frames)
}

// Keeps a block's salvos waiting until it's released, including any that are added meanwhile.
pub fn Schedule.hold(edit self, block: Str) fails BlockError {
  @check_has_salvos(block)
  @blocks.set_rules(block, Rules { ..@blocks.rules(block), is_held: true })
}

// Ends a block's hold, and moves it so that its earliest salvo is `lead` frames from now.
pub fn Schedule.release(edit self, block: Str, lead: Size) fails BlockError | ClockError | WrongRate
    uses HouseClock {
  if not @blocks.rules(block).is_held { fail BlockError.not_held(block) }
  now = read_clock()
  @check_rate(now)
  if @blocks.first(block) is some(first) { @shift(block, now.frame_count() + lead - first.frame) }
  @blocks.set_rules(block, Rules { ..@blocks.rules(block), is_held: false })
}

// Has a block's salvos skipped once the clock reaches this time, which replaces any that it had.
pub fn Schedule.set_hard_out(edit self, block: Str, at: HouseTime) fails BlockError | WrongRate {
  @check_has_salvos(block)
  @check_rate(at)
  @blocks.set_rules(block, Rules { ..@blocks.rules(block), hard_out: at.frame_count() })
}

// Returns false if the block had no hard out.
pub fn Schedule.clear_hard_out(edit self, block: Str) -> Bool {
  rules = @blocks.rules(block)
  @blocks.set_rules(block, Rules { ..rules, hard_out: none })
  rules.hard_out is not none
}

fn Schedule.check_has_salvos(self, block: Str) fails BlockError {
  if @blocks.first(block) is none { fail :no_salvos(block) }
}

fn Schedule.shift(edit self, name: Str, frames: Int) fails BlockError {
  // The others are between these two, so nothing can fail once a salvo has moved.
  if @blocks.first(name) is some(first)
      and @blocks.last(name) is some(last)
      and (shifted(@rate, first, frames) is none or shifted(@rate, last, frames) is none) {
    fail :out_of_range(name)
  }

  var block = @blocks.take_out(name)
  before = replace(edit block.turns, SortedMap.new())
  for entry in before.iter() {
    edit salvo = @waiting.get(entry.key.id) else panic("each turn is a waiting salvo's")
    salvo.at = shifted(@rate, entry.key, frames) else panic("the first and the last are in range")
    _ = block.turns.put(entry.key.id.turn_at(salvo.at), ())
  }

  @blocks.put_back(name, block)
}

fn shifted(rate: Rate, turn: Turn, frames: Int) -> HouseTime? {
  HouseTime.from_frame_count(rate, try turn.frame.checked_add(frames))
}
