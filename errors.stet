// The reasons for which a schedule refuses a call.

part of salvo

// Counting frames at one rate against a clock at another would fire salvos at the wrong time.
pub data WrongRate { expected: Rate, found: Rate }

WrongRate is Shown {
  fn text(self) -> Text {
    "the schedule runs at {@expected}, but was given a time at {@found}"
  }
}

pub type ClockError = no_signal | interrupted

ClockError is Shown {
  fn text(self) -> Text {
    match self {
      :no_signal => "the house clock has no signal"
      :interrupted => "the house clock wasn't read, because of a cancel or a timeout"
    }
  }
}

// Why a call on a block was refused. Each case has the block's name.
pub type BlockError = no_salvos(Text) | not_held(Text) | out_of_range(Text)

BlockError is Shown {
  fn text(self) -> Text {
    match self {
      :no_salvos(block) => "block {block} has no salvos waiting"
      :not_held(block) => "block {block} isn't held"
      :out_of_range(block) => "block {block} would leave the days that can be numbered"
    }
  }
}

// Why a salvo couldn't be fired by hand.
pub type FireError = not_waiting | held(block: Text) | past_hard_out(block: Text)

FireError is Shown {
  fn text(self) -> Text {
    match self {
      :not_waiting => "the salvo isn't waiting in this schedule"
      :held(block) => "the salvo's block {block} is held"
      :past_hard_out(block) => "the salvo's block {block} has reached its hard out"
    }
  }
}
