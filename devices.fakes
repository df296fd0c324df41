// Devices for the tests of programs that use this package.

import sim { Sim }

// How a fake control responds when it's set.
pub type Behavior =
  | works
  | slow(Duration)  // It works, and answers after this much simulated time.
  | refuses(Text)
  | silent  // It changes, but its answer is lost.

// Only the controls that have been added can be read or set.
pub shared type FakeDevices {
  pub states: Map<Text, Text>,
  pub changes: List<Text>,  // Each change that has landed, as "control=state".
  behaviors: Map<Text, Behavior>,
}

pub fn FakeDevices.new() -> FakeDevices {
  FakeDevices { states: Map(), changes: [], behaviors: Map() }
}

// Adds a control, or replaces the one that has its name.
pub fn FakeDevices.add(edit self, control: Str, state: Str, behavior: Behavior = :works) {
  @states[control] = state
  @behaviors[control] = behavior
}

pub FakeDevices is Devices {
  fn read(self, control: Str) -> Devices.read {
    if @states.get(control) is some(state) { :state(state) } else { :no_answer }
  }

  fn set(edit self, control: Str, state: Str) -> Devices.set {
    behavior = @behaviors.get(control) else return :no_answer
    if behavior is :refuses(reason) { return :refused(reason) }
    if behavior is :slow(delay) { Sim.delay(delay.ms()) }
    @states[control] = state
    @changes.push("{control}={state}")
    if behavior is :silent { :no_answer } else { :done }
  }
}

with Devices = replaceable(FakeDevices.new())
