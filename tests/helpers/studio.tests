// A studio whose devices are scripted call by call, for the tests of interrupted salvos.

import tasks
import salvo/devices { Devices }

// What a provider does during a call.
pub type Step =
  | waits(Duration)    // It gives no answer if that's cut short.
  | settles(Duration)  // It carries on even if that's cut short.
  | shields(Duration)  // It waits in a cleanup of its own.
  | acts               // It reads or sets the control.
  | refuses
  | gives_up
  | panics

// A call is named as in "program?" for a read, or "program=remote" for a set. A script is used up
// by the first call that has its name. Program starts as studio, and every other control as off.
pub shared type Rack {
  pub usual_read: List<Step> = [:acts],
  pub usual_set: List<Step> = [:acts],
  pub scripts: Map<Text, List<Step>> = Map(),
  pub states: Map<Text, Text> = Map.of_pairs([("program", "studio")]),
  pub sent: List<Text> = [],    // The sets that have reached the provider.
  pub landed: List<Text> = [],  // Those that have changed their controls.
}

pub port Studio {
  begin(call: Str) -> List<Step>
  state(control: Str) -> Text
  switch(control: Str, state: Str)
}

pub Rack is Studio {
  fn begin(edit self, call: Str) -> List<Step> {
    is_read = call.ends_with("?")
    if not is_read { @sent.push(call) }
    @scripts.swap_remove(call) else if is_read { @usual_read } else { @usual_set }
  }

  fn state(self, control: Str) -> Text { @states.get(control) else "off" }

  fn switch(edit self, control: Str, state: Str) {
    @states[control] = state
    @landed.push("{control}={state}")
  }
}

pub data ScriptedDevices {}

pub ScriptedDevices is Devices {
  fn read(self, control: Str) -> Devices.read {
    var state = ""
    if follow("{control}?", () => state = Studio.state(control)) is not :done { return :no_answer }
    :state(state)
  }

  fn set(self, control: Str, state: Str) -> Devices.set {
    follow("{control}={state}", () => Studio.switch(control, state))
  }
}

fn follow(call: Str, act: fn()) -> Devices.set {
  for step in Studio.begin(call) {
    match step {
      :waits(time) => if tasks.sleep(time) is not :woke { return :no_answer }
      :settles(time) => _ = tasks.sleep(time)
      :shields(time) => _ = as_cleanup(() => tasks.sleep(time))
      :acts => act()
      :refuses => return :refused("locked")
      :gives_up => return :no_answer
      :panics => panic("a bug in a provider")
    }
  }

  :done
}
