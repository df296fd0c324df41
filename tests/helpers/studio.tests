// A studio whose devices are scripted call by call. A test provides a Rack as `Studio`, and inside
// that, ScriptedDevices as `Devices`.

import sim { Sim }
import tasks
import salvo/devices { Devices }

// What a provider does during a call.
pub type Step =
  | waits(Duration)    // It gives no answer if that's cut short.
  | settles(Duration)  // It carries on even if that's cut short.
  | shields(Duration)  // It waits in a cleanup of its own.
  | lags(Duration)     // If that's cut short, the call ends as timed out or canceled.
  | acts               // It reads or sets the control.
  | shows(Text)        // It answers a read with this, whatever the control's state is.
  | refuses(Text)
  | gives_up
  | panics

// Program starts as studio, and every other control as off.
pub shared type Rack {
  pub usual_read: List<Step> = [:acts],
  pub usual_set: List<Step> = [:acts],
  pub scripts: Map<Text, List<List<Step>>> = Map(),
  pub states: Map<Text, Text> = Map.of_pairs([("program", "studio")]),
  pub sent: List<Text> = [],    // The sets that have reached the provider.
  pub landed: List<Text> = [],  // Those that have changed their controls.
  pub landed_at: List<MonotonicTime> = [],
}

// A call is named as in "program?" for a read, or "program=remote" for a set. Each call uses up the
// oldest script that has its name, and takes the usual steps if there's none.
pub fn Rack.script(edit self, call: Str, take steps: List<Step>) {
  @scripts.get_or_insert(call, []).push(steps)
}

// Has every call take this long before it acts.
pub fn Rack.slow_down(edit self, time: Duration) {
  @usual_read = [:waits(time), :acts]
  @usual_set = [:waits(time), :acts]
}

pub port Studio {
  begin(call: Str) -> List<Step>
  state(control: Str) -> Text
  switch(control: Str, state: Str)
}

pub Rack is Studio {
  fn begin(edit self, call: Str) -> List<Step> {
    is_read = call.ends_with("?")
    if not is_read { @sent.push(call) }
    if edit @scripts.get(call) is some(scripts) and not scripts.is_empty() {
      return scripts.remove(0)
    }

    if is_read { @usual_read } else { @usual_set }
  }

  fn state(self, control: Str) -> Text { @states.get(control) else "off" }

  fn switch(edit self, control: Str, state: Str) {
    @states[control] = state
    @landed.push("{control}={state}")
    @landed_at.push(Clock.monotonic())
  }
}

pub data ScriptedDevices {}

pub ScriptedDevices is Devices {
  fn read(self, control: Str) -> Devices.read {
    var state = ""
    ending = follow("{control}?", shown => state = shown else Studio.state(control))
    if ending is :done { :state(state) } else { :no_answer }
  }

  fn set(self, control: Str, state: Str) -> Devices.set {
    follow("{control}={state}", _ => Studio.switch(control, state))
  }
}

fn follow(call: Str, act: fn(Text?)) -> Devices.set {
  for step in Studio.begin(call) {
    match step {
      :waits(time) => if tasks.sleep(time) is not :woke { return :no_answer }
      :settles(time) => _ = tasks.sleep(time)
      :shields(time) => _ = as_cleanup(() => tasks.sleep(time))
      :lags(time) => Sim.delay(time.ms())
      :acts => act(none)
      :shows(state) => act(state)
      :refuses(reason) => return :refused(reason)
      :gives_up => return :no_answer
      :panics => panic("a bug in a provider")
    }
  }

  :done
}
