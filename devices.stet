// Ready-made takes for anything that has a state to read and set, such as a router's destination,
// a graphics layer or a keyer.

pub module

must only panic explicitly

import tasks
import ./cleanup_time
import ./firing
import ./salvo { Fault, Take }

// The claims on these two cover all that's sent to a device.
claim never uses Devices.set except [make_change, undo_change]

// The automation provides this. It chooses the names of controls and states, and how long to wait
// for each device.
pub port Devices {
  read(control: Str) within forever -> state(Text) | no_answer
  set(control: Str, state: Str) within forever -> done | refused(Text) | no_answer
}

// A take that sets a control. Its undo restores the state that the control had as the take ran, but
// sends nothing and fails if it finds that the control has been changed again.
pub fn change(control: Str, state: Str) -> Take uses Devices, tasks {
  Take {
    name: "{control} to {state}",
    run: () => make_change(control, state),
    undo: replaced => undo_change(control, state, replaced),
    control,
  }
}

// Runs a change's take, and returns the state that it replaced.
fn make_change(control: Str, state: Str) -> Text fails Fault {
  // A change that couldn't be undone is never made.
  claim before Devices.set(changed, _) { Devices.read(changed) returned :state(_) }
  claim before Devices.read(asked) { asked == control }

  // The control is given its new state, and after that only the one that it had.
  claim never uses Devices.set except [send_new_state, set_back_unconfirmed]
  claim before send_new_state(changed, sent) {
    changed == control and sent == state and send_new_state never called
  }

  claim before set_back_unconfirmed(changed, sent) {
    changed == control
      and send_new_state called
      and last Devices.read returned :state(had)
      and sent == had
  }

  // It only succeeds if the device has confirmed the change, and returns what the undo will need.
  claim if succeeds {
    send_new_state returned _ and Devices.read returned :state(result)
  }

  // A refusal means that nothing changed. After any other failure, it has tried to set it back.
  claim if fails :refused(_) {
    send_new_state never called or send_new_state failed :refused(_)
  }

  claim set_back_unconfirmed.calls.size == if fails :unconfirmed(_) { 1 } else { 0 }

  // The salvo doubts any take that was cut short, even in its read, but by then it's too late to
  // set the control back.
  (replaced, reason) = match tasks.within(forever, () => read_and_send(control, state)) {
    :whole(:confirmed(replaced)) => return replaced
    :cut_short(:confirmed(replaced)) => (replaced, firing.cut_short_reason)
    :whole(:in_doubt(replaced, reason)) | :cut_short(:in_doubt(replaced, reason)) =>
      (replaced, reason)
  }

  // The command may have landed, and a rollback only undoes takes that succeeded. It may also land
  // after the old state, so the take stays unconfirmed however this ends.
  set_back_unconfirmed(control, replaced)
  fail :unconfirmed(reason)
}

// A change that has been sent, and that its device didn't refuse.
type Sent = confirmed(replaced: Text) | in_doubt(replaced: Text, reason: Text)

fn read_and_send(control: Str, state: Str) -> Sent fails Fault {
  :state(replaced) = Devices.read(control) else fail :refused("its state couldn't be read")
  send_new_state(control, state) catch :unconfirmed(reason) { return :in_doubt(replaced, reason) }
  :confirmed(replaced)
}

// A provider that panics may have switched the control first, so that's unconfirmed too.
fn send_new_state(control: Str, state: Str) fails Fault {
  claim before Devices.set(changed, sent) { changed == control and sent == state }
  claim Devices.set.calls.size <= 1
  claim if succeeds { Devices.set returned :done }
  claim if fails :refused(_) { Devices.set returned :refused(_) }

  firing.unless_stopped(() => set_or_fail(control, state))
}

// Unlike an undo, this doesn't read the control first, and nothing depends on its answer.
fn set_back_unconfirmed(control: Str, replaced: Str) {
  claim Devices.set.calls.size == 1 and Devices.set(control, replaced) called

  // All that follows is the rollback, which shares out its own time.
  _ = cleanup_time.use_half_of_time(() => Devices.set(control, replaced))
}

// Runs a change's undo, for one that was confirmed. `state` is what that change set.
fn undo_change(control: Str, state: Str, replaced: Str) fails Fault {
  // It looks before it sends anything, and never overwrites a state that the change didn't set.
  claim before read_before_undo(asked) { asked == control }
  claim before Devices.set(changed, sent) {
    changed == control
      and sent == replaced
      and read_before_undo called
      and not has_seen_other(state)
  }

  // Nothing else keeps the old state from being sent. Unless that's confirmed, the undo fails.
  claim Devices.set.calls.size == if has_seen_other(state) { 0 } else { 1 }
  claim succeeds == (Devices.set returned :done)

  // The rollback learns of what it saw, and so withholds the control's earlier undos.
  claim if has_seen_other(state) { fails fault and firing.is_found_changed(fault) }

  // A read that panics is one more way that a control can't be read.
  seen = read_before_undo(control) catch tasks.StopReport(_) { none }
  if seen is some(found) and found != state { fail firing.found_changed(found) }

  set_or_fail(control, replaced)
}

spec fn has_seen_other(state: Str) -> Bool {
  any read_before_undo(_) returned seen { seen is some(found) and found != state }
}

// Returns none if the device doesn't answer in time to leave some for sending the old state.
fn read_before_undo(control: Str) -> Text? fails tasks.StopReport {
  claim before Devices.read(asked) { asked == control }
  claim if succeeds { Devices.read.calls.size == 1 }
  claim if succeeds {
    every Devices.read(_) returned said {
      if said is :state(found) { result == found } else { result is none }
    }
  }

  answer = tasks.isolated(() => cleanup_time.use_half_of_share(() => Devices.read(control)))
  if answer is :state(found) { found } else { none }
}

// Makes one call to the device, and turns any answer but a confirmation into a Fault.
fn set_or_fail(control: Str, state: Str) fails Fault {
  claim Devices.set.calls.size == 1 and Devices.set(control, state) called
  claim succeeds == (Devices.set returned :done)

  match Devices.set(control, state) {
    :done => {}
    :refused(reason) => fail :refused(reason)
    :no_answer | :timed_out | :canceled | :malformed =>
      fail :unconfirmed("the device didn't answer")
  }
}
