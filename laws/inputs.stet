// All that a caller can give a radio between one slot and the next. Every law drives its radio
// through `give`, so a new call that's added here is covered by them all.

part of harborradio

type Input = heard(List<u8>) | noise | moved(Fix) | standby(Bool)

// One slot's inputs, which come before the next slot begins.
type Inputs = List<Input>

fn give(edit radio: Radio, input: Input) {
  match input {
    :heard(bytes) => _ = radio.hear(bytes) catch _ { return }
    :noise => radio.hear_noise()
    :moved(fix) => radio.set_fix(fix)
    :standby(is_on) => radio.set_standby(is_on)
  }
}

fn feed(edit radio: Radio, inputs: [Input]) {
  claim radio.now == old radio.now and radio.due == old radio.due
  claim radio.slots_to_listen == old radio.slots_to_listen and radio.leases == old radio.leases

  for input in inputs { give(edit radio, input) }
}

// Whether an input came over the air, readable or not.
spec fn Input.is_signal(self) -> Bool { self is :heard(_) | :noise }

// It's none for anything but a good frame.
spec fn Input.report(self) -> Report? {
  if self is :heard(bytes) and Report.decode(bytes) returns sent { some(sent) } else { none }
}
