// Gives one radio every other boat, all closing on it, and asks for both lists in full in each slot
// of a cycle. It prints how long that takes.

import random

import harborradio { Contact, Fix, Position, Radio, Report, Warning }
import harborradio/channel { slots_per_cycle }

const others = 4095

data WrongList { slot: Int }

fn main() {
  var radio = Radio.new(others, Fix { position: Position { east: 0, north: 0 } }, 1)
  var rng = random.new(1)
  for boat in 0..others {
    while radio.next_slot() is not none {}
    position = Position { east: i32(rng.between(10_000, 1_000_000)), north: i32(rng.below(5000)) }
    fix = Fix { position, speed: rng.between(10, 511), course: rng.between(260, 280) }
    _ = radio.hear(Report { boat: u16(boat), fix, cycles_left: 7, next_in: 200 }.encode())
  }

  var contacts = List<Contact?>.filled(others, none), warnings = List<Warning?>.filled(others, none)
  start = Clock.monotonic()
  for slot in 0..slots_per_cycle {
    _ = radio.next_slot()
    counts = (radio.contacts(edit contacts), radio.warnings(200_000, 1 << 40, edit warnings))
    if counts != (others, others) { fail WrongList { slot } }
    for at in 1..others {
      is_in_order = (contacts[at - 1], contacts[at]) is (some(near), some(far))
        and (near.distance, near.boat) < (far.distance, far.boat)
        and (warnings[at - 1], warnings[at]) is (some(soon), some(late))
        and (soon.seconds, soon.contact.boat) < (late.seconds, late.contact.boat)
      if not is_in_order { fail WrongList { slot } }
    }
  }

  milliseconds = (Clock.monotonic() - start).float_seconds() * 1e3 / F64(slots_per_cycle)
  Console.print("both lists of {others} boats, in order: {milliseconds.to_fixed(2)} ms a slot")
}
