// Gives one radio every other boat, all of them warnings, and asks for both lists in full in each
// slot of a cycle. It prints how long that takes.

import random

import harborradio { Contact, Fix, Limit, Radio, Warning }
import harborradio/channel { slots_per_cycle }

import ./samples { fix_at, hear_from }

const others = 4095

data WrongList { slot: Int }

fn main() {
  var rng = random.new(1)
  var closing = radio_that_heard(() => {
    (east, north) = (rng.between(10_000, 1_000_000), rng.below(5000))
    fix_at(east, north, speed: rng.between(10, 511), course: rng.between(260, 280))
  })

  time_lists(edit closing, 200_000, "closing")

  // In a cycle, these boats' estimates have all passed, so each has to be judged twice.
  var passed = radio_that_heard(() => {
    fix_at(rng.between(100, 700), rng.below(100), speed: rng.between(300, 511), course: 270)
  })

  for _ in 0..slots_per_cycle { _ = passed.next_slot() }
  time_lists(edit passed, 100, "lost")
}

fn radio_that_heard(next_fix: fn() -> Fix) -> Radio {
  var radio = Radio.new(others, fix_at(0, 0), 1)
  for boat in 0..others {
    while radio.next_slot() is not none {}
    hear_from(edit radio, boat, next_fix())
  }

  radio
}

fn time_lists(edit radio: Radio, meters: Limit, kind: Str) {
  var contacts = List<Contact?>.filled(others, none), warnings = List<Warning?>.filled(others, none)
  start = Clock.monotonic()
  for slot in 0..slots_per_cycle {
    _ = radio.next_slot()
    counts = (radio.contacts(edit contacts), radio.warnings(meters, 1 << 40, edit warnings))
    if counts != (others, others) { fail WrongList { slot } }
    for at in 1..others {
      is_in_order = (contacts[at - 1], contacts[at]) is (some(near), some(far))
        and (near.distance, near.boat) < (far.distance, far.boat)
        and (warnings[at - 1], warnings[at]) is (some(soon), some(late))
        and (soon.seconds, soon.contact.boat) < (late.seconds, late.contact.boat)
      if not is_in_order { fail WrongList { slot } }
    }
  }

  milliseconds = (Clock.monotonic() - start).float_seconds() * 1e3 / F64(slots_per_cycle)
  Console.print(
    "both lists of {others} {kind} boats, in order: {milliseconds.to_fixed(2)} ms a slot"
  )
}
