// Two tugs are 50 m apart, alone on the channel, and one of them misses a minute. They should
// seldom clash afterward.

import harborradio { Radio }
import harborradio/channel { slots_per_cycle }

import ./samples { fix_at }

const seeds = 500
const most_with_a_clash = 10

data TooManyClashes { seeds: Int }

// Lets the tugs hear each other, and returns how often they clashed.
fn run(edit ada: Radio, edit bea: Radio, minutes: Int) -> Int {
  var clashes = 0
  for _ in 0..minutes * slots_per_cycle {
    match (ada.next_slot(), bea.next_slot()) {
      (none, none) => {}
      (some(frame), none) => _ = bea.hear(frame)
      (none, some(frame)) => _ = ada.hear(frame)
      (some(_), some(_)) => clashes += 1
    }
  }

  clashes
}

fn clashes_afterward(seed: Int) -> Bool {
  var ada = Radio.new(0, fix_at(0, 0, speed: 100), seed)
  var bea = Radio.new(1, fix_at(50, 0, speed: 100), seed)
  _ = run(edit ada, edit bea, 15)

  // This is what README.md says to do for a slot that was missed.
  for _ in 0..slots_per_cycle {
    _ = ada.next_slot()
    ada.hear_noise()
    _ = bea.next_slot()
  }

  run(edit ada, edit bea, 12) > 0
}

fn main() {
  var with_a_clash = 0
  for seed in 0..seeds { with_a_clash += Int(clashes_afterward(seed)) }
  Console.print("the tugs clashed after a missed minute in {with_a_clash} of {seeds} seeds")
  if with_a_clash > most_with_a_clash { fail TooManyClashes { seeds: with_a_clash } }
}
