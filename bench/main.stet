// Times one radio on a channel with a report in every slot, which is the most that it can be given.

import random

import harborradio { Fix, Position, Radio, Report }
import harborradio/channel { slots_per_cycle }

const days = 10

fn main() {
  var rng = random.new(1)
  frames = List.filled_by(10_007, _ => {
    position = Position { east: i32(rng.below(20_000)), north: i32(rng.below(20_000)) }
    Report {
      boat: u16(rng.below(4096)),
      fix: Fix { position },
      cycles_left: rng.below(8),
      next_in: rng.between(51, 849),
    }.encode()
  })

  quickest_pace = Fix { position: Position { east: 0, north: 0 }, speed: 90, turn_rate: 60 }
  var radio = Radio.new(0, quickest_pace, 1)
  var sent = 0
  slots = days * 24 * 60 * slots_per_cycle
  start = Clock.monotonic()
  for slot in 0..slots {
    if radio.next_slot() is none { _ = radio.hear(frames[slot % frames.size]) } else { sent += 1 }
  }

  nanoseconds = (Clock.monotonic() - start).float_seconds() * 1e9 / F64(slots)
  Console.print(
    "{days} days of a full channel, with {sent} reports sent: {nanoseconds.to_fixed(1)} ns a slot"
  )
}
