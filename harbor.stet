// A simulated harbor, in which each boat runs a real Radio.
//
// A signal fades with the fourth power of distance, as it does low over water, and isn't heard at
// all beyond the harbor's range. A listener reads the strongest signal in a slot if it's 10 dB
// above the rest together, and otherwise hears noise. A boat that's transmitting hears nothing.

pub module

must only panic explicitly

import ./harborradio { BoatId, Fix, Frame, Position, Radio }

const capture_ratio = 10.0

pub data Transmission { boat: BoatId, position: Position, frame: Frame }

// What became of one report, for one boat that was within range of it.
pub data Delivery { from: BoatId, to: BoatId, meters: F64, was_received: Bool }

pub data FleetFull {}

FleetFull is Shown {
  fn text(self) -> Text { "every boat number is in use" }
}

pub type Harbor {
  range_meters: F64,
  seed: Int,

  // A boat's number is its position in this list.
  pub readonly radios: List<Radio> = [],

  // What's being sent in the current slot.
  pub readonly on_air: List<Transmission> = [],
}

pub fn Harbor.new(range_meters: u32, seed: Int) -> Harbor {
  Harbor { range_meters: F64(range_meters), seed }
}

// Switches on a new boat's radio, and returns its number.
pub fn Harbor.launch(edit self, fix: Fix) -> BoatId fails FleetFull {
  boat = BoatId.of(@radios.size) else fail FleetFull {}
  @radios.push(Radio.new(boat, fix, @seed))
  boat
}

pub fn Harbor.set_fix(edit self, boat: BoatId, fix: Fix) {
  require boat < @radios.size

  @radios[boat].set_fix(fix)
}

// Runs one slot, and calls `observe` for each report in it and each other boat within its range.
pub fn Harbor.next_slot(edit self, observe: fn(Delivery)) {
  @on_air.clear()
  for edit radio in @radios {
    if radio.next_slot() is some(frame) {
      @on_air.push(Transmission { boat: radio.boat, position: radio.fix.position, frame })
    }
  }

  if @on_air.is_empty() { return }
  for edit radio in @radios {
    received = listen(edit radio, @on_air, @range_meters)
    for sent in @on_air {
      meters = distance(sent.position, radio.fix.position)
      if sent.boat != radio.boat and meters <= @range_meters {
        observe(Delivery {
          from: sent.boat,
          to: radio.boat,
          meters,
          was_received: received == sent.boat,
        })
      }
    }
  }
}

// Gives a radio what reaches its antenna, and returns the boat whose report it read.
fn listen(edit radio: Radio, on_air: [Transmission], range_meters: F64) -> BoatId? {
  var strongest: Frame? = none, strongest_power = 0.0, total_power = 0.0
  for sent in on_air {
    if sent.boat == radio.boat { return none }
    meters = distance(sent.position, radio.fix.position)
    if meters > range_meters { continue }

    // Boats at the very same position count as a meter apart, the grid's smallest step.
    power = 1.0 / max(meters, 1.0).powi(4)
    total_power += power
    if power > strongest_power { (strongest, strongest_power) = (sent.frame, power) }
  }

  frame = try strongest
  if strongest_power < capture_ratio * (total_power - strongest_power) {
    radio.hear_noise()
    return none
  }

  heard = radio.hear(frame) catch _ { panic("a frame that a radio made can be read") }
  heard.boat
}

fn distance(a: Position, b: Position) -> F64 { F64(a.squared_distance(b)).sqrt() }
