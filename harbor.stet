// A simulated harbor, in which each boat runs a real Radio.
//
// A signal fades with the fourth power of distance, as it does low over water, and isn't heard at
// all beyond the harbor's range. A listener reads the strongest signal in a slot if it's 10 dB
// above the rest together, and otherwise hears noise. A boat that's transmitting hears nothing.

pub module

must only panic explicitly

import ./harborradio { BoatId, Fix, Frame, Position, Radio }

const capture_ratio = 10.0

pub type Range = i32 where it >= 0

pub data Transmission { boat: BoatId, position: Position, frame: Frame }

// What became of one report, for one boat that was within range of it.
pub data Delivery { from: BoatId, to: BoatId, squared_distance: Int, was_received: Bool }

pub fn Delivery.meters(self) -> F64 { F64(@squared_distance).sqrt() }

pub data FleetFull {}

FleetFull is Shown {
  fn text(self) -> Text { "every boat number is in use" }
}

pub type Harbor {
  squared_range: Int,
  seed: Int,

  // A boat's number is its position in this list.
  pub readonly radios: List<Radio> = [],

  // What's being sent in the current slot.
  pub readonly on_air: List<Transmission> = [],
}

pub fn Harbor.new(range_meters: Range, seed: Int) -> Harbor {
  Harbor { squared_range: Int(range_meters) * Int(range_meters), seed }
}

// Switches on a new boat's radio, and returns its number.
pub fn Harbor.launch(edit self, fix: Fix) -> BoatId fails FleetFull {
  boat = BoatId.of(@radios.size) else fail FleetFull {}
  @radios.push(Radio.new(boat, fix, @seed))
  boat
}

pub fn Harbor.set_fix(edit self, boat: BoatId, fix: Fix) {
  require boat < @radios.size

  @radios[boat].set_fix(fix)
}

pub fn Harbor.set_standby(edit self, boat: BoatId, is_on_standby: Bool) {
  require boat < @radios.size

  @radios[boat].set_standby(is_on_standby)
}

// Runs one slot, and calls `observe` for each report in it and each other boat within its range.
pub fn Harbor.next_slot(edit self, observe: fn(Delivery)) {
  @on_air.clear()
  for edit radio in @radios {
    if radio.next_slot() is some(frame) {
      @on_air.push(Transmission { boat: radio.boat, position: radio.fix.position, frame })
    }
  }

  if @on_air.is_empty() { return }
  for edit radio in @radios {
    received = listen(edit radio, @on_air, @squared_range)
    for sent in @on_air {
      squared_distance = sent.position.squared_distance(radio.fix.position)
      if sent.boat != radio.boat and squared_distance <= @squared_range {
        observe(Delivery {
          from: sent.boat,
          to: radio.boat,
          squared_distance,
          was_received: received == sent.boat,
        })
      }
    }
  }
}

// Gives a radio what reaches its antenna, and returns the boat whose report it read.
fn listen(edit radio: Radio, on_air: [Transmission], squared_range: Int) -> BoatId? {
  var strongest: Frame? = none, strongest_power = 0.0, total_power = 0.0
  for sent in on_air {
    if sent.boat == radio.boat { return none }
    squared_distance = sent.position.squared_distance(radio.fix.position)
    if squared_distance > squared_range { continue }

    // Boats at the very same position count as a meter apart, the grid's smallest step.
    spread = F64(max(squared_distance, 1))
    power = 1.0 / (spread * spread)
    total_power += power
    if power > strongest_power { (strongest, strongest_power) = (sent.frame, power) }
  }

  frame = try strongest
  if strongest_power < capture_ratio * (total_power - strongest_power) {
    radio.hear_noise()
    return none
  }

  heard = radio.hear(frame) catch _ { panic("a frame that a radio made can be read") }
  heard.boat
}
