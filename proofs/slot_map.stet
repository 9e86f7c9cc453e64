// Why a slot map keeps agreeing with the log of what was heard.

part of slot_map

// Whether the map is what the log calls for, during the slot at `time`.
pub spec fn SlotMap.matches(self, log: [Signal], time: Int) -> Bool {
  time >= 0
    and every boat: BoatId { @positions[boat] == signals.last_position(log, boat) }
    and every slot in 0..slots_per_cycle {
      @entries[slot].matches(signals.booking(log, slot), time, next_time(slot, time))
    }
}

// When a slot next begins.
spec fn next_time(slot: Int, time: Int) -> Int {
  now = time % slots_per_cycle
  if slot > now { time + slot - now } else { time + slot - now + slots_per_cycle }
}

spec fn Entry.matches(self, booked: Booking, time: Int, next: Int) -> Bool {
  @owner == booked.owner
    and lasts_until(@owner_uses, booked.owner_until, time, next)
    and lasts_until(@other_uses, booked.others_until, time, next)
}

spec fn lasts_until(uses: Int, until: Int, time: Int, next: Int) -> Bool {
  if uses > 0 { until == next + (uses - 1) * slots_per_cycle } else { until <= time }
}

// A map that matches a log gives the log's answers, for any slot in the coming cycle and any boat.
pub proof fn SlotMap.shows_what_is_expected(self, log: [Signal], time: Int, at: Int) {
  require @matches(log, time), time < at <= time + slots_per_cycle

  claim @occupancy(at % slots_per_cycle) == signals.expected_at(log, at)
  claim every boat: BoatId {
    every here: Position {
      @squared_distance(boat, here) == signals.squared_distance(log, boat, here)
    }
  }
}
