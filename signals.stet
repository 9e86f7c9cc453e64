// What a boat should know of the channel, worked out from a log of all that it has ever heard. It's
// only for proofs, which hold the slot map to it.
//
// The map counts uses down, but a log has times that only go up. So an expiry here is just the time
// that was announced, and there's no count to get wrong. Time `t` is in slot `t % slots_per_cycle`.

import ./channel { slots_per_cycle }
import ./fix { Position }
import ./report { BoatId, Report }
import ./slot_map { Occupancy }

// Something that a boat heard while it was at `here`. Noise and damaged frames have no report.
pub spec data Signal { time: Int, here: Position, report: Report? }

pub spec fn Signal.was_in(self, slot: Int) -> Bool { @time % slots_per_cycle == slot }

// The last time at which a signal says that a slot will be used, or none if it isn't about that
// slot.
pub spec fn Signal.books_until(self, slot: Int) -> Int? {
  match @report {
    none if @was_in(slot) => @time + slots_per_cycle
    some(sent) if @was_in(slot) => @time + sent.cycles_left * slots_per_cycle
    some(sent) if (@time + sent.next_in) % slots_per_cycle == slot => @time + sent.next_in
    else => none
  }
}

// Where a boat was last heard, in any slot. One that was never heard owns no slot, so any position
// will do for it.
pub spec fn last_position(log: [Signal], boat: BoatId) -> Position {
  signal = log.last() else return Position { east: 0, north: 0 }
  if signal.report is some(sent) and sent.boat == boat { return sent.fix.position }
  last_position(log[..log.size - 1], boat)
}

pub spec fn squared_distance(log: [Signal], boat: BoatId, here: Position) -> Int {
  last_position(log, boat).squared_distance(here)
}

// A slot's one known owner, and the last times at which it and anyone else will use the slot.
pub spec data Booking { owner: BoatId = 0, owner_until: Int = 0, others_until: Int = 0 }

pub spec fn booking(log: [Signal], slot: Int) -> Booking {
  signal = log.last() else return Booking {}
  before = booking(log[..log.size - 1], slot)
  until = signal.books_until(slot) else return before
  with_another = Booking { ..before, others_until: max(before.others_until, until) }
  sent = signal.report else return with_another

  // What an owner says in the slot itself is its latest word. Announcing it can only extend that.
  if sent.boat == before.owner {
    owner_until = if signal.was_in(slot) { until } else { max(before.owner_until, until) }
    return Booking { ..before, owner_until }
  }

  is_nearest = before.owner_until <= signal.time
    or squared_distance(log, sent.boat, signal.here)
      < squared_distance(log, before.owner, signal.here)
  if until <= signal.time or not is_nearest { return with_another }
  others_until = max(before.others_until, before.owner_until)
  Booking { owner: sent.boat, owner_until: until, others_until }
}

// What's expected in the slot at a time in the coming cycle.
pub spec fn expected_at(log: [Signal], time: Int) -> Occupancy {
  booked = booking(log, time % slots_per_cycle)
  if booked.owner_until >= time {
    :owned(booked.owner)
  } else if booked.others_until >= time {
    :unknown_owner
  } else {
    :free
  }
}
