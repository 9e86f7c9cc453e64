// What a boat should know of the channel, worked out from a log of all that it has ever heard. It's
// only for proofs, which hold the slot map to it.
//
// The map counts uses down, but a log has times that only go up. So an expiry here is just the time
// that was announced, and there's no count to get wrong. Time `t` is in slot `t % slots_per_cycle`.

import ./channel { slots_per_cycle }
import ./fix { Position }
import ./report { BoatId, Report, max_boats }
import ./slot_map { Occupancy }

// Something that a boat heard while it was at `here`. Noise and damaged frames have no report.
pub spec data Signal { time: Int, here: Position, report: Report? } where time >= 0

pub spec fn Signal.was_in(self, slot: Int) -> Bool { @time % slots_per_cycle == slot }

// The last time at which a signal says that a slot will be used, or none if it isn't about that
// slot.
pub spec fn Signal.books_until(self, slot: Int) -> Int? {
  match @report {
    none if @was_in(slot) => @time + slots_per_cycle
    some(sent) if @was_in(slot) => @time + sent.cycles_left * slots_per_cycle
    some(sent) if (@time + sent.next_in) % slots_per_cycle == slot => @time + sent.next_in
    else => none
  }
}

// Where a boat was last heard, in any slot. One that was never heard owns no slot, so any position
// will do for it.
pub spec fn last_position(log: [Signal], boat: BoatId) -> Position {
  signal = log.last() else return Position { east: 0, north: 0 }
  if signal.report is some(sent) and sent.boat == boat { return sent.fix.position }
  last_position(log[..log.size - 1], boat)
}

pub spec fn squared_distance(log: [Signal], boat: BoatId, here: Position) -> Int {
  last_position(log, boat).squared_distance(here)
}

// A slot's one known owner, and the last times at which it and anyone else will use the slot.
pub spec data Booking { owner: BoatId = 0, owner_until: Int = 0, others_until: Int = 0 }

pub spec fn booking(log: [Signal], slot: Int) -> Booking {
  claim result.owner_until == 0 or result.owner_until % slots_per_cycle == slot

  signal = log.last() else return Booking {}
  before = booking(log[..log.size - 1], slot)
  until = signal.books_until(slot) else return before
  with_another = Booking { ..before, others_until: max(before.others_until, until) }
  sent = signal.report else return with_another

  // What an owner says in the slot itself is its latest word. Announcing it can only extend that.
  if sent.boat == before.owner {
    owner_until = if signal.was_in(slot) { until } else { max(before.owner_until, until) }
    return Booking { ..before, owner_until }
  }

  is_nearest = before.owner_until <= signal.time
    or squared_distance(log, sent.boat, signal.here)
      < squared_distance(log, before.owner, signal.here)
  if until <= signal.time or not is_nearest { return with_another }
  others_until = max(before.others_until, before.owner_until)
  Booking { owner: sent.boat, owner_until: until, others_until }
}

// What's expected in the slot at a time in the coming cycle.
pub spec fn expected_at(log: [Signal], time: Int) -> Occupancy {
  booked = booking(log, time % slots_per_cycle)
  if booked.owner_until >= time {
    :owned(booked.owner)
  } else if booked.others_until >= time {
    :unknown_owner
  } else {
    :free
  }
}

// `booking` restates the rules in NOTES.md, and would share their mistakes. So the laws below judge
// it by what each boat said. They're about any time `at` that's later than the whole log.

pub spec fn is_before(log: [Signal], at: Int) -> Bool {
  at > 0 and every signal in log { signal.time < at }
}

// Whether a boat will transmit at a time, by the last word that was heard from it.
pub spec fn has_reserved(log: [Signal], boat: Int, at: Int) -> Bool {
  signal = log.last() else return false
  if signal.report is some(sent) and sent.boat == boat {
    ahead = at - signal.time
    if ahead % slots_per_cycle == 0 { return ahead / slots_per_cycle <= sent.cycles_left }
    if ahead == sent.next_in { return true }
  }

  has_reserved(log[..log.size - 1], boat, at)
}

pub spec fn has_owner(log: [Signal], at: Int) -> Bool {
  any boat: BoatId { has_reserved(log, boat, at) }
}

// Whether something that couldn't be read was heard a cycle before.
pub spec fn follows_noise(log: [Signal], at: Int) -> Bool {
  any signal in log {
    signal.report is none and signal.time + slots_per_cycle == at
  }
}

pub spec fn is_free(log: [Signal], at: Int) -> Bool {
  not has_owner(log, at) and not follows_noise(log, at)
}

// Whether a signal gives any reason to expect another at a time.
pub spec fn Signal.foretells(self, at: Int) -> Bool {
  ahead = at - @time
  sent = @report else return ahead == slots_per_cycle
  ahead == sent.next_in
    or (ahead % slots_per_cycle == 0 and ahead / slots_per_cycle <= sent.cycles_left)
}

// Whether a boat reserved a time while eight others had that slot, which is as many as a map of a
// fixed size has to tell apart. The number is written out, so that the map's own can't change it.
pub spec fn is_overcrowded(log: [Signal], at: Int) -> Bool {
  signal = log.last() else return false
  earlier = log[..log.size - 1]
  if signal.report is some(sent) and signal.foretells(at) {
    next_use = signal.time + 1 + (at - signal.time - 1) % slots_per_cycle
    if other_owners(earlier, sent.boat, next_use).size >= 8 { return true }
  }

  is_overcrowded(earlier, at)
}

pub spec fn other_owners(log: [Signal], boat: BoatId, at: Int) -> [Int] {
  range_list(0, max_boats).filter(other => other != boat and has_reserved(log, other, at))
}

// No reservation is overlooked, however many boats share the slot.
pub proof fn a_reserved_slot_is_never_free(log: [Signal], boat: BoatId, at: Int) {
  require is_before(log, at), has_reserved(log, boat, at)

  spec booked = booking(log, at % slots_per_cycle)

  claim (booked.owner == boat and booked.owner_until >= at) or booked.others_until >= at
  claim expected_at(log, at) is not :free
}

// A slot in which something couldn't be read isn't free in the next cycle.
pub proof fn noise_is_never_overlooked(log: [Signal], index: Int) {
  require 0 <= index < log.size, log[index].report is none

  spec at = log[index].time + slots_per_cycle

  claim booking(log, at % slots_per_cycle).others_until >= at
  claim expected_at(log, at) is not :free

  if index < log.size - 1 { noise_is_never_overlooked(log[..log.size - 1], index) }
}

// A slot is never put down to a boat that doesn't have it, or that has given it up.
pub proof fn a_known_owner_has_reserved_its_slot(log: [Signal], at: Int) {
  require is_before(log, at)

  claim if expected_at(log, at) is :owned(boat) { has_reserved(log, boat, at) }
}

// Nothing that was heard outlasts its expiry.
pub proof fn an_unannounced_slot_is_free(log: [Signal], at: Int) {
  require is_before(log, at), every signal in log { not signal.foretells(at) }

  claim expected_at(log, at) is :free
}

// When a boat is heard to reserve a slot for the coming cycle, the slot gets a known owner. That's
// no farther away than this boat, or than the owner that the slot had.
pub proof fn the_nearer_boat_is_named(earlier: [Signal], signal: Signal, sent: Report, at: Int) {
  spec log = earlier + [signal]

  require signal.report == sent and signal.foretells(at)
  require signal.time < at <= signal.time + slots_per_cycle

  claim expected_at(log, at) is :owned(owner)
    and squared_distance(log, owner, signal.here) <= sent.fix.position.squared_distance(signal.here)
    and if expected_at(earlier, at) is :owned(former) {
      squared_distance(log, owner, signal.here) <= squared_distance(log, former, signal.here)
    }
}
