// Who has reserved which slot, worked out from a log of all that a boat has ever heard. It's only
// for proofs, which hold the slot map and each choice of a slot to it.
//
// The map counts uses down, but a log has times that only go up. So an expiry here is just the time
// that was announced, and there's no count to get wrong. Time `t` is in slot `t % slots_per_cycle`.
// Each `at` is later than the whole log.

import ../channel { slots_per_cycle }
import ../fix { Position }
import ../report { BoatId, Report, max_boats }

// Something that a boat heard. Noise and damaged frames have no report.
pub spec data Signal { time: Int, report: Report? } where time >= 0

pub spec fn is_before(log: [Signal], at: Int) -> Bool {
  at > 0 and every signal in log { signal.time < at }
}

// Where a boat was last heard, in any slot. One that was never heard owns no slot, so any position
// will do for it.
pub spec fn last_position(log: [Signal], boat: BoatId) -> Position {
  signal = log.last() else return Position { east: 0, north: 0 }
  if signal.report is some(sent) and sent.boat == boat { return sent.fix.position }
  last_position(log[..log.size - 1], boat)
}

pub spec fn squared_distance(log: [Signal], boat: BoatId, here: Position) -> Int {
  last_position(log, boat).squared_distance(here)
}

// Whether a boat will transmit at a time, by the last word that was heard from it.
pub spec fn has_reserved(log: [Signal], boat: Int, at: Int) -> Bool {
  signal = log.last() else return false
  if signal.report is some(sent) and sent.boat == boat {
    ahead = at - signal.time
    if ahead % slots_per_cycle == 0 { return ahead / slots_per_cycle <= sent.cycles_left }
    if ahead == sent.next_in { return true }
  }

  has_reserved(log[..log.size - 1], boat, at)
}

// Whether something that couldn't be read was heard a cycle before.
pub spec fn follows_noise(log: [Signal], at: Int) -> Bool {
  any signal in log {
    signal.report is none and signal.time + slots_per_cycle == at
  }
}

// Only a reservation occupies a slot, so one that had noise is still free.
pub spec fn is_free(log: [Signal], at: Int) -> Bool {
  every boat: BoatId { not has_reserved(log, boat, at) }
}

pub spec fn is_free_and_quiet(log: [Signal], at: Int) -> Bool {
  is_free(log, at) and not follows_noise(log, at)
}

// Whether a boat has reserved a time, and no nearer boat has.
pub spec fn is_nearest_owner(log: [Signal], owner: BoatId, at: Int, here: Position) -> Bool {
  has_reserved(log, owner, at) and every boat: BoatId {
    if has_reserved(log, boat, at) {
      squared_distance(log, owner, here) <= squared_distance(log, boat, here)
    }
  }
}

// Whether a signal gives any reason to expect another at a time.
pub spec fn Signal.foretells(self, at: Int) -> Bool {
  ahead = at - @time
  sent = @report else return ahead == slots_per_cycle
  ahead == sent.next_in
    or (ahead % slots_per_cycle == 0 and ahead / slots_per_cycle <= sent.cycles_left)
}

// Whether a boat reserved a time while eight others had that slot, which is as many as a map of a
// fixed size has to tell apart. The number is written out, so that the map's own can't change it.
pub spec fn is_overcrowded(log: [Signal], at: Int) -> Bool {
  signal = log.last() else return false
  earlier = log[..log.size - 1]
  if signal.report is some(sent) and signal.foretells(at) {
    next_use = signal.time + 1 + (at - signal.time - 1) % slots_per_cycle
    if other_owners(earlier, sent.boat, next_use).size >= 8 { return true }
  }

  is_overcrowded(earlier, at)
}

pub spec fn other_owners(log: [Signal], boat: BoatId, at: Int) -> [Int] {
  range_list(0, max_boats).filter(other => other != boat and has_reserved(log, other, at))
}

// Nothing that was heard outlasts its expiry.
pub proof fn an_unannounced_slot_is_free(log: [Signal], at: Int) {
  require is_before(log, at), every signal in log { not signal.foretells(at) }

  claim is_free_and_quiet(log, at) and not is_overcrowded(log, at)

  if log.size > 0 { an_unannounced_slot_is_free(log[..log.size - 1], at) }
}
