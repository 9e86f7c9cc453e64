// Why a slot map keeps agreeing with the log of what was heard.

part of slot_map

// Whether the map is what the log calls for, during the slot at `time`.
pub spec fn SlotMap.matches(self, log: [Signal], time: Int) -> Bool {
  time >= 0
    and every boat: BoatId { @positions[boat] == reservations.last_position(log, boat) }
    and every slot in 0..slots_per_cycle { @entries[slot].boats.all_distinct(boat => boat) }
    and every future: Future {
      if future.at > time {
        @entries[future.at % slots_per_cycle].matches(log, time, future.at)
      }
    }
}

// A time to quantify over. An Int would stop at 64 bits, and a log's times don't.
spec data Future { at: Int }

// An entry names only boats that have reserved a time, and all of them unless it ran out of room.
spec fn Entry.matches(self, log: [Signal], time: Int, at: Int) -> Bool {
  every index in 0..max_owners {
    if lasts(@uses[index], time, at) { reservations.has_reserved(log, @boats[index], at) }
  }
    and if lasts(@unnamed_uses, time, at) {
      reservations.is_overcrowded(log, at)
    } else {
      every boat: BoatId {
        if reservations.has_reserved(log, boat, at) {
          any index in 0..max_owners { @boats[index] == boat and lasts(@uses[index], time, at) }
        }
      }
    }
    and reservations.follows_noise(log, at) == (@had_noise and lasts(1, time, at))
}

// Whether the uses that a slot has left at `time` include the one at `at`.
spec fn lasts(uses: Int, time: Int, at: Int) -> Bool { at <= time + uses * slots_per_cycle }

// A map that matches a log gives the log's answers, for any slot in the coming cycle.
pub proof fn SlotMap.shows_what_was_heard(self, log: [Signal], time: Int, at: Int, here: Position) {
  require @matches(log, time), time < at <= time + slots_per_cycle

  claim match @occupancy(at % slots_per_cycle, here) {
    :free(background) => reservations.is_free(log, at)
      and (background is :noisy) == reservations.follows_noise(log, at)
    :owned(boat) => reservations.is_nearest_owner(log, boat, at, here)
    :unknown_owner => reservations.is_overcrowded(log, at)
  }

  claim every boat: BoatId {
    @squared_distance(boat, here) == reservations.squared_distance(log, boat, here)
  }
}

// These run the real methods on a copy, so that the lemmas can name the result.

pub spec fn SlotMap.after_begin(self, slot: Slot) -> SlotMap {
  var map = self
  map.begin(slot)
  map
}

pub spec fn SlotMap.after_record(self, slot: Slot, heard: Report) -> SlotMap {
  var map = self
  map.record(slot, heard)
  map
}

// What `record` does to the entry that's `ahead` slots after the one that the report was heard in.
spec fn Entry.after_report(self, ahead: Int, heard: Report) -> Entry {
  var entry = self
  if ahead == 0 {
    entry.release(heard.boat)
    entry.reserve(heard.boat, u8(heard.cycles_left))
  } else if ahead == heard.next_in {
    entry.reserve(heard.boat, 1)
  }

  entry
}

pub proof fn SlotMap.begin_keeps_matching(self, log: [Signal], time: Int) {
  require @matches(log, time)

  spec after = @after_begin((time + 1) % slots_per_cycle)

  claim after.matches(log, time + 1)

  prove every future: Future {
    if future.at > time + 1 {
      after.entries[future.at % slots_per_cycle].matches(log, time + 1, future.at)
    }
  } by {
    spec entry = @entries[future.at % slots_per_cycle]
    spec later = after.entries[future.at % slots_per_cycle]

    // Counting down doesn't change when a reservation ends.
    prove every index in 0..max_owners {
      lasts(later.uses[index], time + 1, future.at) == lasts(entry.uses[index], time, future.at)
    }

    prove lasts(later.unnamed_uses, time + 1, future.at)
      == lasts(entry.unnamed_uses, time, future.at)
  }
}

pub proof fn SlotMap.record_keeps_matching(self, log: [Signal], time: Int, heard: Report) {
  require @matches(log, time)

  spec after = @after_record(time % slots_per_cycle, heard)
  spec longer = log + [Signal { time, report: heard }]

  claim after.matches(longer, time)

  prove every future: Future {
    if future.at > time {
      after.entries[future.at % slots_per_cycle].matches(longer, time, future.at)
    }
  } by {
    spec entry = @entries[future.at % slots_per_cycle]
    entry.report_keeps_matching(log, time, future.at, heard)
  }
}

proof fn Entry.report_keeps_matching(self, log: [Signal], time: Int, at: Int, heard: Report) {
  spec next_use = time + 1 + (at - time - 1) % slots_per_cycle
  spec after = @after_report((at - time) % slots_per_cycle, heard)

  require 0 <= time < at, @boats.all_distinct(boat => boat)
  require @matches(log, time, at), @matches(log, time, next_use)

  claim after.matches(log + [Signal { time, report: heard }], time, at)

  if not @boats.has(heard.boat) and not @uses.has(0) {
    @is_full_of_other_owners(log, time, next_use, heard.boat)
  }
}

// An entry only runs out of room when the slot really is overcrowded.
proof fn Entry.is_full_of_other_owners(self, log: [Signal], time: Int, at: Int, boat: BoatId) {
  require @matches(log, time, at), time < at <= time + slots_per_cycle
  require @boats.all_distinct(owner => owner), not @boats.has(boat), not @uses.has(0)

  claim reservations.other_owners(log, boat, at).size >= max_owners

  prove every owner in @boats { reservations.other_owners(log, boat, at).has(owner) } by {
    prove range_list(0, max_boats)[owner] == owner
  }

  pigeonhole(@boats[..], owner => Int(owner), reservations.other_owners(log, boat, at))
}
