// What one boat knows of the other boats' reservations.
//
// A reservation is kept as a count of the uses that it has left, which goes down as its slot comes
// around. So there's no clock to overflow, and no sweep for expired entries.

part proofs/slot_map

must not panic

import ./channel { Slot, slots_per_cycle }
import ./fix { Position }
import ./report { BoatId, Report, max_boats, max_cycles_left }
import ./signals { Booking, Signal }

// What's expected in a slot, the next time that it comes around.
pub type Occupancy = free | owned(BoatId) | unknown_owner

type Uses = u8 where it <= max_cycles_left

// Of the boats that share a slot, only the nearest is kept by name. `other_uses` covers the rest,
// and signals that couldn't be read.
type Entry { owner: BoatId = 0, owner_uses: Uses = 0, other_uses: Uses = 0 }

pub type SlotMap {
  entries: [Entry; slots_per_cycle],

  // Where each boat was last heard. That's only read for an owner, which has always been heard.
  positions: [Position; max_boats],
}

pub fn SlotMap.new() -> SlotMap {
  SlotMap {
    entries: [Entry {}; slots_per_cycle],
    positions: [Position { east: 0, north: 0 }; max_boats],
  }
}

pub fn SlotMap.occupancy(self, slot: Slot) -> Occupancy {
  entry = @entries[slot]
  if entry.owner_uses > 0 {
    :owned(entry.owner)
  } else if entry.other_uses > 0 {
    :unknown_owner
  } else {
    :free
  }
}

// Counts off one use of a slot, as it begins.
pub fn SlotMap.begin(edit self, slot: Slot) {
  edit entry = @entries[slot]
  entry.owner_uses -= u8(Int(entry.owner_uses > 0))
  entry.other_uses -= u8(Int(entry.other_uses > 0))
}

// Records a report that a boat at `here` heard in this slot.
pub fn SlotMap.record(edit self, slot: Slot, heard: Report, here: Position) {
  @positions[heard.boat] = heard.fix.position

  // A boat may give a slot up early, so its latest word replaces what it said before.
  if @entries[slot].owner == heard.boat { @entries[slot].owner_uses = 0 }
  if heard.cycles_left > 0 { @reserve(slot, heard.boat, u8(heard.cycles_left), here) }
  @reserve((slot + heard.next_in) % slots_per_cycle, heard.boat, 1, here)
}

// Records a signal that couldn't be read. Whoever sent it is likely to be back in a cycle.
pub fn SlotMap.record_noise(edit self, slot: Slot) {
  edit entry = @entries[slot]
  entry.other_uses = max(entry.other_uses, 1)
}

// Records that a boat has a slot for at least this many more uses.
fn SlotMap.reserve(edit self, slot: Slot, boat: BoatId, uses: Uses, here: Position) {
  entry = @entries[slot]
  @entries[slot] = if entry.owner == boat or entry.owner_uses == 0 {
    Entry { ..entry, owner: boat, owner_uses: max(entry.owner_uses, uses) }
  } else if @squared_distance(boat, here) < @squared_distance(entry.owner, here) {
    Entry { owner: boat, owner_uses: uses, other_uses: max(entry.other_uses, entry.owner_uses) }
  } else {
    Entry { ..entry, other_uses: max(entry.other_uses, uses) }
  }
}

// How far a boat was from `here` when it was last heard, in any slot.
pub fn SlotMap.squared_distance(self, boat: BoatId, here: Position) -> Int {
  @positions[boat].squared_distance(here)
}
