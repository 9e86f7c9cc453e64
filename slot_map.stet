// What one boat knows of the other boats' reservations.
//
// A reservation is kept as a count of the uses that it has left, which goes down as its slot comes
// around. So there's no clock to overflow, and no sweep for expired entries.

part laws/lemmas/slot_map

must not panic

import ./channel { Slot, slots_per_cycle }
import ./fix { Position }
import ./laws/reservations { Signal }
import ./report { BoatId, Report, max_boats, max_cycles_left }

// What's expected in a slot, the next time that it comes around. One that no boat has reserved is
// free, whatever was heard in it. Of the boats that share one, the nearest is named, since that's
// the one that reuse would harm most.
pub type Occupancy = free(Background) | owned(BoatId) | unknown_owner

// Whether a slot had noise or a damaged frame, the last time that it came around.
pub type Background = quiet | noisy

// How many boats can share a slot and still be told apart. In simulated harbors of up to 2,500
// boats, no radio heard more than 7 reserve the same one.
const max_owners = 8

// How many more times another boat will use a slot, after the last time that it came around. That's
// the `cycles_left` of a report heard then, so it may be 0.
type HeardUses = u8 where it <= max_cycles_left

type Entry {
  // Each boat has the uses at the same index, and one that has none left is a spare place. No boat
  // is listed twice, even as a spare.
  boats: [BoatId; max_owners] = [0, 1, 2, 3, 4, 5, 6, 7],
  uses: [HeardUses; max_owners] = [0; max_owners],

  // The longest reservation that there was no place for.
  unnamed_uses: HeardUses = 0,
  had_noise: Bool = false,
}

fn Entry.count_down(edit self) {
  claim every index in 0..max_owners { @uses[index] == max(old @uses[index] - 1, 0) }
  claim @unnamed_uses == max(old @unnamed_uses - 1, 0)
  claim @boats == old @boats and not @had_noise

  for edit uses in @uses { uses = one_fewer(uses) }
  @unnamed_uses = one_fewer(@unnamed_uses)
  @had_noise = false
}

// Stops at 0. This runs nine times in every slot, so it subtracts the test's 1 or 0. An `if` leaves
// a branch in each slot, and `saturating_sub` made bench/main.stet about a fifth slower.
fn one_fewer(uses: HeardUses) -> HeardUses { uses - u8(Int(uses > 0)) }

fn Entry.release(edit self, boat: BoatId) {
  if @boats.find(boat) is some(index) { @uses[index] = 0 }
}

// Records that a boat has the slot for at least this many more uses.
fn Entry.reserve(edit self, boat: BoatId, uses: HeardUses) {
  if (@boats.find(boat) else @uses.find(0)) is some(index) {
    @boats[index] = boat
    @uses[index] = max(@uses[index], uses)
  } else {
    @unnamed_uses = max(@unnamed_uses, uses)
  }
}

pub type SlotMap {
  entries: [Entry; slots_per_cycle],

  // Where each boat was last heard. That's only read for an owner, which has always been heard.
  positions: [Position; max_boats],
}

pub fn SlotMap.new() -> SlotMap {
  SlotMap {
    entries: [Entry {}; slots_per_cycle],
    positions: [Position { east: 0, north: 0 }; max_boats],
  }
}

// What a boat at `here` expects in a slot.
pub fn SlotMap.occupancy(self, slot: Slot, here: Position) -> Occupancy {
  entry = @entries[slot]

  // A boat that there was no place for could be nearer than any of the rest.
  if entry.unnamed_uses > 0 { return :unknown_owner }
  if @nearest_owner(entry, here) is some(boat) { return :owned(boat) }
  :free(if entry.had_noise { :noisy } else { :quiet })
}

fn SlotMap.nearest_owner(self, entry: Entry, here: Position) -> BoatId? {
  var nearest: BoatId? = none
  for index, boat in entry.boats {
    if entry.uses[index] == 0 { continue }
    if nearest is some(other) and @squared_distance(other, here) <= @squared_distance(boat, here) {
      continue
    }

    nearest = boat
  }

  nearest
}

// Counts off one use of a slot, as it begins.
pub fn SlotMap.begin(edit self, slot: Slot) { @entries[slot].count_down() }

// Records a report that was heard in this slot.
pub fn SlotMap.record(edit self, slot: Slot, heard: Report) {
  @positions[heard.boat] = heard.fix.position

  // A boat may give a slot up early, so its latest word replaces what it said before.
  @entries[slot].release(heard.boat)
  @entries[slot].reserve(heard.boat, u8(heard.cycles_left))
  @entries[(slot + heard.next_in) % slots_per_cycle].reserve(heard.boat, 1)
}

// Records a signal that couldn't be read. Whoever sent it is likely to be back in a cycle.
pub fn SlotMap.record_noise(edit self, slot: Slot) { @entries[slot].had_noise = true }

// How far a boat was from `here` when it was last heard, in any slot.
pub fn SlotMap.squared_distance(self, boat: BoatId, here: Position) -> Int {
  @positions[boat].squared_distance(here)
}
