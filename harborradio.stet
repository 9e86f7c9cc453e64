// One boat's radio, on a channel that boats share with nobody in charge.
//
// The radio has no clock and no antenna of its own. Call `next_slot` as each slot begins, and send
// the frame if it returns one. Otherwise listen, and pass on what you get to `hear`.

pub module

must not panic

import random { Rng }

import ./channel {
  Place, Slot, Window, slot_at, slots_per_cycle, window_spacing, windows_per_cycle,
}
import ./fix
import ./pace { Pace }
import ./report { max_cycles_left }
import ./selection
import ./slot_map { SlotMap }

pub type BoatId = report.BoatId
pub type Damaged = report.Damaged
pub type Fix = fix.Fix
pub type Frame = report.Frame
pub type Position = fix.Position
pub type Report = report.Report

// Each lease is for a random number of uses, so that two boats in one slot seldom move together.
const min_lease_uses = 3
const max_lease_uses = max_cycles_left + 1

type LeaseUses = Int where 1 <= it <= max_lease_uses

// This boat's reservation in one window. It's `vacated` from a slot's last use until the window has
// come around again.
type Lease = unused | held(Place, LeaseUses) | vacated(Place)

type ListeningTime = Int where 0 <= it <= slots_per_cycle

pub type Radio {
  pub readonly boat: BoatId,
  pub readonly fix: Fix,
  map: SlotMap,
  rng: Rng,
  now: Slot,
  slots_to_listen: ListeningTime = slots_per_cycle,
  leases: [Lease; windows_per_cycle] = [Lease.unused; windows_per_cycle],

  // The slot of the next report. It's none until the boat has joined the channel.
  due: Slot? = none,
}

// Boats may share a seed, since each takes its own stream of random numbers from it.
pub fn Radio.new(boat: BoatId, fix: Fix, seed: Int) -> Radio {
  var rng = random.stream(seed, boat)

  // Counting from a random slot spreads out the windows of boats that are switched on together.
  now = rng.below(slots_per_cycle)
  Radio { boat, fix, map: SlotMap.new(), rng, now }
}

// Sets what the boat reports from now on. A change of pace starts with the next report, whose slot
// has already been announced.
pub fn Radio.set_fix(edit self, fix: Fix) { @fix = fix }

// Begins the next slot, and returns the frame to send in it, or none if the boat should listen.
pub fn Radio.next_slot(edit self) -> Frame? {
  @now = if @now + 1 < slots_per_cycle { @now + 1 } else { 0 }
  @map.begin(@now)
  if @due == @now { return @next_report().encode() }
  if @due is none { @wait_to_join() }
  none
}

// Takes in what was received in the current slot. A damaged frame still marks the slot as in use.
pub fn Radio.hear(edit self, bytes: [u8]) -> Report fails Damaged {
  heard = Report.decode(bytes) catch damage {
    @hear_noise()
    fail damage
  }

  @map.record(@now, heard, @fix.position)
  heard
}

// Records that the current slot had a signal, but no frame. Call it too for a slot that you missed.
pub fn Radio.hear_noise(edit self) { @map.record_noise(@now) }

// Nothing announces the first report, so its slot is chosen as late as possible, just before its
// window opens.
fn Radio.wait_to_join(edit self) {
  if @slots_to_listen > 0 {
    @slots_to_listen -= 1
    return
  }

  coming = (@now + 1) % slots_per_cycle
  window = coming / window_spacing
  if coming == slot_at(window, 0) and Pace.idle.reports_in(window) { @due = @reserve(window) }
}

// Uses the current slot, and settles which one comes next.
fn Radio.next_report(edit self) -> Report {
  pace = Pace.of(@fix)
  window = @now / window_spacing
  :held(place, uses) = @leases[window] else panic("the slot that's due is held")

  // A slot that the pace no longer needs is given up aloud, so that others can have it at once.
  cycles_left = if pace.reports_in(window) { uses - 1 } else { 0 }
  @leases[window] = if cycles_left > 0 { :held(place, cycles_left) } else { :vacated(place) }

  due = @reserve(@skip_to_next_window(window, pace))
  @due = due
  Report { boat: @boat, fix: @fix, cycles_left, next_in: (due - @now).floor_mod(slots_per_cycle) }
}

// Returns the next window that the pace needs, or that has a slot still to be given up.
fn Radio.skip_to_next_window(edit self, current: Window, pace: Pace) -> Window {
  for window in current + 1..windows_per_cycle {
    if pace.reports_in(window) or @leases[window] is :held(_, _) { return window }
    @leases[window] = :unused
  }

  0  // Every pace reports in the first window.
}

// Returns the slot that the boat holds in a window, and chooses one if it has none.
fn Radio.reserve(edit self, window: Window) -> Slot {
  vacated: Place? = match @leases[window] {
    :held(place, _) => return slot_at(window, place)
    :vacated(place) => place
    :unused => none
  }

  place = selection.choose(@map, window, vacated, @fix.position, edit @rng)
  @leases[window] = :held(place, @rng.between(min_lease_uses, max_lease_uses))
  slot_at(window, place)
}
