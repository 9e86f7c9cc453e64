// A boat's own reservations, of which it has at most one in each selection window.

must not panic

import random { Rng }

import ./channel { Place, Slot, Window, slot_at, window_spacing, windows_per_cycle }
import ./fix { Position }
import ./pace { Pace, idle_window_step }
import ./report { CyclesLeft, max_cycles_left }
import ./selection
import ./slot_map { SlotMap }

// Each lease is for a random number of uses, so that two boats in one slot seldom move together.
const min_uses = 3
const max_uses = max_cycles_left + 1

// How many more times the boat will use a slot that it holds. That includes the coming use, so it's
// one more than the report sent then will announce, and never 0.
pub type OwnUses = Int where 1 <= it <= max_uses

// A lease is `vacated` from its slot's last use until the window has come around again.
pub type Lease = unused | held(Place, OwnUses) | vacated(Place)

pub type Leases { pub readonly by_window: [Lease; windows_per_cycle] }

pub fn Leases.new() -> Leases { Leases { by_window: [Lease.unused; windows_per_cycle] } }

pub spec fn Leases.holds(self, slot: Slot) -> Bool {
  @by_window[slot / window_spacing] is :held(place, _) and place == slot % window_spacing
}

pub spec fn Leases.vacated_in(self, window: Window) -> Place? {
  if @by_window[window] is :vacated(place) { place } else { none }
}

// Uses a slot once, and returns how many more cycles it's kept for. One that the pace no longer
// needs is given up now, so that others can have it.
pub fn Leases.spend(edit self, window: Window, pace: Pace) -> CyclesLeft {
  proved require @by_window[window] is :held(_, _)

  :held(place, uses) = @by_window[window] else panic("only a slot that's held is used")
  cycles_left = if pace.reports_in(window) { uses - 1 } else { 0 }
  @by_window[window] = if cycles_left > 0 { :held(place, cycles_left) } else { :vacated(place) }
  cycles_left
}

// Returns the next window that the pace needs, or that has a slot still to be given up. A slot that
// was vacated in a window that it skips is forgotten, since it's only barred for that one cycle.
pub fn Leases.skip_and_forget_vacated(edit self, current: Window, pace: Pace) -> Window {
  spec end = if result == 0 { windows_per_cycle } else { result }

  claim current < end <= current + idle_window_step
  claim every window in 0..windows_per_cycle {
    if current < window < end {
      not pace.reports_in(window)
        and old @by_window[window] is not :held(_, _)
        and @by_window[window] is :unused
    } else {
      @by_window[window] == old @by_window[window]
    }
  }

  for window in current + 1..windows_per_cycle {
    // Every pace reports in the idle pace's windows, so the search never passes one.
    invariant window <= current - current % idle_window_step + idle_window_step

    if pace.reports_in(window) or @by_window[window] is :held(_, _) { return window }
    @by_window[window] = :unused
  }

  0  // Every pace reports in the first window.
}

// Returns the slot that the boat holds in a window, and chooses one if it has none.
pub fn Leases.reserve(
  edit self,
  window: Window,
  map: SlotMap,
  here: Position,
  edit rng: Rng,
) -> Slot {
  vacated: Place? = match @by_window[window] {
    :held(place, _) => return slot_at(window, place)
    :vacated(place) => place
    :unused => none
  }

  place = selection.choose(map, window, vacated, here, edit rng)
  @by_window[window] = :held(place, rng.between(min_uses, max_uses))
  slot_at(window, place)
}
