// How a boat chooses a slot in a selection window.

must not panic

import random { Rng }

import ./channel { Place, Window, slot_at, window_size }
import ./fix { Position }
import ./slot_map { SlotMap }

// Chooses among the window's places, other than `vacated`. Ties are broken at random, so that boats
// with the same map don't all choose alike.
pub fn choose(
  map: SlotMap,
  window: Window,
  vacated: Place?,
  here: Position,
  edit rng: Rng,
) -> Place {
  claim result != vacated
  claim is_fair_choice(map, window, vacated, here, result)

  // `best` is equally likely to be any of the `ties` places that have the best rank so far.
  var best: Place = if vacated == 0 { 1 } else { 0 }
  var best_rank = rank(map, window, best, here), ties = 1
  for place in best + 1..window_size {
    invariant best != vacated and best_rank == rank(map, window, best, here)

    // The choice is fair because no place outranks it.
    invariant every seen in 0..place {
      seen == vacated or rank(map, window, seen, here) <= best_rank
    }

    if place == vacated { continue }
    place_rank = rank(map, window, place, here)
    if place_rank > best_rank {
      (best, best_rank, ties) = (place, place_rank, 1)
    } else if place_rank == best_rank {
      ties += 1
      if rng.below(ties) == 0 { best = place }
    }
  }

  best
}

// The kinds of slot, from the worst to take to the best.
type Kind = unknown_owner | owned | noisy | quiet

// A place with a higher rank does less harm to take. Its kind counts first, and then its known
// owner's squared distance, if it has one.
fn rank(map: SlotMap, window: Window, place: Place, here: Position) -> (Int, Int) {
  match map.occupancy(slot_at(window, place), here) {
    :free(:quiet) => (Int(Kind.quiet), 0)
    :free(:noisy) => (Int(Kind.noisy), 0)
    :owned(boat) => (Int(Kind.owned), map.squared_distance(boat, here))
    :unknown_owner => (Int(Kind.unknown_owner), 0)
  }
}

// An occupied slot is taken only if no other is free, and then no other has a farther known owner.
// A free one that was noisy is taken only if no free one was quiet.
pub spec fn is_fair_choice(
  map: SlotMap,
  window: Window,
  vacated: Place?,
  here: Position,
  chosen: Place,
) -> Bool {
  taken = map.occupancy(slot_at(window, chosen), here)
  every place in 0..window_size {
    place == vacated or match map.occupancy(slot_at(window, place), here) {
      :free(:quiet) => taken is :free(:quiet)
      :free(:noisy) => taken is :free(_)
      :owned(other) => taken is :free(_)
        or (taken is :owned(owner)
          and map.squared_distance(owner, here) >= map.squared_distance(other, here))
      :unknown_owner => true
    }
  }
}
