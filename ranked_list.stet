// Lists the first few entries by rank, where each boat has at most one, without allocating.

must not panic

import ./approach { Whole }
import ./heapsort
import ./report { BoatId, max_boats }

// Entries are ordered by a number, and then by their boats'.
pub type Rank = (Whole, BoatId)

// Fills the room with the boats' entries, in the order of their ranks, and empties what's left of
// it. Returns how many entries there are in all.
pub fn fill<Entry: Plain>(
  edit room: [Entry?],
  entry_of: pure fn(BoatId) -> Entry?,
  rank: pure fn(Entry) -> Rank,
) -> Int {
  proved require every boat: BoatId {
    if entry_of(boat) is some(entry) { rank(entry).1 == boat }
  }

  claim is_front_of_list(room, result, entry_of, rank)

  var keys = [0; max_boats], count = 0
  for boat in 0..max_boats {
    invariant count == range_list(0, boat).count(other => has_entry(other, entry_of))
    invariant every i in 0..count { is_key(keys[i], entry_of, rank) and boat_of(keys[i]) < boat }
    invariant keys[..count].all_distinct(key => key)
    invariant every other: BoatId {
      if other < boat and entry_of(other) is some(entry) { keys[..count].has(key_of(rank(entry))) }
    }

    entry = entry_of(u16(boat)) else continue
    keys[count] = key_of(rank(entry))
    count += 1
  }

  heapsort.sort(edit keys[..count])
  prove every i in 0..count { is_key(keys[i], entry_of, rank) }
  prove every i in 0..count {
    every j in i + 1..count { keys[i] < keys[j] }
  }

  prove every other: BoatId {
    if entry_of(other) is some(entry) { keys[..count].has(key_of(rank(entry))) }
  }

  for at in 0..room.size {
    invariant every i in 0..at {
      room[i] == if i < count { entry_of(boat_of(keys[i])) } else { none }
    }

    room[at] = if at < count { entry_of(boat_of(keys[at])) } else { none }
  }

  count
}

// A rank in one number, which sorts the same way and is less to move than an entry.
type SortKey = Int where it >= 0

fn key_of(rank: Rank) -> SortKey { rank.0 * max_boats + rank.1 }

fn boat_of(key: SortKey) -> BoatId { u16(key % max_boats) }

spec fn has_entry<Entry: Exact>(boat: Int, entry_of: fn(BoatId) -> Entry?) -> Bool {
  0 <= boat < max_boats and entry_of(u16(boat)) is not none
}

spec fn is_key<Entry: Exact>(
  key: Int,
  entry_of: fn(BoatId) -> Entry?,
  rank: fn(Entry) -> Rank,
) -> Bool {
  key >= 0 and entry_of(boat_of(key)) is some(entry) and key == key_of(rank(entry))
}

// Whether the count is of all the boats that have an entry, and the room has the first of those.
pub spec fn is_front_of_list<Entry: Exact>(
  room: [Entry?],
  count: Int,
  entry_of: fn(BoatId) -> Entry?,
  rank: fn(Entry) -> Rank,
) -> Bool {
  count == range_list(0, max_boats).count(boat => has_entry(boat, entry_of))
    and every i in 0..room.size {
      if room[i] is some(entry) {
        i < count and identical(entry_of(rank(entry).1), room[i])
      } else {
        i >= count
      }
    }
    and every j in 0..room.size {
      every i in 0..j {
        if room[i] is some(first) and room[j] is some(second) { rank(first) < rank(second) }
      }
    }
    and every boat: BoatId {
      if entry_of(boat) is some(entry) {
        any i in 0..room.size { identical(room[i], entry_of(boat)) }
          or (count > room.size
            and every i in 0..room.size { room[i] is some(listed) and rank(listed) < rank(entry) })
      }
    }
}
