// What a boat makes of the others that it has heard: how fresh each one's report is, and how near
// it will come.

must not panic

import ./approach { Approach, Estimate, Limit, Whole }
import ./fix { Fix }
import ./heapsort
import ./report { BoatId, max_boats }
import ./sightings { Age, Sighting, Sightings }

const lost_age = 2400
const moored_under = 10  // 1 knot

// A contact is overdue once the slot that it announced for its next report has passed.
pub type Standing = current | overdue | lost

// Another boat, as of the slot in which it was asked for.
pub data Contact {
  boat: BoatId,

  // What it last reported, and how many slots ago.
  fix: Fix,
  age: Age,
  standing: Standing,

  // The rest suppose that both boats hold their course and speed. Distances are in meters.
  estimate: Estimate,
  distance: Whole,
  is_closing: Bool,
  least_distance: Whole,
  seconds_to_least: Whole,
}

// A contact that's closing, and the time until it's first within the distance that was asked about.
pub data Warning { contact: Contact, seconds: Whole }

fn standing_of(sighting: Sighting) -> Standing {
  if sighting.age >= lost_age { return :lost }
  if sighting.age > sighting.next_in { :overdue } else { :current }
}

fn Contact.of(boat: BoatId, sighting: Sighting, approach: Approach) -> Contact {
  Contact {
    boat,
    fix: sighting.fix,
    age: sighting.age,
    standing: standing_of(sighting),
    estimate: approach.estimate,
    distance: approach.distance,
    is_closing: approach.is_closing(),
    least_distance: approach.least_distance,
    seconds_to_least: approach.seconds_to_least,
  }
}

pub fn contact(heard: Sightings, ours: Fix, boat: BoatId) -> Contact? {
  sighting = try heard.get(boat)
  Contact.of(boat, sighting, Approach.of(ours, sighting.fix, sighting.age))
}

pub fn warning(
  heard: Sightings,
  ours: Fix,
  boat: BoatId,
  meters: Limit,
  seconds: Limit,
) -> Warning? {
  sighting = try heard.get(boat)

  // Moored neighbors would raise warnings all day.
  if ours.speed < moored_under and sighting.fix.speed < moored_under { return none }
  approach = Approach.of(ours, sighting.fix, sighting.age)
  until = try approach.seconds_until_within(meters)
  if until > seconds { return none }
  Warning { contact: Contact.of(boat, sighting, approach), seconds: until }
}

pub fn contacts(heard: Sightings, ours: Fix, edit room: [Contact?]) -> Int {
  list(edit room, boat => contact(heard, ours, boat), found => found.distance)
}

pub fn warnings(
  heard: Sightings,
  ours: Fix,
  meters: Limit,
  seconds: Limit,
  edit room: [Warning?],
) -> Int {
  list(edit room, boat => warning(heard, ours, boat, meters, seconds), found => found.seconds)
}

// Fills the room with the boats' entries, by least measure and then by boat number, and empties
// what's left of it. Returns how many entries there are in all.
fn list<Entry: Plain>(
  edit room: [Entry?],
  entry_of: pure fn(BoatId) -> Entry?,
  measure: pure fn(Entry) -> Whole,
) -> Int {
  // Each key is a measure with a boat's number below it, which is less to move than an entry.
  var keys = [0; max_boats], count = 0
  for boat in 0..max_boats {
    entry = entry_of(u16(boat)) else continue
    keys[count] = measure(entry) * max_boats + boat
    count += 1
  }

  heapsort.sort(edit keys[..count])
  for at in 0..room.size {
    room[at] = if at < count { entry_of(u16(keys[at].floor_mod(max_boats))) } else { none }
  }

  count
}
