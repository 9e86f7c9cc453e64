// What a boat makes of the others that it has heard: how fresh each one's report is, and how near
// it will come.

must not panic

import ./approach { Approach, Estimate, Limit, Whole }
import ./fix { Fix }
import ./pace { underway_speed }
import ./ranked_list { is_front_of_list }
import ./report { BoatId }
import ./sightings { Age, Sighting, Sightings }

const just_heard: Age = 0
const lost_age = 2400

// A contact is overdue once the slot that it announced for its next report has passed.
pub type Standing = current | overdue | lost

// Another boat, as of the slot in which it was asked for.
pub data Contact {
  boat: BoatId,

  // What it last reported, and how many slots ago.
  fix: Fix,
  age: Age,
  standing: Standing,

  // The rest suppose that both boats hold their course and speed. Distances are in meters.
  estimate: Estimate,
  distance: Whole,
  is_closing: Bool,
  least_distance: Whole,
  seconds_to_least: Whole,
}

// A contact, and the time until it's first within the distance that was asked about.
// For an overdue or lost contact, that time may be by its last report and not its estimate.
pub data Warning { contact: Contact, seconds: Whole }

fn standing_of(sighting: Sighting) -> Standing {
  if sighting.age >= lost_age { return :lost }
  if sighting.age > sighting.next_in { :overdue } else { :current }
}

fn Contact.of(boat: BoatId, sighting: Sighting, approach: Approach) -> Contact {
  Contact {
    boat,
    fix: sighting.fix,
    age: sighting.age,
    standing: standing_of(sighting),
    estimate: approach.estimate,
    distance: approach.distance,
    is_closing: approach.is_closing(),
    least_distance: approach.least_distance,
    seconds_to_least: approach.seconds_to_least,
  }
}

pub fn contact(sightings: Sightings, ours: Fix, boat: BoatId) -> Contact? {
  sighting = try sightings.get(boat)
  Contact.of(boat, sighting, Approach.of(ours, sighting.fix, sighting.age))
}

pub fn warning(
  sightings: Sightings,
  ours: Fix,
  boat: BoatId,
  meters: Limit,
  seconds: Limit,
) -> Warning? {
  // The speed is written out, so that a slip in the constant can't change the claims too.
  spec is_either_under_way =
    contact(sightings, ours, boat) is some(found) and (ours.speed >= 10 or found.fix.speed >= 10)

  claim if result is some(given) {
    is_either_under_way
      and given.contact == contact(sightings, ours, boat)
      and given.seconds <= seconds
  }

  // Only a boat that has gone unheard is warned of while its estimate stays clear.
  claim if result is some(given) {
    found = given.contact
    found.distance <= meters
      or (found.is_closing and found.least_distance <= meters)
      or (found.standing is not :current
        and Approach.of(ours, found.fix, age: 0).least_distance <= meters)
  }

  // A skipper is never shown a boat that's too near, or soon will be, without a warning of it.
  claim if is_either_under_way and contact(sightings, ours, boat) is some(found) {
    if found.distance <= meters {
      result is some(given) and given.seconds == 0
    } else if found.least_distance <= meters and found.seconds_to_least < seconds {
      result is not none
    }
  }

  sighting = try sightings.get(boat)

  // Moored neighbors would raise warnings all day.
  if ours.speed < underway_speed and sighting.fix.speed < underway_speed { return none }
  estimated = Approach.of(ours, sighting.fix, sighting.age)
  until = seconds_to_warn_of(estimated, meters, seconds)
    else seconds_by_last_report(ours, sighting, meters, seconds)

  Warning { contact: Contact.of(boat, sighting, estimated), seconds: try until }
}

// A boat that has gone unheard may have slowed, and still be where it was last heard. So it's
// judged again as though its last report were new. A current boat isn't.
fn seconds_by_last_report(ours: Fix, sighting: Sighting, meters: Limit, seconds: Limit) -> Whole? {
  if standing_of(sighting) is :current { return none }
  seconds_to_warn_of(Approach.of(ours, sighting.fix, just_heard), meters, seconds)
}

// Returns none unless the boat is within the distance in time.
fn seconds_to_warn_of(approach: Approach, meters: Limit, seconds: Limit) -> Whole? {
  until = try approach.seconds_until_within(meters)
  if until <= seconds { until } else { none }
}

// If a report was a warning when it was heard, then from the same fix of ours, it's one whenever
// its boat is overdue or lost. laws/contacts.stet proves that a contact keeps its last report's
// fix.
pub proof fn silence_never_clears_a_warning(
  earlier: Sightings,
  later: Sightings,
  ours: Fix,
  boat: BoatId,
  meters: Limit,
  seconds: Limit,
) {
  require warning(earlier, ours, boat, meters, seconds) is some(given)
    and given.contact.age == 0
    and contact(later, ours, boat) is some(found)
    and found.fix == given.contact.fix
    and found.standing is :overdue | :lost

  claim warning(later, ours, boat, meters, seconds) is not none
}

pub fn contacts(sightings: Sightings, ours: Fix, edit room: [Contact?]) -> Int {
  claim is_front_of_list(
    room,
    result,
    boat => contact(sightings, ours, boat),
    found => (found.distance, found.boat),
  )

  ranked_list.fill(
    edit room,
    boat => contact(sightings, ours, boat),
    found => (found.distance, found.boat),
  )
}

pub fn warnings(
  sightings: Sightings,
  ours: Fix,
  meters: Limit,
  seconds: Limit,
  edit room: [Warning?],
) -> Int {
  claim is_front_of_list(
    room,
    result,
    boat => warning(sightings, ours, boat, meters, seconds),
    found => (found.seconds, found.contact.boat),
  )

  ranked_list.fill(
    edit room,
    boat => warning(sightings, ours, boat, meters, seconds),
    found => (found.seconds, found.contact.boat),
  )
}
