// What a boat makes of the others that it has heard: how fresh each one's report is.

must not panic

import ./fix { Fix }
import ./report { BoatId }
import ./sightings { Age, Sighting, Sightings }

const lost_age = 2400

// A contact is overdue once the slot that it announced for its next report has passed.
pub type Standing = current | overdue | lost

// Another boat, as of the slot in which it was asked for.
pub data Contact {
  boat: BoatId,

  // What it last reported, and how many slots ago.
  fix: Fix,
  age: Age,
  standing: Standing,
}

fn standing_of(sighting: Sighting) -> Standing {
  if sighting.age >= lost_age { return :lost }
  if sighting.age > sighting.next_in { :overdue } else { :current }
}

pub fn contact(heard: Sightings, boat: BoatId) -> Contact? {
  sighting = try heard.get(boat)
  Contact { boat, fix: sighting.fix, age: sighting.age, standing: standing_of(sighting) }
}
