// The last report that was heard from each boat, and how long ago.
//
// Ages are read from a clock that wraps around, so it can't overflow. Each slot checks one boat in
// turn, and clears its report if that's too old, well before the clock could make it look new.

must not panic

import ./fix { Fix, Position }
import ./report { BoatId, Report, SlotsAhead, max_boats }

pub const dropped_age = 12_000

// In slots.
pub type Age = Int where 0 <= it < dropped_age

pub data Sighting { fix: Fix, next_in: SlotsAhead, age: Age }

const clock_period = 4 * max_boats

// A report that's too old is cleared within one round of the boats.
claim dropped_age + max_boats <= clock_period

type Time = u16 where it < clock_period

// A radio has one of these for every boat number, so its fields are narrower than a Report's.
type Entry {
  position: Position,
  speed: u16 where it < 512,
  course: u16 where it < 360,
  turn_rate: i16 where -1024 <= it < 1024,
  next_in: u16 where 1 <= it < 1024,
  heard_at: Time,
}

fn Entry.fix(self) -> Fix {
  Fix { position: @position, speed: @speed, course: @course, turn_rate: @turn_rate }
}

pub type Sightings { entries: [Entry?; max_boats], now: Time = 0 }

pub fn Sightings.new() -> Sightings { Sightings { entries: [none; max_boats] } }

pub fn Sightings.begin_slot(edit self) {
  @now = (@now + 1) % clock_period
  boat = @now % max_boats
  if @entries[boat] is some(entry) and @age_of(entry) is none { @entries[boat] = none }
}

// Records a report that was heard in this slot, in place of that boat's last.
pub fn Sightings.record(edit self, heard: Report) {
  @entries[heard.boat] = Entry {
    position: heard.fix.position,
    speed: u16(heard.fix.speed),
    course: u16(heard.fix.course),
    turn_rate: i16(heard.fix.turn_rate),
    next_in: u16(heard.next_in),
    heard_at: @now,
  }
}

// Returns none if the boat was never heard, or has been dropped.
pub fn Sightings.get(self, boat: BoatId) -> Sighting? {
  entry = try @entries[boat]
  Sighting { fix: entry.fix(), next_in: entry.next_in, age: try @age_of(entry) }
}

fn Sightings.age_of(self, entry: Entry) -> Age? {
  Age.of((Int(@now) - entry.heard_at).floor_mod(clock_period))
}

pub spec fn Sightings.is_clear(self, boat: BoatId) -> Bool { @entries[boat] is none }

// Whether a boat's entry is right for a report that's `age` slots old, and will stay so.
pub spec fn Sightings.remembers(self, heard: Report, age: Int) -> Bool {
  entry = @entries[heard.boat] else return age >= dropped_age
  since_checked = (Int(@now) - heard.boat).floor_mod(max_boats)
  entry.fix() == heard.fix
    and entry.next_in == heard.next_in
    and age == (Int(@now) - entry.heard_at).floor_mod(clock_period)
    and age - since_checked < dropped_age
}
