// Where a boat is, and how it's moving. Each range is what a report has room for.

pub module

must not panic

// A distance east or north of an origin that the whole fleet agrees on.
pub type Meters = i32 where -(1 << 20) <= it < 1 << 20

// In tenths of a knot.
pub type Speed = Int where 0 <= it < 512

// In degrees, clockwise from north.
pub type Course = Int where 0 <= it < 360

// In degrees a minute. A turn to port is negative.
pub type TurnRate = Int where -1024 <= it < 1024

pub data Position { east: Meters, north: Meters }

pub data Fix { position: Position, speed: Speed = 0, course: Course = 0, turn_rate: TurnRate = 0 }

// In square meters. It orders distances exactly, with no square root.
pub fn Position.squared_distance(self, other: Position) -> Int {
  claim 0 <= result < 1 << 43
  claim result == (Int(@east) - other.east).power(2) + (Int(@north) - other.north).power(2)

  east = Int(@east) - Int(other.east)
  north = Int(@north) - Int(other.north)
  east * east + north * north
}
