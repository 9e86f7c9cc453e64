// The fixes that the tests and scripts are built from.

import harborradio { Fix, Position }

// The speed is in tenths of a knot, so a boat is stopped unless it's given one.
pub fn fix_at(east: Int, north: Int, speed: Int = 0, course: Int = 0, turn_rate: Int = 0) -> Fix {
  Fix { position: Position { east: i32(east), north: i32(north) }, speed, course, turn_rate }
}

// A boat that's fast and turning, so that it reports 24 times a minute.
pub fn quickest_at(east: Int, north: Int) -> Fix { fix_at(east, north, speed: 90, turn_rate: 60) }
