// The fixes and reports that the tests and scripts are built from.

import harborradio { Fix, Position, Radio, Report }

// The speed is in tenths of a knot, so a boat is stopped unless it's given one.
pub fn fix_at(east: Int, north: Int, speed: Int = 0, course: Int = 0, turn_rate: Int = 0) -> Fix {
  Fix { position: Position { east: i32(east), north: i32(north) }, speed, course, turn_rate }
}

// A boat that's fast and turning, so that it reports 24 times a minute.
pub fn quickest_at(east: Int, north: Int) -> Fix { fix_at(east, north, speed: 90, turn_rate: 60) }

pub fn report_from(boat: Int, fix: Fix, cycles_left: Int = 7, next_in: Int = 200) -> Report {
  Report { boat: u16(boat), fix, cycles_left, next_in }
}

// Gives a radio that report, in the current slot.
pub fn hear_from(edit radio: Radio, boat: Int, fix: Fix, cycles_left: Int = 7, next_in: Int = 200) {
  _ = radio.hear(report_from(boat, fix, cycles_left, next_in).encode())
}
