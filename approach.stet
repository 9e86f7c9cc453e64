// How near another boat is and will come, if it and this one both hold their course and speed.

must not panic

import ./channel { slots_per_cycle }
import ./fix { Course, Fix }
import ./sightings { Age }

// Speeds are in tenths of a knot. This is how far a boat goes at the least of them.
const meters_a_second = 1852.0 / 10.0 / 3600.0
const meters_a_slot = meters_a_second * 60.0 / F64(slots_per_cycle)

// Two velocities that differ at all do so by more than this, even at speed 1 and a degree apart.
const least_relative_speed = 0.01

// A few times the most that rounding can move a track, as a share of the distance. That's under a
// micrometer, but without allowing for it, a boat that's exactly at its nearest could seem to be
// closing, and one that just touches a circle could seem to be inside it for seconds.
const rounding_error = 1e-13

// Where a boat should be by now, in meters. That may be beyond the area that a report can name.
pub data Estimate { east: Int, north: Int }

// In meters and seconds. The largest is about a century, to close 3,000 km at a millimeter a
// second.
pub type Whole = Int where 0 <= it < 1 << 40

// A distance or a time to be warned of.
pub type Limit = Int where it >= 0

pub type Approach {
  pub readonly estimate: Estimate,
  pub readonly distance: Whole,
  pub readonly least_distance: Whole,
  pub readonly seconds_to_least: Whole = 0,
  exact_distance: Length,
  pass: Pass? = none,
}
  claim @least_distance <= @distance
  claim @pass is not none or (@least_distance == @distance and @seconds_to_least == 0)
  claim @distance == whole(@exact_distance)
  claim if @pass is some(pass) { @seconds_to_least == whole(pass.seconds) }

// `theirs` was reported `age` slots ago, and `ours` is where we are now.
pub fn Approach.of(ours: Fix, theirs: Fix, age: Age) -> Approach {
  claim never panics

  heading = direction(theirs.course)
  run = F64(theirs.speed * age) * meters_a_slot
  estimate = Estimate {
    east: theirs.position.east + whole(run * heading.x),
    north: theirs.position.north + whole(run * heading.y),
  }

  offset = Vector {
    x: F64(theirs.position.east - ours.position.east) + run * heading.x,
    y: F64(theirs.position.north - ours.position.north) + run * heading.y,
  }

  exact_distance = offset.length()
  distance = whole(exact_distance)

  // Measuring from their course keeps two boats on the same one exactly parallel.
  our_heading = direction((ours.course - theirs.course).floor_mod(360))
  velocity = Vector {
    x: -F64(ours.speed) * our_heading.x,
    y: F64(theirs.speed) - F64(ours.speed) * our_heading.y,
  }

  pass = Pass.of(offset.facing(heading), velocity, rounding_error * (exact_distance + run))
    else return Approach { estimate, distance, least_distance: distance, exact_distance }

  Approach {
    estimate,
    distance,
    least_distance: min(whole(pass.miss), distance),
    seconds_to_least: whole(pass.seconds),
    exact_distance,
    pass,
  }
}

pub fn Approach.is_closing(self) -> Bool { @pass is not none }

// Returns none unless the boat is or will be within this many meters, by the distances shown.
pub fn Approach.seconds_until_within(self, limit: Limit) -> Whole? {
  claim never panics
  claim (result is not none) == (@least_distance <= limit)
  claim if result is some(seconds) {
    seconds <= if @distance <= limit { 0 } else { @seconds_to_least + 1 }
  }

  if @distance <= limit { return 0 }
  pass = try @pass
  if @least_distance > limit { return none }
  radius = F64(limit)

  // The least distance is rounded, so the track may also pass just outside the circle.
  if radius - pass.miss <= rounding_error * @exact_distance { return @seconds_to_least }
  inside = seconds_to_go(half_chord(radius, pass.miss), pass.speed)
  until = max(pass.seconds - inside, 0.0)
  prove until <= pass.seconds
  whole(until)
}

type Length = F64 where 0.0 <= it <= 1e8
type Seconds = F64 where 0.0 <= it <= 1e12
type RelativeSpeed = F64 where least_relative_speed <= it <= 1e4

// A closing boat's straight track past this one: by how much it misses, and when.
type Pass { speed: RelativeSpeed, miss: Length, seconds: Seconds }

// Returns none unless the distance is shrinking. Both vectors are relative to this boat.
fn Pass.of(offset: Vector, velocity: Vector, allowance: F64) -> Pass? {
  proved require offset.is_within(1e7), velocity.is_within(2000.0)

  claim never panics

  speed = velocity.length()
  if speed < least_relative_speed { return none }
  track = Vector { x: velocity.x / speed, y: velocity.y / speed }
  on_track = offset.facing(track)
  if on_track.y >= -allowance { return none }
  Pass { speed, miss: on_track.x.abs(), seconds: seconds_to_go(on_track.y.abs(), speed) }
}

// How far a track goes inside a circle before it's nearest to the center.
fn half_chord(radius: Length, miss: Length) -> Length {
  require miss <= radius

  ((radius - miss) * (radius + miss)).sqrt()
}

fn seconds_to_go(meters: Length, speed: RelativeSpeed) -> Seconds {
  meters / (speed * meters_a_second)
}

type Vector { x: F64, y: F64 }

spec fn Vector.is_within(self, limit: F64) -> Bool { @x.abs() <= limit and @y.abs() <= limit }

fn Vector.length(self) -> F64 { (@x * @x + @y * @y).sqrt() }

// The same vector, with y along a step of 1 and x to the right of that.
fn Vector.facing(self, step: Vector) -> Vector {
  Vector { x: @x * step.y - @y * step.x, y: @x * step.x + @y * step.y }
}

type Sine = F64 where -1.0 <= it <= 1.0

const sines: List<Sine> = List.filled_by(91, degrees => F64(degrees).to_radians().sin())

// A step of 1 on a course. All four quarters share one table, so that the axes are exact.
fn direction(course: Course) -> Vector {
  claim result.is_within(1.0)

  (sine, cosine) = (sines[course % 90], sines[90 - course % 90])
  match course / 90 {
    0 => Vector { x: sine, y: cosine }
    1 => Vector { x: cosine, y: -sine }
    2 => Vector { x: -sine, y: -cosine }
    else => Vector { x: -cosine, y: sine }
  }
}

fn whole(number: F64) -> Int {
  require number.abs() <= 1e12

  claim result.abs() < 1 << 40 and (result >= 0 or number < 0.0)

  number.round().to_int() else never
}
