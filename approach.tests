import big { Integer }
import random { Rng }

import ./test/samples { fix_at }

// The plain version uses the textbook's formulas, on numbers with 200 bits after the point.
data Real { units: Integer }

const places = 200

fn real(n: Int) -> Real { Real { units: Integer.from_int(n).shl(places) } }
fn Real.plus(self, other: Real) -> Real { Real { units: @units.add(other.units) } }
fn Real.minus(self, other: Real) -> Real { Real { units: @units.sub(other.units) } }
fn Real.times(self, other: Real) -> Real { Real { units: @units.mul(other.units).shr(places) } }

fn Real.root(self) -> Real {
  Real { units: @units.magnitude.shl(places).sqrt().to_integer() }
}

fn Real.over(self, other: Real) -> Real {
  Real { units: @units.shl(places).div_rounded(other.units, :floor) else panic("not 0") }
}

fn Real.float(self) -> F64 { @units.divide_to_float(real(1).units) else panic("it fits") }

fn exact_sine(angle: Real) -> Real {
  var sum = real(0), term = angle
  for n in 1..60 {
    sum = sum.plus(term)
    term = term.times(angle).times(angle).over(real(-2 * n * (2 * n + 1)))
  }

  sum
}

fn sines_of_whole_degrees() -> List<Real> {
  // Each round triples the digits that are right.
  var pi = real(3)
  for _ in 0..5 { pi = pi.plus(exact_sine(pi)) }

  degree = pi.over(real(180))
  twice_cosine = real(2).times(exact_sine(degree.times(real(89))))
  var found: List<Real> = [real(0), exact_sine(degree)]
  for n in 2..450 {
    found.push(twice_cosine.times(found[n - 1]).minus(found[n - 2]))
  }

  found
}

const exact_sines: List<Real> = sines_of_whole_degrees()

// In meters a second, east and north.
fn exact_velocity(fix: Fix) -> (Real, Real) {
  speed = real(fix.speed * 1852).over(real(36_000))
  (speed.times(exact_sines[fix.course]), speed.times(exact_sines[fix.course + 90]))
}

// The square of the distance in t seconds is `a * t * t + 2 * b * t + c`.
data Exact { east: Real, north: Real, a: Real, b: Real, c: Real }

fn Exact.of(ours: Fix, theirs: Fix, age: Int) -> Exact {
  (ours_east, ours_north) = exact_velocity(ours)
  (theirs_east, theirs_north) = exact_velocity(theirs)
  seconds = real(age).over(real(40))
  east = real(theirs.position.east).plus(theirs_east.times(seconds))
  north = real(theirs.position.north).plus(theirs_north.times(seconds))
  (x, y) = (east.minus(real(ours.position.east)), north.minus(real(ours.position.north)))
  (dx, dy) = (theirs_east.minus(ours_east), theirs_north.minus(ours_north))
  Exact {
    east,
    north,
    a: dx.times(dx).plus(dy.times(dy)),
    b: x.times(dx).plus(y.times(dy)),
    c: x.times(x).plus(y.times(y)),
  }
}

fn Exact.is_closing(self) -> Bool { @b.float() < -1e-40 }

fn Exact.seconds_to_least(self) -> Real {
  if @is_closing() { real(0).minus(@b).over(@a) } else { real(0) }
}

fn Exact.least_distance(self) -> Real { @c.plus(@b.times(@seconds_to_least())).root() }

// It's for a boat that's closing, and comes within the limit.
fn Exact.seconds_until_within(self, limit: Int) -> Real {
  outside = @c.minus(real(limit).times(real(limit)))
  if outside.float() <= 0.0 { return real(0) }
  real(0).minus(@b).minus(@b.times(@b).minus(@a.times(outside)).root()).over(@a)
}

fn is_rounded(answer: Int, exact: Real) -> Bool { (F64(answer) - exact.float()).abs() < 0.51 }

fn expect_exact(ours: Fix, theirs: Fix, age: Age) {
  (approach, exact) = (Approach.of(ours, theirs, age), Exact.of(ours, theirs, age))
  expect is_rounded(approach.estimate.east, exact.east)
  expect is_rounded(approach.estimate.north, exact.north)
  expect is_rounded(approach.distance, exact.c.root())
  expect approach.is_closing() == exact.is_closing()
  expect is_rounded(approach.least_distance, exact.least_distance())
  expect is_rounded(approach.seconds_to_least, exact.seconds_to_least())

  (least, now) = (approach.least_distance, approach.distance)
  for limit in [0, max(least - 1, 0), least, least + 1, (least + now) / 2, now, Int.max_value()] {
    until = approach.seconds_until_within(limit)
    misses_by = exact.least_distance().float() - F64(limit)
    if now <= limit {
      expect until == 0
    } else if not exact.is_closing() or misses_by > 0.51 {
      expect until is none
    } else if misses_by < 1e-20 {
      expect until is some(seconds) and is_rounded(seconds, exact.seconds_until_within(limit))
    } else if until is some(seconds) {
      expect seconds == approach.seconds_to_least
    }
  }
}

test "any approach agrees with the plain version" (ours: Fix, theirs: Fix, age: Age) {
  expect_exact(ours, theirs, age)
}

// Two boats at any scale. Half the pairs have nearly one velocity, where rounding matters most.
fn random_pair(edit rng: Rng) -> (Fix, Fix) {
  reach = (1 << rng.between(3, 20)) - 1
  var fixes = [fix_at(0, 0); 2]
  for edit fix in fixes {
    (east, north) = (rng.between(-reach, reach), rng.between(-reach, reach))
    fix = fix_at(east, north, speed: rng.below(1 << rng.between(1, 9)), course: rng.below(360))
  }

  if rng.below(2) == 0 {
    fixes[1].speed = (fixes[0].speed + rng.between(-1, 1)).clamp(0, 511)
    fixes[1].course = (fixes[0].course + rng.between(-1, 1)).floor_mod(360)
  }

  (fixes[0], fixes[1])
}

test "near, far and nearly parallel boats agree with the plain version" (seed: Int) {
  var rng = random.new(seed)
  for _ in 0..20 {
    (ours, theirs) = random_pair(edit rng)
    expect_exact(ours, theirs, rng.below(12_000))
  }
}

test "the slowest approaches from corner to corner are right to the second" {
  (speed, other_speed, turn) = each((1, 1, 1), (1, 1, 359), (511, 510, 0), (511, 511, 1))
  for course in 0..360 {
    ours = fix_at(-1_048_576, -1_048_576, speed: speed, course: course)
    expect_exact(
      ours,
      fix_at(1_048_575, 1_048_575, speed: other_speed, course: (course + turn) % 360),
      11_999,
    )
  }
}

// On these courses, many pairs are exactly at their nearest, and rounding could tip either way.
test "a boat that's exactly at its nearest isn't closing" {
  (east, north) = each((20, 0), (0, -20), (70, 70), (-1_000_000, 1_000_000), (0, 0))
  (speed, other_speed) = each((0, 37), (50, 50), (37, 74), (74, 37))
  age = each(0, 777)
  for course in 0..360 by 15 {
    for other_course in 0..180 by 15 {
      expect_exact(
        fix_at(0, 0, speed: speed, course: course),
        fix_at(east, north, speed: other_speed, course: other_course),
        age,
      )
    }
  }
}

test "a boat is closing until the very slot in which it's abeam" {
  // At 10 knots, it goes 463 m in 3,600 slots.
  theirs = fix_at(463, 50, speed: 100, course: 270)
  expect Approach.of(fix_at(0, 0), theirs, 3599).is_closing()
  expect not Approach.of(fix_at(0, 0), theirs, 3600).is_closing()
}

// A generated test found the first of these. Each track just touches a circle of whole meters.
test "a slow boat that only grazes a distance is timed to the second" {
  expect_exact(
    fix_at(1_048_191, -1_047_552, speed: 1, course: 0),
    fix_at(0, 2, speed: 0, course: 1),
    0,
  )
  (ours, theirs) = each(((10, 89), (10, 91)), ((511, 60), (510, 60)), ((10, 0), (0, 123)))
  for east in 1_000_000..1_000_100 by 2 {
    expect_exact(
      fix_at(-1_000_000, -1_000_000, speed: ours.0, course: ours.1),
      fix_at(
        east,
        if ours.1 == 60 { -1_000_000 } else { 1_000_000 },
        speed: theirs.0,
        course: theirs.1,
      ),
      0,
    )
  }
}
