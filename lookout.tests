// These ask a whole radio, as a caller would. It's boat 1.

import random

import ./harborradio { Radio }
import ./report { Report, with_checksum }
import ./test/samples { fix_at, hear_from, report_from }

fn switch_on(fix: Fix = fix_at(0, 0)) -> Radio {
  var radio = Radio.new(1, fix, 7)
  wait(edit radio, 1)
  radio
}

fn wait(edit radio: Radio, slots: Int) {
  for _ in 0..slots { _ = radio.next_slot() }
}

fn hear_damaged(edit radio: Radio, boat: Int, fix: Fix) {
  var frame = report_from(boat, fix).encode()
  frame[0] ^= 1
  expect radio.hear(frame) fails :bad_checksum
}

fn freshness(radio: Radio, boat: BoatId) -> (Fix, Int, Standing)? {
  found = try radio.contact(boat)
  (found.fix, found.age, found.standing)
}

test "a contact is current, then overdue, then lost, until a good report refreshes it" {
  (age, standing) = each(
    (0, Standing.current),
    (200, Standing.current),
    (201, Standing.overdue),
    (2399, Standing.overdue),
    (2400, Standing.lost),
    (11_999, Standing.lost),
  )

  var radio = switch_on()
  hear_from(edit radio, 7, fix_at(10, 20))
  wait(edit radio, min(age, 200))
  match each(0..3) {
    0 => {}
    1 => radio.hear_noise()
    else => hear_damaged(edit radio, 7, fix_at(30, 40))
  }

  wait(edit radio, max(age - 200, 0))
  expect freshness(radio, 7) == (fix_at(10, 20), age, standing)
  hear_from(edit radio, 7, fix_at(50, 60))
  expect freshness(radio, 7) == (fix_at(50, 60), 0, Standing.current)
}

test "a dropped contact is gone in every slot of the next day, until it's heard again" {
  var radio = switch_on()
  hear_from(edit radio, 7, fix_at(10, 20))
  wait(edit radio, 11_999)
  for _ in 0..=each(0, 24 * 60 * 2400) {
    wait(edit radio, 1)
    expect radio.contact(7) is none
  }

  hear_from(edit radio, 7, fix_at(50, 60))
  expect freshness(radio, 7) == (fix_at(50, 60), 0, Standing.current)
}

test "noise and damaged frames make no contact" {
  var radio = switch_on()
  radio.hear_noise()
  hear_damaged(edit radio, 7, fix_at(30, 40))
  expect every boat in 0..4096 { radio.contact(u16(boat)) is none }
}

test "an old frame that's heard again is believed" {
  var radio = switch_on()
  hear_from(edit radio, 7, fix_at(1000, 0))
  wait(edit radio, 200)
  hear_from(edit radio, 7, fix_at(200, 0))
  wait(edit radio, 200)
  hear_from(edit radio, 7, fix_at(1000, 0))
  expect freshness(radio, 7) == (fix_at(1000, 0), 0, Standing.current)
}

test "a frame with a good checksum and a course of 360 doesn't refresh a contact" {
  var radio = switch_on()
  hear_from(edit radio, 7, fix_at(1000, 0))
  wait(edit radio, 201)

  // No Fix can have that course, so it's written into the frame's second word.
  frame = report_from(7, fix_at(200, 0, course: 0)).encode()
  impossible = with_checksum(frame.load_le64(0), frame.load_le32(8) | (360 << 9))
  expect radio.hear(impossible) fails :out_of_range
  expect freshness(radio, 7) == (fix_at(1000, 0), 201, Standing.overdue)
}

test "a contact has the whole fix, even if it's heard before the first slot" (sent: Report) {
  var radio = Radio.new(sent.boat ^ 1, fix_at(0, 0), 7)
  _ = radio.hear(sent.encode())
  wait(edit radio, sent.next_in)
  expect freshness(radio, sent.boat) == (sent.fix, sent.next_in, Standing.current)
  wait(edit radio, 1)
  expect freshness(radio, sent.boat) == (sent.fix, sent.next_in + 1, Standing.overdue)
}

test "a contact is overdue even if we were transmitting in the slot that it announced" {
  var radio = switch_on()
  loop {
    frame = radio.next_slot() else continue
    next_in = Report.decode(frame).next_in
    wait(edit radio, next_in - 200)
    break
  }

  hear_from(edit radio, 7, fix_at(10, 20))
  wait(edit radio, 199)
  expect radio.next_slot() is not none
  wait(edit radio, 1)
  expect freshness(radio, 7) == (fix_at(10, 20), 201, Standing.overdue)
}

data LastHeard { time: Int, fix: Fix, next_in: Int }

test "contacts agree with a plain record of each boat's last report, over half an hour" {
  var rng = random.new(each(0..3))
  var radio = Radio.new(1, fix_at(0, 0), 7)
  var last = Map<Int, LastHeard>()
  boats = [0, 1, 4095, rng.below(4096), rng.below(4096)]
  for time in 0..30 * 2400 {
    wait(edit radio, 1)
    for boat in boats {
      if rng.below(12_000) == 0 {
        heard = LastHeard { time, fix: fix_at(time, boat), next_in: rng.between(1, 1023) }
        hear_from(edit radio, boat, heard.fix, next_in: heard.next_in)
        last[boat] = heard
      }

      if boat != 1 and last.get(boat) is some(heard) and time - heard.time < 12_000 {
        age = time - heard.time
        standing: Standing = if age <= heard.next_in {
          :current
        } else if age < 2400 {
          :overdue
        } else {
          :lost
        }

        expect freshness(radio, u16(boat)) == (heard.fix, age, standing)
      } else {
        expect radio.contact(u16(boat)) is none
      }
    }
  }
}

// The distance now, the least distance and the seconds until then.
fn distances(radio: Radio, boat: BoatId) -> (Int, Int, Int)? {
  found = try radio.contact(boat)
  (found.distance, found.least_distance, found.seconds_to_least)
}

// The count, and then each boat that was listed with its seconds.
fn soonest(radio: Radio, meters: Limit, seconds: Limit, size: Size = 8) -> (Int, List<(Int, Int)>) {
  var room = List<Warning?>.filled(size, none)
  count = radio.warnings(meters, seconds, edit room)
  listed = room.filter_map(entry => entry)
  expect listed.all(found => found.contact == radio.contact(found.contact.boat))
  (count, listed.map(found => (Int(found.contact.boat), found.seconds)))
}

test "a contact is carried straight along its course, even once it's lost" {
  var radio = switch_on()
  hear_from(edit radio, 7, fix_at(1000, 0, speed: 100, course: 270, turn_rate: 60))
  wait(edit radio, 400)
  expect radio.contact(7)?.estimate == Estimate { east: 949, north: 0 }
  expect distances(radio, 7) == (949, 0, 184) and radio.contact(7)?.is_closing == true
  expect soonest(radio, 100, 170) == (1, [(7, 165)])
  expect soonest(radio, 100, 160) == (0, [])

  wait(edit radio, 3600)
  expect radio.contact(7)?.standing == Standing.lost
  expect radio.contact(7)?.estimate == Estimate { east: 486, north: 0 }
  expect soonest(radio, 100, 170) == (1, [(7, 75)])
}

test "a boat that's drawing away is at its nearest now" {
  var radio = switch_on()
  hear_from(edit radio, 7, fix_at(1000, 0, speed: 100, course: 90, turn_rate: 60), next_in: 400)
  wait(edit radio, 400)
  expect distances(radio, 7) == (1051, 1051, 0) and radio.contact(7)?.is_closing == false
  expect soonest(radio, 2000, 170) == (1, [(7, 0)])
  expect soonest(radio, 1050, 170) == (0, [])

  // Once it's overdue, it may still be where it was heard.
  wait(edit radio, 1)
  expect soonest(radio, 1000, 170) == (1, [(7, 0)])
  expect soonest(radio, 999, 170) == (0, [])
}

test "a change in our own speed counts in the same slot" {
  var radio = switch_on(fix_at(0, 0, speed: 100, course: 0))
  hear_from(edit radio, 8, fix_at(1000, 1100, speed: 100, course: 270))
  expect distances(radio, 8) == (1487, 71, 204)
  expect soonest(radio, 100, 300) == (1, [(8, 194)])
  expect soonest(radio, 50, 300) == (0, [])

  radio.set_fix(fix_at(0, 0))
  expect distances(radio, 8) == (1487, 1100, 194)
  expect soonest(radio, 100, 300) == (0, [])
}

test "a boat that's keeping station beside us isn't closing" {
  var radio = switch_on(fix_at(0, 0, speed: 50, course: 45))
  hear_from(edit radio, 5, fix_at(20, 0, speed: 50, course: 45))
  expect distances(radio, 5) == (20, 20, 0) and radio.contact(5)?.is_closing == false
  expect soonest(radio, 100, 300) == (1, [(5, 0)])
  expect soonest(radio, 19, 300) == (0, [])
}

test "a boat that's shown within the distance is a warning now, closing or not" {
  (theirs, seconds) = each(
    (fix_at(5, 0, speed: 100, course: 359), 300),
    (fix_at(5, 0, speed: 100, course: 0), 300),
    (fix_at(5, 0, speed: 100, course: 1), 300),
    (fix_at(0, 0, speed: 100, course: 90), 300),
    (fix_at(100, 0, speed: 100, course: 0), 300),
    (fix_at(100, 9, speed: 99, course: 0), 60),  // It's really 100.4 m away.
  )

  var radio = switch_on(fix_at(0, 0, speed: 100, course: 0))
  hear_from(edit radio, 5, theirs)
  expect soonest(radio, 100, seconds) == (1, [(5, 0)])
}

test "there's no warning for a boat that stays a meter outside, or if both are only drifting" {
  (ours, theirs) = each(
    (fix_at(0, 0, speed: 100), fix_at(101, 0, speed: 100)),
    (fix_at(0, 0, speed: 9), fix_at(0, 20, speed: 9, course: 180)),
  )
  var radio = switch_on(ours)
  hear_from(edit radio, 5, theirs)
  expect soonest(radio, 100, 300) == (0, [])
}

test "a warning outlasts its boat's estimate passing us, until the contact is dropped" {
  var radio = switch_on()
  hear_from(edit radio, 7, fix_at(0, 200, speed: 100, course: 180))
  expect soonest(radio, 100, 300) == (1, [(7, 19)])
  wait(edit radio, 1556)
  expect soonest(radio, 100, 300) == (1, [(7, 0)])
  wait(edit radio, 2300 - 1556)
  expect soonest(radio, 100, 300) == (1, [(7, 0)])

  (age, meters) = each((2400, 109), (11_999, 1343))
  wait(edit radio, age - 2300)
  expect soonest(radio, 100, 300) == (1, [(7, 19)])
  expect freshness(radio, 7) == (fix_at(0, 200, speed: 100, course: 180), age, Standing.lost)
  expect distances(radio, 7) == (meters, meters, 0) and radio.contact(7)?.is_closing == false

  wait(edit radio, 12_000 - age)
  expect soonest(radio, 100, 300) == (0, []) and radio.contact(7) is none
}

test "a boat that was last heard drawing away is never a warning" {
  var radio = switch_on()
  hear_from(edit radio, 7, fix_at(0, 200, speed: 100, course: 0))
  for _ in 0..=12_000 {
    expect soonest(radio, 100, 300) == (0, [])
    wait(edit radio, 1)
  }
}

test "a boat that has passed us is a warning only while its next report is overdue" {
  var radio = switch_on()
  hear_from(edit radio, 7, fix_at(0, 150, speed: 300, course: 180), next_in: 800)
  wait(edit radio, 800)
  expect radio.contact(7)?.standing == Standing.current and radio.contact(7)?.distance == 159
  expect soonest(radio, 100, 300) == (0, [])

  wait(edit radio, 1)
  expect radio.contact(7)?.standing == Standing.overdue
  expect soonest(radio, 100, 300) == (1, [(7, 3)])

  hear_from(edit radio, 7, fix_at(0, -160, speed: 300, course: 180))
  expect soonest(radio, 100, 300) == (0, [])
}

test "a lost boat's last report is judged against our latest fix" {
  var radio = switch_on(fix_at(500, 0))
  hear_from(edit radio, 7, fix_at(0, 200, speed: 100, course: 180))
  wait(edit radio, 11_999)
  expect soonest(radio, 100, 300) == (0, [])
  radio.set_fix(fix_at(0, 0))
  expect soonest(radio, 100, 300) == (1, [(7, 19)])
}

test "a lost boat's last report counts only if its estimate gives no warning in the time asked" {
  var radio = switch_on(fix_at(0, 0, speed: 200, course: 0))
  hear_from(edit radio, 7, fix_at(0, 200, speed: 100, course: 0))
  wait(edit radio, 2400)
  expect soonest(radio, 100, 79) == (1, [(7, 79)])
  expect soonest(radio, 100, 78) == (1, [(7, 19)])
  expect soonest(radio, 100, 18) == (0, [])
}

test "an estimate may lie beyond the area that a report can name" {
  var radio = switch_on()
  hear_from(edit radio, 7, fix_at(1_048_575, 0, speed: 511, course: 90))
  wait(edit radio, 11_999)
  expect radio.contact(7)?.estimate == Estimate { east: 1_056_461, north: 0 }
}

fn among_three_boats() -> Radio {
  var radio = switch_on()
  for (boat, fix) in [
    (9, fix_at(300, 0, speed: 20, course: 270)),
    (4, fix_at(0, 300, speed: 20, course: 180)),
    (6, fix_at(0, -600, speed: 120)),
  ] {
    wait(edit radio, 1)
    hear_from(edit radio, boat, fix)
  }

  radio
}

// The count, and then each boat that was listed with its distance.
fn nearest(radio: Radio, size: Size) -> (Int, List<(Int, Int)>) {
  var room = List<Contact?>.filled(size, none)
  count = radio.contacts(edit room)
  (count, room.filter_map(entry => entry.map(found => (Int(found.boat), found.distance))))
}

test "contacts are listed by the distances shown, and then by number" {
  radio = among_three_boats()
  expect nearest(radio, 5) == (3, [(4, 300), (9, 300), (6, 600)])
  expect nearest(radio, 1) == (3, [(4, 300)])
  expect nearest(radio, 0) == (3, [])
}

test "room that's used again keeps nothing of an earlier list" {
  var radio = among_three_boats(), room: [Contact?; 3] = [none; 3]
  expect radio.contacts(edit room) == 3
  wait(edit radio, 11_999)
  expect radio.contacts(edit room) == 1
  expect room == [radio.contact(6), none, none]
}

// Gives a radio each boat's report in turn, in the slots where it listens.
fn hear_every_boat(edit radio: Radio, fix_of: fn(Int) -> Fix) {
  for boat in 0..4096 {
    while radio.next_slot() is not none {}
    hear_from(edit radio, boat, fix_of(boat))
  }
}

test "there's room for every other boat" {
  var radio = switch_on()
  hear_every_boat(edit radio, boat => fix_at(5000 - boat, 0))
  others = List.filled_by(4096, boat => (boat, 5000 - boat)).filter(((boat, _)) => boat != 1)
  expect nearest(radio, 4096) == (4095, others.reversed())
  expect radio.contact(1) is none
}

test "there's no warning when both boats are under 1 knot" {
  (ours, theirs, expected) = each<(Fix, Fix, Int?)>(
    (fix_at(0, 0), fix_at(20, 0, speed: 9, course: 270), none),
    (fix_at(0, 0, speed: 9, course: 90), fix_at(20, 0, speed: 9, course: 270), none),
    (fix_at(0, 0), fix_at(20, 0, speed: 10, course: 270), 0),
    (fix_at(0, 0, speed: 10, course: 90), fix_at(20, 0), 0),
    (fix_at(0, 0, speed: 50, course: 90), fix_at(500, 0), 156),
  )

  var radio = switch_on(ours)
  hear_from(edit radio, 5, theirs)
  expect soonest(radio, 100, 300)
    == if expected is some(seconds) { (1, [(5, seconds)]) } else { (0, []) }
}

test "warnings are listed by the seconds shown, and then by number" {
  radio = among_three_boats()
  expect soonest(radio, 100, 300) == (3, [(6, 81), (4, 194), (9, 194)])
  expect soonest(radio, 100, 300, size: 2) == (3, [(6, 81), (4, 194)])
  expect soonest(radio, 100, 300, size: 0) == (3, [])
}

test "a lost boat's warning can come ahead of a current boat's, and take the only room" {
  var radio = switch_on()
  hear_from(edit radio, 7, fix_at(0, 200, speed: 100, course: 180))
  wait(edit radio, 2400)
  hear_from(edit radio, 5, fix_at(400, 0, speed: 100, course: 270))
  expect radio.contact(7)?.standing == Standing.lost
  expect radio.contact(5)?.standing == Standing.current
  expect soonest(radio, 100, 300) == (2, [(7, 19), (5, 58)])
  expect soonest(radio, 100, 300, size: 1) == (2, [(7, 19)])
}

test "a boat that misses the distance by under half a meter is warned of for when it's nearest" {
  var radio = switch_on()
  hear_from(edit radio, 7, fix_at(1000, 1142, speed: 100, course: 225))  // It misses by 100.4 m.
  expect soonest(radio, 100, 300) == (1, [(7, 294)])
  expect soonest(radio, 100, 294) == (1, [(7, 294)])
  expect soonest(radio, 100, 293) == (0, [])
  expect soonest(radio, 99, 300) == (0, [])
}

test "a distance and a time may be 0, or as large as an Int" {
  var radio = switch_on()
  hear_from(edit radio, 7, fix_at(1000, 1000, speed: 100, course: 225))
  expect soonest(radio, 0, Int.max_value()) == (1, [(7, 275)])
  expect soonest(radio, Int.max_value(), 0) == (1, [(7, 0)])
  expect soonest(radio, 0, 0) == (0, [])
}

test "a full radio's lists are the front of all its entries, sorted" (seed: Int) {
  var rng = random.new(seed)
  var radio = switch_on(fix_at(0, 0, speed: rng.below(20), course: rng.below(360)))
  hear_every_boat(edit radio, _ => {
    fix_at(
      rng.between(-900, 900),
      rng.between(-900, 900),
      speed: rng.below(60),
      course: rng.below(360),
    )
  })

  // By now, the first boats may have been dropped.
  wait(edit radio, rng.below(11_000))
  var all = List<(Int, Int)>(), warned = List<(Int, Int)>()
  for boat in 0..4096 {
    found = radio.contact(u16(boat)) else continue
    all.push((boat, found.distance))
    ages: List<Age> = if found.standing is :current { [found.age] } else { [found.age, 0] }
    times = ages.filter_map(age => Approach.of(radio.fix, found.fix, age).seconds_until_within(300))
    until = times.first_where(seconds => seconds <= 600) else continue
    if max(radio.fix.speed, found.fix.speed) >= 10 { warned.push((boat, until)) }
  }

  all.sort_by(((_, meters)) => meters)
  warned.sort_by(((_, seconds)) => seconds)
  for size in [1, rng.below(100), 5000] {
    expect nearest(radio, size) == (all.size, copy all.first_items(size))
    expect soonest(radio, 300, 600, size) == (warned.size, copy warned.first_items(size))
  }
}

test "a radio that's asked for both lists in every slot sends the same frames as one that never is" {
  var asked = switch_on(fix_at(0, 0, speed: 90))
  var left_alone = switch_on(fix_at(0, 0, speed: 90))
  var rng = random.new(1)
  var sent = 0, warned = 0
  for _ in 0..3 * 2400 {
    frame = asked.next_slot()
    expect frame == left_alone.next_slot()
    sent += Int(frame is not none)

    (boat, fix) =
      (rng.below(20), fix_at(rng.below(900), rng.below(900), speed: 50, course: rng.below(360)))
    hear_from(edit asked, boat, fix)
    hear_from(edit left_alone, boat, fix)
    _ = nearest(asked, 4)
    warned += soonest(asked, 100, 300).0
  }

  expect sent > 20 and warned > 1000
}
