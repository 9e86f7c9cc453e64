import random

import ./harborradio { Warning }
import ./test/samples { fix_at, quickest_at, report_from }

const cycle = 2400

// Returns the boat that boat 0 reads, at the origin and with a range of 5 km, when these boats all
// transmit at once. Each is given as its number and its meters east.
fn boat_read_among(senders: [(BoatId, Int)]) -> BoatId? {
  on_air = senders.map(((boat, east)) => {
    fix = fix_at(east, 0)
    Transmission { boat, position: fix.position, frame: report_from(boat, fix).encode() }
  })

  var radio = Radio.new(0, fix_at(0, 0), 1)
  listen(edit radio, on_air, 5000 * 5000)
}

test "the strongest signal in range is read only if it's well above the rest" {
  expect boat_read_among([(1, 5000)]) == 1
  expect boat_read_among([(1, 5001)]) is none
  expect boat_read_among([(1, 1800), (2, 1000)]) == 2
  expect boat_read_among([(1, 1700), (2, 1000)]) is none
  expect boat_read_among([(1, 1800), (2, 1000), (3, -1800)]) is none
  expect boat_read_among([(1, 0), (2, 0)]) is none
  expect boat_read_among([(1, 10), (0, 0)]) is none
}

// Boat 1 is at the very edge of boat 0's range, and boats 2 and 3 are a meter beyond it.
test "a report is delivered to each other boat in range, and to no others" {
  fixes = [fix_at(0, 0), fix_at(3000, 4000), fix_at(0, 5001), fix_at(-5001, 0)]
  var harbor = Harbor.new(5000, 1), deliveries = Set<Delivery>()
  for fix in fixes { _ = harbor.launch(fix) }
  for _ in 0..2 * cycle { harbor.next_slot(delivery => deliveries.add(delivery)) }
  expect deliveries == Set.of([
    Delivery { from: 0, to: 1, squared_distance: 25_000_000, was_received: true },
    Delivery { from: 1, to: 0, squared_distance: 25_000_000, was_received: true },
    Delivery { from: 1, to: 2, squared_distance: 10_002_001, was_received: true },
    Delivery { from: 2, to: 1, squared_distance: 10_002_001, was_received: true },
  ])
}

data Tally { received: Int = 0, lost: Int = 0 }

// Runs the harbor, and counts the deliveries between boats that are at most `meters` apart.
fn Harbor.run(edit self, cycles: Int, meters: F64 = F64.infinity()) -> Tally {
  var tally = Tally {}
  for _ in 0..cycles * cycle {
    @next_slot(delivery => if delivery.meters() <= meters {
      if delivery.was_received { tally.received += 1 } else { tally.lost += 1 }
    })
  }

  tally
}

// Boats at the quickest pace, scattered over a square.
fn busy_harbor(boats: Int, side: Int, seed: Int) -> Harbor {
  var harbor = Harbor.new(30_000, seed), rng = random.new(seed)
  for _ in 0..boats {
    _ = harbor.launch(quickest_at(rng.below(side), rng.below(side)))
  }

  harbor
}

test "boats that join one at a time never clash" (seed: Int) {
  var harbor = Harbor.new(30_000, seed)
  for boat in 0..8 {
    _ = harbor.launch(quickest_at(100 * boat, 0))
    expect harbor.run(2).lost == 0
  }

  expect harbor.run(8).lost == 0
}

test "boats that are all switched on at once sort themselves out" {
  var harbor = busy_harbor(75, 2000, each(0..3))
  expect harbor.run(1) == Tally {}
  expect harbor.run(2).lost > 0
  _ = harbor.run(17)
  settled = harbor.run(2)
  expect settled.lost == 0 and settled.received > 75 * 74 * 47
}

test "when two fleets meet, the clashes that they brought break up" {
  var harbor = Harbor.new(5000, each(0..3))
  for boat in 0..30 {
    _ = harbor.launch(quickest_at(boat + (boat % 2) * 50_000, 0))
  }

  _ = harbor.run(12)
  for boat in 0..30 { harbor.set_fix(u16(boat), quickest_at(boat, 0)) }
  expect harbor.run(1).lost > 0
  _ = harbor.run(15)
  expect harbor.run(2).lost == 0
}

test "with half again as many reports as slots, close boats still hear each other" {
  var harbor = busy_harbor(150, 20_000, 1)
  _ = harbor.run(10)
  close = harbor.run(2, meters: 2000.0)
  expect close.received > 10_000 and close.lost * 100 < close.received
}

// Runs the harbor, and returns how many reports each boat sent. No boat may have a warning.
fn Harbor.run_without_warnings(edit self, cycles: Int) -> List<Int> {
  var reports = List.filled(@radios.size, 0), room: [Warning?; 1] = [none]
  for _ in 0..cycles * cycle {
    @next_slot(_ => {})
    for sent in @on_air {
      reports[sent.boat] += 1
      for radio in @radios { expect radio.warnings(100, 300, edit room) == 0 }
    }
  }

  reports
}

test "a tug on standby reports four times as often as a stopped one, and neither has a warning" {
  var harbor = Harbor.new(30_000, each(0..5))
  stopped = harbor.launch(fix_at(0, 0))
  waiting = harbor.launch(fix_at(50, 0, speed: 9, course: 270))
  harbor.set_standby(waiting, true)
  expect harbor.radios.map(radio => radio.is_on_standby) == [false, true]
  expect harbor.run_without_warnings(2).all(reports => reports > 0)

  on_standby = harbor.run_without_warnings(10)
  expect 29 <= on_standby[stopped] <= 31 and 119 <= on_standby[waiting] <= 121
  expect harbor.radios[stopped].contact(waiting)?.is_closing == true
  expect harbor.radios[waiting].contact(stopped)?.is_closing == true

  harbor.set_standby(waiting, false)
  _ = harbor.run_without_warnings(2)
  expect harbor.run_without_warnings(10).all(reports => 29 <= reports <= 31)
}

// The plain version runs radios of its own, and works out the channel for one listener at a time.
// If the harbor gave a radio anything else to hear, that radio would soon send other frames.
test "a crowded harbor agrees with a plain version of the channel" {
  range: Range = 6000
  seed = 5_000_000_007
  var harbor = Harbor.new(range, seed), radios = List<Radio>(), rng = random.new(seed)
  for _ in 0..60 {
    fix = quickest_at(rng.below(12_000), rng.below(12_000))
    radios.push(Radio.new(harbor.launch(fix), fix, seed))
  }

  var lost = 0, captured = 0
  for _ in 0..4 * cycle {
    var deliveries = List<Delivery>(), expected = List<Delivery>(), on_air = List<Transmission>()
    harbor.next_slot(delivery => deliveries.push(delivery))
    for edit radio in radios {
      frame = radio.next_slot() else continue
      on_air.push(Transmission { boat: radio.boat, position: radio.fix.position, frame })
    }

    expect harbor.on_air == on_air
    for edit radio in radios {
      here = radio.fix.position
      in_range = on_air.filter(sent => meters(sent.position, here) <= F64(range))
      var was_read = false
      for sent in in_range {
        if sent.boat == radio.boat { continue }
        was_received =
          not in_range.any(other => other.boat == radio.boat) and stands_out(sent, in_range, here)
        if was_received { _ = radio.hear(sent.frame) }
        was_read = was_read or was_received
        lost += Int(not was_received)
        captured += Int(was_received and in_range.size > 1)
        squared_distance = sent.position.squared_distance(here)
        expected.push(Delivery { from: sent.boat, to: radio.boat, squared_distance, was_received })
      }

      is_listening = not on_air.any(sent => sent.boat == radio.boat)
      if is_listening and not was_read and not in_range.is_empty() { radio.hear_noise() }
    }

    expect deliveries == expected
  }

  expect lost > 1000 and captured > 1000
}

fn meters(from: Position, to: Position) -> F64 {
  F64(from.east - to.east).hypot(F64(from.north - to.north))
}

// Whether a signal is 10 dB above the rest together.
fn stands_out(sent: Transmission, in_range: [Transmission], here: Position) -> Bool {
  rest = in_range.filter(other => other.boat != sent.boat)
  meters(sent.position, here).powi(-4)
    >= 10.0 * rest.sum(other => meters(other.position, here).powi(-4))
}

test "a harbor has room for every boat number, and no more" {
  var harbor = Harbor.new(1000, 1)
  for boat in 0..4096 { expect harbor.launch(fix_at(0, 0)) == boat }
  expect harbor.launch(fix_at(0, 0)) fails FleetFull {}
}

test "a full fleet is shown in words" {
  full = FleetFull {}
  expect "{full}" == "every boat number is in use"
}
