import ./fix { Fix, Meters }
import ./report { BoatId, Report }

const here = Position { east: 0, north: 0 }
const window = 3

fn hear(edit map: SlotMap, slot: Int, boat: Int, east: Int, cycles_left: Int = 3) {
  fix = Fix { position: Position { east: i32(east), north: 0 } }
  map.record(slot, Report { boat: u16(boat), fix, cycles_left, next_in: 1000 })
}

// Each place is owned by the boat of the same number. Boat 20 is the farthest, and then boat 21.
fn full_window() -> SlotMap {
  var map = SlotMap.new()
  for place in 0..window_size {
    hear(edit map, slot_at(window, place), place, if place < 20 { place } else { place - 1000 })
  }

  map
}

fn free_up(edit map: SlotMap, place: Place) {
  for _ in 0..3 { map.begin(slot_at(window, place)) }
}

fn choice(map: SlotMap, seed: Int, vacated: Place? = none, from: Position = here) -> Place {
  var rng = random.new(seed)
  choose(map, window, vacated, from, edit rng)
}

test "the only free slot is found, wherever it is" (place: Place, seed: Int) {
  var map = full_window()
  free_up(edit map, place)
  expect choice(map, seed) == place
}

test "a full window gives up the farthest owner's slot" (seed: Int) {
  expect choice(full_window(), seed) == 20
  expect choice(full_window(), seed, from: Position { east: -2000, north: 0 }) == 19
}

test "an owner is judged by where it was last heard, in any slot" (seed: Int) {
  var map = full_window()
  hear(edit map, 2000, 20, 5)
  expect choice(map, seed) == 21
}

// Lets a place come around again, and hears a boat in it.
fn hear_next_cycle(edit map: SlotMap, place: Place, boat: Int, east: Int, cycles_left: Int) {
  map.begin(slot_at(window, place))
  hear(edit map, slot_at(window, place), boat, east, cycles_left)
}

test "a shared slot is free once each of its boats has given it up" (seed: Int) {
  var map = full_window()
  hear_next_cycle(edit map, 10, boat: 60, east: 500, cycles_left: 7)
  hear_next_cycle(edit map, 10, boat: 10, east: 10, cycles_left: 0)
  hear_next_cycle(edit map, 10, boat: 60, east: 500, cycles_left: 0)
  expect choice(map, seed) == 10
}

test "the farthest owner is still known after a nearer boat has shared its slot" (seed: Int) {
  var map = full_window()
  hear_next_cycle(edit map, 20, boat: 60, east: 5, cycles_left: 1)
  expect choice(map, seed) == 21
  hear_next_cycle(edit map, 20, boat: 60, east: 5, cycles_left: 0)
  expect choice(map, seed) == 20
}

test "a near boat's slot isn't taken because another boat in it has sailed off" (seed: Int) {
  var map = full_window()
  hear_next_cycle(edit map, 10, boat: 60, east: 50, cycles_left: 7)
  hear(edit map, 2000, 10, 9000)
  expect choice(map, seed) == 20
}

test "the slot that was just vacated isn't chosen again" (seed: Int) {
  var map = full_window()
  expect choice(map, seed, vacated: 20) == 21
  free_up(edit map, 0)
  expect choice(map, seed, vacated: 0) == 20
}

test "a boat takes a quiet slot, a noisy one, a known owner's and a ninth boat's, in that order" (
  seed: Int,
) {
  var map = SlotMap.new()
  for place in 0..window_size {
    for boat in 10..19 { hear(edit map, slot_at(window, place), boat, 9000) }
  }

  expect choice(map, seed, vacated: 0) != 0

  free_up(edit map, 7)
  hear(edit map, slot_at(window, 7), 1, each(0, 1_048_575))
  map.record_noise(slot_at(window, 7))
  expect choice(map, seed) == 7

  free_up(edit map, 30)
  map.record_noise(slot_at(window, 30))
  expect choice(map, seed) == 30 and choice(map, seed, vacated: 30) == 7

  free_up(edit map, 15)
  expect choice(map, seed) == 15 and choice(map, seed, vacated: 15) == 30
}

test "free slots are chosen evenly" {
  var map = full_window(), counts = [0; window_size], rng = random.new(1)
  free = [0, 1, 2, 49]
  are_noisy = each(false, true)
  for place in free {
    free_up(edit map, place)
    if are_noisy { map.record_noise(slot_at(window, place)) }
  }

  for _ in 0..2000 { counts[choose(map, window, none, here, edit rng)] += 1 }
  expect free.all(place => 430 < counts[place] < 570)
}
