import ./report { Report }
import ./test/samples { fix_at, report_from }

const here = Position { east: 0, north: 0 }
const window = 3

// Each place is owned by the boat of the same number. Boat 20 is the farthest, and then boat 21.
fn full_window() -> SlotMap {
  var map = SlotMap.new()
  for place in 0..window_size {
    east = if place < 20 { place } else { place - 1000 }
    map.record(slot_at(window, place), report_from(place, fix_at(east, 0), cycles_left: 3))
  }

  map
}

fn free_up(edit map: SlotMap, place: Place) {
  for _ in 0..3 { map.begin(slot_at(window, place)) }
}

fn choice(map: SlotMap, seed: Int, vacated: Place? = none, from: Position = here) -> Place {
  var rng = random.new(seed)
  choose(map, window, vacated, from, edit rng)
}

test "the only free slot is found, wherever it is" (place: Place, seed: Int) {
  var map = full_window()
  free_up(edit map, place)
  expect choice(map, seed) == place
}

test "a full window gives up the farthest owner's slot" (seed: Int) {
  expect choice(full_window(), seed) == 20
  expect choice(full_window(), seed, from: Position { east: -2000, north: 0 }) == 19
}

test "an owner is judged by where it was last heard, in any slot" (seed: Int) {
  var map = full_window()
  map.record(2000, report_from(20, fix_at(5, 0), cycles_left: 3))
  expect choice(map, seed) == 21
}

// Lets a place come around again, and records a report in it.
fn record_next_cycle(edit map: SlotMap, place: Place, heard: Report) {
  map.begin(slot_at(window, place))
  map.record(slot_at(window, place), heard)
}

test "a shared slot is free once each of its boats has given it up" (seed: Int) {
  var map = full_window()
  record_next_cycle(edit map, 10, report_from(60, fix_at(500, 0), cycles_left: 7))
  record_next_cycle(edit map, 10, report_from(10, fix_at(10, 0), cycles_left: 0))
  record_next_cycle(edit map, 10, report_from(60, fix_at(500, 0), cycles_left: 0))
  expect choice(map, seed) == 10
}

test "the farthest owner is still known after a nearer boat has shared its slot" (seed: Int) {
  var map = full_window()
  record_next_cycle(edit map, 20, report_from(60, fix_at(5, 0), cycles_left: 1))
  expect choice(map, seed) == 21
  record_next_cycle(edit map, 20, report_from(60, fix_at(5, 0), cycles_left: 0))
  expect choice(map, seed) == 20
}

test "a near boat's slot isn't taken because another boat in it has sailed off" (seed: Int) {
  var map = full_window()
  record_next_cycle(edit map, 10, report_from(60, fix_at(50, 0), cycles_left: 7))
  map.record(2000, report_from(10, fix_at(9000, 0), cycles_left: 3))
  expect choice(map, seed) == 20
}

test "the slot that was just vacated isn't chosen again" (seed: Int) {
  var map = full_window()
  expect choice(map, seed, vacated: 20) == 21
  free_up(edit map, 0)
  expect choice(map, seed, vacated: 0) == 20
}

test "a boat takes a quiet slot, a noisy one, a known owner's and a ninth boat's, in that order" (
  seed: Int,
) {
  var map = SlotMap.new()
  for place in 0..window_size {
    for boat in 10..19 {
      map.record(slot_at(window, place), report_from(boat, fix_at(9000, 0), cycles_left: 3))
    }
  }

  expect choice(map, seed, vacated: 0) != 0

  free_up(edit map, 7)
  map.record(slot_at(window, 7), report_from(1, fix_at(each(0, 1_048_575), 0), cycles_left: 3))
  map.record_noise(slot_at(window, 7))
  expect choice(map, seed) == 7

  free_up(edit map, 30)
  map.record_noise(slot_at(window, 30))
  expect choice(map, seed) == 30 and choice(map, seed, vacated: 30) == 7

  free_up(edit map, 15)
  expect choice(map, seed) == 15 and choice(map, seed, vacated: 15) == 30
}

test "free slots are chosen evenly" {
  var map = full_window(), counts = [0; window_size], rng = random.new(1)
  free = [0, 1, 2, 49]
  are_noisy = each(false, true)
  for place in free {
    free_up(edit map, place)
    if are_noisy { map.record_noise(slot_at(window, place)) }
  }

  for _ in 0..2000 { counts[choose(map, window, none, here, edit rng)] += 1 }
  expect free.all(place => 430 < counts[place] < 570)
}
