import ./fix { Meters }
import ./report { CyclesLeft }
import ./test/samples { fix_at, report_from }

const here = Position { east: 0, north: 0 }

// What the map expects of a slot in each coming cycle, until it's free and quiet.
fn SlotMap.forecast(self, slot: Slot) -> List<Occupancy> {
  var map = copy self, forecast = List<Occupancy>()
  while map.occupancy(slot, here) is not :free(:quiet) {
    forecast.push(map.occupancy(slot, here))
    map.begin(slot)
  }

  forecast
}

test "a slot is reserved for just as many cycles as were announced" (cycles_left: CyclesLeft) {
  var map = SlotMap.new()
  map.record(5, report_from(9, fix_at(100, 0), cycles_left: cycles_left))
  expect map.forecast(5) == List.filled(cycles_left, Occupancy.owned(9))
}

test "the next report's slot is reserved too, even across the end of the cycle" {
  var map = SlotMap.new()
  map.record(2390, report_from(9, fix_at(100, 0), cycles_left: 0, next_in: 15))
  expect map.forecast(5) == [:owned(9)]
}

test "announcing a slot again doesn't shorten its reservation" {
  var map = SlotMap.new()
  map.record(105, report_from(9, fix_at(100, 0), cycles_left: 3))
  map.record(5, report_from(9, fix_at(100, 0), cycles_left: 0, next_in: 100))
  expect map.forecast(105).size == 3
}

test "a slot that's given up early is free at once" {
  var map = SlotMap.new()
  map.record(5, report_from(9, fix_at(100, 0), cycles_left: 7))
  map.begin(5)
  map.record(5, report_from(9, fix_at(100, 0), cycles_left: 0))
  expect map.occupancy(5, here) == :free(:quiet)
}

test "a shared slot is the nearest boat's, and is occupied until both have left" {
  near = report_from(1, fix_at(100, 0), cycles_left: 2)
  far = report_from(2, fix_at(-900, 0), cycles_left: 3)
  var map = SlotMap.new()
  for heard in each([near, far], [far, near]) { map.record(5, heard) }
  expect map.forecast(5) == [:owned(1), :owned(1), :owned(2)]
}

test "of two boats that are equally near, each is known for as long as it stays" {
  var map = SlotMap.new()
  map.record(5, report_from(1, fix_at(100, 0), cycles_left: 1))
  map.record(5, report_from(2, fix_at(-100, 0), cycles_left: 2))
  expect map.forecast(5) == [:owned(1), :owned(2)]
}

test "which of a slot's boats is nearest changes as they move, or as this one does" {
  var map = SlotMap.new()
  map.record(5, report_from(1, fix_at(100, 0), cycles_left: 3))
  map.record(5, report_from(2, fix_at(200, 0), cycles_left: 3))
  map.record(900, report_from(1, fix_at(9000, 0), cycles_left: 3))
  expect map.occupancy(5, here) == :owned(2)
  map.record(5, report_from(3, fix_at(5000, 0), cycles_left: 3))
  expect map.occupancy(5, here) == :owned(2)
  expect map.occupancy(5, Position { east: 4000, north: 0 }) == :owned(3)
}

test "eight boats in one slot are told apart, and a ninth makes its owner unknown while it stays" {
  var map = SlotMap.new()
  for boat in 101..=108 {
    map.record(5, report_from(boat, fix_at(1000 - boat, 0), cycles_left: 3))
  }

  expect map.forecast(5) == [:owned(108), :owned(108), :owned(108)]

  map.record(5, report_from(109, fix_at(10, 0), cycles_left: 2))
  expect map.forecast(5) == [:unknown_owner, :unknown_owner, :owned(108)]

  // A boat that leaves makes room for another.
  map.record(5, report_from(101, fix_at(899, 0), cycles_left: 0))
  map.record(5, report_from(110, fix_at(20, 0), cycles_left: 4))
  expect map.forecast(5) == [:unknown_owner, :unknown_owner, :owned(110), :owned(110)]
}

test "a ninth boat that leaves early keeps the owner unknown for as long as it first announced" {
  var map = SlotMap.new()
  for boat in 101..=108 {
    map.record(5, report_from(boat, fix_at(1000 - boat, 0), cycles_left: 3))
  }

  map.record(5, report_from(109, fix_at(2000, 0), cycles_left: 2))
  map.begin(5)
  map.record(5, report_from(109, fix_at(2000, 0), cycles_left: 0))
  expect map.forecast(5) == [:unknown_owner, :owned(108)]
}

test "noise is remembered for one cycle, but neither occupies a slot nor hides its owner" {
  var map = SlotMap.new()
  map.record_noise(4)
  map.record(5, report_from(9, fix_at(100, 0), cycles_left: 2))
  map.record_noise(5)
  expect map.forecast(4) == [:free(:noisy)]
  expect map.forecast(5) == [:owned(9), :owned(9)]
}

type Few = u8 where it < 3

type Event =
  | heard(Few, Meters, CyclesLeft)
  | announced(Few, Meters)
  | heard_elsewhere(Few, Meters)
  | noise
  | cycle

// The plain version keeps every boat's reservation of one slot.
test "a slot belongs to the nearest boat that still holds it, and is free once none does" (
  events: List<Event>,
) {
  var map = SlotMap.new(), uses_by_boat = [0; 3], meters_by_boat = [0; 3], had_noise = false
  for event in events {
    match event {
      :heard(boat, east, cycles_left) => {
        map.record(100, report_from(boat, fix_at(east, 0), cycles_left: cycles_left))
        uses_by_boat[boat] = cycles_left
        meters_by_boat[boat] = east.abs()
      }
      :announced(boat, east) => {
        map.record(0, report_from(boat, fix_at(east, 0), cycles_left: 0, next_in: 100))
        uses_by_boat[boat] = max(uses_by_boat[boat], 1)
        meters_by_boat[boat] = east.abs()
      }
      :heard_elsewhere(boat, east) => {
        map.record(500, report_from(boat, fix_at(east, 0), cycles_left: 7))
        meters_by_boat[boat] = east.abs()
      }
      :noise => {
        map.record_noise(100)
        had_noise = true
      }
      :cycle => {
        map.begin(100)
        for edit uses in uses_by_boat { uses = max(uses - 1, 0) }
        had_noise = false
      }
    }

    forecast = map.forecast(100)
    expect forecast.size == max(uses_by_boat.max() else 0, Int(had_noise))
    for cycle, occupancy in forecast {
      holders = [0, 1, 2].filter(boat => cycle < uses_by_boat[boat])
      if occupancy is :owned(owner) {
        expect holders.has(owner)
        expect holders.all(boat => meters_by_boat[owner] <= meters_by_boat[boat])
      } else {
        expect holders.is_empty() and occupancy == :free(:noisy)
      }
    }
  }
}
