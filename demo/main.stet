// Follows one tug through a job in a busy harbor, warns two tugs on crossing courses, and then
// crowds the harbor until slots run out.

import random

import harborradio { BoatId, Fix, Position, Radio, Warning }
import harborradio/channel { slots_per_cycle }
import harborradio/harbor { Harbor }

const meters_a_minute_per_knot = 1852.0 / 60.0

// One minute of the tug's job. The speed is in tenths of a knot.
data Leg { doing: Text, speed: Int = 0, turn_rate: Int = 0 }

const job: List<Leg> = [
  Leg { doing: "listening" },
  Leg { doing: "moored" },
  Leg { doing: "moored" },
  Leg { doing: "casting off", speed: 30 },
  Leg { doing: "full ahead", speed: 110 },
  Leg { doing: "full ahead", speed: 110 },
  Leg { doing: "coming about", speed: 90, turn_rate: 180 },
  Leg { doing: "towing", speed: 40 },
  Leg { doing: "towing", speed: 40 },
  Leg { doing: "moored" },
  Leg { doing: "moored" },
]

// Scatters boats over a square of 20 km around the origin, all at the quickest pace.
fn launch_traffic(edit harbor: Harbor, boats: Int) {
  var rng = random.new(1)
  for _ in 0..boats {
    position = Position {
      east: i32(rng.between(-10_000, 10_000)),
      north: i32(rng.between(-10_000, 10_000)),
    }

    _ = harbor.launch(Fix { position, speed: 80, turn_rate: 45 })
  }
}

// Returns the fix of a boat that has followed a leg for one second more.
fn sail(fix: Fix, leg: Leg) -> Fix {
  course = (fix.course + leg.turn_rate / 60).floor_mod(360)
  meters = F64(leg.speed) / 10.0 * meters_a_minute_per_knot / 60.0
  heading = F64(course).to_radians()
  position = Position {
    east: fix.position.east + whole(meters * heading.sin()),
    north: fix.position.north + whole(meters * heading.cos()),
  }

  Fix { position, speed: leg.speed, course, turn_rate: leg.turn_rate }
}

fn whole(meters: F64) -> i32 {
  i32(meters.round().to_int() else panic("a distance is finite"))
}

fn follow_a_tug() {
  var harbor = Harbor.new(30_000, 1)
  tug = harbor.launch(Fix { position: Position { east: 0, north: 0 } })
  launch_traffic(edit harbor, 40)

  Console.print(
    "One tug among 40 others. Each row is a minute, and each digit is a report, showing"
  )
  Console.print("how many more minutes the tug will keep that slot.\n")
  for leg in job {
    var row = ""
    for _ in 0..60 {
      harbor.set_fix(tug, sail(harbor.radios[tug].fix, leg))
      var mark = "."
      for _ in 0..slots_per_cycle / 60 {
        harbor.next_slot(_ => {})
        if harbor.on_air.first_where(sent => sent.boat == tug) is some(sent) {
          mark = "{harborradio.Report.decode(sent.frame).cycles_left}"
        }
      }

      row.add(mark)
    }

    Console.print("{leg.doing.pad_end(13)} {row}")
  }
}

// What a skipper is shown of another tug, and of any that will be within 100 m in 3 minutes.
fn lookout_row(radio: Radio, other: BoatId) -> Text {
  contact = radio.contact(other) else return "not heard yet"
  now = "{contact.distance}".pad_start(4)
  least = "{contact.least_distance}".pad_start(3)
  var row = "{now} m away, {least} m at the nearest"
  var room: [Warning?; 1] = [none]
  _ = radio.warnings(100, 180, edit room)
  if room[0] is some(warning) { row.add("   WARNING: within 100 m in {warning.seconds} s") }
  row
}

fn cross_courses() {
  var harbor = Harbor.new(30_000, 1)
  ada = harbor.launch(Fix { position: Position { east: 0, north: -1800 }, speed: 97, course: 0 })
  bea = harbor.launch(Fix { position: Position { east: 1800, north: 0 }, speed: 97, course: 270 })
  full_ahead = Leg { doing: "full ahead", speed: 97 }
  giving_way = Leg { doing: "giving way", speed: 39 }

  Console.print("\nAda heads north, and Bea west across her bow. This is what Ada sees of Bea.\n")
  for second in 1..=420 {
    leg = if second <= 240 { full_ahead } else { giving_way }
    harbor.set_fix(ada, sail(harbor.radios[ada].fix, full_ahead))
    harbor.set_fix(bea, sail(harbor.radios[bea].fix, leg))
    for _ in 0..slots_per_cycle / 60 {
      harbor.next_slot(_ => {})
    }

    if second % 30 == 0 {
      time = "{second / 60}:{(second % 60).zero_pad(2)}"
      Console.print("{time}  {leg.doing}  {lookout_row(harbor.radios[ada], bea)}")
    }
  }
}

data Band { under_meters: F64, sent: Int = 0, received: Int = 0 }

// Returns the share of reports that arrive in each band of distance, once the harbor has settled.
fn arrivals(boats: Int) -> List<F64> {
  var harbor = Harbor.new(30_000, 1)
  launch_traffic(edit harbor, boats)
  for _ in 0..15 * slots_per_cycle {
    harbor.next_slot(_ => {})
  }

  var bands = [1000.0, 3000.0, 10_000.0, F64.infinity()].map(under_meters => Band { under_meters })
  for _ in 0..5 * slots_per_cycle {
    harbor.next_slot(delivery => {
      edit band = bands.first_where(each => delivery.meters() < each.under_meters)
        else panic("the last band has no limit")
      band.sent += 1
      band.received += Int(delivery.was_received)
    })
  }

  bands.map(band => F64(band.received) / F64(band.sent))
}

fn crowd_the_harbor() {
  Console.print(
    "\nThe reports that arrive, as the harbor fills. 100 boats at this pace use every slot.\n"
  )
  Console.print("boats    0-1 km    1-3 km   3-10 km   farther")
  for boats in [50, 90, 150, 300] {
    shares = arrivals(boats).map(share => "{(100.0 * share).to_fixed(1)}%".pad_start(10))
    Console.print("{"{boats}".pad_start(5)}{shares.join("")}")
  }
}

fn main() {
  follow_a_tug()
  cross_courses()
  crowd_the_harbor()
}
