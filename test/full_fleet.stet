// Runs the largest fleet that boat numbers allow, all in range of each other and at the quickest
// pace, which half of them reach by standing by. That's 41 reports for each slot, and every boat
// still has to keep its promises.

import random

import harborradio { Fix, Report }
import harborradio/channel { slots_per_cycle }
import harborradio/harbor { Harbor }

import ./samples { quickest_at }

const boats = 4096
const cycles = 5

data BrokenPromise { boat: Int, time: Int }

fn main() {
  var harbor = Harbor.new(30_000, 1), rng = random.new(1)
  for number in 0..boats {
    is_on_standby = number % 2 == 1
    fix = quickest_at(rng.below(20_000), rng.below(20_000))
    boat = harbor.launch(if is_on_standby { Fix { ..fix, speed: 0 } } else { fix })
    harbor.set_standby(boat, is_on_standby)
  }

  var next_due = Map<Int, Int>(), cycles_left = Map<(Int, Int), Int>()
  end = cycles * slots_per_cycle
  for time in 0..end {
    harbor.next_slot(_ => {})
    for sent in harbor.on_air {
      report = Report.decode(sent.frame)
      boat = Int(report.boat)
      is_on_time = if next_due.get(boat) is some(due) {
        time == due
      } else {
        time >= slots_per_cycle
      }

      has_overstayed = cycles_left.get((boat, time - slots_per_cycle)) is some(before)
        and report.cycles_left >= before
      is_slow = report.next_in >= 150
      if has_overstayed or is_slow or not is_on_time { fail BrokenPromise { boat, time } }
      next_due[boat] = time + report.next_in
      cycles_left[(boat, time)] = report.cycles_left
    }
  }

  for boat in 0..boats {
    if not (next_due.get(boat) is some(due) and due >= end) {
      fail BrokenPromise { boat, time: end }
    }
  }

  Console.print("{boats} boats sent {cycles_left.size} reports, each when it was promised")
}
