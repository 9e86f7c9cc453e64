// How often a boat reports. The faster its last report goes out of date, the sooner it sends
// another.

pub module

must not panic

import ./channel { Window, slots_per_cycle, windows_per_cycle }
import ./fix { Fix }

const underway_speed = 10  // 1 knot
const fast_speed = 70      // 7 knots
const turning_rate = 30    // degrees a minute

// Each pace doubles the one before, so a boat that changes pace keeps the slots that both use.
pub table Pace | reports_per_cycle: Int {
  idle         | 3
  steady       | 6
  brisk        | 12
  urgent       | 24
}

pub fn Pace.of(fix: Fix) -> Pace {
  is_turning = fix.turn_rate.abs() >= turning_rate
  if fix.speed >= fast_speed {
    if is_turning { :urgent } else { :brisk }
  } else if fix.speed >= underway_speed {
    if is_turning { :brisk } else { :steady }
  } else {
    if is_turning { :steady } else { :idle }
  }
}

// The average number of slots from one report to the next.
pub fn Pace.interval(self) -> Int { slots_per_cycle / @reports_per_cycle }

// Whether a boat at this pace reports in one of its windows.
pub fn Pace.reports_in(self, window: Window) -> Bool {
  window % (windows_per_cycle / @reports_per_cycle) == 0
}

// Speeding up, or turning harder to either side, never makes a boat report less often.
pub proof fn more_motion_never_means_fewer_reports(calm: Fix, lively: Fix) {
  require calm.speed <= lively.speed, calm.turn_rate.abs() <= lively.turn_rate.abs()

  claim Pace.of(calm).reports_per_cycle <= Pace.of(lively).reports_per_cycle
}
