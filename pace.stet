// How often a boat reports. The faster its last report goes out of date, the sooner it sends
// another.

pub module

must not panic

import ./channel { Window, slots_per_cycle, windows_per_cycle }
import ./fix { Fix }

// A boat under 1 knot counts as moored, both here and for the lookout's warnings.
internal const underway_speed = 10

const fast_speed = 70    // 7 knots
const turning_rate = 30  // degrees a minute

// Each pace doubles the one before, so a boat that changes pace keeps the slots that both use.
pub table Pace | reports_per_cycle: Int {
  idle         | 3
  steady       | 6
  brisk        | 12
  urgent       | 24
}

// The idle pace reports in each eighth window, starting with the first, and so does every other.
internal const idle_window_step = windows_per_cycle / Pace.idle.reports_per_cycle

// The rates that README.md promises. The numbers are written out, so that a slip in the constants
// or the table above can't change the claims too.
pub spec fn promised_rate(fix: Fix, is_on_standby: Bool) -> Int {
  by_speed = if fix.speed < 10 { 3 } else if fix.speed < 70 { 6 } else { 12 }
  on_course = if is_on_standby { 12 } else { by_speed }
  if -30 < fix.turn_rate < 30 { on_course } else { 2 * on_course }
}

// Standby counts at every speed, or a stopped boat's reports would halve just as it moved off.
pub fn Pace.of(fix: Fix, is_on_standby: Bool = false) -> Pace {
  claim result.reports_per_cycle == promised_rate(fix, is_on_standby)

  is_turning = fix.turn_rate.abs() >= turning_rate
  if is_on_standby or fix.speed >= fast_speed {
    if is_turning { :urgent } else { :brisk }
  } else if fix.speed >= underway_speed {
    if is_turning { :brisk } else { :steady }
  } else {
    if is_turning { :steady } else { :idle }
  }
}

// The average number of slots from one report to the next.
pub fn Pace.interval(self) -> Int {
  claim result * @reports_per_cycle == slots_per_cycle

  slots_per_cycle / @reports_per_cycle
}

// Whether a boat at this pace reports in one of its windows.
pub fn Pace.reports_in(self, window: Window) -> Bool {
  window % (windows_per_cycle / @reports_per_cycle) == 0
}

// Speeding up, or turning harder to either side, never makes a boat report less often.
pub proof fn more_motion_never_means_fewer_reports(calm: Fix, lively: Fix) {
  require calm.speed <= lively.speed, calm.turn_rate.abs() <= lively.turn_rate.abs()

  claim every is_on_standby: Bool {
    Pace.of(calm, is_on_standby).reports_per_cycle
      <= Pace.of(lively, is_on_standby).reports_per_cycle
  }
}

// Going on standby never makes a boat report less often, however it's moving.
pub proof fn standby_never_means_fewer_reports(fix: Fix) {
  claim Pace.of(fix, is_on_standby: false).reports_per_cycle
    <= Pace.of(fix, is_on_standby: true).reports_per_cycle
}

// Off standby, the pace does rise: getting under way, reaching 7 knots or starting a turn at least
// doubles it.
pub proof fn enough_motion_doubles_the_reports(calm: Fix, lively: Fix) {
  require calm.speed <= lively.speed, calm.turn_rate.abs() <= lively.turn_rate.abs()
  require calm.speed < 10 <= lively.speed
    or calm.speed < 70 <= lively.speed
    or calm.turn_rate.abs() < 30 <= lively.turn_rate.abs()

  claim Pace.of(lively).reports_per_cycle >= 2 * Pace.of(calm).reports_per_cycle
}
