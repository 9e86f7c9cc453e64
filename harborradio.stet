// One boat's radio, on a channel that boats share with nobody in charge.
//
// The radio has no clock and no antenna of its own. Call `next_slot` as each slot begins, and send
// the frame if it returns one. Otherwise listen, and pass on what you get to `hear`.

pub module

// The laws about a radio's whole life, and the lemmas that they rest on. None of that code runs.
part laws/inputs, laws/transmit_times, laws/slot_choice, laws/contacts
part laws/lemmas/transmit_times, laws/lemmas/slot_choice

must not panic

import random { Rng }

import ./approach
import ./channel {
  Place, Slot, Window, slot_at, slots_per_cycle, window_size, window_spacing, windows_per_cycle,
}
import ./fix
import ./laws/reservations { Signal }
import ./leases { Lease, Leases }
import ./lookout
import ./pace { Pace, idle_window_step, promised_rate }
import ./ranked_list { is_front_of_list }
import ./report
import ./selection { is_fair_choice }
import ./sightings { Sightings }
import ./slot_map { SlotMap }

pub type Age = sightings.Age
pub type BoatId = report.BoatId
pub type Contact = lookout.Contact
pub type Damaged = report.Damaged
pub type Estimate = approach.Estimate
pub type Fix = fix.Fix
pub type Frame = report.Frame
pub type Limit = approach.Limit
pub type Position = fix.Position
pub type Report = report.Report
pub type Standing = lookout.Standing
pub type Warning = lookout.Warning
pub type Whole = approach.Whole

type ListeningTime = Int where 0 <= it <= slots_per_cycle

pub type Radio {
  pub readonly boat: BoatId,
  pub readonly fix: Fix,
  pub readonly is_on_standby: Bool = false,
  map: SlotMap,
  sightings: Sightings,
  rng: Rng,
  now: Slot,
  slots_to_listen: ListeningTime = slots_per_cycle,
  leases: Leases,

  // The slot of the next report. It's none until the boat has joined the channel.
  due: Slot? = none,
}
  claim if @due is some(slot) { @leases.holds(slot) }
  claim every pub method { @boat == old @boat }
  claim every pub method except [set_fix] { @fix == old @fix }
  claim every pub method except [set_standby] { @is_on_standby == old @is_on_standby }

// Boats may share a seed, since each takes its own stream of random numbers from it.
pub fn Radio.new(boat: BoatId, fix: Fix, seed: Int) -> Radio {
  claim never allocates
  claim result.boat == boat and result.fix == fix and not result.is_on_standby

  var rng = random.stream(seed, boat)

  // Counting from a random slot spreads out the windows of boats that are switched on together.
  now = rng.below(slots_per_cycle)
  Radio {
    boat,
    fix,
    map: SlotMap.new(),
    sightings: Sightings.new(),
    rng,
    now,
    leases: Leases.new(),
  }
}

// Sets what the boat reports from now on. A change of pace starts with the next report, whose slot
// has already been announced.
pub fn Radio.set_fix(edit self, fix: Fix) {
  claim never allocates
  claim @fix == fix

  @fix = fix
}

// Puts the boat on standby, or takes it off. On standby, it reports as often as a fast boat does,
// even while it's stopped. Like any change of pace, that starts with the next report.
pub fn Radio.set_standby(edit self, is_on_standby: Bool) {
  claim never allocates
  claim identical(self, Radio { ..old self, is_on_standby })

  @is_on_standby = is_on_standby
}

// Begins the next slot, and returns the frame to send in it, or none if the boat should listen.
pub fn Radio.next_slot(edit self) -> Frame? {
  claim never allocates
  claim terminates

  // A report is this boat's latest fix, and the next follows at its pace, to within a window.
  claim if result is some(frame) {
    sent = Report.decode(frame)
    sent.boat == @boat
      and sent.fix == @fix
      and sent.next_in < slots_per_cycle / promised_rate(@fix, @is_on_standby) + window_size
  }

  // However a boat on standby is moving, it never leaves the others waiting for 250 slots.
  claim if @is_on_standby and result is some(frame) { Report.decode(frame).next_in < 250 }

  // A slot that the boat didn't already hold is a fair choice, by its own map and position.
  claim if @due is some(slot) and not (old @leases).holds(slot) {
    window = slot / window_spacing
    is_fair_choice(
      @map,
      window,
      (old @leases).vacated_in(window),
      @fix.position,
      slot % window_spacing,
    )
  }

  @now = if @now + 1 < slots_per_cycle { @now + 1 } else { 0 }
  @map.begin(@now)
  @sightings.begin_slot()
  if @due == @now { return @next_report().encode() }
  if @due is none { @wait_to_join() }
  none
}

// Takes in what was received in the current slot. A damaged frame counts as noise.
pub fn Radio.hear(edit self, bytes: [u8]) -> Report fails Damaged {
  claim never allocates
  claim terminates

  // The caller gets just what the frame says, or else why it was refused.
  claim if Report.decode(bytes) returns sent { succeeds and result == sent }
  claim if Report.decode(bytes) fails damage { fails damage }

  heard = Report.decode(bytes) catch damage {
    @hear_noise()
    fail damage
  }

  @map.record(@now, heard)
  if heard.boat != @boat { @sightings.record(heard) }
  heard
}

// Records that the current slot had a signal, but no frame. Call it too for a slot that you missed.
pub fn Radio.hear_noise(edit self) {
  claim never allocates

  @map.record_noise(@now)
}

// Returns none for this boat, and for one that hasn't been heard in the last 12,000 slots.
pub fn Radio.contact(self, boat: BoatId) -> Contact? {
  claim never allocates
  claim terminates

  lookout.contact(@sightings, @fix, boat)
}

// Fills the room with the nearest contacts, in order, and returns how many there are in all. Room
// that's left over is set to none.
pub fn Radio.contacts(self, edit room: [Contact?]) -> Int {
  claim never allocates
  claim terminates
  claim is_front_of_list(
    room,
    result,
    boat => @contact(boat),
    found => (found.distance, found.boat),
  )

  lookout.contacts(@sightings, @fix, edit room)
}

// Lists the contacts that are within `meters`, or will be within `seconds`, unless both boats are
// under 1 knot. An overdue or lost one that's no warning by its estimate is judged again, as though
// it had only just been heard. It fills the room as `contacts` does, but with the soonest.
pub fn Radio.warnings(self, meters: Limit, seconds: Limit, edit room: [Warning?]) -> Int {
  claim never allocates
  claim terminates
  claim is_front_of_list(
    room,
    result,
    boat => lookout.warning(@sightings, @fix, boat, meters, seconds),
    found => (found.seconds, found.contact.boat),
  )

  lookout.warnings(@sightings, @fix, meters, seconds, edit room)
}

// Nothing announces the first report, so its slot is chosen as late as possible, just before its
// window opens.
fn Radio.wait_to_join(edit self) {
  if @slots_to_listen > 0 {
    @slots_to_listen -= 1
    return
  }

  coming = (@now + 1) % slots_per_cycle
  window = coming / window_spacing
  if coming == slot_at(window, 0) and Pace.idle.reports_in(window) {
    @due = @leases.reserve(window, @map, @fix.position, edit @rng)
  }
}

// Uses the current slot, and settles which one comes next.
fn Radio.next_report(edit self) -> Report {
  proved require @due == @now

  claim @due == announced_slot(@now, result)
  claim result.next_in < slots_per_cycle / promised_rate(@fix, @is_on_standby) + window_size
  claim leases_follow(old @leases, @leases, @now, result, Pace.of(@fix, @is_on_standby))

  pace = Pace.of(@fix, @is_on_standby)
  window = @now / window_spacing
  cycles_left = @leases.spend(window, pace)
  next_window = @leases.skip_and_forget_vacated(window, pace)
  due = @leases.reserve(next_window, @map, @fix.position, edit @rng)
  @due = due
  Report { boat: @boat, fix: @fix, cycles_left, next_in: (due - @now).floor_mod(slots_per_cycle) }
}
