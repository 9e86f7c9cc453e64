// When a boat transmits: it listens first, joins promptly, reports when it said that it would, lets
// each slot expire as announced, and slows down when it can.
//
// Each law drives a real radio through any series of inputs, judges it only by the frames that it
// sends, and is proved to return true.

part of harborradio

// How many slots it is until this one next begins.
spec fn Radio.slots_until(self, slot: Int) -> Int {
  if slot > @now { slot - @now } else { slot - @now + slots_per_cycle }
}

// A boat is silent for its first cycle.
fn listens_first(boat: BoatId, fix: Fix, seed: Int, slots: [Inputs]) -> Bool {
  claim result

  var radio = Radio.new(boat, fix, seed)
  for time, inputs in slots {
    invariant if time <= slots_per_cycle {
      radio.due is none and radio.slots_to_listen == slots_per_cycle - time
    }

    feed(edit radio, inputs)
    if radio.next_slot() is not none and time < slots_per_cycle { return false }
  }

  true
}

// A boat's first report comes at most 850 slots after its first cycle.
fn joins_promptly(boat: BoatId, fix: Fix, seed: Int, slots: [Inputs]) -> Bool {
  claim result

  deadline = slots_per_cycle + 850
  var radio = Radio.new(boat, fix, seed)
  for time, inputs in slots {
    invariant match radio.due {
      some(due) => time + radio.slots_until(due) <= deadline
      none => radio.slots_to_listen == max(slots_per_cycle - time, 0)
        and (time <= slots_per_cycle
          or time - slots_per_cycle <= (radio.now + 1) % Pace.idle.interval())
    }

    feed(edit radio, inputs)
    if radio.next_slot() is not none { return true }
  }

  slots.size < deadline
}

// After a report, a boat is silent until the slot that it announced, and then reports again.
fn reports_when_announced(boat: BoatId, fix: Fix, seed: Int, slots: [Inputs]) -> Bool {
  claim succeeds and result

  var radio = Radio.new(boat, fix, seed), promised: Int? = none
  for time, inputs in slots {
    invariant if promised is some(at) {
      radio.due is some(due) and at == time - 1 + radio.slots_until(due)
    }

    feed(edit radio, inputs)
    sent = radio.next_slot()
    if promised is some(at) and (sent is not none) != (time == at) { return false }
    if sent is some(frame) { promised = time + Report.decode(frame).next_in }
  }

  true
}

// If a boat uses a slot in two cycles running, it announces fewer cycles left the second time. So
// it never extends a reservation, and after announcing 0 it's silent there in the next cycle.
fn expires_as_announced(boat: BoatId, fix: Fix, seed: Int, slots: [Inputs], watched: Slot) -> Bool {
  claim succeeds and result

  var radio = Radio.new(boat, fix, seed), announced: Int? = none
  for inputs in slots {
    invariant if announced is some(cycles_left) { radio.is_bound_by(watched, cycles_left) }

    feed(edit radio, inputs)
    sent = radio.next_slot()
    if radio.now != watched { continue }
    cycles_left: Int? = if sent is some(frame) { Report.decode(frame).cycles_left } else { none }
    if announced is some(before) and cycles_left is some(after) and after >= before { return false }
    announced = cycles_left
  }

  true
}

// Why a radio can't overstay in a slot, the next time that it comes around.
spec fn Radio.is_bound_by(self, slot: Slot, cycles_left: Int) -> Bool {
  due = @due else return false
  window = slot / window_spacing
  match @leases.by_window[window] {
    :held(place, uses) if slot_at(window, place) == slot =>
      uses <= cycles_left or @slots_until(slot) < @slots_until(due)
    :vacated(place) if slot_at(window, place) == slot => true

    // The boat has already chosen another slot in this window, or passed the window over.
    else => @slots_until(slot) < @slots_until(due)
      or (due / window_spacing == window and due < slot and @slots_until(due) < @slots_until(slot))
  }
}

// A boat doesn't crowd the channel. Once it has gone a cycle without a report whose fix or standby
// calls for more than the calm pace, its reports are as far apart as that pace's, to within a
// window. With `next_slot`'s upper limit on that gap, this means that a boat reports more often at
// each pace than it does once it has settled to the one below.
fn slows_down_within_a_cycle(
  boat: BoatId,
  fix: Fix,
  seed: Int,
  slots: [Inputs],
  calm: Pace,
) -> Bool {
  claim succeeds and result

  var radio = Radio.new(boat, fix, seed), settled_at = 0
  for time, inputs in slots {
    invariant match radio.due {
      some(due) => extras_end(radio.leases, calm, due, settled_at - time - radio.slots_until(due))
      none => radio.leases.by_window.all(lease => lease is :unused)
    }

    feed(edit radio, inputs)
    spec before = radio
    frame = next_slot_with_facts(edit radio) else continue
    sent = Report.decode(frame)
    pace = Pace.of(sent.fix, radio.is_on_standby)
    spec slack = settled_at - time - 1
    if pace.reports_per_cycle > calm.reports_per_cycle { settled_at = time + slots_per_cycle + 1 }
    proof extras_run_out(before.leases, radio.leases, radio.now, sent, pace, calm, slack)
    if time >= settled_at and sent.next_in <= calm.interval() - window_size { return false }
  }

  true
}
