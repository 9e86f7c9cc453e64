// What each report does to a radio's leases, which the laws build on.

part of harborradio

// This is `next_slot`, with the facts about it that the laws need.
fn next_slot_with_facts(edit radio: Radio) -> Frame? {
  claim radio.now == (old radio.now + 1) % slots_per_cycle and radio.fix == old radio.fix
  claim radio.is_on_standby == old radio.is_on_standby
  claim (result is not none) == (old radio.due == radio.now)
  claim if result is some(frame) {
    sent = Report.decode(frame)
    pace = Pace.of(sent.fix, radio.is_on_standby)
    sent.fix == radio.fix
      and radio.due == announced_slot(radio.now, sent)
      and leases_follow(old radio.leases, radio.leases, radio.now, sent, pace)
  }

  claim if result is none and old radio.due is none and radio.due is some(due) {
    window = due / window_spacing
    window % idle_window_step == 0
      and slot_at(window, 0) == (radio.now + 1) % slots_per_cycle
      and every other in 0..windows_per_cycle {
        other == window or radio.leases.by_window[other] == old radio.leases.by_window[other]
      }
  } else if result is none {
    radio.due == old radio.due and radio.leases == old radio.leases
  }

  radio.next_slot()
}

spec fn announced_slot(slot: Slot, sent: Report) -> Slot { (slot + sent.next_in) % slots_per_cycle }

// How the leases change when a boat sends a report in a slot, at a pace.
spec fn leases_follow(before: Leases, after: Leases, slot: Slot, sent: Report, pace: Pace) -> Bool {
  current = slot / window_spacing
  next = announced_slot(slot, sent) / window_spacing
  end = if next == 0 { windows_per_cycle } else { next }
  current < end <= current + idle_window_step
    and after.holds(announced_slot(slot, sent))
    and every window in 0..windows_per_cycle {
      was = before.by_window[window]
      lease = after.by_window[window]
      if window == current and sent.cycles_left > 0 {
        pace.reports_in(window) and lease is :held(place, _) and place == slot % window_spacing
      } else if window == current {
        lease is :vacated(place) and place == slot % window_spacing
      } else if window == next {
        if was is :held(_, _) { lease == was } else { pace.reports_in(window) }
      } else if current < window < end {
        was is not :held(_, _) and lease is :unused
      } else {
        lease == was
      }
    }
}

// Each slot that's held, and that the calm pace doesn't need, is at most `slack` slots after
// `from`.
spec fn extras_end(leases: Leases, calm: Pace, from: Slot, slack: Int) -> Bool {
  every window in 0..windows_per_cycle {
    if leases.by_window[window] is :held(place, _) and not calm.reports_in(window) {
      slot = slot_at(window, place)
      (if slot >= from { slot - from } else { slot - from + slots_per_cycle }) <= slack
    }
  }
}

proof fn extras_run_out(
  before: Leases,
  after: Leases,
  slot: Slot,
  sent: Report,
  pace: Pace,
  calm: Pace,
  slack: Int,
) {
  require before.holds(slot), leases_follow(before, after, slot, sent, pace)
  require extras_end(before, calm, slot, slack)

  spec is_calm = pace.reports_per_cycle <= calm.reports_per_cycle
  spec next = announced_slot(slot, sent)

  claim extras_end(
    after,
    calm,
    next,
    (if is_calm { slack } else { slots_per_cycle }) - sent.next_in,
  )
  claim if is_calm and slack < 0 { sent.next_in > calm.interval() - window_size }
}
