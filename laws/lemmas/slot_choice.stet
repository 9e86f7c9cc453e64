// Why each slot that a boat chooses is justified by what it had heard.

part of harborradio

// A boat that hasn't reported yet holds at most one slot, in the window that's open or about to be.
spec fn Radio.is_joining(self) -> Bool {
  due = @due else return @leases.by_window.all(lease => lease is :unused)
  @slots_until(due) <= due % window_spacing + 1 and every window in 0..windows_per_cycle {
    window == due / window_spacing or @leases.by_window[window] is :unused
  }
}

// The next report is at `at`. Either that's in the watched window and is justified, or the watched
// window's lease says what the boat last announced there.
spec fn is_on_course(
  leases: Leases,
  at: Int,
  watched: Window,
  knowledge: Knowledge,
  last: Use?,
) -> Bool {
  window = at % slots_per_cycle / window_spacing
  if window == watched { return knowledge.justifies(at, last) }

  windows_ahead = if watched > window {
    watched - window
  } else {
    watched - window + windows_per_cycle
  }

  opens = at - at % window_spacing + windows_ahead * window_spacing
  lease_agrees(leases.by_window[watched], opens, last)
}

// Whether a lease agrees with the last report in its window, which next opens at `opens`.
spec fn lease_agrees(lease: Lease, opens: Int, last: Use?) -> Bool {
  use = last else return lease is :unused
  match lease {
    :held(place, _) => use.cycles_left > 0 and use.time + slots_per_cycle == opens + place
    :vacated(place) => use.cycles_left == 0 and use.time + slots_per_cycle == opens + place
    :unused => use.cycles_left == 0
  }
}

// A choice that's fair by the map is fair by the log.
proof fn LoggedRadio.choice_is_justified(self, at: Int, vacated: Place?, last: Use?) {
  spec opens = at - at % window_spacing
  spec window = at % slots_per_cycle / window_spacing

  require @log.time < opens <= @log.time + slots_per_cycle - window_size
  require at % window_spacing < window_size
  require is_fair_choice(@radio.map, window, vacated, @radio.fix.position, at % window_spacing)
  require if last is some(use) { use.cycles_left == 0 }
  require if vacated is some(place) {
    last is some(use) and use.time + slots_per_cycle == opens + place
  }

  claim @knowledge().justifies(at, last)

  // The whole window is still to come, so the map's next uses are the ones at these times.
  @radio.map.shows_what_was_heard(@log.signals, @log.time, at, @radio.fix.position)
  prove every place in 0..window_size {
    place == vacated or not @knowledge().prefers(opens + place, at)
  } by {
    @radio.map.shows_what_was_heard(@log.signals, @log.time, opens + place, @radio.fix.position)
  }
}

proof fn reporting_stays_on_course(
  before: Leases,
  after: LoggedRadio,
  sent: Report,
  watched: Window,
  knowledge: Knowledge,
  last: Use?,
) {
  spec time = after.log.time
  spec radio = after.radio
  spec due = announced_slot(radio.now, sent)
  spec window = due / window_spacing
  spec is_watched = radio.now / window_spacing == watched

  require is_on_course(before, time, watched, knowledge, last)
  require leases_follow(
    before,
    radio.leases,
    radio.now,
    sent,
    Pace.of(sent.fix, radio.is_on_standby),
  )
  require before.holds(due)
    or is_fair_choice(
      radio.map,
      window,
      before.vacated_in(window),
      radio.fix.position,
      due % window_spacing,
    )

  claim is_on_course(
    radio.leases,
    time + sent.next_in,
    watched,
    after.knowledge(),
    if is_watched { Use { time, cycles_left: sent.cycles_left } } else { last },
  )

  if window == watched and not before.holds(due) {
    after.choice_is_justified(time + sent.next_in, before.vacated_in(window), last)
  }
}
