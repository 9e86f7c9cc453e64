// Which slot a boat takes: each choice is the best in its window, by all that the radio was given
// to hear. The law is `chooses_by_what_it_heard`, and `prefers` says which slots are better.

part of harborradio

// Time starts at the radio's own first slot number, so that the two count slots alike.
spec data Log { time: Int, signals: List<Signal> = [] } where time >= 0

spec fn Log.after(self, report: Report?) -> Log {
  Log { ..self, signals: @signals + [Signal { time: @time, report }] }
}

// A real radio, and a log of all that it's given. The log never looks at the radio's map.
type LoggedRadio { radio: Radio, log: ProofOnly<Log> }
  claim @radio.now == @log.time % slots_per_cycle
  claim @radio.map.matches(@log.signals, @log.time)
  claim reservations.is_before(@log.signals, @log.time + 1)

fn LoggedRadio.new(boat: BoatId, fix: Fix, seed: Int) -> LoggedRadio {
  radio = Radio.new(boat, fix, seed)
  LoggedRadio { radio, log: proof_only(Log { time: radio.now }) }
}

fn LoggedRadio.next_slot(edit self) -> Frame? {
  proof @radio.map.begin_keeps_matching(@log.signals, @log.time)
  @log = proof_only(Log { ..@log, time: @log.time + 1 })
  next_slot_with_facts(edit @radio)
}

fn LoggedRadio.give(edit self, input: Input) {
  proof if input.report() is some(sent) {
    @radio.map.record_keeps_matching(@log.signals, @log.time, sent)
  }

  @log = proof_only(if input.is_signal() { @log.after(input.report()) } else { @log })
  give(edit @radio, input)
}

fn LoggedRadio.feed(edit self, inputs: [Input]) {
  claim @log.time == old @log.time
  claim @radio.due == old @radio.due and @radio.leases == old @radio.leases

  for input in inputs { @give(input) }
}

// One of the boat's own reports.
spec data Use { time: Int, cycles_left: Int }

// What a boat had heard, and where it was, at the moment when it settled on a slot.
spec data Knowledge { signals: List<Signal>, here: Position }

spec fn LoggedRadio.knowledge(self) -> Knowledge {
  Knowledge { signals: @log.signals, here: @radio.fix.position }
}

// Whether a boat may report at a time, given its last report in that selection window. It has to
// keep the slot that it said it would keep, and otherwise no slot in the window may be a better
// choice, apart from one that it has just vacated.
spec fn Knowledge.justifies(self, at: Int, last: Use?) -> Bool {
  // However slots are ranked, nothing justifies moving onto another boat while the window has a
  // slot to spare.
  claim every victim: BoatId {
    if result and reservations.has_reserved(@signals, victim, at) {
      every place in 0..window_size {
        other = at - at % window_spacing + place
        (last is some(use) and (use.cycles_left > 0 or other == use.time + slots_per_cycle))
          or not reservations.is_free(@signals, other)
          or reservations.is_overcrowded(@signals, other)
      }
    }
  }

  opens = at - at % window_spacing
  if last is some(use) and use.cycles_left > 0 { return at == use.time + slots_per_cycle }
  at < opens + window_size and every rival in opens..opens + window_size {
    (last is some(use) and rival == use.time + slots_per_cycle) or not @prefers(rival, at)
  }
}

// A free slot is better than a reserved one, and best if it was quiet. A reserved slot is better
// than one with a boat that's nearer than all of its own. An overcrowded slot can always be passed
// over.
spec fn Knowledge.prefers(self, rival: Int, taken: Int) -> Bool {
  if reservations.is_overcrowded(@signals, rival) { return false }
  if reservations.is_free(@signals, taken) {
    return reservations.follows_noise(@signals, taken)
      and reservations.is_free_and_quiet(@signals, rival)
  }

  reservations.is_free(@signals, rival) or any harmed: BoatId {
    reservations.has_reserved(@signals, harmed, taken) and every spared: BoatId {
      if reservations.has_reserved(@signals, spared, rival) {
        reservations.squared_distance(@signals, harmed, @here)
          < reservations.squared_distance(@signals, spared, @here)
      }
    }
  }
}

// Every report is in a slot that's justified by what the boat had heard. A slot is settled when the
// report before announces it, or for the first report, just before its window opens.
fn chooses_by_what_it_heard(
  boat: BoatId,
  fix: Fix,
  seed: Int,
  slots: [Inputs],
  watched: Window,
) -> ProofOnly<Bool> {
  claim succeeds and result

  var logged = LoggedRadio.new(boat, fix, seed), has_joined = false
  spec var knowledge = Knowledge { signals: [], here: fix.position }
  spec var last: Use? = none
  spec var is_justified = true
  for inputs in slots {
    invariant is_justified  // Every report so far was in a justified slot.
    invariant has_joined or (logged.radio.is_joining() and last is none)
    invariant if logged.radio.due is some(due) {
      at = logged.log.time + logged.radio.slots_until(due)
      is_on_course(logged.radio.leases, at, watched, knowledge, last)
    } else {
      not has_joined
    }

    logged.feed(inputs)
    spec before = logged.radio
    frame = logged.next_slot()
    spec time = logged.log.time
    if frame is some(bytes) {
      sent = Report.decode(bytes)
      proof reporting_stays_on_course(before.leases, logged, sent, watched, knowledge, last)
      if logged.radio.now / window_spacing == watched {
        spec is_justified = is_justified and knowledge.justifies(time, last)
        spec last = Use { time, cycles_left: sent.cycles_left }
      }

      has_joined = true
      spec knowledge = logged.knowledge()
    } else if not has_joined and (logged.radio.now + 1) % window_spacing == 0 {
      proof if logged.radio.due is some(due) {
        logged.choice_is_justified(time + 1 + due % window_spacing, none, none)
      }

      spec knowledge = logged.knowledge()
    }
  }

  proof_only(is_justified)
}
