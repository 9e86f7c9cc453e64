// The law that ties a radio's map to what the radio was given to hear.

part of harborradio

// Time starts at the radio's own first slot number, so that the two count slots alike.
spec data Log { time: Int, signals: List<Signal> = [] } where time >= 0

spec fn Log.after(self, report: Report?, here: Position) -> Log {
  Log { ..self, signals: @signals + [Signal { time: @time, here, report }] }
}

// A real radio, and a log of all that it's given. The log never looks at the radio's map.
type LoggedRadio { radio: Radio, log: ProofOnly<Log> }
  claim @radio.now == @log.time % slots_per_cycle
  claim @radio.map.matches(@log.signals, @log.time)
  claim signals.is_before(@log.signals, @log.time + 1)

fn LoggedRadio.new(boat: BoatId, fix: Fix, seed: Int) -> LoggedRadio {
  radio = Radio.new(boat, fix, seed)
  LoggedRadio { radio, log: proof_only(Log { time: radio.now }) }
}

fn LoggedRadio.next_slot(edit self) -> Frame? {
  @log = proof_only(Log { ..@log, time: @log.time + 1 })
  begin_slot(edit @radio)
}

fn LoggedRadio.hear(edit self, bytes: [u8]) {
  @log = proof_only(
    @log.after(
      if Report.decode(bytes) returns sent { some(sent) } else { none },
      @radio.fix.position,
    )
  )
  _ = @radio.hear(bytes) catch _ { return }
}

fn LoggedRadio.hear_noise(edit self) {
  @log = proof_only(@log.after(none, @radio.fix.position))
  @radio.hear_noise()
}

fn LoggedRadio.feed(edit self, inputs: [Input]) {
  claim @log.time == old @log.time
  claim @radio.due == old @radio.due and @radio.leases == old @radio.leases

  for input in inputs {
    match input {
      :heard(bytes) => @hear(bytes)
      :noise => @hear_noise()
      :moved(fix) => @radio.set_fix(fix)
    }
  }
}
