import ./fix { Meters }

const cycle = 2400

fn moored_at(east: Meters) -> Fix { Fix { position: Position { east, north: 0 } } }

// Time is counted in calls of `next_slot`, from 0.
data Sent { time: Int, report: Report }

// Runs a radio, and returns what it sent. `between` is called after each slot begins.
fn run(edit radio: Radio, slots: Int, between: fn(edit Radio, Int, Bool)) -> List<Sent> {
  var log = List<Sent>()
  for time in 0..slots {
    frame = radio.next_slot()
    if frame is some(bytes) { log.push(Sent { time, report: Report.decode(bytes) }) }
    between(edit radio, time, frame is none)
  }

  log
}

fn run_alone(seed: Int, cycles: Int, fix: Fix = moored_at(0)) -> List<Sent> {
  var radio = Radio.new(1, fix, seed)
  run(edit radio, cycles * cycle, (edit _, _, _) => {})
}

// Checks a boat against its own announcements, using only what it put on the air.
fn expect_promises_kept(log: [Sent]) {
  expect cycle <= log[0].time <= cycle + 850
  by_time = Map.of(log, sent => (sent.time, sent.report))
  for i, sent in log[..log.size - 1] {
    expect log[i + 1].time == sent.time + sent.report.next_in
    if by_time.get(sent.time + cycle) is some(again) {
      expect again.cycles_left < sent.report.cycles_left
    } else if sent.time + cycle <= log[log.size - 1].time {
      expect sent.report.cycles_left == 0
    }
  }
}

test "a boat listens for a cycle, and then does what it announces" (seed: Int) {
  log = run_alone(seed, 12)
  expect_promises_kept(log)
  expect 32 <= log.size <= 33
  expect log.all(sent => sent.report.boat == 1 and sent.report.fix == moored_at(0))
}

test "boats that start together with one seed begin at different times, with staggered expiries" {
  var times = Set<Int>(), expiries = Set<Int>()
  for boat in 0..40 {
    var radio = Radio.new(u16(boat), moored_at(0), 7)
    first = run(edit radio, cycle + 851, (edit _, _, _) => {})[0]
    times.add(first.time)
    expiries.add(first.report.cycles_left)
  }

  expect times.size >= 37
  expect expiries == Set.of([2, 3, 4, 5, 6, 7])
}

fn frame_from(boat: Int, east: Int, next_in: Int) -> Frame {
  Report { boat: u16(boat), fix: moored_at(i32(east)), cycles_left: 7, next_in }.encode()
}

test "a boat keeps out of slots where it heard a report, a damaged frame or noise" (seed: Int) {
  kind = each(0..3)
  var radio = Radio.new(1, moored_at(0), seed)
  log = run(edit radio, 10 * cycle, (edit radio_now, time, is_listening) => {
    if not is_listening or time % 10 >= 7 { return }
    match kind {
      // This also announces the slots that end in 7, in good time for any choice.
      0 => _ = radio_now.hear(frame_from(2, 500, 1001))
      1 => expect radio_now.hear("static") fails :wrong_size
      else => radio_now.hear_noise()
    }
  })

  expect_promises_kept(log)
  expect log.all(sent => sent.time % 10 >= if kind == 0 { 8 } else { 7 })
}

test "on a full channel, a boat takes the slots of the farthest boats, and still moves on" (
  seed: Int,
) {
  var radio = Radio.new(1, moored_at(0), seed)
  log = run(edit radio, 10 * cycle, (edit radio_now, time, is_listening) => {
    // Any window has two slots of the farthest boat.
    boat = time % 25
    if is_listening { _ = radio_now.hear(frame_from(100 + boat, 100 * boat, 1000)) }
  })

  expect_promises_kept(log)
  expect log.all(sent => sent.time % 25 == 24)
}
