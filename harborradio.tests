// Tests of a whole radio, by topic. Those of its contacts and warnings are in lookout.tests.

import crc

import ./test/samples { fix_at, hear_from, quickest_at, report_from }

const cycle = 2400

// --- Running a radio ---

// Time is counted in calls of `next_slot`, from 0.
data Sent { time: Int, report: Report }

// A slot that has just begun. The boat is listening unless it has a frame to send in it.
data Tick { time: Int, is_listening: Bool }

// Runs a radio, and returns what it sent.
fn run_with(edit radio: Radio, slots: Int, in_each_slot: fn(edit Radio, Tick)) -> List<Sent> {
  var log = List<Sent>()
  for time in 0..slots {
    frame = radio.next_slot()
    if frame is some(bytes) { log.push(Sent { time, report: Report.decode(bytes) }) }
    in_each_slot(edit radio, Tick { time, is_listening: frame is none })
  }

  log
}

fn run(edit radio: Radio, slots: Int) -> List<Sent> {
  run_with(edit radio, slots, (edit _, _) => {})
}

// Runs a new radio that hears nothing.
fn run_alone(seed: Int, cycles: Int, fix: Fix = fix_at(0, 0)) -> List<Sent> {
  var radio = Radio.new(1, fix, seed)
  run(edit radio, cycles * cycle)
}

// Runs a new radio that's stopped at the origin, and calls `give` in each slot where it listens.
fn run_listening(seed: Int, slots: Int, give: fn(edit Radio, Tick)) -> List<Sent> {
  var radio = Radio.new(1, fix_at(0, 0), seed)
  run_with(edit radio, slots, (edit running, tick) => if tick.is_listening {
    give(edit running, tick)
  })
}

// The times of the first three reports in such a run.
fn first_three_times(seed: Int, give: fn(edit Radio, Tick)) -> List<Int> {
  run_listening(seed, 3 * cycle, give)[..3].map(sent => sent.time)
}

fn Radio.run_to_report(edit self) -> Report {
  loop {
    if @next_slot() is some(frame) { return Report.decode(frame) }
  }
}

fn on_standby(fix: Fix, seed: Int) -> Radio {
  var radio = Radio.new(1, fix, seed)
  radio.set_standby(true)
  radio
}

fn gaps(log: [Sent], from: Int, to: Int) -> List<Int> {
  log.filter(sent => from <= sent.time < to).map(sent => sent.report.next_in)
}

// Checks a boat against its own announcements, using only what it put on the air.
fn expect_promises_kept(log: [Sent]) {
  expect cycle <= log[0].time <= cycle + 850
  by_time = Map.of(log, sent => (sent.time, sent.report))
  for i, sent in log[..log.size - 1] {
    expect log[i + 1].time == sent.time + sent.report.next_in
    if by_time.get(sent.time + cycle) is some(again) {
      expect again.cycles_left < sent.report.cycles_left
    } else if sent.time + cycle <= log[log.size - 1].time {
      expect sent.report.cycles_left == 0
    }
  }
}

// --- Joining ---

test "a boat listens for a cycle, and then does what it announces" (seed: Int) {
  log = run_alone(seed, 12)
  expect_promises_kept(log)
  expect 32 <= log.size <= 33
  expect log.all(sent => sent.report.boat == 1 and sent.report.fix == fix_at(0, 0))
}

test "boats that start together with one seed begin at different times, with staggered expiries" {
  var times = Set<Int>(), expiries = Set<Int>()
  for boat in 0..40 {
    var radio = Radio.new(u16(boat), fix_at(0, 0), 7)
    first = run(edit radio, cycle + 851)[0]
    times.add(first.time)
    expiries.add(first.report.cycles_left)
  }

  expect times.size >= 37
  expect expiries == Set.of([2, 3, 4, 5, 6, 7])
}

test "a slot whose reservation ran out while the boat first listened is free" (seed: Int) {
  log = run_listening(seed, cycle + 851, (edit radio, tick) => {
    if tick.time % 10 == 9 and tick.time < cycle - 1 {
      // A near boat announces each slot that ends in 0, and nothing is heard there.
      hear_from(edit radio, 3, fix_at(50, 0), next_in: 1)
    } else if tick.time % 10 != 0 {
      hear_from(edit radio, 2, fix_at(9000, 0), next_in: 1000)
    }
  })

  expect log[0].time % 10 == 0
}

test "a radio that misses every slot still joins, just as one that hears nothing does" (seed: Int) {
  var radio = Radio.new(1, fix_at(0, 0), seed)
  log = run_with(edit radio, 5 * cycle, (edit running, _) => running.hear_noise())
  expect 2400 <= log[0].time <= 3249
  expect log == run_alone(seed, 5)
}

// --- Choosing a slot ---

type Traffic = reports | damaged_frames | noise

test "while some slots are quiet, a boat keeps out of those with a report, damage or noise" (
  seed: Int,
) {
  traffic = each(Traffic.all)
  log = run_listening(seed, 10 * cycle, (edit radio, tick) => {
    if tick.time % 10 >= 7 { return }
    match traffic {
      // This also announces the slots that end in 7, in good time for any choice.
      :reports => hear_from(edit radio, 2, fix_at(500, 0), next_in: 1001)
      :damaged_frames => expect radio.hear("static") fails :wrong_size
      :noise => radio.hear_noise()
    }
  })

  expect_promises_kept(log)
  expect log.all(sent => sent.time % 10 >= if traffic is :reports { 8 } else { 7 })
}

test "a quiet slot is taken before a noisy one, and a noisy one before any boat's" (seed: Int) {
  (east, is_damaged, has_quiet_slots) = (each(50, 9000), each(false, true), each(false, true))
  times = first_three_times(seed, (edit radio, tick) => {
    if has_quiet_slots and tick.time % 10 == 0 { return }
    if tick.time % 2 == 1 {
      hear_from(edit radio, 8, fix_at(east, 0), next_in: 2)
    } else if is_damaged {
      expect radio.hear("static") fails :wrong_size
    } else {
      radio.hear_noise()
    }
  })

  expect times.all(time => time % (if has_quiet_slots { 10 } else { 2 }) == 0)
}

test "noise in a near boat's slot doesn't free it" (seed: Int) {
  times = first_three_times(seed, (edit radio, tick) => {
    if tick.time % 2 == 1 {
      hear_from(edit radio, 8, fix_at(50, 0), next_in: 2)
      radio.hear_noise()
    } else {
      hear_from(edit radio, 9, fix_at(9000, 0), next_in: 2)
    }
  })

  expect times.all(time => time % 2 == 0)
}

test "on a full channel, a boat takes the slots of the farthest boats, and still moves on" (
  seed: Int,
) {
  log = run_listening(seed, 10 * cycle, (edit radio, tick) => {
    // Any window has two slots of the farthest boat.
    boat = tick.time % 25
    hear_from(edit radio, 100 + boat, fix_at(100 * boat, 0), next_in: 1000)
  })

  expect_promises_kept(log)
  expect log.all(sent => sent.time % 25 == 24)
}

test "a slot with a ninth boat is taken after even a near boat's" (seed: Int) {
  times = first_three_times(seed, (edit radio, tick) => {
    if tick.time % 2 == 1 {
      hear_from(edit radio, 8, fix_at(50, 0), next_in: 2)
    } else {
      for boat in 9..18 { hear_from(edit radio, boat, fix_at(9000, 0), next_in: 2) }
    }
  })

  expect times.all(time => time % 2 == 1)
}

// --- Other boats' reservations ---

test "another boat's reservation runs out on time in a slot where this one transmits" (seed: Int) {
  var radio = Radio.new(1, fix_at(0, 0), seed)
  next_in = radio.run_to_report().next_in
  contested = (radio.now + next_in) % cycle
  _ = radio.next_slot()
  hear_from(edit radio, 2, fix_at(500, 0), next_in: next_in - 1)
  expect radio.map.occupancy(contested, radio.fix.position) == :owned(2)

  // The boat keeps its slot, since the other may be reusing it on purpose.
  _ = radio.run_to_report()
  expect radio.now == contested
    and radio.map.occupancy(contested, radio.fix.position) == :free(:quiet)
}

test "a shared slot goes to the boat that's nearest to where this one is now" {
  (east, nearest) = each((1000, u16(2)), (5000, u16(3)))
  others = [(2, fix_at(2000, 0)), (3, fix_at(4000, 0))]
  var radio = Radio.new(1, fix_at(0, 0), 1)
  radio.set_fix(fix_at(east, 0))
  _ = radio.next_slot()
  for at in each([0, 1], [1, 0]) {
    (boat, fix) = others[at]
    hear_from(edit radio, boat, fix, next_in: 100)
  }

  expect radio.map.occupancy(radio.now, radio.fix.position) == :owned(nearest)
  expect radio.map.occupancy((radio.now + 100) % cycle, radio.fix.position) == :owned(nearest)
}

test "a report with the radio's own boat number reserves slots like any other, but is no contact" {
  var radio = Radio.new(1, fix_at(0, 0), 1)
  _ = radio.next_slot()
  frame = report_from(1, fix_at(300, 0), next_in: 100).encode()
  expect radio.hear(frame) == Report.decode(frame)
  expect radio.map.occupancy(radio.now, radio.fix.position) == :owned(1)
  expect radio.map.occupancy((radio.now + 100) % cycle, radio.fix.position) == :owned(1)
  expect radio.map.squared_distance(1, radio.fix.position) == 300 * 300
  expect radio.contact(1) is none
}

test "dropping a contact doesn't end its reservations" {
  var radio = Radio.new(1, fix_at(0, 0), 1)
  _ = radio.next_slot()
  hear_from(edit radio, 7, fix_at(700, 0), cycles_left: 7)
  slot = radio.now
  for cycles in 1..=8 {
    for _ in 1..cycle { _ = radio.next_slot() }
    expected: slot_map.Occupancy = if cycles <= 7 { :owned(7) } else { :free(:quiet) }
    expect radio.map.occupancy(slot, radio.fix.position) == expected
    expect radio.map.squared_distance(7, radio.fix.position) == 700 * 700
    _ = radio.next_slot()
    expect (radio.contact(7) is none) == (cycles >= 5)
  }
}

// --- Pace ---

test "a boat's reports are evenly spaced, to within a window" (seed: Int) {
  (fix, interval) = each(
    (fix_at(0, 0), 800),
    (fix_at(0, 0, speed: 30), 400),
    (fix_at(0, 0, speed: 90), 200),
    (fix_at(0, 0, speed: 90, turn_rate: -60), 100),
  )
  log = run_alone(seed, 10, fix)
  expect_promises_kept(log)
  expect log.all(sent => (sent.report.next_in - interval).abs() < 50)
}

test "a boat speeds up from its next report, and hands the extra slots back within a cycle" (
  seed: Int,
) {
  var radio = Radio.new(1, fix_at(0, 0), seed)
  log = run_with(edit radio, 9 * cycle, (edit running, tick) => {
    if tick.time == 3 * cycle - 1 { running.set_fix(quickest_at(0, 0)) }
    if tick.time == 5 * cycle - 1 { running.set_fix(fix_at(0, 0)) }
  })

  expect_promises_kept(log)
  expect gaps(log, 0, 3 * cycle).all(gap => gap > 750)
  expect gaps(log, 3 * cycle, 5 * cycle).all(gap => gap < 150)
  expect gaps(log, 6 * cycle, 9 * cycle).all(gap => gap > 750)
}

// --- Standby ---

test "a new radio is off standby, and on it reports 12 times a minute once it has listened" (
  seed: Int,
) {
  var radio = Radio.new(1, fix_at(0, 0), seed)
  expect not radio.is_on_standby
  radio.set_standby(true)
  expect radio.is_on_standby

  log = run(edit radio, 14 * cycle)
  expect_promises_kept(log)
  expect log[0].time < cycle + 850 and log.size > 140
  expect log.all(sent => 151 <= sent.report.next_in <= 249)
  for i in 120..log.size {
    expect (log[i].time - log[i - 120].time - 24_000).abs() <= 49
  }
}

test "a new fix leaves a boat on standby, and turning doubles its pace" (seed: Int) {
  (turn_rate, interval) = each((29, 200), (-29, 200), (30, 100), (-30, 100))
  var radio = on_standby(fix_at(0, 0, speed: 9, turn_rate: turn_rate), seed)
  log = run_with(edit radio, 6 * cycle, (edit running, tick) => {
    if tick.time % 40 == 0 {
      running.set_fix(fix_at(tick.time / 40, 0, speed: 9, turn_rate: turn_rate))
    }

    expect running.is_on_standby
  })

  expect_promises_kept(log)
  expect log.all(sent => (sent.report.next_in - interval).abs() <= 49)
}

test "standby starts with the report that's already announced" (seed: Int) {
  var radio = Radio.new(1, fix_at(0, 0), seed)
  before = run(edit radio, 12 * cycle)
  expect before.all(sent => 751 <= sent.report.next_in <= 849)

  // Time 0 is the slot after this report.
  last = radio.run_to_report()
  after = run_with(edit radio, 10 * cycle, (edit running, tick) => {
    if tick.time == 0 { running.set_standby(true) }
  })

  expect last.next_in >= 751 and after[0].time == last.next_in - 1
  for i in 1..after.size { expect 151 <= after[i].time - after[i - 1].time <= 249 }
}

test "a boat that's taken off standby uses each extra slot once more, to give it up" (seed: Int) {
  off_at = 10 * cycle
  var radio = on_standby(fix_at(0, 0), seed), extras = List<Slot>(), released = List<Slot>()
  start = radio.now
  log = run_with(edit radio, off_at + 4 * cycle, (edit running, tick) => {
    if tick.time != off_at - 1 { return }
    running.set_standby(false)
    for window, lease in running.leases.by_window {
      // The idle pace keeps every eighth window.
      if window % 8 != 0 and lease is :held(place, _) { extras.push(slot_at(window, place)) }
    }
  })

  expect not radio.is_on_standby
  expect_promises_kept(log)
  for sent in log {
    slot = (start + 1 + sent.time) % cycle
    if sent.time < off_at or slot % 800 < 50 { continue }
    expect sent.report.cycles_left == 0
    released.push(slot)
  }

  expect released.sorted() == extras
  last = log.last_where(sent => sent.time < off_at) else panic("it reported on standby")
  settled = gaps(log, last.time + cycle + 1, off_at + 4 * cycle)
  expect settled.size >= 8 and settled.all(gap => 751 <= gap <= 849)
}

test "a boat on standby doesn't report less often as it moves off" (seed: Int) {
  speed = each(10, 69, 70)
  var radio = on_standby(fix_at(0, 0), seed)
  log = run_with(edit radio, 6 * cycle, (edit running, tick) => {
    if tick.time == 3 * cycle { running.set_fix(fix_at(0, 0, speed: speed)) }
  })

  expect_promises_kept(log)
  expect log.all(sent => 151 <= sent.report.next_in <= 249)
}

test "asking for what's already so changes no frame" (seed: Int) {
  var once = Radio.new(1, fix_at(0, 0), seed), twice = Radio.new(1, fix_at(0, 0), seed)
  expected = run_with(edit once, 6 * cycle, (edit running, tick) => {
    if tick.time == 3 * cycle { running.set_standby(true) }
  })

  expect expected == run_with(edit twice, 6 * cycle, (edit running, tick) => {
    running.set_standby(tick.time >= 3 * cycle)
    if tick.time == 3 * cycle { running.set_standby(true) }
  })
}

test "going on standby and off again between two reports changes no frame" (seed: Int) {
  var radio = Radio.new(1, fix_at(0, 0), seed), reported_at: Int? = none
  log = run_with(edit radio, 6 * cycle, (edit running, tick) => {
    if not tick.is_listening { reported_at = tick.time }
    if reported_at == tick.time - 1 { running.set_standby(true) }
    if reported_at == tick.time - 750 { running.set_standby(false) }
  })

  expect log == run_alone(seed, 6)
}

test "at 10 knots, standby changes no frame" (seed: Int) {
  fix = fix_at(0, 0, speed: 100, turn_rate: each(0, 30))
  var radio = on_standby(fix, seed)
  expect run(edit radio, 10 * cycle) == run_alone(seed, 10, fix)
}

// --- Any voyage ---

// The boat keeps a fix, and stays on or off standby, for up to about a cycle.
data Leg { fix: Fix, is_on_standby: Bool, tens_of_slots: u8 }
type Voyage = List<Leg> where it.size <= 24

test "a boat keeps its promises however it moves, and whatever it hears" (
  voyage: Voyage,
  seed: Int,
) {
  var changes = Map<Int, Leg>(), end = cycle
  for leg in voyage {
    changes[end] = leg
    end += 10 * Int(leg.tens_of_slots)
  }

  var radio = Radio.new(1, quickest_at(0, 0), seed), rng = random.new(seed)
  traffic = 1 + rng.below(8)
  var sent_on_standby = Set<Int>()
  log = run_with(edit radio, end + 2 * cycle, (edit running, tick) => {
    if running.is_on_standby and not tick.is_listening { sent_on_standby.add(tick.time) }
    if changes.get(tick.time) is some(leg) {
      running.set_fix(leg.fix)
      running.set_standby(leg.is_on_standby)
    }

    // This includes the boat's own number, and frames that come while it's transmitting.
    match rng.below(traffic) {
      0 => {}
      1 => running.hear_noise()
      else => hear_from(
        edit running,
        rng.below(50),
        fix_at(rng.below(9000), 0),
        next_in: rng.between(1, 1023),
      )
    }
  })

  expect_promises_kept(log)
  expect log.all(sent => 50 < sent.report.next_in < 850)
  expect log.all(sent => sent.report.next_in < 250 or not sent_on_standby.has(sent.time))
}

// --- Recorded runs ---

// A checksum of all that a boat sends in 20 cycles, and when, as it moves about in heavy traffic.
fn checksum_of_a_busy_run(seed: Int, turn_rates: [Int] = [0], has_noise: Bool = true) -> u32 {
  var radio = Radio.new(1, quickest_at(0, 0), seed), rng = random.new(seed), on_air = List<u8>()
  log = run_with(edit radio, 20 * cycle, (edit running, tick) => {
    if tick.time % 1000 == 0 {
      turn_rate = turn_rates[tick.time / 1000 % turn_rates.size]
      running.set_fix(fix_at(rng.below(9000), 0, speed: rng.below(100), turn_rate: turn_rate))
    }

    match rng.below(20) {
      0 | 1 if not has_noise => {}
      0 => running.hear_noise()
      1 => expect running.hear("static") fails :wrong_size
      // Each boat is heard seldom, so that some hold slots for minutes after their last report.
      else => hear_from(
        edit running,
        rng.below(4096),
        fix_at(rng.below(9000), 0),
        next_in: rng.between(1, 1023),
      )
    }
  })

  for sent in log {
    on_air.put_le32(u32(sent.time))
    on_air.extend(sent.report.encode()[..12])
  }

  crc.crc32c(0, on_air)
}

test "a radio that's given no noise or damaged frame sends the frames that were recorded for it" {
  straight = [1, 2, 3].map(seed => checksum_of_a_busy_run(seed, has_noise: false))
  turning =
    [1, 2, 3].map(seed => checksum_of_a_busy_run(seed, [0, 30, -29, 29, -30], has_noise: false))
  expect straight == [1216192206, 2704642798, 848424228]
  expect turning == [3076175546, 100802321, 416769664]
}

// In these runs, every slot without a report has noise, so there's never a quiet one to prefer.
test "noise in every free slot changes no frame" {
  (seed, turn_rates) = (each(1..=3), each<List<Int>>([0], [0, 30, -29, 29, -30]))
  expect checksum_of_a_busy_run(seed, turn_rates, has_noise: true)
    == checksum_of_a_busy_run(seed, turn_rates, has_noise: false)
}
