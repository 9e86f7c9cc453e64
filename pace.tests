import ./fix { Speed, TurnRate }
import ./test/samples { fix_at }

fn reports_per_cycle(speed: Speed, turn_rate: TurnRate) -> Int {
  Pace.of(fix_at(0, 0, speed: speed, turn_rate: turn_rate)).reports_per_cycle
}

test reports_per_cycle {
  0, 0      => 3
  9, 29     => 3
  9, -29    => 3
  0, 30     => 6
  0, -30    => 6
  10, 0     => 6
  69, 29    => 6
  10, 30    => 12
  69, -1024 => 12
  70, 0     => 12
  511, -29  => 12
  70, -30   => 24
  511, 1023 => 24
}

fn reports_on_standby(speed: Speed, turn_rate: TurnRate) -> Int {
  fix = fix_at(0, 0, speed: speed, turn_rate: turn_rate)
  Pace.of(fix, is_on_standby: true).reports_per_cycle
}

test reports_on_standby {
  0, 0      => 12
  9, 29     => 12
  9, -29    => 12
  9, 30     => 24
  0, -30    => 24
  10, 0     => 12
  69, 29    => 12
  10, 30    => 24
  69, -1024 => 24
  70, 0     => 12
  511, 1023 => 24
}

test "a pace reports in as many windows as it says, which include the idle pace's" {
  pace = each(Pace.all)
  windows = List.filled_by(windows_per_cycle, i => i).filter(window => pace.reports_in(window))
  expect windows.size == pace.reports_per_cycle
  expect [0, 8, 16].all(window => windows.has(window))
}
