import system { FakeLog, FakeStdout }

test "the tug is silent at first, and reports most often as it comes about" {
  var stdout = FakeStdout.new()
  with Console = edit stdout, Log = FakeLog.new() { follow_a_tug() }
  printed = stdout.out.utf8_lossy()
  reports =
    printed.lines().last_items(job.size).map(row => row.bytes.count(byte => byte.is_digit()))
  expect reports == [0, 3, 3, 5, 11, 12, 23, 23, 6, 5, 3]
}

test "with slots to spare, every report arrives" { expect arrivals(50) == [1.0, 1.0, 1.0, 1.0] }
