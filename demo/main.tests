import system { FakeLog, FakeStdout }

test "the tug is silent at first, and reports most often as it comes about" {
  var stdout = FakeStdout.new()
  with Console = edit stdout, Log = FakeLog.new() { follow_a_tug() }
  printed = stdout.out.utf8_lossy()
  reports =
    printed.lines().last_items(job.size).map(row => row.bytes.count(byte => byte.is_digit()))
  expect reports == [0, 3, 3, 5, 11, 12, 23, 23, 6, 5, 3]
}

test "a warning appears as the tugs converge, and clears when one slows" {
  var stdout = FakeStdout.new()
  with Console = edit stdout, Log = FakeLog.new() { cross_courses() }
  printed = stdout.out.utf8_lossy()
  warned = printed.lines().filter(row => row.contains("WARNING"))
  expect warned.map(row => row[..4]) == ["3:00", "3:30", "4:00"]
  expect printed.contains("4:30  giving way")
}

test "with slots to spare, every report arrives" { expect arrivals(50) == [1.0, 1.0, 1.0, 1.0] }
