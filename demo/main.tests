import system { FakeLog, FakeStdout }

test "the meter gets both recipes, and shows its new reading once it's plugged in again" {
  var stdout = FakeStdout.new()
  code = with Console = edit stdout, Log = FakeLog.new() { main() }
  expect code == 0

  printed = stdout.out.utf8_lossy()
  expect printed.count("the meter gets sage.rcp, which has 1250 bytes") == 2
  expect printed.count("reading-0000000003.csv") == 1
  expect printed.ends_with("reading-0000000003.csv\n")
}
