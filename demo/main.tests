import system { FakeLog, FakeStdout }

test "the camera rests at both ends, and a few keys stand in for its recording" {
  var stdout = FakeStdout.new()
  code = with Console = edit stdout, Log = FakeLog.new() { main() }
  expect code == 0

  printed = stdout.out.utf8_lossy()
  expect printed.contains("0 s      0.0     0.0     0.0\n")
  expect printed.contains("9 s    150.0     0.0     0.0\n")
  expect printed.contains("12 of 1081 samples stay within 1 deg\n")
}
