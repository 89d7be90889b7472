import system { FakeLog, FakeStdout }

test "the example prints what it shows" {
  var stdout = FakeStdout.new()
  code = with Console = edit stdout, Log = FakeLog.new() { main() }
  expect code == 0
  expect stdout.out.utf8_lossy().lines()
    == ["plan (Uz), build (V), test (W0)", "plan (Uz), test (UzV), build (V), ship (W1)"]
}
