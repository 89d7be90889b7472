import system { FakeLog, FakeStdout }

test "each move changes one key" {
  var stdout = FakeStdout.new()
  code = with Console = edit stdout, Log = FakeLog.new() { main() }
  expect code == 0
  expect stdout.out.utf8_lossy().lines() == [
    "At first: plan (Uz), build (V), test (W0), ship (W1)",
    "Test before building: plan (Uz), test (UzV), build (V), ship (W1)",
    "Plan last: test (UzV), build (V), ship (W1), plan (W2)",
  ]
}
