import system { FakeLog, FakeStdout }

test "each move changes one key" {
  var stdout = FakeStdout.new()
  code = with Console = edit stdout, Log = FakeLog.new() { main() }
  expect code == 0
  expect stdout.out.utf8_lossy().lines() == [
    "At first: plan (Uz), build (V), test (W0), ship (W1)",
    "Test before building: plan (Uz), test (UzV), build (V), ship (W1)",
    "Plan last: test (UzV), build (V), ship (W1), plan (W2)",
  ]
}

// Two writers who fill the same gap leave a tie like this one.
test "a card that can't go between two equal keys stays on the board" {
  before: List<Card> = [
    Card { title: "plan", key: "V" },
    Card { title: "build", key: "W0" },
    Card { title: "test", key: "W0" },
  ]

  var cards = copy before
  expect move(edit cards, 0, 1) fails :equal
  expect cards == before
}
