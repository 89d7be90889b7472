import sim
import system { FakeLog, FakeStdout }
import tasks
import /tests/lists { check_rising }

test "each move changes one key" {
  var stdout = FakeStdout.new()
  code = with Console = edit stdout, Log = FakeLog.new() { main() }
  expect code == 0
  expect stdout.out.utf8_lossy().lines() == [
    "At first: plan (Uz), build (V), test (W0), ship (W1)",
    "Test before building: plan (Uz), test (UzV), build (V), ship (W1)",
    "Plan last: test (UzV), build (V), ship (W1), plan (W2)",
  ]
}

// Two writers who fill the same gap leave a tie like this one.
test "a card that can't go between two equal keys stays on the board" {
  before: List<Card> = [
    Card { title: "plan", key: "V" },
    Card { title: "build", key: "W0" },
    Card { title: "test", key: "W0" },
  ]

  var cards = copy before
  expect move(edit cards, 0, 1) fails :equal
  expect cards == before
}

fn board(size: Size) -> List<Card> {
  sortkeys.batch(none, none, size).map(key => Card { title: "was {key}", key })
}

// Returns the board after a move, or none if the move panics.
fn after_move(cards: [Card], from: Size, to: Size) -> List<Card>? {
  sim.allow_panics(1)
  tasks.isolated(() => {
    var moved = copy cards
    move(edit moved, from, to)
    moved
  }) catch tasks.StopReport { reason: :panic, .. } {
    none
  }
}

test "a card can't be moved past the last place" { expect after_move(board(3), 0, 3) == none }

test "a move puts its card in the place asked for, or panics if there's no such place" {
  cards = board(each(0..=5))
  from = each(0..=6)
  to = each(0..=6)
  moved = after_move(cards, from, to)
  if from >= cards.size or to >= cards.size {
    expect moved == none
    return
  }

  var others = moved else panic("both places are on the board")
  expect check_rising(others.map(card => card.key)) succeeds
  expect others.remove(to).title == cards[from].title
  expect others == cards[..from] + cards[from + 1..]
}
