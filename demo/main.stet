// A task board's column. Each card has a key, as a database row would, and moving a card changes
// no other card's key.
import sortkeys

data Card { title: Text, key: Text }

// Moves a card to a place among the others, where 0 is the top.
fn move(edit cards: List<Card>, from: Size, to: Size) {
  require from < cards.size and to < cards.size

  // A move that's refused leaves the board as it was.
  claim if fails { cards == old cards }

  // The card is still in its old place, so the others are one further on from there.
  above = if to > from { to } else { to - 1 }
  below = if to < from { to } else { to + 1 }
  key = sortkeys.between(cards.get(above)?.key, cards.get(below)?.key)

  // The new key is all that needs saving, since sorting by key puts the card in its place.
  cards[from].key = key
  cards.sort_by(other => other.key[..])
}

fn show(heading: Str, cards: [Card]) {
  Console.print("{heading}: {cards.map(card => "{card.title} ({card.key})").join(", ")}")
}

fn main() {
  titles = ["plan", "build", "test", "ship"]
  var cards = List<Card>()
  for at, key in sortkeys.batch(none, none, titles.size) {
    cards.push(Card { title: titles[at], key })
  }

  show("At first", cards)
  move(edit cards, 2, 1)
  show("Test before building", cards)
  move(edit cards, 0, 3)
  show("Plan last", cards)
}
