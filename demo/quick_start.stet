import sortkeys

data Card { title: Text, key: Text }

// Sorting by key gives the list's order.
fn show(cards: [Card]) {
  sorted = cards.sorted_by(card => card.key[..])
  Console.print(sorted.map(card => "{card.title} ({card.key})").join(", "))
}

fn main() {
  // A new list has no neighbours on either side.
  titles = ["plan", "build", "test"]
  var cards = List<Card>()
  for at, key in sortkeys.batch(none, none, titles.size) {
    cards.push(Card { title: titles[at], key })
  }

  show(cards)  // plan (Uz), build (V), test (W0)

  // Add a card at the end, where it has no upper neighbour.
  cards.push(Card { title: "ship", key: sortkeys.between(cards[2].key, none) })

  // Move "test" between "plan" and "build". No other card's key changes.
  cards[2].key = sortkeys.between(cards[0].key, cards[1].key)
  show(cards)  // plan (Uz), test (UzV), build (V), ship (W1)
}
