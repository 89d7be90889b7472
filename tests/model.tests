// Compares `repair` with a slow model, which tries every choice of keys to keep.
import sortkeys { Alphabet, Change, batch, check, repair }
import ./helpers { Base, all_keys, key_from, plain_alphabet }

// Returns the changes that a choice leads to, or none if it isn't allowed.
fn changes_for(keys: [Text?], stays: [Bool], alphabet: Alphabet) -> List<Change>? {
  var changes = List<Change>(), lower: Text? = none, from = 0
  for at in 0..=keys.size {
    if at < keys.size and not stays[at] { continue }
    upper: Text? = if at < keys.size { try keys[at] } else { none }

    // This refuses kept keys that are malformed or don't rise, even with nothing between them.
    made = batch(lower, upper, at - from, alphabet) catch _ { return none }
    for offset, key in made { changes.push(Change { position: from + offset, key }) }
    lower = upper
    from = at + 1
  }

  changes
}

fn model(keys: [Text?], alphabet: Alphabet) -> List<Change>? {
  var best: List<Change>? = none

  // The first item is the highest bit, so choices come in the order that wins a tie.
  for bits in reverse 0..1 << keys.size {
    stays = List.filled_by(keys.size, at => (bits >> (keys.size - 1 - at)) % 2 == 1)
    if best is some(found) and stays.count(it => not it) >= found.size { continue }
    best = changes_for(keys, stays, alphabet) else best
  }

  best
}

fn expect_as_model(keys: [Text?], alphabet: Alphabet) {
  changes = repair(keys, alphabet)
  expect model(keys, alphabet) == changes

  var saved = copy keys
  for change in changes {
    expect saved[change.position] != change.key
    saved[change.position] = change.key
  }

  texts = saved.map(key => key else panic("every item has a key"))
  for at, key in texts {
    check(key, alphabet)
    expect at == 0 or texts[at - 1] < key
  }

  expect repair(saved, alphabet).is_empty()
}

test "every short list is repaired as the model says" {
  entries: List<Text?> = [none, "b", "ba", "bb", "bc", "cbaa"]
  alphabet = Alphabet.new("abc")
  size = each(0..=4)
  for number in 0..entries.size.pow(size) {
    keys = List.filled_by(size, at => entries[number / entries.size.pow(at) % entries.size])
    expect_as_model(keys, alphabet)
  }
}

type Piece = List<u8> where it.size <= 4
type Entry = missing | text(Text) | key(Piece) | same_as(u8)
type Entries = List<Entry> where it.size <= 8

test "any list is repaired as the model says" (base: Base, entries: Entries) {
  var keys = List<Text?>()
  for entry in entries {
    keys.push(match entry {
      :missing => none
      :text(text) => text
      :key(bytes) => key_from(bytes, base)
      :same_as(other) => if keys.is_empty() { none } else { keys[Int(other) % keys.size] }
    })
  }

  expect_as_model(keys, plain_alphabet(base))
}
