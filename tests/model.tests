// Compares `repair` with a slow model, which tries every choice of keys to keep.
import random
import sortkeys { Alphabet, Change, batch, repair }
import ./helpers { Base, all_keys, key_from, plain_alphabet }
import ./lists { check_sound, with_changes }

fn is_within(key: Str?, limit: Int?) -> Bool {
  if key is some(text) and limit is some(most) { text.size <= most } else { true }
}

// Returns the changes that a choice leads to, or none if it isn't allowed.
fn changes_for(keys: [Text?], stays: [Bool], alphabet: Alphabet, limit: Int?) -> List<Change>? {
  var changes = List<Change>(), lower: Text? = none, from = 0
  for at in 0..=keys.size {
    if at < keys.size and not stays[at] { continue }
    upper: Text? = if at < keys.size { try keys[at] } else { none }

    // This refuses kept keys that are malformed or don't rise, even with nothing between them.
    made = batch(lower, upper, at - from, alphabet) catch _ { return none }
    if not is_within(upper, limit) or not made.all(key => is_within(key, limit)) { return none }
    for offset, key in made { changes.push(Change { position: from + offset, key }) }
    lower = upper
    from = at + 1
  }

  changes
}

fn model(keys: [Text?], alphabet: Alphabet, limit: Int?) -> List<Change>? {
  var best: List<Change>? = none

  // The first item is the highest bit, so choices come in the order that wins a tie.
  for bits in reverse 0..1 << keys.size {
    stays = List.filled_by(keys.size, at => (bits >> (keys.size - 1 - at)) % 2 == 1)
    if best is some(found) and stays.count(it => not it) >= found.size { continue }
    best = changes_for(keys, stays, alphabet, limit) else best
  }

  best
}

fn expect_as_model(keys: [Text?], alphabet: Alphabet, limit: Int?) {
  answer: List<Change>? = repair(keys, alphabet, limit) catch :too_small { none }
  expect answer == model(keys, alphabet, limit)
  changes = answer else return

  for change in changes { expect keys[change.position] != change.key }

  saved = with_changes(keys, changes)
  expect check_sound(saved, alphabet, limit) succeeds
  expect repair(saved.map(key => some(key)), alphabet, limit).is_empty()
}

test "every short list is repaired as the model says" {
  entries: List<Text?> = [none, "b", "ba", "bb", "bc", "cbaa"]
  alphabet = Alphabet.new("abc")
  size = each(0..=4)
  limit = each<Int?>(none, 1, 2, 4)
  for number in 0..entries.size.pow(size) {
    keys = List.filled_by(size, at => entries[number / entries.size.pow(at) % entries.size])
    expect_as_model(keys, alphabet, limit)
  }
}

type Piece = List<u8> where it.size <= 4
type Entry = missing | text(Text) | key(Piece) | same_as(u8)
type Entries = List<Entry> where it.size <= 8

test "any list is repaired as the model says" (base: Base, entries: Entries) {
  var keys = List<Text?>()
  for entry in entries {
    keys.push(match entry {
      :missing => none
      :text(text) => text
      :key(bytes) => key_from(bytes, base)
      :same_as(other) => if keys.is_empty() { none } else { keys[Int(other) % keys.size] }
    })
  }

  alphabet = plain_alphabet(base)
  expect_as_model(keys, alphabet, none)
  expect_as_model(keys, alphabet, 1_000_000_000)

  // A limit is tightest where it's just the size of a key.
  for key in keys { expect_as_model(keys, alphabet, key?.size else 0) }
}

test "a crowded list is repaired as the model says" (seed: u64) {
  var rng = random.new(seed)
  for (characters, size) in [("01", 6), ("abc", 4), ("0123", 4), ("01234", 3)] {
    pool = all_keys(characters, size - rng.below(2))

    // Keys that are close together, at an end or anywhere else, leave little room.
    from = [0, rng.below(pool.size), max(pool.size - 6, 0)][rng.below(3)]
    near = pool[from..].first_items(3 + rng.below(8))
    var keys = List<Text?>.filled_by(1 + rng.below(8), _ => near[rng.below(near.size)])
    if rng.below(2) == 0 { keys.sort_by(key => key else "") }
    for edit key in keys {
      if rng.below(4) == 0 { key = none }
    }

    for limit in size - 2..=size + 1 { expect_as_model(keys, Alphabet.new(characters), limit) }
  }
}

test "long keys that crowd a short one are repaired as the model says" (seed: u64) {
  var rng = random.new(seed)
  for characters in ["01", "abc", "0123456789"] {
    alphabet = Alphabet.new(characters)
    short = batch(none, none, 2, alphabet)
    run = rng.below(70)

    // These are just above and just below the second short key.
    endings = batch(none, none, 3, alphabet).map(key => key + characters[1..2])
    var pool = copy short
    for ending in endings + [characters[1..2], characters[characters.size - 1..]] {
      pool.push(short[1] + characters[..1].repeat(run) + ending)
      pool.push(short[0] + characters[characters.size - 1..].repeat(run) + ending)
    }

    var keys = List<Text?>.filled_by(2 + rng.below(5), _ => pool[rng.below(pool.size)])
    keys.sort_by(key => key else "")
    keys.insert(rng.below(keys.size + 1), none)
    longest = keys.map(key => Int(key?.size else 0)).max() else 0
    for limit in longest - 1..=longest + 1 { expect_as_model(keys, alphabet, limit) }
  }
}
