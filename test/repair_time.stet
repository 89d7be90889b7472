// Checks that a repair's time is in proportion to the size of its list and its changes, whatever
// the limit. The measure is how long this machine takes just to `check` all of those keys.
import random
import sortkeys { Alphabet, base62, batch, between, check, repair }
import /tests/helpers { base62_characters, close_limits, ending_in_long_key }

data TooSlow { what: Text, took: Duration, allowed: Duration }

// A cost of each item times the longest key is hundreds of times the measure at this size.
const size = 20_000

fn time_repair(what: Str, keys: [Text?], alphabet: Alphabet, limit: Int) {
  start = Clock.monotonic()
  changes = repair(keys, alphabet, limit)
  repaired = Clock.monotonic()
  for key in keys { check(key else continue, alphabet) }

  for change in changes { check(change.key, alphabet) }

  took = repaired - start
  allowed = (Clock.monotonic() - repaired) * 50 + 50ms
  if took > allowed {
    fail TooSlow { what: "{what}, with a limit of {limit}", took, allowed }
  }
}

// A busy machine can stall any one run, but a slow repair is slow every time.
fn verify_limit(what: Str, keys: [Text?], alphabet: Alphabet, limit: Int) {
  time_repair(what, keys, alphabet, limit) catch TooSlow(_) {
    time_repair(what, keys, alphabet, limit)
  }
}

// Tries limits that are close to the longest key's length, and a distant one.
fn verify(what: Str, keys: [Text?], alphabet: Alphabet) {
  longest = keys.map(key => Int(key?.size else 0)).max() else 0
  for spare in [-1, 0, 1, 2, 8, 16, 48, 49, 1_000_000_000] {
    verify_limit(what, keys, alphabet, longest + spare)
  }
}

// Returns long keys that only just differ from a short one, and ones that have long whole parts.
fn long_keys(short: Str, characters: Str) -> List<Text> {
  alphabet = Alphabet.new(characters)
  zero = characters[..1]
  top = characters[characters.size - 1..]
  [
    short + zero.repeat(size) + top,
    short + top.repeat(size),
    between(none, short, alphabet) + top.repeat(size),
    top.repeat(size / 2) + zero.repeat(size / 2 + characters.size) + top,
    zero.repeat(size / 2) + top.repeat(size / 2 + characters.size),
  ]
}

fn main() {
  var rng = random.new(1)
  for characters in ["01", "0123456789", base62_characters] {
    alphabet = Alphabet.new(characters)
    short = between(none, none, alphabet)

    // The rising keys are the ones that stay, so the changes are short and can't hide a slow
    // choice.
    var crowd = batch(short, none, 8, alphabet).map(key => some(key))
    crowd.grow_by(size, short)
    for kind, long in long_keys(short, characters) {
      what = "long key {kind} in base {characters.size}"
      verify("{what} before short ones", [some(long)] + copy crowd, alphabet)
      verify("{what} after short ones", (copy crowd) + [some(long)], alphabet)
    }

    stem = short + characters[..1].repeat(500)
    var alike = batch(short, stem + characters[1..2], 2_000, alphabet).map(key => some(key))
    rng.shuffle(edit alike)
    verify("long keys that begin alike in base {characters.size}", alike, alphabet)
  }

  for (zeros, limit) in close_limits {
    verify_limit("a long key after a million short ones", ending_in_long_key(zeros), base62, limit)
  }
}
