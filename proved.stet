// Rules about several calls. This file is only here for its proofs, and users can't import it.

import ./positions
import ./sortkeys { Alphabet, base62, between, end_size_limit, is_key, position }

pub type Side = front | back

// Starts a collection with one key, adds keys at its ends one by one, and returns its first and
// last. They stay as short as a batch's keys would.
pub fn grow_at_ends(start: Str, sides: [Side], alphabet: Alphabet) -> (Text, Text) {
  claim if is_key(start.bytes, alphabet) {
    succeeds and max(result.0.size, result.1.size) <= end_size_limit(start, sides.size, alphabet)
  }

  var first: Text = start, last: Text = start
  for done, side in sides {
    invariant if is_key(start.bytes, alphabet) {
      is_near(first, start, done, alphabet) and is_near(last, start, done, alphabet)
    }

    match side {
      :front => first = between(none, first, alphabet)
      :back => last = between(last, none, alphabet)
    }
  }

  proof near_is_short(first, start, sides.size, alphabet)
  proof near_is_short(last, start, sides.size, alphabet)
  (first, last)
}

// The figure that README.md gives, which also shows that the limit isn't loose.
pub proof fn a_million_take_five_characters() { claim end_size_limit("V", 1_000_000, base62) == 5 }

spec fn is_near(key: Str, start: Str, steps: Int, alphabet: Alphabet) -> Bool {
  is_key(key.bytes, alphabet)
    and (key == start or positions.is_whole(alphabet.digits_of(key.bytes), alphabet.base()))
    and -steps <= position(key.bytes, alphabet) - position(start.bytes, alphabet) <= steps
}

proof fn near_is_short(key: Str, start: Str, steps: Int, alphabet: Alphabet) {
  claim if is_key(start.bytes, alphabet) and is_near(key, start, steps, alphabet) {
    key.size <= end_size_limit(start, steps, alphabet)
  } by {
    if key != start {
      positions.is_short_near_bound(
        alphabet.digits_of(key.bytes),
        alphabet.digits_of(start.bytes),
        steps,
        alphabet.base(),
      )
    }
  }
}
