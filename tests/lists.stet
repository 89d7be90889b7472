// Saves and checks lists of keys, for the tests and the scripts.
import sortkeys { Alphabet, Change, base62, check }

// Why a list isn't sound. Each number is an item's position.
pub type Unsound = missing(Int) | out_of_order(Int) | too_long(Int)

// Returns a list's keys once these changes are saved, and fails if an item still has none.
pub fn with_changes(keys: [Text?], changes: [Change]) -> List<Text> {
  var saved = copy keys
  for change in changes { saved[change.position] = change.key }

  List.filled_by(saved.size, at => saved[at] else fail Unsound.missing(at))
}

// Fails unless the keys are strictly increasing and within the limit.
pub fn check_rising(keys: [Text], limit: Int? = none) {
  for at, key in keys {
    if at > 0 and keys[at - 1] >= key { fail Unsound.out_of_order(at) }
    if limit is some(most) and key.size > most { fail Unsound.too_long(at) }
  }
}

// Fails unless the keys are valid, strictly increasing and within the limit.
pub fn check_sound(keys: [Text], alphabet: Alphabet = base62, limit: Int? = none) {
  for key in keys { check(key, alphabet) }

  check_rising(keys, limit)
}

pub fn longest(keys: [Text]) -> Int { keys.map(key => Int(key.size)).max() else 0 }
