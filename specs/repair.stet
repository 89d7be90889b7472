// The definitions that the claims of `repair` are written in.

part of sortkeys

// A list's keys once these changes are saved.
pub spec fn saved(keys: [Text?], changes: [Change]) -> [Text?] {
  range_list(0, keys.size)
    .map(at => if changes.first_where(change => change.position == at) is some(change) {
      some(change.key)
    } else {
      key_at(keys, at)
    })
}

// Whether every item has a valid key that's within the limit, and sorts after the one before.
pub spec fn is_sound(keys: [Text?], alphabet: Alphabet, limit: Int) -> Bool {
  every at in 0..keys.size { is_sound_at(keys, at, alphabet, limit) }
}

spec fn is_sound_at(keys: [Text?], at: Int, alphabet: Alphabet, limit: Int) -> Bool {
  key_at(keys, at) is some(key)
    and is_usable(key, alphabet, limit)
    and is_between(key, key_at(keys, at - 1), none)
}

// Whether a key is valid and within the limit.
spec fn is_usable(key: Str?, alphabet: Alphabet, limit: Int) -> Bool {
  key is some(text) and is_key(text.bytes, alphabet) and text.size <= limit
}

// The positions that no change names, in order.
pub spec fn unchanged(changes: [Change], size: Int) -> [Int] {
  range_list(0, size).filter(at => not is_changed(changes, at))
}

// Whether the rules allow these changes: they're in order of position, they make the list sound,
// and each run of them is the batch between the keys that stay on either side.
pub spec fn is_repair(changes: [Change], keys: [Text?], alphabet: Alphabet, limit: Int) -> Bool {
  kept = unchanged(changes, keys.size)
  are_in_order(changes, keys.size)
    and is_sound(saved(keys, changes), alphabet, limit)
    and every run in 0..=kept.size {
      holds_batch(
        changes,
        run_start(kept, run, keys.size),
        run_end(kept, run, keys.size),
        keys,
        alphabet,
      )
    }
}

spec fn is_changed(changes: [Change], at: Int) -> Bool {
  changes.any(change => change.position == at)
}

spec fn are_in_order(changes: [Change], size: Int) -> Bool {
  every j in 0..changes.size {
    changes[j].position < size and every i in 0..j { changes[i].position < changes[j].position }
  }
}

// Whether the changes to a range of positions are the batch between the keys just outside it.
spec fn holds_batch(
  changes: [Change],
  from: Int,
  to: Int,
  keys: [Text?],
  alphabet: Alphabet,
) -> Bool {
  every change in changes {
    if from <= change.position < to {
      is_placed(
        change.key.bytes,
        change.position - from,
        to - from,
        key_at(keys, from - 1),
        key_at(keys, to),
        alphabet,
      )
    }
  }
}

// There's a run, which may be empty, before each kept item and after the last.
spec fn run_start(kept: [Int], run: Int, size: Int) -> Int {
  if run <= 0 { 0 } else { run_end(kept, run - 1, size) + 1 }
}

spec fn run_end(kept: [Int], run: Int, size: Int) -> Int { kept.get(run) else size }

spec fn key_at(keys: [Text?], at: Int) -> Text? {
  if 0 <= at < keys.size { keys[at] } else { none }
}
