// The proof that the rules allow `repair`'s changes. fewest.stet shows that none are better.

part of sortkeys

// Whether `items` holds the digits of exactly those keys that are valid and within its limit.
spec fn are_items_of(items: choice.Items, keys: [Text?], alphabet: Alphabet) -> Bool {
  items.base == alphabet.base() and items.keys.size == keys.size and every at in 0..keys.size {
    if keys[at] is some(key) and is_usable(key, alphabet, items.limit) {
      items.has_key(at) and items.digits(at) == alphabet.digits_of(key.bytes)
    } else {
      not items.has_key(at)
    }
  }
}

spec fn are_rising(kept: [Int], size: Int) -> Bool {
  every j in 0..kept.size {
    0 <= kept[j] < size and every i in 0..j { kept[i] < kept[j] }
  }
}

// Whether these items have valid keys in increasing order.
spec fn can_stay(kept: [Int], keys: [Text?], alphabet: Alphabet) -> Bool {
  are_rising(kept, keys.size) and every n in 0..kept.size {
    key_at(keys, kept[n]) is some(key)
      and is_key(key.bytes, alphabet)
      and (n == 0 or is_between(key, key_at(keys, kept[n - 1]), none))
  }
}

// Whether these changes give a batch to each of the first few runs, and do nothing else.
spec fn is_refill(
  changes: [Change],
  kept: [Int],
  runs: Int,
  keys: [Text?],
  alphabet: Alphabet,
) -> Bool {
  done = min(run_start(kept, runs, keys.size), keys.size)
  are_in_order(changes, done)
    and (every at in 0..done { is_changed(changes, at) != kept.has(at) })
    and (every run in 0..runs {
      fills_run(
        changes,
        run_start(kept, run, keys.size),
        run_end(kept, run, keys.size),
        keys,
        alphabet,
      )
    })
    and every i in 0..changes.size {
      every j in 0..changes.size {
        if changes[i].position + 1 == changes[j].position { changes[i].key < changes[j].key }
      }
    }
}

spec fn fills_run(
  changes: [Change],
  from: Int,
  to: Int,
  keys: [Text?],
  alphabet: Alphabet,
) -> Bool {
  every change in changes {
    if from <= change.position < to {
      is_new_key(change.key, change.position, from, to, keys, alphabet)
    }
  }
}

// What `batch` claims of the key that it makes for one item of a run.
spec fn is_new_key(
  key: Str,
  at: Int,
  from: Int,
  to: Int,
  keys: [Text?],
  alphabet: Alphabet,
) -> Bool {
  opaque

  lower = key_at(keys, from - 1)
  upper = key_at(keys, to)
  is_key(key.bytes, alphabet)
    and is_between(key, lower, upper)
    and is_placed(key.bytes, at - from, to - from, lower, upper, alphabet)
}

// Whether `changes` is `before`, and then these keys at consecutive positions.
spec fn is_extended(changes: [Change], before: [Change], made: [Text], from: Int) -> Bool {
  changes.size == before.size + made.size and every i in 0..changes.size {
    if i < before.size {
      changes[i] == before[i]
    } else {
      changes[i].position == from + i - before.size and changes[i].key == made[i - before.size]
    }
  }
}

proof fn refill_grows(
  changes: [Change],
  before: [Change],
  made: [Text],
  kept: [Int],
  run: Int,
  keys: [Text?],
  alphabet: Alphabet,
) {
  spec from = run_start(kept, run, keys.size)
  spec to = run_end(kept, run, keys.size)

  require are_rising(kept, keys.size),
    0 <= run <= kept.size,
    is_refill(before, kept, run, keys, alphabet)
  require is_extended(changes, before, made, from), made.size == to - from
  require every n in 0..made.size { is_new_key(made[n], from + n, from, to, keys, alphabet) }
  require every n in 1..made.size { made[n - 1] < made[n] }

  claim is_refill(changes, kept, run + 1, keys, alphabet)

  prove every at in from..to {
    changes[before.size + at - from].position == at and not kept.has(at)
  }

  prove every at in 0..from { is_changed(changes, at) == is_changed(before, at) }
}

proof fn chain_has_good_bounds(
  items: choice.Items,
  kept: [Size],
  keys: [Text?],
  alphabet: Alphabet,
) {
  require are_items_of(items, keys, alphabet), items.is_allowed(kept)
  claim can_stay(kept, keys, alphabet)
  claim every at in kept { is_usable(key_at(keys, at), alphabet, items.limit) }

  prove every n in 1..kept.size {
    key_at(keys, kept[n]) is some(key) and is_between(key, key_at(keys, kept[n - 1]), none)
  } by {
    spec low = items.digits(kept[n - 1])
    spec high = items.digits(kept[n])
    arithmetic.value_decides_order(low, high, items.limit, items.base)
    if key_at(keys, kept[n - 1]) is some(a) and key_at(keys, kept[n]) is some(b) {
      digits_keep_order(a, b, alphabet)
    }
  }
}

proof fn digits_keep_order(a: Str, b: Str, alphabet: Alphabet) {
  require is_key(a.bytes, alphabet), is_key(b.bytes, alphabet)
  claim (a < b) == (alphabet.digits_of(a.bytes) < alphabet.digits_of(b.bytes))

  alphabets.spelling_keeps_order(alphabet, alphabet.digits_of(a.bytes), alphabet.digits_of(b.bytes))
}

proof fn saving_sets_keys(keys: [Text?], changes: [Change]) {
  require are_in_order(changes, keys.size)
  claim saved(keys, changes).size == keys.size
  claim every change in changes { key_at(saved(keys, changes), change.position) == change.key }
  claim every at in -1..=keys.size {
    is_changed(changes, at) or key_at(saved(keys, changes), at) == key_at(keys, at)
  }
}

proof fn unchanged_rises(changes: [Change], size: Int) {
  claim are_rising(unchanged(changes, size), size)
  claim every at in 0..size { unchanged(changes, size).has(at) != is_changed(changes, at) }
}

proof fn same_positions(one: [Int], other: [Int], size: Int) {
  require are_rising(one, size), are_rising(other, size)
  require every at in 0..size { one.has(at) == other.has(at) }
  claim one == other

  prove every at in one { other.has(at) }
  prove every at in other { one.has(at) }

  same_members_sorted(one, other, (a, b) => a < b)
}

// The run that an item is in, or that ends at it.
spec fn run_of(kept: [Int], at: Int) -> Int { kept.find_where(other => other >= at) else kept.size }

proof fn refill_is_repair(
  changes: [Change],
  kept: [Int],
  keys: [Text?],
  alphabet: Alphabet,
  limit: Int,
) {
  require can_stay(kept, keys, alphabet), is_refill(changes, kept, kept.size + 1, keys, alphabet)
  require every at in kept { is_usable(key_at(keys, at), alphabet, limit) }
  claim unchanged(changes, keys.size) == kept
  claim if changes.all(change => change.key.size <= limit) {
    is_repair(changes, keys, alphabet, limit)
  }

  same_positions(unchanged(changes, keys.size), kept, keys.size)
  if changes.all(change => change.key.size <= limit) {
    prove every at in 0..keys.size { is_sound_at(saved(keys, changes), at, alphabet, limit) } by {
      item_is_sound(changes, kept, keys, alphabet, limit, at)
    }

    prove every run in 0..=kept.size {
      holds_batch(
        changes,
        run_start(kept, run, keys.size),
        run_end(kept, run, keys.size),
        keys,
        alphabet,
      )
    } by {
      prove fills_run(
        changes,
        run_start(kept, run, keys.size),
        run_end(kept, run, keys.size),
        keys,
        alphabet,
      )
    }
  }
}

proof fn item_is_sound(
  changes: [Change],
  kept: [Int],
  keys: [Text?],
  alphabet: Alphabet,
  limit: Int,
  at: Int,
) {
  require can_stay(kept, keys, alphabet), is_refill(changes, kept, kept.size + 1, keys, alphabet)
  require every other in kept { is_usable(key_at(keys, other), alphabet, limit) }
  require changes.all(change => change.key.size <= limit), 0 <= at < keys.size
  claim is_sound_at(saved(keys, changes), at, alphabet, limit)

  spec run = run_of(kept, at)
  spec from = run_start(kept, run, keys.size)
  spec to = run_end(kept, run, keys.size)
  prove is_changed(changes, at) == (at < to)
  prove is_changed(changes, at - 1) == (at > from)
}
