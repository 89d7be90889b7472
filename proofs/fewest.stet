// The proof that no changes which the rules allow are better than `repair`'s.
//
// Any such changes leave room in each run, so the keys that they keep are a chain that choice.stet
// considers. And where each run has room, its batch keeps within the limit.

part of sortkeys

spec fn is_as_good(changes: [Change], other: [Change], size: Int, limit: Int) -> Bool {
  changes.all(change => change.key.size <= limit)
    and changes.size <= other.size
    and choice.is_no_worse(unchanged(changes, size), unchanged(other, size))
}

// A key's value, with as many digits as the limit allows.
spec fn value_of(key: Text?, alphabet: Alphabet, limit: Int) -> Int {
  if key is some(text) {
    arithmetic.value(alphabet.digits_of(text.bytes), limit, alphabet.base())
  } else {
    0
  }
}

// Whether a limit leaves room for the batch that a range of positions would get.
spec fn has_room(from: Int, to: Int, keys: [Text?], alphabet: Alphabet, limit: Int) -> Bool {
  lower = key_at(keys, from - 1)
  upper = key_at(keys, to)
  count = to - from
  first = room.first_within(limit, alphabet.base())
  last = room.last_within(limit, alphabet.base())
  match (lower, upper) {
    (some(_), some(_)) =>
      value_of(upper, alphabet, limit) - value_of(lower, alphabet, limit) > count
    (some(key), none) => rank(key.bytes, alphabet) + count <= last
    (none, some(key)) => rank(key.bytes, alphabet) - count >= first
    (none, none) => count == 0 or (first <= -((count - 1) / 2) and count / 2 <= last)
  }
}

spec fn run_has_room(kept: [Int], run: Int, keys: [Text?], alphabet: Alphabet, limit: Int) -> Bool {
  opaque

  has_room(run_start(kept, run, keys.size), run_end(kept, run, keys.size), keys, alphabet, limit)
}

proof fn size_decides_rank(key: Text?, alphabet: Alphabet, limit: Int) {
  claim if key is some(text) and is_key(text.bytes, alphabet) {
    is_inside = room.first_within(limit, alphabet.base())
      <= rank(text.bytes, alphabet)
      <= room.last_within(limit, alphabet.base())
    (if text.size <= limit { is_inside })
      and (if is_inside and is_whole(text.bytes, alphabet) { text.size <= limit })
  }

  if key is some(text) and is_key(text.bytes, alphabet) {
    room.size_decides_rank(alphabet.digits_of(text.bytes), limit, alphabet.base())
  }
}

proof fn values_rise(keys: [Text?], from: Int, to: Int, alphabet: Alphabet, limit: Int) {
  require is_sound(keys, alphabet, limit), 0 <= from <= to < keys.size
  claim value_of(keys[to], alphabet, limit) - value_of(keys[from], alphabet, limit) >= to - from
  decreases to

  if from < to {
    values_rise(keys, from, to - 1, alphabet, limit)
    if keys[to - 1] is some(a) and keys[to] is some(b) {
      digits_keep_order(a, b, alphabet)
      gap.order_decides_value(
        alphabet.digits_of(a.bytes),
        alphabet.digits_of(b.bytes),
        limit,
        alphabet.base(),
      )
    }
  }
}

proof fn repair_keeps_usable_keys(
  changes: [Change],
  keys: [Text?],
  alphabet: Alphabet,
  limit: Int,
) {
  require is_repair(changes, keys, alphabet, limit)
  claim are_rising(unchanged(changes, keys.size), keys.size)
  claim every at in unchanged(changes, keys.size) {
    is_usable(key_at(keys, at), alphabet, limit)
      and key_at(saved(keys, changes), at) == key_at(keys, at)
  }

  saving_sets_keys(keys, changes)
}

// The new key of an item in a run is within the limit, and so is its rank.
proof fn new_key_is_inside(
  changes: [Change],
  run: Int,
  at: Int,
  keys: [Text?],
  alphabet: Alphabet,
  limit: Int,
) {
  spec kept = unchanged(changes, keys.size)
  spec from = run_start(kept, run, keys.size)
  spec to = run_end(kept, run, keys.size)

  require is_repair(changes, keys, alphabet, limit), 0 <= run <= kept.size, from <= at < to

  claim key_at(saved(keys, changes), at) is some(key)
    and is_placed(
      key.bytes,
      at - from,
      to - from,
      key_at(keys, from - 1),
      key_at(keys, to),
      alphabet,
    )
    and room.first_within(limit, alphabet.base())
      <= rank(key.bytes, alphabet)
      <= room.last_within(limit, alphabet.base())

  unchanged_rises(changes, keys.size)
  prove 0 <= at < keys.size and not kept.has(at)
  size_decides_rank(key_at(saved(keys, changes), at), alphabet, limit)
}

proof fn repair_has_room(
  changes: [Change],
  run: Int,
  keys: [Text?],
  alphabet: Alphabet,
  limit: Int,
) {
  spec kept = unchanged(changes, keys.size)

  require is_repair(changes, keys, alphabet, limit), 0 <= run <= kept.size

  claim run_has_room(kept, run, keys, alphabet, limit)

  spec from = run_start(kept, run, keys.size)
  spec to = run_end(kept, run, keys.size)
  repair_keeps_usable_keys(changes, keys, alphabet, limit)

  if 0 < run < kept.size {
    values_rise(saved(keys, changes), from - 1, to, alphabet, limit)
  } else if from < to {
    new_key_is_inside(changes, run, from, keys, alphabet, limit)
    new_key_is_inside(changes, run, to - 1, keys, alphabet, limit)
  } else {
    size_decides_rank(key_at(keys, from - 1), alphabet, limit)
    size_decides_rank(key_at(keys, to), alphabet, limit)
  }
}

// This is choice.stet's test of a run, in terms of texts.
proof fn room_is_as_chained(
  items: choice.Items,
  kept: [Int],
  run: Int,
  keys: [Text?],
  alphabet: Alphabet,
) {
  require are_items_of(items, keys, alphabet), every at in kept { items.has_key(at) }
  require 0 <= run <= kept.size, kept.size > 0
  claim run_has_room(kept, run, keys, alphabet, items.limit)
    == if run == 0 {
      items.has_room_before(kept[0])
    } else if run == kept.size {
      items.has_room_after(kept[run - 1])
    } else {
      items.slack(kept[run - 1]) <= items.slack(kept[run])
    }
}

proof fn repair_keeps_a_chain(
  changes: [Change],
  items: choice.Items,
  keys: [Text?],
  alphabet: Alphabet,
) {
  require are_items_of(items, keys, alphabet), is_repair(changes, keys, alphabet, items.limit)
  claim items.is_allowed(unchanged(changes, keys.size))

  spec kept = unchanged(changes, keys.size)
  repair_keeps_usable_keys(changes, keys, alphabet, items.limit)
  if kept.size > 0 {
    room_is_as_chained(items, kept, 0, keys, alphabet)
    room_is_as_chained(items, kept, kept.size, keys, alphabet)
    prove every n in 1..kept.size { items.slack(kept[n - 1]) <= items.slack(kept[n]) } by {
      repair_has_room(changes, n, keys, alphabet, items.limit)
      room_is_as_chained(items, kept, n, keys, alphabet)
    }
  }
}

proof fn new_key_fits(
  key: Text,
  at: Int,
  from: Int,
  to: Int,
  keys: [Text?],
  alphabet: Alphabet,
  limit: Int,
) {
  spec lower = key_at(keys, from - 1)
  spec upper = key_at(keys, to)

  require is_new_key(key, at, from, to, keys, alphabet), from <= at < to
  require has_room(from, to, keys, alphabet, limit)
  require lower is none or is_usable(lower, alphabet, limit),
    upper is none or is_usable(upper, alphabet, limit)

  claim key.size <= limit

  if lower is some(low) and upper is some(high) {
    digits_keep_order(low, key, alphabet)
    gap.share_is_within(
      alphabet.digits_of(key.bytes),
      at - from,
      to - from,
      alphabet.digits_of(low.bytes),
      alphabet.digits_of(high.bytes),
      limit,
      alphabet.base(),
    )
  } else {
    size_decides_rank(lower, alphabet, limit)
    size_decides_rank(upper, alphabet, limit)
    size_decides_rank(key, alphabet, limit)
  }
}

proof fn change_fits(
  changes: [Change],
  index: Int,
  kept: [Int],
  keys: [Text?],
  alphabet: Alphabet,
  limit: Int,
) {
  require are_rising(kept, keys.size), is_refill(changes, kept, kept.size + 1, keys, alphabet)
  require every at in kept { is_usable(key_at(keys, at), alphabet, limit) },
    0 <= index < changes.size
  require every run in 0..=kept.size { run_has_room(kept, run, keys, alphabet, limit) }
  claim changes[index].key.size <= limit

  spec at = changes[index].position
  spec run = run_of(kept, at)
  spec from = run_start(kept, run, keys.size)
  spec to = run_end(kept, run, keys.size)
  prove is_changed(changes, at) and at < keys.size
  prove run_has_room(kept, run, keys, alphabet, limit)
  new_key_fits(changes[index].key, at, from, to, keys, alphabet, limit)
}

// Each item either stays or is changed.
proof fn changes_count_the_rest(changes: [Change], size: Int) {
  require are_in_order(changes, size), size >= 0
  claim changes.size + unchanged(changes, size).size == size
  decreases size

  if size > 0 {
    spec rest = if is_changed(changes, size - 1) { changes[..changes.size - 1] } else { changes }
    prove are_in_order(rest, size - 1)
    changes_count_the_rest(rest, size - 1)
    prove every at in 0..size - 1 { is_changed(rest, at) == is_changed(changes, at) }
    prove unchanged(rest, size - 1) == unchanged(changes, size - 1)
    prove range_list(0, size) == range_list(0, size - 1) + [size - 1]
  } else {
    prove changes.size == 0 or changes[0].position < 0
  }
}

proof fn refill_is_best(
  changes: [Change],
  other: [Change],
  items: choice.Items,
  kept: [Size],
  keys: [Text?],
  alphabet: Alphabet,
) {
  require are_items_of(items, keys, alphabet), items.is_allowed(kept)
  require every rival: List<Size> {
    if items.is_allowed(rival) { choice.is_no_worse(kept, rival) }
  }

  require is_refill(changes, kept, kept.size + 1, keys, alphabet),
    unchanged(changes, keys.size) == kept
  require is_repair(other, keys, alphabet, items.limit)
  claim is_as_good(changes, other, keys.size, items.limit)

  repair_keeps_a_chain(other, items, keys, alphabet)
  changes_count_the_rest(changes, keys.size)

  // If there's no chain, then the other changes keep nothing too, and show that there's room.
  prove every run in 0..=kept.size { run_has_room(kept, run, keys, alphabet, items.limit) } by {
    if kept.is_empty() {
      repair_has_room(other, 0, keys, alphabet, items.limit)
    } else {
      room_is_as_chained(items, kept, run, keys, alphabet)
    }
  }

  prove every index in 0..changes.size { changes[index].key.size <= items.limit } by {
    change_fits(changes, index, kept, keys, alphabet, items.limit)
  }
}

proof fn nothing_repairs_a_sound_list(keys: [Text?], alphabet: Alphabet, limit: Int) {
  require is_sound(keys, alphabet, limit)
  claim is_repair([], keys, alphabet, limit)
}
