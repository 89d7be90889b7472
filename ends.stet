// Makes keys where one bound or both are missing, by counting whole parts up or down. Halving the
// space that's left would add a digit every few keys, and counting adds one only when a size of
// whole part is used up.

import ./alphabet { Base }
import ./format {
  are_rising_keys, completed, is_key, is_valid, middle_digit, run_size, top_digit, whole_size,
  whole_size_of,
}
import ./ranks {
  carry_moves_one_rank, is_short_near_bound, is_short_near_middle, is_whole, middle_is_at_zero,
  rank, size_limit,
}

// Returns consecutive whole keys around the middle of the alphabet, where they're shortest.
internal fn first_keys(count: Size, base: Base) -> List<List<u8>> {
  claim result.size == count and are_rising_keys(result, base)
  claim are_counted_from(result, -((count - 1) / 2), base)
  claim every key in result { key.size <= size_limit(0, count, base) } by {
    is_short_near_middle(key, count, base)
  }

  if count == 0 { return [] }
  middle = completed([middle_digit(base)], 0, base)
  proof middle_is_at_zero(middle, base)
  keys_before(middle, (count - 1) / 2, base) + [middle] + keys_after(middle, count / 2, base)
}

internal fn keys_after(lower: [u8], count: Size, base: Base) -> List<List<u8>> {
  require is_valid(lower, base)
  claim result.size == count and are_rising_keys(result, base)
  claim every key in result { lower < key }
  claim are_counted_from(result, rank(lower, base) + 1, base)
  claim every key in result { key.size <= size_limit(lower.size, count, base) } by {
    is_short_near_bound(key, lower, count, base)
  }

  var keys = List<List<u8>>(), key = copy lower
  for made in 0..count {
    invariant keys.size == made and is_key(key, base) and lower <= key
    invariant every earlier in keys { lower < earlier and earlier <= key }
    invariant rank(key, base) == rank(lower, base) + made

    key = next_whole(key, base)
    keys.push(key)
  }

  keys
}

internal fn keys_before(upper: [u8], count: Size, base: Base) -> List<List<u8>> {
  require is_valid(upper, base)
  claim result.size == count and are_rising_keys(result, base)
  claim every key in result { key < upper }
  claim are_counted_from(result, rank(upper, base) - count, base)
  claim every key in result { key.size <= size_limit(upper.size, count, base) } by {
    is_short_near_bound(key, upper, count, base)
  }

  var keys = List<List<u8>>(), key = copy upper
  for made in 0..count {
    invariant keys.size == made and is_key(key, base) and key <= upper
    invariant every earlier in keys { is_key(earlier, base) and key <= earlier and earlier < upper }
    invariant rank(key, base) == rank(upper, base) - made

    key = previous_whole(key, base)
    keys.push(key)
  }

  keys.reverse()
  keys
}

// Returns the whole key that follows this key's whole part.
fn next_whole(key: [u8], base: Base) -> List<u8> {
  require is_valid(key, base)
  claim is_whole(result, base) and key < result
  claim rank(result, base) == rank(key, base) + 1

  whole = key[..whole_size(key, base)]
  at = whole.find_last_where(digit => digit != top_digit(base))
    else panic("a whole part is longer than its run of top digits")

  var prefix = copy whole[..at]
  prefix.push(whole[at] + 1)
  next = completed(prefix, 0, base)
  proof carry_moves_one_rank(key, next, at, base)
  next
}

// Returns the whole key that precedes this key's whole part.
fn previous_whole(key: [u8], base: Base) -> List<u8> {
  require is_valid(key, base)
  claim is_whole(result, base) and result < key
  claim rank(result, base) == rank(key, base) - 1

  whole = key[..whole_size(key, base)]
  at = whole.find_last_where(digit => digit != 0)
    else panic("a whole part is longer than its run of zeros")

  var prefix = copy whole[..at]
  prefix.push(whole[at] - 1)
  previous = completed(prefix, top_digit(base), base)
  proof carry_moves_one_rank(previous, key, at, base)
  previous
}

// Whether these are the whole keys at consecutive ranks, beginning with `first`.
internal spec fn are_counted_from(keys: [List<u8>], first: Int, base: Int) -> Bool {
  every at in 0..keys.size {
    is_whole(keys[at], base) and rank(keys[at], base) == first + at
  }
}
