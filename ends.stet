// Makes keys where one bound or both are missing, by counting whole parts up or down. Halving the
// space that's left would add a digit every few keys, and counting adds one only when a size of
// whole part is used up.

import ./alphabet { Base }
import ./format { completed, middle_digit, top_digit, whole_size }

// Returns consecutive whole keys around the middle of the alphabet, where they're shortest.
internal fn first_keys(count: Size, base: Base) -> List<List<u8>> {
  if count == 0 { return [] }
  middle = completed([middle_digit(base)], 0, base)
  keys_before(middle, (count - 1) / 2, base) + [middle] + keys_after(middle, count / 2, base)
}

internal fn keys_after(lower: [u8], count: Size, base: Base) -> List<List<u8>> {
  var keys = List<List<u8>>(), key = copy lower
  for _ in 0..count {
    key = next_whole(key, base)
    keys.push(key)
  }

  keys
}

internal fn keys_before(upper: [u8], count: Size, base: Base) -> List<List<u8>> {
  var keys = List<List<u8>>(), key = copy upper
  for _ in 0..count {
    key = previous_whole(key, base)
    keys.push(key)
  }

  keys.reverse()
  keys
}

// Returns the whole key that follows this key's whole part.
fn next_whole(key: [u8], base: Base) -> List<u8> {
  whole = key[..whole_size(key, base)]
  at = whole.find_last_where(digit => digit != top_digit(base))
    else panic("a whole part is longer than its run of top digits")

  var prefix = copy whole[..at]
  prefix.push(whole[at] + 1)
  completed(prefix, 0, base)
}

// Returns the whole key that precedes this key's whole part.
fn previous_whole(key: [u8], base: Base) -> List<u8> {
  whole = key[..whole_size(key, base)]
  at = whole.find_last_where(digit => digit != 0)
    else panic("a whole part is longer than its run of zeros")

  var prefix = copy whole[..at]
  prefix.push(whole[at] - 1)
  completed(prefix, top_digit(base), base)
}
