// The lemmas for the proofs of `between_tagged`.

part of sortkeys

// A tag only lengthens a key's fraction.
proof fn tag_makes_a_key(key: [u8], tag: [u8], alphabet: Alphabet) {
  require is_key(key, alphabet), is_tag(tag, alphabet)
  claim is_key(key + tag, alphabet) and key < key + tag
}

// A tag can only carry a key up to a bound that begins with that key.
proof fn only_a_prefix_is_passed(key: [u8], tag: [u8], bound: [u8]) {
  require key < bound
  claim key + tag < bound or (key.size < bound.size and key.is_prefix_of(bound))
}

// With no lower bound, a key has another whole part than the upper bound, so it can't begin it.
proof fn prefix_is_in_a_gap(key: Str, lower: Str?, upper: Str, alphabet: Alphabet) {
  require is_key(key.bytes, alphabet), is_key(upper.bytes, alphabet)
  require is_placed(key.bytes, 0, 1, lower, upper, alphabet), key.bytes.is_prefix_of(upper.bytes)
  claim lower is not none

  ranks.prefix_has_same_rank(
    alphabet.digits_of(key.bytes),
    alphabet.digits_of(upper.bytes),
    alphabet.base(),
  )
}

// A gap's key doesn't begin with any other key that's in the gap.
proof fn lower_key_is_no_prefix(below: Str, key: Str, lower: Str?, upper: Str, alphabet: Alphabet) {
  require lower is not none, are_good_bounds(lower, upper, alphabet)
  require is_key(key.bytes, alphabet), is_placed(key.bytes, 0, 1, lower, upper, alphabet)
  require is_key(below.bytes, alphabet), is_between(below, lower, key), key < upper
  claim not below.bytes.is_prefix_of(key.bytes)

  if lower is some(from) and below.bytes.is_prefix_of(key.bytes) {
    spec low = alphabet.digits_of(from.bytes)
    spec prefix = alphabet.digits_of(below.bytes)
    spec high = alphabet.digits_of(upper.bytes)
    prove alphabet.spelling_of(low) == from.bytes
    prove alphabet.spelling_of(prefix) == below.bytes
    prove alphabet.spelling_of(high) == upper.bytes
    alphabets.spelling_keeps_order(alphabet, low, prefix)
    alphabets.spelling_keeps_order(alphabet, prefix, high)
    gap.no_prefix_fits(low, prefix, alphabet.digits_of(key.bytes), high, alphabet.base())
  }
}
