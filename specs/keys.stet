// The definitions that the claims of `between`, `batch` and `check` are written in.

part of sortkeys

// Whether a text is a valid key. format.stet describes the format.
pub spec fn is_key(text: [u8], alphabet: Alphabet) -> Bool {
  alphabet.covers(text) and format.is_key(alphabet.digits_of(text), alphabet.base())
}

// Whether a text is a valid key that has no fraction.
pub spec fn is_whole(text: [u8], alphabet: Alphabet) -> Bool {
  alphabet.covers(text) and ranks.is_whole(alphabet.digits_of(text), alphabet.base())
}

pub spec fn are_good_bounds(lower: Str?, upper: Str?, alphabet: Alphabet) -> Bool {
  (if lower is some(from) { is_key(from.bytes, alphabet) })
    and (if upper is some(to) { is_key(to.bytes, alphabet) })
    and (if lower is some(from) and upper is some(to) { from < to })
}

// Whether this is what's wrong with a text. A foreign character comes before any other flaw.
pub spec fn has_flaw(text: [u8], flaw: Flaw, alphabet: Alphabet) -> Bool {
  if flaw is :foreign_character(at) {
    alphabet.is_first_foreign(text, at)
  } else {
    alphabet.covers(text) and format.has_flaw(alphabet.digits_of(text), flaw, alphabet.base())
  }
}

// Whether this is the first thing wrong with the bounds: the lower, the upper, and then their
// order.
pub spec fn is_first_reason(
  reason: BadBounds,
  lower: Str?,
  upper: Str?,
  alphabet: Alphabet,
) -> Bool {
  is_lower_valid = are_good_bounds(lower, none, alphabet)
  are_both_valid = is_lower_valid and are_good_bounds(none, upper, alphabet)
  match reason {
    :malformed_lower(flaw) => lower is some(from) and has_flaw(from.bytes, flaw, alphabet)
    :malformed_upper(flaw) =>
      is_lower_valid and upper is some(to) and has_flaw(to.bytes, flaw, alphabet)
    :equal => are_both_valid and lower is some(from) and upper is some(to) and from == to
    :reversed => are_both_valid and lower is some(from) and upper is some(to) and from > to
  }
}

pub spec fn is_between(key: Str, lower: Str?, upper: Str?) -> Bool {
  (if lower is some(from) { from < key }) and (if upper is some(to) { key < to })
}

// Whether a key is where the one at this index of a batch belongs: at its even share of a gap, or
// else among consecutive whole keys that adjoin the bound's whole part or surround the middle.
pub spec fn is_placed(
  key: [u8],
  index: Int,
  count: Int,
  lower: Str?,
  upper: Str?,
  alphabet: Alphabet,
) -> Bool {
  if lower is some(from) and upper is some(to) {
    low = alphabet.digits_of(from.bytes)
    high = alphabet.digits_of(to.bytes)
    return gap.is_at_share(alphabet.digits_of(key), index, count, low, high, alphabet.base())
  }

  first = match (lower, upper) {
    (some(from), _) => rank(from.bytes, alphabet) + 1
    (none, some(to)) => rank(to.bytes, alphabet) - count
    (none, none) => -((count - 1) / 2)
  }

  is_whole(key, alphabet) and rank(key, alphabet) == first + index
}

// The longest that any of `count` keys gets, when they're counted from this bound or from none.
pub spec fn end_size_limit(bound: Str?, count: Int, alphabet: Alphabet) -> Int {
  ranks.size_limit(if bound is some(key) { key.size } else { 0 }, count, alphabet.base())
}

// How many whole parts a key's own is above the middle one. ranks.stet counts them.
internal spec fn rank(key: [u8], alphabet: Alphabet) -> Int {
  ranks.rank(alphabet.digits_of(key), alphabet.base())
}

// The name that callers' claims have for a key's rank, which is how many whole parts its own is
// above the middle one. Everywhere else, a position is an item's index in its list.
pub spec fn position(key: [u8], alphabet: Alphabet) -> Int { rank(key, alphabet) }
