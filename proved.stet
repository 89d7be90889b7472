// Rules about several calls. This file is only here for its proofs, and users can't import it.

import ./alphabet as alphabets
import ./gap
import ./ranks
import ./sortkeys {
  Alphabet, are_good_bounds, base62, between, between_tagged, end_size_limit, is_key, is_placed,
  is_tag, is_whole, rank,
}

pub type Side = front | back

// Starts a collection with one key, adds keys at its ends one by one, and returns its first and
// last. They stay as short as a batch's keys would.
pub fn grow_at_ends(start: Str, sides: [Side], alphabet: Alphabet) -> (Text, Text) {
  claim if is_key(start.bytes, alphabet) {
    succeeds and max(result.0.size, result.1.size) <= end_size_limit(start, sides.size, alphabet)
  }

  spec from = rank(start.bytes, alphabet)
  claim if is_key(start.bytes, alphabet) {
    succeeds
      and rank(result.0.bytes, alphabet) == from - sides.count_of(:front)
      and rank(result.1.bytes, alphabet) == from + sides.count_of(:back)
  }

  var first: Text = start, last: Text = start
  for done, side in sides {
    invariant if is_key(start.bytes, alphabet) {
      is_near(first, start, done, alphabet) and is_near(last, start, done, alphabet)
    }

    match side {
      :front => first = between(none, first, alphabet)
      :back => last = between(last, none, alphabet)
    }
  }

  proof near_is_short(first, start, sides.size, alphabet)
  proof near_is_short(last, start, sides.size, alphabet)
  (first, last)
}

// The figure that README.md gives, which also shows that the limit isn't loose.
pub proof fn a_million_take_five_characters() { claim end_size_limit("V", 1_000_000, base62) == 5 }

// `between` and `batch` claim `is_placed`, and it leaves them no choice. So a version that gave
// other keys for any request couldn't keep that claim.
pub proof fn only_one_key_is_placed(
  a: [u8],
  b: [u8],
  index: Int,
  count: Int,
  lower: Str?,
  upper: Str?,
  alphabet: Alphabet,
) {
  require is_key(a, alphabet), is_placed(a, index, count, lower, upper, alphabet)
  require is_key(b, alphabet), is_placed(b, index, count, lower, upper, alphabet)
  claim a == b

  spec base = alphabet.base()
  spec one = alphabet.digits_of(a)
  spec other = alphabet.digits_of(b)
  if lower is some(from) and upper is some(to) {
    spec width =
      gap.grid_width(alphabet.digits_of(from.bytes), alphabet.digits_of(to.bytes), count, base)
    gap.one_key_has_a_value(one, other, width, base)
  } else {
    if one < other { ranks.ranks_follow_order(one, other, base) }
    if other < one { ranks.ranks_follow_order(other, one, base) }
  }
}

// Whole keys sort as their ranks do, so keys at consecutive ranks skip none.
pub proof fn whole_keys_sort_by_rank(a: [u8], b: [u8], alphabet: Alphabet) {
  require is_whole(a, alphabet), is_whole(b, alphabet), a < b
  claim rank(a, alphabet) < rank(b, alphabet)

  alphabets.spelling_keeps_order(alphabet, alphabet.digits_of(a), alphabet.digits_of(b))
  ranks.ranks_follow_order(alphabet.digits_of(a), alphabet.digits_of(b), alphabet.base())
}

// Two writers with different tags who fill the same gap never get the same key.
pub proof fn tags_tell_writers_apart(
  lower: Str?,
  upper: Str?,
  one: Str,
  other: Str,
  alphabet: Alphabet,
) {
  require are_good_bounds(lower, upper, alphabet)
  require is_tag(one.bytes, alphabet), is_tag(other.bytes, alphabet), one != other
  claim between_tagged(lower, upper, one, alphabet) != between_tagged(lower, upper, other, alphabet)
}

// Two writers with different tags of the same length never get the same key, whatever neighbours
// each of them sees.
pub proof fn tags_of_one_length_never_meet(
  lower: Str?,
  upper: Str?,
  one: Str,
  other_lower: Str?,
  other_upper: Str?,
  other: Str,
  alphabet: Alphabet,
) {
  require are_good_bounds(lower, upper, alphabet), is_tag(one.bytes, alphabet)
  require are_good_bounds(other_lower, other_upper, alphabet), is_tag(other.bytes, alphabet)
  require one != other, one.size == other.size
  claim between_tagged(lower, upper, one, alphabet)
    != between_tagged(other_lower, other_upper, other, alphabet)
}

spec fn is_near(key: Str, start: Str, steps: Int, alphabet: Alphabet) -> Bool {
  is_key(key.bytes, alphabet)
    and (key == start or is_whole(key.bytes, alphabet))
    and -steps <= rank(key.bytes, alphabet) - rank(start.bytes, alphabet) <= steps
}

proof fn near_is_short(key: Str, start: Str, steps: Int, alphabet: Alphabet) {
  claim if is_key(start.bytes, alphabet) and is_near(key, start, steps, alphabet) {
    key.size <= end_size_limit(start, steps, alphabet)
  } by {
    if key != start {
      ranks.is_short_near_bound(
        alphabet.digits_of(key.bytes),
        alphabet.digits_of(start.bytes),
        steps,
        alphabet.base(),
      )
    }
  }
}
