// Short string keys for collections that people put in order by hand. Keys sort byte by byte, and
// another always fits before, after or between any of them, so moving an item rewrites only its
// key.
//
// The terms that the claims use are defined in specs/.

pub module

part repair
part specs/keys, specs/repair, specs/tags
part proofs/batch, proofs/fewest, proofs/repair, proofs/tags

import ./alphabet as alphabets
import ./arithmetic
import ./choice
import ./ends
import ./format
import ./gap
import ./ranks
import ./room

pub type Alphabet = alphabets.Alphabet
pub type BadAlphabet = alphabets.BadAlphabet
pub type Flaw = format.Flaw
pub type Count = arithmetic.Count

// Why no keys can be made for a pair of bounds.
pub type BadBounds = malformed_lower(Flaw) | malformed_upper(Flaw) | equal | reversed

BadBounds is Shown {
  fn text(self) -> Text {
    match self {
      :malformed_lower(flaw) => "the lower bound is malformed: {flaw}"
      :malformed_upper(flaw) => "the upper bound is malformed: {flaw}"
      :equal => "the bounds are equal, so no key fits between them"
      :reversed => "the lower bound sorts after the upper bound"
    }
  }
}

// Why a text can't be a writer's tag.
pub type BadTag =
  | empty
  // The byte at this offset isn't in the alphabet.
  | foreign_character(Int)
  // It ends in the alphabet's first character, which a key's fraction can't.
  | trailing_zero

BadTag is Shown {
  fn text(self) -> Text {
    match self {
      :empty => "the tag is empty"
      :foreign_character(at) => "the tag's character at byte {at} isn't in the alphabet"
      :trailing_zero => "the tag ends in the alphabet's first character"
    }
  }
}

// A new key for the item at this position of a list, counting from 0.
pub data Change { position: Size, key: Text }

// Why a list can't be repaired.
pub type BadLimit = too_small

BadLimit is Shown {
  fn text(self) -> Text { "the limit on a key's length is too small for this list" }
}

// The default alphabet.
pub const base62: Alphabet = known("0123456789ABCDEFGHIJKLMNOPQRSTUVWXYZabcdefghijklmnopqrstuvwxyz")

// For places that ignore case when they compare text.
pub const base36: Alphabet = known("0123456789abcdefghijklmnopqrstuvwxyz")

// Returns a key that sorts strictly between two neighbours. Pass none for a side that has no
// neighbour.
pub fn between(lower: Str?, upper: Str?, alphabet: Alphabet = base62) -> Text fails BadBounds
    uses nothing {
  claim never panics
  claim terminates
  claim succeeds == are_good_bounds(lower, upper, alphabet)
  claim if fails reason { is_first_reason(reason, lower, upper, alphabet) }
  claim if succeeds {
    is_key(result.bytes, alphabet) and is_between(result, lower, upper)
  }

  claim if succeeds and lower is some(from) and upper is some(to) {
    result.size <= max(from.size, to.size) + 1
  }

  claim if succeeds and (lower is none or upper is none) {
    result.size <= end_size_limit(lower else upper, 1, alphabet)
  }

  claim if succeeds { is_placed(result.bytes, 0, 1, lower, upper, alphabet) }

  batch(lower, upper, 1, alphabet)[0]
}

// Returns a key that sorts strictly between two neighbours and ends with a writer's tag, so that
// writers with different tags who fill the same gap get different keys. It's the key that `between`
// gives, followed by the tag, unless that would reach the upper neighbour. Then the tag follows a
// lower key.
pub fn between_tagged(lower: Str?, upper: Str?, tag: Str, alphabet: Alphabet = base62) -> Text
    fails BadBounds | BadTag uses nothing {
  claim never panics
  claim terminates
  claim succeeds == (are_good_bounds(lower, upper, alphabet) and is_tag(tag.bytes, alphabet))
  claim if fails BadBounds(reason) { is_first_reason(reason, lower, upper, alphabet) }
  claim if fails BadTag(flaw) {
    are_good_bounds(lower, upper, alphabet) and has_tag_flaw(tag.bytes, flaw, alphabet)
  }

  claim if succeeds {
    is_key(result.bytes, alphabet) and is_between(result, lower, upper) and result.ends_with(tag)
  }

  // It's the untagged key and the tag wherever those fit, which they always do at an end.
  claim if succeeds {
    plain = between(lower, upper, alphabet)
    if lower is not none and upper is some(to) and plain.bytes + tag.bytes >= to.bytes {
      result.bytes == between(lower, plain, alphabet).bytes + tag.bytes and result < plain
    } else {
      result.bytes == plain.bytes + tag.bytes
    }
  }

  claim if succeeds and lower is some(from) and upper is some(to) {
    result.size <= max(from.size, to.size) + 1 + tag.size
  }

  untagged = between(lower, upper, alphabet)
  check_tag(tag, alphabet)
  key = untagged + tag
  proof tag_makes_a_key(untagged.bytes, tag.bytes, alphabet)

  // This only happens if the upper bound begins with the untagged key. Padding that key wouldn't
  // do, since the padding and this tag could spell another writer's tag. So we go below it, where
  // every tag fits.
  if upper is some(to) and key >= to {
    proof only_a_prefix_is_passed(untagged.bytes, tag.bytes, to.bytes)
    proof prefix_is_in_a_gap(untagged, lower, to, alphabet)
    below = between(lower, untagged, alphabet)

    // The untagged key doesn't begin with this one.
    proof lower_key_is_no_prefix(below, untagged, lower, to, alphabet)

    // So no tag can carry this one up to it.
    proof only_a_prefix_is_passed(below.bytes, tag.bytes, untagged.bytes)
    return below + tag
  }

  key
}

// Returns `count` keys in increasing order, all strictly between two neighbours. Pass none for a
// side that has no neighbour. In a gap, these are far shorter than keys made one after another.
pub fn batch(lower: Str?, upper: Str?, count: Count, alphabet: Alphabet = base62) -> List<Text>
    fails BadBounds uses nothing {
  claim never panics
  claim terminates
  claim succeeds == are_good_bounds(lower, upper, alphabet)
  claim if fails reason { is_first_reason(reason, lower, upper, alphabet) }
  claim if succeeds { result.size == count }
  claim if succeeds {
    every key in result {
      is_key(key.bytes, alphabet) and is_between(key, lower, upper)
    }
  }

  claim if succeeds {
    every j in 0..result.size {
      every i in 0..j { result[i] < result[j] }
    }
  }

  claim if succeeds and lower is some(from) and upper is some(to) {
    every key in result {
      gap.is_short(key.size, max(from.size, to.size), count, alphabet.base())
    }
  }

  claim if succeeds and (lower is none or upper is none) {
    every key in result {
      key.size <= end_size_limit(lower else upper, count, alphabet)
    }
  }

  claim if succeeds {
    every index in 0..count {
      is_placed(result[index].bytes, index, count, lower, upper, alphabet)
    }
  }

  low = parse_bound(lower, alphabet) catch flaw { fail :malformed_lower(flaw) }
  high = parse_bound(upper, alphabet) catch flaw { fail :malformed_upper(flaw) }
  base = alphabet.base()
  keys = match (low, high) {
    (none, none) => ends.first_keys(count, base)
    (some(from), none) => ends.keys_after(from, count, base)
    (none, some(to)) => ends.keys_before(to, count, base)
    (some(from), some(to)) => {
      proof alphabets.spelling_keeps_order(alphabet, from, to)
      if from == to { fail :equal }
      if from > to { fail :reversed }
      gap.keys_between(from, to, count, base)
    }
  }

  proof spelling_keeps_rules(keys, low, high, alphabet)
  keys.map(digits => alphabet.encode(digits))
}

// Fails if a text isn't a key of this alphabet, and says why.
pub fn check(key: Str, alphabet: Alphabet = base62) fails Flaw uses nothing {
  claim never panics
  claim succeeds == is_key(key.bytes, alphabet)
  claim if fails flaw { has_flaw(key.bytes, flaw, alphabet) }

  _ = parse(key, alphabet)
}

// Takes a list's keys in the order that its items should have, and returns the fewest changes that
// make them valid and strictly increasing, in order of position. Save the changes together, since a
// new key may equal one that another changed item still holds. With a limit, no key of the
// repaired list has more characters than that.
//
// A repair needs the whole list. Given one page of it, a new key may reach or pass another page's.
//
// Nobody else may write to the list from when it's read until the changes are saved. An insert or
// move that was prepared from the old keys must ask again, or it can land in the wrong place.
pub fn repair(keys: [Text?], alphabet: Alphabet = base62, limit: Int? = none) -> List<Change>
    fails BadLimit uses nothing {
  spec most = limit else Int.max_value()
  claim never panics
  claim terminates
  claim if limit is none or keys.is_empty() { succeeds }
  claim if succeeds { is_sound(saved(keys, result), alphabet, most) }
  claim if succeeds { is_repair(result, keys, alphabet, most) }
  claim if is_sound(keys, alphabet, most) { succeeds and result.is_empty() }

  // It's only refused if the rules allow nothing, and nothing that they allow is better.
  claim every other: List<Change> {
    if is_repair(other, keys, alphabet, most) {
      succeeds
        and result.size <= other.size
        and choice.is_no_worse(unchanged(result, keys.size), unchanged(other, keys.size))
    }
  }

  items = items_of(keys, alphabet, limit)
  kept = items.kept_positions()
  proof chain_has_good_bounds(items, kept, keys, alphabet)
  changes = refill(keys, kept, alphabet)
  proof refill_is_repair(changes, kept, keys, alphabet, most)
  prove every other: List<Change> {
    if is_repair(other, keys, alphabet, most) { is_as_good(changes, other, keys.size, most) }
  } by {
    refill_is_best(changes, other, items, kept, keys, alphabet)
  }

  proof if is_sound(keys, alphabet, most) { nothing_repairs_a_sound_list(keys, alphabet, most) }

  // Keys are only kept where they leave room, but keeping none of them may not fit either.
  if limit is some(size) and changes.any(change => change.key.size > size) { fail :too_small }
  changes
}

fn parse_bound(bound: Str?, alphabet: Alphabet) -> List<u8>? fails Flaw {
  parse(try bound, alphabet)
}

fn parse(key: Str, alphabet: Alphabet) -> List<u8> fails Flaw {
  claim succeeds == is_key(key.bytes, alphabet)
  claim if fails flaw { has_flaw(key.bytes, flaw, alphabet) }
  claim if succeeds { result == alphabet.digits_of(key.bytes) }
  claim if succeeds {
    format.is_key(result, alphabet.base()) and alphabet.spelling_of(result) == key.bytes
  }

  digits = alphabet.decode(key) catch foreign { fail :foreign_character(foreign.at) }
  format.check(digits, alphabet.base())
  digits
}

fn check_tag(tag: Str, alphabet: Alphabet) fails BadTag {
  claim succeeds == is_tag(tag.bytes, alphabet)
  claim if fails flaw { has_tag_flaw(tag.bytes, flaw, alphabet) }

  digits = alphabet.decode(tag) catch foreign { fail :foreign_character(foreign.at) }
  last = digits.last() else fail :empty
  if last == 0 { fail :trailing_zero }
}

fn known(characters: Str) -> Alphabet {
  Alphabet.new(characters) catch _ { panic("a built-in alphabet is valid") }
}
