// Short string keys for collections that people put in order by hand. Keys sort byte by byte, and
// another always fits before, after or between any of them, so moving an item rewrites only its
// key.

pub module

part proofs/fewest, proofs/sortkeys, proofs/tags

import ./alphabet as alphabets
import ./choice
import ./ends
import ./format
import ./gap
import ./numbers
import ./positions
import ./room

pub type Alphabet = alphabets.Alphabet
pub type BadAlphabet = alphabets.BadAlphabet
pub type Flaw = format.Flaw
pub type Count = gap.Count

// Why no keys can be made for a pair of bounds.
pub type BadBounds = malformed_lower(Flaw) | malformed_upper(Flaw) | equal | reversed

BadBounds is Shown {
  fn text(self) -> Text {
    match self {
      :malformed_lower(flaw) => "the lower bound is malformed: {flaw}"
      :malformed_upper(flaw) => "the upper bound is malformed: {flaw}"
      :equal => "the bounds are equal, so no key fits between them"
      :reversed => "the lower bound sorts after the upper bound"
    }
  }
}

// Why a text can't be a writer's tag.
pub type BadTag =
  | empty
  // The byte at this offset isn't in the alphabet.
  | foreign_character(Int)
  // It ends in the alphabet's first character, which a key's fraction can't.
  | trailing_zero

BadTag is Shown {
  fn text(self) -> Text {
    match self {
      :empty => "the tag is empty"
      :foreign_character(at) => "the tag's character at byte {at} isn't in the alphabet"
      :trailing_zero => "the tag ends in the alphabet's first character"
    }
  }
}

// A new key for the item at this position of a list, counting from 0.
pub data Change { position: Size, key: Text }

// Why a list can't be repaired.
pub type BadLimit = too_small

BadLimit is Shown {
  fn text(self) -> Text { "the limit on a key's length is too small for this list" }
}

// The default alphabet.
pub const base62: Alphabet = known("0123456789ABCDEFGHIJKLMNOPQRSTUVWXYZabcdefghijklmnopqrstuvwxyz")

// For places that ignore case when they compare text.
pub const base36: Alphabet = known("0123456789abcdefghijklmnopqrstuvwxyz")

// Returns a key that sorts strictly between two neighbours. Pass none for a side that has no
// neighbour.
pub fn between(lower: Str?, upper: Str?, alphabet: Alphabet = base62) -> Text fails BadBounds
    uses nothing {
  claim never panics
  claim terminates
  claim succeeds == are_good_bounds(lower, upper, alphabet)
  claim if fails reason { is_first_reason(reason, lower, upper, alphabet) }
  claim if succeeds {
    is_key(result.bytes, alphabet) and is_between(result, lower, upper)
  }

  claim if succeeds and lower is some(from) and upper is some(to) {
    result.size <= max(from.size, to.size) + 1
  }

  claim if succeeds and (lower is none or upper is none) {
    result.size <= end_size_limit(lower else upper, 1, alphabet)
  }

  claim if succeeds { is_placed(result.bytes, 0, 1, lower, upper, alphabet) }

  batch(lower, upper, 1, alphabet)[0]
}

// Returns a key that sorts strictly between two neighbours and ends with a writer's tag, so that
// writers with different tags who fill the same gap get different keys. It's the key that `between`
// gives, followed by the tag, unless that would reach the upper neighbour. Then the tag follows a
// lower key.
pub fn between_tagged(lower: Str?, upper: Str?, tag: Str, alphabet: Alphabet = base62) -> Text
    fails BadBounds | BadTag uses nothing {
  claim never panics
  claim terminates
  claim succeeds == (are_good_bounds(lower, upper, alphabet) and is_tag(tag.bytes, alphabet))
  claim if fails BadBounds(reason) { is_first_reason(reason, lower, upper, alphabet) }
  claim if fails BadTag(flaw) {
    are_good_bounds(lower, upper, alphabet) and has_tag_flaw(tag.bytes, flaw, alphabet)
  }

  claim if succeeds {
    is_key(result.bytes, alphabet) and is_between(result, lower, upper) and result.ends_with(tag)
  }

  // It's the untagged key and the tag wherever those fit, which they always do at an end.
  claim if succeeds {
    plain = between(lower, upper, alphabet)
    if lower is not none and upper is some(to) and plain.bytes + tag.bytes >= to.bytes {
      result.bytes == between(lower, plain, alphabet).bytes + tag.bytes and result < plain
    } else {
      result.bytes == plain.bytes + tag.bytes
    }
  }

  claim if succeeds and lower is some(from) and upper is some(to) {
    result.size <= max(from.size, to.size) + 1 + tag.size
  }

  untagged = between(lower, upper, alphabet)
  check_tag(tag, alphabet)
  key = untagged + tag
  proof tag_makes_a_key(untagged.bytes, tag.bytes, alphabet)

  // This only happens if the upper bound begins with the untagged key. Padding that key wouldn't
  // do, since the padding and this tag could spell another writer's tag. So we go below it, where
  // every tag fits.
  if upper is some(to) and key >= to {
    proof only_a_prefix_is_passed(untagged.bytes, tag.bytes, to.bytes)
    proof prefix_is_in_a_gap(untagged, lower, to, alphabet)
    below = between(lower, untagged, alphabet)

    // The untagged key doesn't begin with this one, so no tag can carry this one up to it.
    proof lower_key_is_no_prefix(below, untagged, lower, to, alphabet)
    proof only_a_prefix_is_passed(below.bytes, tag.bytes, untagged.bytes)
    return below + tag
  }

  key
}

// Returns `count` keys in increasing order, all strictly between two neighbours. Pass none for a
// side that has no neighbour. In a gap, these are far shorter than keys made one after another.
pub fn batch(lower: Str?, upper: Str?, count: Count, alphabet: Alphabet = base62) -> List<Text>
    fails BadBounds uses nothing {
  claim never panics
  claim terminates
  claim succeeds == are_good_bounds(lower, upper, alphabet)
  claim if fails reason { is_first_reason(reason, lower, upper, alphabet) }
  claim if succeeds { result.size == count }
  claim if succeeds {
    every key in result {
      is_key(key.bytes, alphabet) and is_between(key, lower, upper)
    }
  }

  claim if succeeds {
    every j in 0..result.size {
      every i in 0..j { result[i] < result[j] }
    }
  }

  claim if succeeds and lower is some(from) and upper is some(to) {
    every key in result {
      gap.is_short(key.size, max(from.size, to.size), count, alphabet.base())
    }
  }

  claim if succeeds and (lower is none or upper is none) {
    every key in result {
      key.size <= end_size_limit(lower else upper, count, alphabet)
    }
  }

  claim if succeeds {
    every index in 0..count {
      is_placed(result[index].bytes, index, count, lower, upper, alphabet)
    }
  }

  low = parse_bound(lower, alphabet) catch flaw { fail :malformed_lower(flaw) }
  high = parse_bound(upper, alphabet) catch flaw { fail :malformed_upper(flaw) }
  base = alphabet.base()
  keys = match (low, high) {
    (none, none) => ends.first_keys(count, base)
    (some(from), none) => ends.keys_after(from, count, base)
    (none, some(to)) => ends.keys_before(to, count, base)
    (some(from), some(to)) => {
      proof alphabets.spelling_keeps_order(alphabet, from, to)
      if from == to { fail :equal }
      if from > to { fail :reversed }
      gap.keys_between(from, to, count, base)
    }
  }

  proof spelling_keeps_rules(keys, low, high, alphabet)
  keys.map(digits => alphabet.encode(digits))
}

// Fails if a text isn't a key of this alphabet, and says why.
pub fn check(key: Str, alphabet: Alphabet = base62) fails Flaw uses nothing {
  claim never panics
  claim succeeds == is_key(key.bytes, alphabet)
  claim if fails flaw { has_flaw(key.bytes, flaw, alphabet) }

  _ = parse(key, alphabet)
}

// Takes a list's keys in the order that its items should have, and returns the fewest changes that
// make them valid and strictly increasing, in order of position. Save the changes together, since a
// new key may equal one that another changed item still holds. With a limit, no key of the
// repaired list has more characters than that.
//
// A repair needs the whole list. Given one page of it, a new key may reach or pass another page's.
//
// Nobody else may write to the list from when it's read until the changes are saved. An insert or
// move that was prepared from the old keys must ask again, or it can land in the wrong place.
pub fn repair(keys: [Text?], alphabet: Alphabet = base62, limit: Int? = none) -> List<Change>
    fails BadLimit uses nothing {
  spec most = limit else Int.max_value()
  claim never panics
  claim terminates
  claim if limit is none or keys.is_empty() { succeeds }
  claim if succeeds { is_sound(saved(keys, result), alphabet, most) }
  claim if succeeds { is_repair(result, keys, alphabet, most) }
  claim if is_sound(keys, alphabet, most) { succeeds and result.is_empty() }

  // It's only refused if the rules allow nothing, and nothing that they allow is better.
  claim every other: List<Change> {
    if is_repair(other, keys, alphabet, most) {
      succeeds
        and result.size <= other.size
        and choice.is_no_worse(unchanged(result, keys.size), unchanged(other, keys.size))
    }
  }

  items = items_of(keys, alphabet, limit)
  kept = items.kept_positions()
  proof chain_has_good_bounds(items, kept, keys, alphabet)
  changes = refill(keys, kept, alphabet)
  proof refill_is_repair(changes, kept, keys, alphabet, most)
  prove every other: List<Change> {
    if is_repair(other, keys, alphabet, most) { is_as_good(changes, other, keys.size, most) }
  } by {
    refill_is_best(changes, other, items, kept, keys, alphabet)
  }

  proof if is_sound(keys, alphabet, most) { nothing_repairs_a_sound_list(keys, alphabet, most) }

  // Keys are only kept where they leave room, but keeping none of them may not fit either.
  if limit is some(size) and changes.any(change => change.key.size > size) { fail :too_small }
  changes
}

fn items_of(keys: [Text?], alphabet: Alphabet, limit: Int?) -> choice.Items {
  claim result.limit == (limit else Int.max_value()) and are_items_of(result, keys, alphabet)

  // No text is as long as the largest Int, so that's the same as no limit.
  most = limit else Int.max_value()
  choice.Items.new(keys.map(key => keepable(key, alphabet, most)), most, alphabet.base())
}

// Returns a key's digits, or none if the key has to be replaced whatever its neighbours are.
fn keepable(key: Str?, alphabet: Alphabet, limit: Int) -> List<u8>? {
  claim (result is not none)
    == (key is some(text) and is_key(text.bytes, alphabet) and text.size <= limit)
  claim if result is some(digits) {
    key is some(text) and digits == alphabet.digits_of(text.bytes)
  }

  text = try key
  if text.size > limit { return none }
  parse(text, alphabet) catch _ { none }
}

// Gives a batch to each run of the items that aren't kept.
fn refill(keys: [Text?], kept: [Size], alphabet: Alphabet) -> List<Change> {
  proved require can_stay(kept, keys, alphabet)
  claim is_refill(result, kept, kept.size + 1, keys, alphabet)

  var changes = List<Change>()
  for run in 0..kept.size + 1 {
    // The earlier runs have their batches, and nothing else has changed.
    invariant is_refill(changes, kept, run, keys, alphabet)

    from = if run == 0 { 0 } else { kept[run - 1] + 1 }
    to = if run == kept.size { keys.size } else { kept[run] }
    if from == to { continue }
    lower: Str? = if from == 0 { none } else { keys[from - 1] }
    upper: Str? = if to == keys.size { none } else { keys[to] }
    made = batch(lower, upper, to - from, alphabet) catch _ { panic("kept keys are good bounds") }
    spec before = changes
    spec batched = made
    for offset, key in take made { changes.push(Change { position: from + offset, key }) }

    proof refill_grows(changes, before, batched, kept, run, keys, alphabet)
  }

  changes
}

fn parse_bound(bound: Str?, alphabet: Alphabet) -> List<u8>? fails Flaw {
  parse(try bound, alphabet)
}

fn parse(key: Str, alphabet: Alphabet) -> List<u8> fails Flaw {
  claim succeeds == is_key(key.bytes, alphabet)
  claim if fails flaw { has_flaw(key.bytes, flaw, alphabet) }
  claim if succeeds { result == alphabet.digits_of(key.bytes) }
  claim if succeeds {
    format.is_key(result, alphabet.base()) and alphabet.spelling_of(result) == key.bytes
  }

  digits = alphabet.decode(key) catch foreign { fail :foreign_character(foreign.at) }
  format.check(digits, alphabet.base())
  digits
}

fn check_tag(tag: Str, alphabet: Alphabet) fails BadTag {
  claim succeeds == is_tag(tag.bytes, alphabet)
  claim if fails flaw { has_tag_flaw(tag.bytes, flaw, alphabet) }

  digits = alphabet.decode(tag) catch foreign { fail :foreign_character(foreign.at) }
  last = digits.last() else fail :empty
  if last == 0 { fail :trailing_zero }
}

fn known(characters: Str) -> Alphabet {
  Alphabet.new(characters) catch _ { panic("a built-in alphabet is valid") }
}

// The claims are written in terms of these definitions.

// Whether a text is a valid key. format.stet describes the format.
pub spec fn is_key(text: [u8], alphabet: Alphabet) -> Bool {
  alphabet.covers(text) and format.is_key(alphabet.digits_of(text), alphabet.base())
}

// Whether a text is a valid key that has no fraction.
pub spec fn is_whole(text: [u8], alphabet: Alphabet) -> Bool {
  alphabet.covers(text) and positions.is_whole(alphabet.digits_of(text), alphabet.base())
}

pub spec fn are_good_bounds(lower: Str?, upper: Str?, alphabet: Alphabet) -> Bool {
  (if lower is some(from) { is_key(from.bytes, alphabet) })
    and (if upper is some(to) { is_key(to.bytes, alphabet) })
    and (if lower is some(from) and upper is some(to) { from < to })
}

// Whether this is what's wrong with a text. A foreign character comes before any other flaw.
pub spec fn has_flaw(text: [u8], flaw: Flaw, alphabet: Alphabet) -> Bool {
  if flaw is :foreign_character(at) {
    alphabet.is_first_foreign(text, at)
  } else {
    alphabet.covers(text) and format.has_flaw(alphabet.digits_of(text), flaw, alphabet.base())
  }
}

// Whether this is the first thing wrong with the bounds: the lower, the upper, and then their
// order.
pub spec fn is_first_reason(
  reason: BadBounds,
  lower: Str?,
  upper: Str?,
  alphabet: Alphabet,
) -> Bool {
  is_lower_valid = are_good_bounds(lower, none, alphabet)
  are_both_valid = is_lower_valid and are_good_bounds(none, upper, alphabet)
  match reason {
    :malformed_lower(flaw) => lower is some(from) and has_flaw(from.bytes, flaw, alphabet)
    :malformed_upper(flaw) =>
      is_lower_valid and upper is some(to) and has_flaw(to.bytes, flaw, alphabet)
    :equal => are_both_valid and lower is some(from) and upper is some(to) and from == to
    :reversed => are_both_valid and lower is some(from) and upper is some(to) and from > to
  }
}

// Whether a text is one or more characters of the alphabet, and doesn't end in its first.
pub spec fn is_tag(text: [u8], alphabet: Alphabet) -> Bool {
  not text.is_empty() and alphabet.covers(text) and not text.ends_with(alphabet.spelling_of([0]))
}

// Whether this is what's wrong with a tag. A foreign character comes before a bad ending.
pub spec fn has_tag_flaw(text: [u8], flaw: BadTag, alphabet: Alphabet) -> Bool {
  match flaw {
    :empty => text.is_empty()
    :foreign_character(at) => alphabet.is_first_foreign(text, at)
    :trailing_zero => alphabet.covers(text) and text.ends_with(alphabet.spelling_of([0]))
  }
}

pub spec fn is_between(key: Str, lower: Str?, upper: Str?) -> Bool {
  (if lower is some(from) { from < key }) and (if upper is some(to) { key < to })
}

// Whether a key is where the one at this index of a batch belongs: at its even share of a gap, or
// else among consecutive whole keys that adjoin the bound's whole part or surround the middle.
pub spec fn is_placed(
  key: [u8],
  index: Int,
  count: Int,
  lower: Str?,
  upper: Str?,
  alphabet: Alphabet,
) -> Bool {
  if lower is some(from) and upper is some(to) {
    low = alphabet.digits_of(from.bytes)
    high = alphabet.digits_of(to.bytes)
    return gap.is_at_share(alphabet.digits_of(key), index, count, low, high, alphabet.base())
  }

  first = match (lower, upper) {
    (some(from), _) => position(from.bytes, alphabet) + 1
    (none, some(to)) => position(to.bytes, alphabet) - count
    (none, none) => -((count - 1) / 2)
  }

  is_whole(key, alphabet) and position(key, alphabet) == first + index
}

// The longest that any of `count` keys gets, when they're counted from this bound or from none.
pub spec fn end_size_limit(bound: Str?, count: Int, alphabet: Alphabet) -> Int {
  positions.size_limit(if bound is some(key) { key.size } else { 0 }, count, alphabet.base())
}

// How many whole parts a key's own is above the middle one. positions.stet numbers them.
pub spec fn position(key: [u8], alphabet: Alphabet) -> Int {
  positions.position(alphabet.digits_of(key), alphabet.base())
}

// A list's keys once these changes are saved.
pub spec fn saved(keys: [Text?], changes: [Change]) -> [Text?] {
  range_list(0, keys.size)
    .map(at => if changes.first_where(change => change.position == at) is some(change) {
      some(change.key)
    } else {
      key_at(keys, at)
    })
}

// Whether every item has a valid key that's within the limit, and sorts after the one before.
pub spec fn is_sound(keys: [Text?], alphabet: Alphabet, limit: Int) -> Bool {
  every at in 0..keys.size {
    keys[at] is some(key)
      and is_key(key.bytes, alphabet)
      and key.size <= limit
      and is_between(key, key_at(keys, at - 1), none)
  }
}

// The positions that no change names, in order.
pub spec fn unchanged(changes: [Change], size: Int) -> [Int] {
  range_list(0, size).filter(at => not is_changed(changes, at))
}

// Whether the rules allow these changes: they're in order of position, they make the list sound,
// and each run of them is the batch between the keys that stay on either side.
pub spec fn is_repair(changes: [Change], keys: [Text?], alphabet: Alphabet, limit: Int) -> Bool {
  kept = unchanged(changes, keys.size)
  are_in_order(changes, keys.size)
    and is_sound(saved(keys, changes), alphabet, limit)
    and every run in 0..=kept.size {
      holds_batch(
        changes,
        run_start(kept, run, keys.size),
        run_end(kept, run, keys.size),
        keys,
        alphabet,
      )
    }
}

spec fn is_changed(changes: [Change], at: Int) -> Bool {
  changes.any(change => change.position == at)
}

spec fn are_in_order(changes: [Change], size: Int) -> Bool {
  every j in 0..changes.size {
    changes[j].position < size and every i in 0..j { changes[i].position < changes[j].position }
  }
}

// Whether the changes to a range of positions are the batch between the keys just outside it.
spec fn holds_batch(
  changes: [Change],
  from: Int,
  to: Int,
  keys: [Text?],
  alphabet: Alphabet,
) -> Bool {
  every change in changes {
    if from <= change.position < to {
      is_placed(
        change.key.bytes,
        change.position - from,
        to - from,
        key_at(keys, from - 1),
        key_at(keys, to),
        alphabet,
      )
    }
  }
}

// There's a run, which may be empty, before each kept item and after the last.
spec fn run_start(kept: [Int], run: Int, size: Int) -> Int {
  if run <= 0 { 0 } else { run_end(kept, run - 1, size) + 1 }
}

spec fn run_end(kept: [Int], run: Int, size: Int) -> Int { kept.get(run) else size }

spec fn key_at(keys: [Text?], at: Int) -> Text? {
  if 0 <= at < keys.size { keys[at] } else { none }
}

// What's true of a batch's digits is true of its texts.
proof fn spelling_keeps_rules(
  keys: [List<u8>],
  low: List<u8>?,
  high: List<u8>?,
  alphabet: Alphabet,
) {
  require format.are_rising_keys(keys, alphabet.base())
  require if low is some(from) {
    format.is_key(from, alphabet.base()) and every key in keys { from < key }
  }

  require if high is some(to) {
    format.is_key(to, alphabet.base()) and every key in keys { key < to }
  }

  claim every key in keys {
    is_key(alphabet.spelling_of(key), alphabet)
      and alphabet.digits_of(alphabet.spelling_of(key)) == key
  } by {
    // A key's text reads back as the digits that it was made from.
    alphabets.digits_read_back(alphabet, key)
  }

  claim every key in keys {
    if low is some(from) { alphabet.spelling_of(from) < alphabet.spelling_of(key) }
  } by {
    if low is some(from) { alphabets.spelling_keeps_order(alphabet, from, key) }
  }

  claim every key in keys {
    if high is some(to) { alphabet.spelling_of(key) < alphabet.spelling_of(to) }
  } by {
    // Texts sort as their digits do.
    if high is some(to) { alphabets.spelling_keeps_order(alphabet, key, to) }
  }

  claim every j in 0..keys.size {
    every i in 0..j {
      alphabet.spelling_of(keys[i]) < alphabet.spelling_of(keys[j])
    }
  } by {
    // The same goes for any two keys of the batch.
    alphabets.spelling_keeps_order(alphabet, keys[i], keys[j])
  }
}
