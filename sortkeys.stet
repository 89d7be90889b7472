// Short string keys for collections that people put in order by hand. Keys sort byte by byte, and
// another always fits before, after or between any of them, so moving an item rewrites only its
// key.

pub module

import ./alphabet as alphabets
import ./ends
import ./format
import ./gap

pub type Alphabet = alphabets.Alphabet
pub type BadAlphabet = alphabets.BadAlphabet
pub type Flaw = format.Flaw
pub type Count = gap.Count

// Why no keys can be made for a pair of bounds.
pub type BadBounds = malformed_lower(Flaw) | malformed_upper(Flaw) | equal | reversed

BadBounds is Shown {
  fn text(self) -> Text {
    match self {
      :malformed_lower(flaw) => "the lower bound is malformed: {flaw}"
      :malformed_upper(flaw) => "the upper bound is malformed: {flaw}"
      :equal => "the bounds are equal, so no key fits between them"
      :reversed => "the lower bound sorts after the upper bound"
    }
  }
}

// The default alphabet.
pub const base62: Alphabet = known("0123456789ABCDEFGHIJKLMNOPQRSTUVWXYZabcdefghijklmnopqrstuvwxyz")

// For places that ignore case when they compare text.
pub const base36: Alphabet = known("0123456789abcdefghijklmnopqrstuvwxyz")

// Returns a key that sorts strictly between two neighbours. Pass none for a side that has no
// neighbour.
pub fn between(lower: Str?, upper: Str?, alphabet: Alphabet = base62) -> Text fails BadBounds {
  batch(lower, upper, 1, alphabet)[0]
}

// Returns `count` keys in increasing order, all strictly between two neighbours. Pass none for a
// side that has no neighbour. In a gap, these are far shorter than keys made one after another.
pub fn batch(lower: Str?, upper: Str?, count: Count, alphabet: Alphabet = base62) -> List<Text>
    fails BadBounds {
  low = parse_bound(lower, alphabet) catch flaw { fail :malformed_lower(flaw) }
  high = parse_bound(upper, alphabet) catch flaw { fail :malformed_upper(flaw) }
  base = alphabet.base()
  keys = match (low, high) {
    (none, none) => ends.first_keys(count, base)
    (some(from), none) => ends.keys_after(from, count, base)
    (none, some(to)) => ends.keys_before(to, count, base)
    (some(from), some(to)) => {
      if from == to { fail :equal }
      if from > to { fail :reversed }
      gap.keys_between(from, to, count, base)
    }
  }

  keys.map(digits => alphabet.encode(digits))
}

// Fails if a text isn't a key of this alphabet, and says why.
pub fn check(key: Str, alphabet: Alphabet = base62) fails Flaw { _ = parse(key, alphabet) }

fn parse_bound(bound: Str?, alphabet: Alphabet) -> List<u8>? fails Flaw {
  parse(try bound, alphabet)
}

fn parse(key: Str, alphabet: Alphabet) -> List<u8> fails Flaw {
  digits = alphabet.decode(key) catch foreign { fail :foreign_character(foreign.at) }
  format.check(digits, alphabet.base())
  digits
}

fn known(characters: Str) -> Alphabet {
  Alphabet.new(characters) catch _ { panic("a built-in alphabet is valid") }
}
