// Short string keys for collections that people put in order by hand. Keys sort byte by byte, and
// another always fits before, after or between any of them, so moving an item rewrites only its
// key.

pub module

import ./alphabet as alphabets
import ./format

pub type Alphabet = alphabets.Alphabet
pub type BadAlphabet = alphabets.BadAlphabet
pub type Flaw = format.Flaw

// The default alphabet.
pub const base62: Alphabet = known("0123456789ABCDEFGHIJKLMNOPQRSTUVWXYZabcdefghijklmnopqrstuvwxyz")

// For places that ignore case when they compare text.
pub const base36: Alphabet = known("0123456789abcdefghijklmnopqrstuvwxyz")

// Fails if a text isn't a key of this alphabet, and says why.
pub fn check(key: Str, alphabet: Alphabet = base62) fails Flaw { _ = parse(key, alphabet) }

fn parse(key: Str, alphabet: Alphabet) -> List<u8> fails Flaw {
  digits = alphabet.decode(key) catch foreign { fail :foreign_character(foreign.at) }
  format.check(digits, alphabet.base())
  digits
}

fn known(characters: Str) -> Alphabet {
  Alphabet.new(characters) catch _ { panic("a built-in alphabet is valid") }
}
