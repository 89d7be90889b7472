// Short string keys for collections that people put in order by hand. Keys sort byte by byte, and
// another always fits before, after or between any of them, so moving an item rewrites only its
// key.

pub module

import ./alphabet as alphabets

pub type Alphabet = alphabets.Alphabet
pub type BadAlphabet = alphabets.BadAlphabet

// The default alphabet.
pub const base62: Alphabet = known("0123456789ABCDEFGHIJKLMNOPQRSTUVWXYZabcdefghijklmnopqrstuvwxyz")

// For places that ignore case when they compare text.
pub const base36: Alphabet = known("0123456789abcdefghijklmnopqrstuvwxyz")

fn known(characters: Str) -> Alphabet {
  Alphabet.new(characters) catch _ { panic("a built-in alphabet is valid") }
}
