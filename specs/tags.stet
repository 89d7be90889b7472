// The definitions that the claims of `between_tagged` are written in.

part of sortkeys

// Whether a text is one or more characters of the alphabet, and doesn't end in its first.
pub spec fn is_tag(text: [u8], alphabet: Alphabet) -> Bool {
  not text.is_empty() and alphabet.covers(text) and not text.ends_with(alphabet.spelling_of([0]))
}

// Whether this is what's wrong with a tag. A foreign character comes before a bad ending.
pub spec fn has_tag_flaw(text: [u8], flaw: BadTag, alphabet: Alphabet) -> Bool {
  match flaw {
    :empty => text.is_empty()
    :foreign_character(at) => alphabet.is_first_foreign(text, at)
    :trailing_zero => alphabet.covers(text) and text.ends_with(alphabet.spelling_of([0]))
  }
}
