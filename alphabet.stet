// Converts between a key's text and its digits. A digit is a character's position in the alphabet,
// so digits sort as their characters do.

// The number of characters in an alphabet. ASCII has 128.
internal type Base = Int where 2 <= it <= 128

// The characters that keys are made of.
pub type Alphabet { characters: List<u8> } where 2 <= characters.size <= 128

// Why some characters can't be an alphabet. Each number is a byte offset.
pub type BadAlphabet = too_few_characters | not_ascii(Int) | not_ascending(Int)

BadAlphabet is Shown {
  fn text(self) -> Text {
    match self {
      :too_few_characters => "an alphabet needs at least two characters"
      :not_ascii(at) => "the alphabet's character at byte {at} isn't ASCII"
      :not_ascending(at) => "the alphabet's character at byte {at} is repeated or out of byte order"
    }
  }
}

// Makes an alphabet of two or more ASCII characters, given in ascending byte order. Any other order
// is refused rather than sorted, since its author may expect keys to sort in that order.
pub fn Alphabet.new(characters: Str) -> Alphabet fails BadAlphabet {
  for at, byte in characters.bytes {
    if byte >= 128 { fail :not_ascii(at) }
    if at > 0 and byte <= characters[at - 1] { fail :not_ascending(at) }
  }

  if characters.size < 2 { fail :too_few_characters }
  Alphabet { characters: copy characters.bytes }
}

internal fn Alphabet.base(self) -> Base { @characters.size }

internal data ForeignCharacter { at: Int }

internal fn Alphabet.decode(self, text: Str) -> List<u8> fails ForeignCharacter {
  var digits = List<u8>()
  for at, byte in text.bytes {
    digit = @characters.find(byte) else fail ForeignCharacter { at }
    digits.push(u8(digit))
  }

  digits
}

internal fn Alphabet.encode(self, digits: [u8]) -> Text {
  var text = ""
  for digit in digits { text.push(@characters[digit]) }
  text
}
