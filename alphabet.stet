// Converts between a key's text and its digits. A digit is a character's index in the alphabet,
// so digits sort as their characters do.

// The largest alphabet is all of ASCII.
internal const max_base = 128

// The number of characters in an alphabet.
internal type Base = Int where 2 <= it <= max_base

// The characters that keys are made of.
pub type Alphabet { characters: List<u8> } where 2 <= characters.size <= max_base
  claim is_ascending_ascii(@characters)

// Why some characters can't be an alphabet. Each number is a byte offset.
pub type BadAlphabet = too_few_characters | not_ascii(Int) | not_ascending(Int)

BadAlphabet is Shown {
  fn text(self) -> Text {
    match self {
      :too_few_characters => "an alphabet needs at least two characters"
      :not_ascii(at) => "the alphabet's character at byte {at} isn't ASCII"
      :not_ascending(at) => "the alphabet's character at byte {at} is repeated or out of byte order"
    }
  }
}

// Makes an alphabet of two or more ASCII characters, given in ascending byte order. Any other order
// is refused rather than sorted, since its author may expect keys to sort in that order.
pub fn Alphabet.new(characters: Str) -> Alphabet fails BadAlphabet {
  claim never panics
  claim succeeds == (characters.size >= 2 and is_ascending_ascii(characters.bytes))
  claim if succeeds { result.characters == characters.bytes }
  claim if fails reason { is_first_mistake(reason, characters.bytes) }

  for at, byte in characters.bytes {
    // Everything so far is fine, so a mistake here is the first.
    invariant is_ascending_ascii(characters.bytes[..at])
    invariant at == 0 or characters[at - 1] >= at - 1

    if byte >= 128 { fail :not_ascii(at) }
    if at > 0 and byte <= characters[at - 1] { fail :not_ascending(at) }
  }

  if characters.size < 2 { fail :too_few_characters }
  Alphabet { characters: copy characters.bytes }
}

internal fn Alphabet.base(self) -> Base { @characters.size }

internal data ForeignCharacter { at: Int }

internal fn Alphabet.decode(self, text: Str) -> List<u8> fails ForeignCharacter {
  claim succeeds == @covers(text.bytes)
  claim if succeeds { result == @digits_of(text.bytes) }
  claim if fails foreign { @is_first_foreign(text.bytes, foreign.at) }

  var digits = List<u8>()
  for at, byte in text.bytes {
    digit = @characters.find(byte) else fail ForeignCharacter { at }
    digits.push(u8(digit))
  }

  digits
}

internal fn Alphabet.encode(self, digits: [u8]) -> Text {
  require digits.all(digit => digit < @base())
  claim result.bytes == @spelling_of(digits)

  var text = ""
  for digit in digits { text.push(@characters[digit]) }

  text
}

// The claims are written in terms of these definitions.

spec fn is_ascending_ascii(bytes: [u8]) -> Bool {
  every j in 0..bytes.size {
    bytes[j] < 128 and every i in 0..j { bytes[i] < bytes[j] }
  }
}

spec fn is_first_mistake(reason: BadAlphabet, bytes: [u8]) -> Bool {
  match reason {
    :too_few_characters => bytes.size < 2
    :not_ascii(at) => 0 <= at < bytes.size and is_ascending_ascii(bytes[..at]) and bytes[at] >= 128
    :not_ascending(at) =>
      0 < at < bytes.size and is_ascending_ascii(bytes[..at]) and bytes[at] <= bytes[at - 1]
  }
}

internal spec fn are_digits(digits: [u8], base: Int) -> Bool {
  every digit in digits { digit < base }
}

internal spec fn Alphabet.covers(self, text: [u8]) -> Bool {
  every byte in text { @characters.has(byte) }
}

internal spec fn Alphabet.is_first_foreign(self, text: [u8], at: Int) -> Bool {
  0 <= at < text.size and @covers(text[..at]) and not @characters.has(text[at])
}

internal spec fn Alphabet.digits_of(self, text: [u8]) -> [u8] {
  text.map(byte => u8(@characters.find(byte) else 0))
}

internal spec fn Alphabet.spelling_of(self, digits: [u8]) -> [u8] {
  digits.map(digit => @characters.get(digit) else 0)
}

internal proof fn digits_read_back(alphabet: Alphabet, digits: [u8]) {
  require are_digits(digits, alphabet.base())
  claim alphabet.covers(alphabet.spelling_of(digits))
  claim alphabet.digits_of(alphabet.spelling_of(digits)) == digits
}

internal proof fn spelling_keeps_order(alphabet: Alphabet, a: [u8], b: [u8]) {
  require are_digits(a, alphabet.base()), are_digits(b, alphabet.base())
  claim (alphabet.spelling_of(a) < alphabet.spelling_of(b)) == (a < b)

  if a.size > 0 and b.size > 0 and a[0] == b[0] { spelling_keeps_order(alphabet, a[1..], b[1..]) }
}
