// Makes keys to use as bounds, without calling `between` or `batch`.
import sortkeys { Alphabet, check }

pub type Base = Int where 2 <= it <= 128

// Returns an alphabet in which each character's byte is its digit.
pub fn plain_alphabet(base: Base) -> Alphabet {
  Alphabet.new(List.filled_by(base, at => u8(at)).utf8_lossy())
}

// Turns any bytes into a key of `plain_alphabet(base)`. Half of the bytes become the lowest or the
// highest digit, since those make the long carries and the long whole parts.
pub fn key_from(bytes: [u8], base: Base) -> Text {
  alphabet = plain_alphabet(base)
  var digits = bytes.map(byte => match byte % 4 {
    0 => u8(0)
    1 => u8(base - 1)
    else => u8((Int(byte) / 2 + base / 2) % base)
  })

  loop {
    check(digits.utf8_lossy(), alphabet) catch _ {
      digits.push(u8(digits.size % 2))
      continue
    }

    return digits.utf8_lossy()
  }
}

// Returns every key of up to `size` characters, in order.
pub fn all_keys(characters: Str, size: Int) -> List<Text> {
  alphabet = Alphabet.new(characters)
  var keys = List<Text>(), texts: List<Text> = [""]
  for _ in 0..size {
    texts = texts.flat_map(text => characters.char_list().map(next => "{text}{next}"))
    for text in texts {
      check(text, alphabet) catch _ { continue }
      keys.push(text)
    }
  }

  keys.sorted()
}
