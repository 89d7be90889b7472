// Makes inputs for the tests and the scripts, without calling `between` or `batch`. Scripts can't
// import a .tests file, so this is a plain module.
import sortkeys { Alphabet, check }

pub type Base = Int where 2 <= it <= 128

pub const base62_characters = "0123456789ABCDEFGHIJKLMNOPQRSTUVWXYZabcdefghijklmnopqrstuvwxyz"

// Returns characters whose bytes are their digits.
pub fn plain_characters(base: Base) -> Text { List.filled_by(base, at => u8(at)).utf8_lossy() }

pub fn plain_alphabet(base: Base) -> Alphabet { Alphabet.new(plain_characters(base)) }

// Returns the alphabet of all printable ASCII, from the space to the tilde.
pub fn printable_alphabet() -> Alphabet { Alphabet.new(plain_characters(127)[32..]) }

// Turns any bytes into a key of `plain_alphabet(base)`. Half of the bytes become the lowest or the
// highest digit, since those make the long carries and the long whole parts.
pub fn key_from(bytes: [u8], base: Base) -> Text {
  alphabet = plain_alphabet(base)
  var digits = bytes.map(byte => match byte % 4 {
    0 => u8(0)
    1 => u8(base - 1)
    else => u8((Int(byte) / 2 + base / 2) % base)
  })

  loop {
    check(digits.utf8_lossy(), alphabet) catch _ {
      digits.push(u8(digits.size % 2))
      continue
    }

    return digits.utf8_lossy()
  }
}

// Returns every text of 1 to `size` characters.
fn all_texts(characters: Str, size: Int) -> List<Text> {
  var all = List<Text>(), texts: List<Text> = [""]
  for _ in 0..size {
    texts = texts.flat_map(text => characters.char_list().map(next => "{text}{next}"))
    all.extend(texts)
  }

  all
}

// Returns every key of up to `size` characters, in order.
pub fn all_keys(characters: Str, size: Int) -> List<Text> {
  alphabet = Alphabet.new(characters)
  all_texts(characters, size).filter(text => is_valid(text, alphabet)).sorted()
}

// Returns every tag of up to `size` characters.
pub fn all_tags(characters: Str, size: Int) -> List<Text> {
  all_texts(characters, size).filter(text => not text.ends_with(characters[..1]))
}

fn is_valid(text: Str, alphabet: Alphabet) -> Bool {
  check(text, alphabet) catch _ { return false }
  true
}

// Returns a million short keys and then a long one. A repair compares every item with the last, and
// mustn't pay for its length each time. The first three are the ones that stay, since a batch
// between V and the last would need a million long keys.
pub fn ending_in_long_key(zeros: Int) -> List<Text?> {
  var keys: List<Text?> = ["W0", "W1", "W2"]
  keys.grow_by(1_000_000, "V")
  keys.push("V" + "0".repeat(zeros) + "1")
  keys
}

// Each is a count of zeros for `ending_in_long_key`, and a limit just above that key's length.
pub const close_limits: List<(Int, Int)> = [
  (9_998, 10_049),
  (9_998, 10_048),
  (9_998, 10_010),
  (99_998, 100_048),
]
