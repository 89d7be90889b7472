import ./tests/helpers { plain_characters }

test "an alphabet needs two characters" {
  expect Alphabet.new(each("", "a")) fails :too_few_characters
  expect Alphabet.new("ab").base() == 2
}

test "an alphabet has to be ASCII, in byte order, with no repeats" {
  expect Alphabet.new("abé") fails :not_ascii(2)
  expect Alphabet.new("abAB") fails :not_ascending(2)
  expect Alphabet.new("abbc") fails :not_ascending(2)
}

fn refusal(characters: Str) -> Text {
  _ = Alphabet.new(characters) catch e { return "{e}" }
  "accepted"
}

test "a refused alphabet's message says what's wrong, and where" {
  expect refusal("a") == "an alphabet needs at least two characters"
  expect refusal("aé") == "the alphabet's character at byte 1 isn't ASCII"
  expect refusal("acb") == "the alphabet's character at byte 2 is repeated or out of byte order"
}

test "all of ASCII is an alphabet" { expect Alphabet.new(plain_characters(128)).base() == 128 }

test "a digit is its character's index" {
  alphabet = Alphabet.new("-az")
  expect alphabet.decode("za-a") == [2, 1, 0, 1]
  expect alphabet.encode([2, 1, 0, 1]) == "za-a"
  expect alphabet.decode("azb") fails ForeignCharacter { at: 2 }
}
