// Tries keys that end with a writer's tag.
import sortkeys { Alphabet, BadBounds, BadTag, base36, between, between_tagged, check, repair }

test "a tag follows the key that the request gets without one" {
  expect between_tagged(none, none, "a7") == "Va7"
  expect between(none, none) == "V"
  expect between_tagged("5", "60", "07", Alphabet.new("0123456789")) == "5507"
}

test "two writers who fill one gap get different keys, with room between them" {
  expect between_tagged("V", "W0", "ann") == "VVann"
  expect between_tagged("V", "W0", "joe") == "VVjoe"
  expect between_tagged("VVann", "VVjoe", "cy") == "VVfcy"
}

test "tags don't pile up at the ends of a list" {
  expect between_tagged("Va7", none, "a7") == "W0a7"
  expect between_tagged("W0a7", none, "a7") == "W1a7"
  expect between_tagged(none, "Va7", "a7") == "Uza7"
}

test "a tagged key is an ordinary key" {
  check("VVann")
  expect repair(["V", "VVann", "VVfcy", "VVjoe", "W0"]).is_empty()
}

test "a tag that would reach or pass the upper bound follows a lower key" {
  expect between("Uza7", "Va7") == "V"
  expect between_tagged("Uza7", "Va7", "a7") == "Uzna7"
  expect between_tagged("Uza7", "Va7", "a71") == "Uzna71"
  expect between_tagged("Uza7", "Va7", "joe") == "Uznjoe"
  expect between_tagged("V", "V11", "ann") == "V0Vann"
}

test "a tag that stops short of the upper bound follows the usual key" {
  expect between_tagged("Uza7", "Va7", "a6z") == "Va6z"
  expect between_tagged("Uza7", "Va7", "a") == "Va"
}

// If V1 were padded with zeros to make room for `ann`, these writers would both get V10ann.
test "a tag that doesn't fit can't be taken for a longer one that does" {
  expect between_tagged("V", "V11", "0ann") == "V10ann"
  expect between_tagged("V", "V11", "ann") != "V10ann"
}

test "a bad tag's flaw is named" {
  expect between_tagged("V", "W0", "") fails BadTag.empty
  expect between_tagged("V", "W0", each("a0", "0")) fails BadTag.trailing_zero
  expect between_tagged("V", "W0", each("a-0", "a--")) fails BadTag.foreign_character(1)
  expect between_tagged("V", "W0", "é") fails BadTag.foreign_character(0)
  expect between_tagged(none, none, "A", base36) fails BadTag.foreign_character(0)
}

test "the ending that's refused is the alphabet's own first character" {
  alphabet = Alphabet.new("-01")
  expect between_tagged(none, none, "1-", alphabet) fails BadTag.trailing_zero
  expect between_tagged(none, none, "-0", alphabet) == "0-0"
}

test "bad bounds are reported before a bad tag" {
  tag = each("a0", "", "-", "ann")
  expect between_tagged("V", "V", tag) fails BadBounds.equal
  expect between_tagged("W0", "V", tag) fails BadBounds.reversed
  expect between_tagged("W", "-", tag) fails BadBounds.malformed_lower(:too_short)
  expect between_tagged(none, "V0", tag) fails BadBounds.malformed_upper(:trailing_zero)
}

fn refusal(tag: Str) -> Text {
  between_tagged("V", "W0", tag) catch e { "{e}" }
}

test "a refusal says what's wrong with the tag" {
  expect refusal("") == "the tag is empty"
  expect refusal("a-0") == "the tag's character at byte 1 isn't in the alphabet"
  expect refusal("a0") == "the tag ends in the alphabet's first character"
}
