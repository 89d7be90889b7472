test "the built-in alphabets have the sizes in their names" {
  expect base62.base() == 62 and base36.base() == 36
}

test "whole keys and keys with fractions are valid" {
  check(each("V", "V1", "V01", "W0", "Wz", "W0V", "X00", "U0", "Tzz"))
  check("i", base36)
}

test "a malformed key's flaw is named" {
  expect check("") fails :empty
  expect check("W-") fails :foreign_character(1)
  expect check("Vé") fails :foreign_character(1)
  expect check("V", base36) fails :foreign_character(0)
  expect check(each("W", "X0", "U", "0", "z")) fails :too_short
  expect check(each("V0", "W00", "W1V0")) fails :trailing_zero
}

test "no key is made of just the lowest character, or just the highest" {
  expect check(each("0", "z").repeat(each(1..100))) fails :too_short
}

// Keys are stored, and writers on different versions have to agree, so these mustn't change.
test "a key is made for each kind of place" {
  expect between(none, none) == "V"
  expect between("V", none) == "W0"
  expect between(none, "V") == "Uz"
  expect between("V", "W0") == "VV"
  expect between("Wz", none) == "X00"
  expect between(none, none, base36) == "i"
  expect between("100", "101", Alphabet.new("01")) == "1001"
}

test "a batch is made for each kind of place" {
  expect batch(none, none, 3) == ["Uz", "V", "W0"]
  expect batch("W0", none, 3) == ["W1", "W2", "W3"]
  expect batch(none, "V", 3) == ["Ux", "Uy", "Uz"]
  expect batch("V", "W0", 3) == ["VF", "VV", "Vk"]
  expect batch(each<Str?>(none, "V"), each<Str?>(none, "W0"), 0).is_empty()
}

// A key needn't be the shortest that fits, which here would be W1 and W0.
test "a key between whole parts of different sizes isn't always the shortest that fits" {
  expect between("W0", "Y000") == "X00"
  expect between("V", "z" + "0".repeat(32)) == "k" + "0".repeat(15)
}

test "bad bounds are refused, even for no keys" {
  count = each(0, 1, 5)
  expect batch("V", "V", count) fails :equal
  expect batch("W0", "V", count) fails :reversed
  expect batch("V1", "V", count) fails :reversed
  expect batch("", none, count) fails :malformed_lower(:empty)
  expect batch(none, "V0", count) fails :malformed_upper(:trailing_zero)
  expect batch("W", "-", count) fails :malformed_lower(:too_short)
  expect batch("W0", "-", count) fails :malformed_upper(:foreign_character(0))
}

test "a bound's flaw is reported before the bounds' order" {
  expect between("V0", "V0") fails :malformed_lower(:trailing_zero)
  expect between("X0", "V") fails :malformed_lower(:too_short)
  expect between("W0", "V0") fails :malformed_upper(:trailing_zero)
}

test "the first foreign character is reported before any other flaw" {
  expect check(each("Z--", "V--0")) fails :foreign_character(1)
}

fn refusal(lower: Str, upper: Str) -> Text {
  between(lower, upper) catch e { "{e}" }
}

test "a refusal says which bound is wrong, and why" {
  expect refusal("V", "W-")
    == "the upper bound is malformed: the key's character at byte 1 isn't in the alphabet"

  expect refusal("", "V") == "the lower bound is malformed: the key is empty"
  expect refusal("W", "V")
    == "the lower bound is malformed: the key is too short for the way that it begins"

  expect refusal("V", "V0")
    == "the upper bound is malformed: the key's fraction ends in the alphabet's first character"

  expect refusal("V", "V") == "the bounds are equal, so no key fits between them"
  expect refusal("W0", "V") == "the lower bound sorts after the upper bound"
}
