test "the built-in alphabets have the sizes in their names" {
  expect base62.base() == 62 and base36.base() == 36
}

test "whole keys and keys with fractions are valid" {
  check(each("V", "V1", "V01", "W0", "Wz", "W0V", "X00", "U0", "Tzz"))
  check("i", base36)
}

test "a malformed key's flaw is named" {
  expect check("") fails :empty
  expect check("W-") fails :foreign_character(1)
  expect check("Vé") fails :foreign_character(1)
  expect check("V", base36) fails :foreign_character(0)
  expect check(each("W", "X0", "U", "0", "z")) fails :too_short
  expect check(each("V0", "W00", "W1V0")) fails :trailing_zero
}

test "no key is made of just the lowest character, or just the highest" {
  expect check(each("0", "z").repeat(each(1..100))) fails :too_short
}
