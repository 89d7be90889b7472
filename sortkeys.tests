test "the built-in alphabets have the sizes in their names" {
  expect base62.base() == 62 and base36.base() == 36
}
