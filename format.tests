test "a whole part is longer the further its first digit is from the middle" {
  expect List.filled_by(8, at => whole_size([u8(at + 1)], 10)) == [5, 4, 3, 2, 1, 2, 3, 4]
}

test "each repeat of an outermost digit adds two digits" {
  expect whole_size([9, 0], 10) == 7 and whole_size([9, 9, 0], 10) == 9
  expect whole_size([0, 9], 10) == 8 and whole_size([0, 0, 9], 10) == 10
  expect whole_size([9, 0, 9, 9], 10) == 7
}
