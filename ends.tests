import ./format

test "counting carries into a longer or a shorter whole part" {
  expect keys_after([6, 8], 3, 10) == [[6, 9], [7, 0, 0], [7, 0, 1]]
  expect keys_before([4, 1], 3, 10) == [[3, 9, 8], [3, 9, 9], [4, 0]]
  expect first_keys(4, 10) == [[4, 9], [5], [6, 0], [6, 1]]
  expect first_keys(0, 10).is_empty()
}

test "counting drops the fraction" {
  expect next_whole([6, 3, 9, 9, 1], 10) == [6, 4]
  expect previous_whole([6, 3, 9, 9, 1], 10) == [6, 2]
}

test "counting goes on past the outermost digits" {
  expect next_whole([9, 8, 9, 9, 9, 9, 9], 10) == [9, 9, 0, 0, 0, 0, 0, 0, 0]
  expect previous_whole([0, 1, 0, 0, 0, 0, 0, 0], 10) == [0, 0, 9, 9, 9, 9, 9, 9, 9, 9]
}

test "counting down undoes counting up, through valid keys in order" {
  base = each(2, 3, 4, 5, 10, 62, 128)
  keys = first_keys(1001, base)
  expect keys.size == 1001
  for at in 1..keys.size {
    format.check(keys[at], base)
    expect keys[at - 1] < keys[at]
    expect next_whole(keys[at - 1], base) == keys[at]
    expect previous_whole(keys[at], base) == keys[at - 1]
  }
}
