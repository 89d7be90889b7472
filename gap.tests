test "one key goes halfway" {
  expect keys_between([6, 1], [6, 2], 1, 10) == [[6, 1, 5]]
  expect keys_between([6, 1], [6, 7], 1, 10) == [[6, 4]]
  expect keys_between([5], [5, 0, 0, 1], 1, 10) == [[5, 0, 0, 0, 5]]
  expect keys_between([6, 9, 9, 9], [7, 0, 0], 1, 10) == [[6, 9, 9, 9, 5]]
}

test "long bounds can have a short key between them" {
  expect keys_between([6, 1, 9, 9, 9], [6, 2, 0, 0, 1], 1, 10) == [[6, 2]]
  expect keys_between([4, 9, 9], [6, 0], 1, 10) == [[5]]
}

test "a key's whole part is filled out with zeros" {
  expect keys_between([5], [8, 0, 0, 0], 2, 10) == [[6, 0], [7, 0, 0]]
}

test "a batch is evenly spaced" {
  expect keys_between([5], [6, 0], 4, 10) == [[5, 2], [5, 4], [5, 6], [5, 8]]
  expect keys_between([5], [6, 0], 0, 10).is_empty()
}

test "a batch takes another digit only when it doesn't fit" {
  expect keys_between([5], [6, 0], 9, 10).all(key => key.size == 2)
  expect keys_between([5], [6, 0], 10, 10)[0] == [5, 0, 9]
}

test "the largest batch's grid doesn't overflow" {
  expect coarsest_grid([64], [65, 0], arithmetic.max_count, 128)
    == Grid { width: 8, steps: 1 << 49 }
}
