import ./ends { first_keys, keys_after, keys_before }

test "the room beside a key is exactly the whole keys that are within the limit" {
  (base, limit) = each((2, 3), (2, 4), (2, 11), (3, 1), (3, 3), (3, 8), (4, 7), (10, 3), (62, 2))
  all = first_keys(2001, base)
  wholes = all.filter(key => key.size <= limit)
  expect all[0].size > limit and all[2000].size > limit and not wholes.is_empty()
  for before, key in wholes {
    after = wholes.size - 1 - before
    expect fits_before(key, before, limit, base) and not fits_before(key, before + 1, limit, base)
    expect fits_after(key, after, limit, base) and not fits_after(key, after + 1, limit, base)
  }
}

test "a fraction leaves the room as it is" {
  expect fits_before([4, 1, 9], 101, 3, 10) and not fits_before([4, 1, 9], 102, 3, 10)
  expect fits_after([6, 8, 1], 101, 3, 10) and not fits_after([6, 8, 1], 102, 3, 10)
}

test "room is counted in tiers that have more whole parts than an Int holds" {
  top = [u8(60)] + List.filled(28, u8(61)) + [59]
  expect keys_after(top, 3, 62).map(key => key.size) == [30, 30, 33]
  expect fits_after(top, 2, 32, 62) and not fits_after(top, 3, 32, 62)
  expect fits_after(top, max_count, 33, 62) and fits_before(top, max_count, 30, 62)

  bottom = [u8(1)] + List.filled(29, u8(0)) + [2]
  expect keys_before(bottom, 3, 62).map(key => key.size) == [34, 31, 31]
  expect fits_before(bottom, 2, 33, 62) and not fits_before(bottom, 3, 33, 62)
  expect fits_before(bottom, max_count, 34, 62) and fits_after(bottom, max_count, 31, 62)
}

test "the largest batch fits the largest limit" {
  base = each(2, 3, 62, 128)
  middle = first_keys(1, base)[0]
  expect fits_before(middle, max_count, Int.max_value(), base)
  expect fits_after(middle, max_count, Int.max_value(), base)
}

// With no keys kept, half of the others go on each side of the middle one.
test "each limit is enough for as many items as README.md says" {
  (limit, items) = each((2, 125), (3, 7_813), (4, 484_469), (5, 30_037_141))
  side = (items - 1) / 2
  expect fits_before([31], side, limit, 62) and fits_after([31], side, limit, 62)
  expect not fits_after([31], side + 1, limit, 62)
}
