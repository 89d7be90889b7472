import ./gap { keys_between }

// Whether there are `count` values between those of two keys.
fn fits_between(lower: [u8], upper: [u8], count: Count, limit: Int, base: Base) -> Bool {
  scale = Scale.new(limit, base)
  not scale.value_plus(upper, 0).is_at_most(scale.value_plus(lower, count))
}

test "a batch fits a limit exactly when its keys do" {
  (lower, upper): (List<u8>, List<u8>) =
    each(([5], [6, 0]), ([6, 1, 9], [6, 2, 1]), ([6, 9], [7, 0, 0]), ([4, 9], [8, 0, 0, 0]))
  count = each(0, 1, 2, 9, 10, 19, 20, 99, 100)
  keys = keys_between(lower, upper, count, 10)
  for limit in max(lower.size, upper.size)..60 {
    expect fits_between(lower, upper, count, limit, 10) == keys.all(key => key.size <= limit)
  }
}

test "the largest batch needs 49 more digits in base 2" {
  expect not fits_between([1, 0, 0], [1, 0, 1], max_count, 3 + 48, 2)
  expect fits_between([1, 0, 0], [1, 0, 1], max_count, 3 + 49, 2)
  expect fits_between([1, 0, 0], [1, 0, 1], max_count, Int.max_value(), 2)
}

test "a count carries through a long run of top digits" {
  run = each(0..40)
  lower = [u8(5)] + List.filled(run, u8(9)) + [7]
  expect fits_between(lower, [6, 0], 2, run + 2, 10)
  expect not fits_between(lower, [6, 0], 3, run + 2, 10)
}

test "a count that passes the highest value still sorts last" {
  limit = each(1..40)
  scale = Scale.new(limit, 10)
  highest = List.filled(limit, u8(9))
  values = [0, 1, max_count].map(count => scale.value_plus(highest, count))
  for i, a in values {
    for j, b in values { expect a.is_at_most(b) == (i <= j) }
  }
}
