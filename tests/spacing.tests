// Measures how evenly a batch fills a gap, by reading keys as fractions in exact arithmetic.
import big { Integer }
import sortkeys { batch }
import ./helpers { Base, all_keys, key_from, plain_alphabet, plain_characters }

// Reads the first `width` digits of a key in a plain alphabet as a number.
fn rounded_down(key: Str, width: Int, base: Base) -> Integer {
  var number = Integer.from_int(0)
  for at in 0..width { number = number.mul_int(base).add_int(key.get(at) else 0) }

  number
}

fn rounded_up(key: Str, width: Int, base: Base) -> Integer {
  has_more = key.bytes[min(width, key.size)..].any(digit => digit != 0)
  rounded_down(key, width, base).add_int(if has_more { 1 } else { 0 })
}

fn distance(from: Integer, to: Integer) -> Int { to.sub(from).to_int() else panic("it's small") }

// Expects keys that use no more digits than it takes to fit them, and that leave gaps which differ
// by at most 1 in the last of those digits.
fn expect_even(lower: Str, upper: Str, count: Int, base: Base) {
  // This comes first because it refuses equal bounds, for which no width would ever be enough.
  keys = batch(lower, upper, count, plain_alphabet(base))
  var width = 0
  while distance(rounded_down(lower, width, base), rounded_up(upper, width, base)) <= count {
    width += 1
  }

  var last = rounded_down(lower, width, base), gaps = List<Int>()
  for key in keys {
    point = rounded_down(key, width, base)
    expect point == rounded_up(key, width, base)
    gaps.push(distance(last, point))
    last = point
  }

  gaps.push(distance(last, rounded_up(upper, width, base)))
  gaps.sort()
  expect gaps.size == count + 1 and 1 <= gaps[0] and gaps[count] <= gaps[0] + 1
}

// These bounds differ in length, and in the sizes of their whole parts, in every way that fits.
test "a batch is evenly spaced between every two short keys" {
  (base, size) = each((2, 6), (3, 4), (4, 4), (5, 3))
  count = each(1, 2, 7)
  bounds = all_keys(plain_characters(base), size)
  expect bounds.size > 20
  for at, lower in bounds {
    for upper in bounds[at + 1..] { expect_even(lower, upper, count, base) }
  }
}

type Piece = List<u8> where it.size <= 24

test "a batch is evenly spaced between any two keys" (
  base: Base,
  shared: Piece,
  a: Piece,
  b: Piece,
  count: u8,
) {
  one = key_from(shared + a, base)
  other = key_from(shared + b, base)
  if one < other { expect_even(one, other, count, base) }
  if other < one { expect_even(other, one, count, base) }
}

test "a batch is evenly spaced when it just fits, and when it just doesn't" {
  base = each(3, 10, 62)
  lower = key_from([2], base)
  expect_even(lower, lower + "\u{1}", base * base + each(-2, -1, 0, 1), base)
}
