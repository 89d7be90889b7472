// Reads digits as numbers, and ties their order to their values. Only claims and proofs use this.

import ./alphabet { Base, are_digits }

internal spec fn digit(digits: [u8], at: Int) -> Int { Int(digits.get(at) else 0) }

// The number that the first `width` digits spell, which is the key's place on that grid, rounded
// down.
internal spec fn value(digits: [u8], width: Int, base: Int) -> Int {
  if width <= 0 {
    0
  } else {
    value(digits, width - 1, base) * base + digit(digits, width - 1)
  }
}

internal spec fn rounded_up(digits: [u8], width: Int, base: Int) -> Int {
  value(digits, width, base) + if ends_by(digits, width) { 0 } else { 1 }
}

// Whether there are only zeros after the first `width` digits.
internal spec fn ends_by(digits: [u8], width: Int) -> Bool {
  every at in 0..digits.size { at < width or digits[at] == 0 }
}

internal proof fn value_of_nothing(width: Int, base: Int) { claim value([], width, base) == 0 }

internal proof fn value_is_in_range(digits: [u8], width: Int, base: Base) {
  require are_digits(digits, base), width >= 0
  claim 0 <= value(digits, width, base) < base.power(width)

  if width > 0 { value_is_in_range(digits, width - 1, base) }
}

internal proof fn same_value(a: [u8], b: [u8], width: Int, base: Base) {
  require are_digits(a, base), are_digits(b, base)
  claim (value(a, width, base) == value(b, width, base))
    == every at in 0..width { digit(a, at) == digit(b, at) }

  if width > 0 { same_value(a, b, width - 1, base) }
}

internal proof fn digit_decides_order(a: [u8], b: [u8], at: Int) {
  require at >= 0, digit(a, at) < digit(b, at)
  require every earlier in 0..at { digit(a, earlier) <= digit(b, earlier) }
  claim a < b
  decreases at

  if range_list(0, at).find_where(earlier => digit(a, earlier) < digit(b, earlier))
      is some(earlier) {
    digit_decides_order(a, b, earlier)
  }
}

internal proof fn value_decides_order(a: [u8], b: [u8], width: Int, base: Base) {
  require are_digits(a, base), are_digits(b, base)
  claim if value(a, width, base) < value(b, width, base) { a < b }

  if width > 0 and value(a, width, base) < value(b, width, base) {
    value_decides_order(a, b, width - 1, base)
    if value(a, width - 1, base) == value(b, width - 1, base) {
      same_value(a, b, width - 1, base)
      digit_decides_order(a, b, width - 1)
    }
  }
}

internal proof fn one_digit_changed(before: [u8], after: [u8], at: Int, width: Int, base: Base) {
  require before.size == after.size, 0 <= at < width <= before.size
  require are_digits(before, base), are_digits(after, base)
  require every other in 0..before.size { other == at or before[other] == after[other] }
  claim value(after, width, base)
    == value(before, width, base) + (Int(after[at]) - before[at]) * base.power(width - at - 1)

  if width > at + 1 { one_digit_changed(before, after, at, width - 1, base) }
}
