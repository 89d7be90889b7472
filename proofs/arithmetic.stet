// The lemmas about the values of digits, and how they're tied to the digits' order.

part of arithmetic

internal proof fn value_of_nothing(width: Int, base: Int) { claim value([], width, base) == 0 }

internal proof fn value_is_in_range(digits: [u8], width: Int, base: Base) {
  require are_digits(digits, base), width >= 0
  claim 0 <= value(digits, width, base) < base.power(width)

  if width > 0 { value_is_in_range(digits, width - 1, base) }
}

internal proof fn same_value(a: [u8], b: [u8], width: Int, base: Base) {
  require are_digits(a, base), are_digits(b, base)
  claim (value(a, width, base) == value(b, width, base))
    == every at in 0..width { digit(a, at) == digit(b, at) }

  if width > 0 { same_value(a, b, width - 1, base) }
}

internal proof fn digit_decides_order(a: [u8], b: [u8], at: Int) {
  require at >= 0, digit(a, at) < digit(b, at)
  require every earlier in 0..at { digit(a, earlier) <= digit(b, earlier) }
  claim a < b
  decreases at

  if range_list(0, at).find_where(earlier => digit(a, earlier) < digit(b, earlier))
      is some(earlier) {
    digit_decides_order(a, b, earlier)
  }
}

internal proof fn value_decides_order(a: [u8], b: [u8], width: Int, base: Base) {
  require are_digits(a, base), are_digits(b, base)
  claim if value(a, width, base) < value(b, width, base) { a < b }

  if width > 0 and value(a, width, base) < value(b, width, base) {
    value_decides_order(a, b, width - 1, base)
    if value(a, width - 1, base) == value(b, width - 1, base) {
      same_value(a, b, width - 1, base)
      digit_decides_order(a, b, width - 1)
    }
  }
}

internal proof fn one_digit_changed(before: [u8], after: [u8], at: Int, width: Int, base: Base) {
  require before.size == after.size, 0 <= at < width <= before.size
  require are_digits(before, base), are_digits(after, base)
  require every other in 0..before.size { other == at or before[other] == after[other] }
  claim value(after, width, base)
    == value(before, width, base) + (Int(after[at]) - before[at]) * base.power(width - at - 1)

  if width > at + 1 { one_digit_changed(before, after, at, width - 1, base) }
}

internal proof fn zeros_multiply(digits: [u8], from: Int, to: Int, base: Base) {
  require 0 <= from <= to, every at in from..to { digit(digits, at) == 0 }
  claim value(digits, to, base) == value(digits, from, base) * base.power(to - from)

  if to > from { zeros_multiply(digits, from, to - 1, base) }
}

internal proof fn top_digits_fall_one_short(digits: [u8], from: Int, to: Int, base: Base) {
  require 0 <= from <= to, every at in from..to { digit(digits, at) == base - 1 }
  claim value(digits, to, base) + 1 == (value(digits, from, base) + 1) * base.power(to - from)

  if to > from { top_digits_fall_one_short(digits, from, to - 1, base) }
}

internal proof fn carry_adds_one(from: [u8], to: [u8], at: Int, width: Int, base: Base) {
  require are_digits(from, base), are_digits(to, base), 0 <= at < width
  require digit(to, at) == digit(from, at) + 1, every i in 0..at { digit(from, i) == digit(to, i) }
  require every i in at + 1..width { digit(from, i) == base - 1 and digit(to, i) == 0 }
  claim value(to, width, base) == value(from, width, base) + 1

  if width > at + 1 { carry_adds_one(from, to, at, width - 1, base) }
}

internal proof fn first_digits_bound_value(digits: [u8], first: Int, width: Int, base: Base) {
  require are_digits(digits, base), 0 <= first <= width
  claim value(digits, first, base) * base.power(width - first) <= value(digits, width, base)
  claim value(digits, width, base) < (value(digits, first, base) + 1) * base.power(width - first)

  if width > first { first_digits_bound_value(digits, first, width - 1, base) }
}

internal proof fn top_digits_are_highest(digits: [u8], width: Int, base: Base) {
  require are_digits(digits, base), 0 <= width <= digits.size
  claim value(digits, width, base) < base.power(width)
  claim (value(digits, width, base) + 1 == base.power(width))
    == every at in 0..width { digits[at] == base - 1 }

  if width > 0 { top_digits_are_highest(digits, width - 1, base) }
}
