// The lemmas for the proofs in scale.stet.

part of scale

proof fn zeros_multiply(digits: [u8], width: Int, wider: Int, base: Base) {
  require digits.size <= width <= wider
  claim value(digits, wider, base) == value(digits, width, base) * base.power(wider - width)
  decreases wider

  if width < wider { zeros_multiply(digits, width, wider - 1, base) }
}

proof fn top_digits_are_highest(digits: [u8], width: Int, base: Base) {
  require are_digits(digits, base), 0 <= width <= digits.size
  claim value(digits, width, base) < base.power(width)
  claim (value(digits, width, base) + 1 == base.power(width))
    == every at in 0..width { digits[at] == base - 1 }

  if width > 0 { top_digits_are_highest(digits, width - 1, base) }
}

internal proof fn numbers_sort_by_amount(scale: Scale, a: Number, one: Int, b: Number, other: Int) {
  require scale.is_number(a, one), scale.is_number(b, other)
  claim a.is_at_most(b) == (one <= other)

  value_is_in_range(a.high, scale.width, scale.base)
  value_is_in_range(b.high, scale.width, scale.base)
  value_decides_order(a.high, b.high, scale.width, scale.base)
  value_decides_order(b.high, a.high, scale.width, scale.base)
  same_value(a.high, b.high, scale.width, scale.base)
}
