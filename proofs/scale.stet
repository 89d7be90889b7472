// The lemmas for the proofs in scale.stet.

part of scale

internal proof fn numbers_sort_by_amount(scale: Scale, a: Number, one: Int, b: Number, other: Int) {
  require scale.is_number(a, one), scale.is_number(b, other)
  claim a.is_at_most(b) == (one <= other)

  value_is_in_range(a.high, scale.width, scale.base)
  value_is_in_range(b.high, scale.width, scale.base)
  value_decides_order(a.high, b.high, scale.width, scale.base)
  value_decides_order(b.high, a.high, scale.width, scale.base)
  same_value(a.high, b.high, scale.width, scale.base)
}
