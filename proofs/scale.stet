// The lemmas for the proofs in scale.stet.

part of scale

internal proof fn splits_sort_by_value(
  scale: Scale,
  a: SplitValue,
  one: Int,
  b: SplitValue,
  other: Int,
) {
  require scale.is_split(a, one), scale.is_split(b, other)
  claim a.is_at_most(b) == (one <= other)

  value_is_in_range(a.high, scale.width, scale.base)
  value_is_in_range(b.high, scale.width, scale.base)
  value_decides_order(a.high, b.high, scale.width, scale.base)
  value_decides_order(b.high, a.high, scale.width, scale.base)
  same_value(a.high, b.high, scale.width, scale.base)
}
