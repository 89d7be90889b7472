// Holds the values of the keys that are within a limit, in a form that's quick to compare.
//
// Here a key's value is what its digits spell, filled out with zeros to the limit. That can be far
// longer than the key, so the zeros are never written or read. The value is split in two. The last
// few digits are held as an Int, which has room to add to, and the others as a list that stops at
// the last one that isn't zero. So making or comparing a value costs no more than reading its own
// key, whatever the limit or the other key.

part proofs/scale

import ./alphabet { Base, are_digits, max_base }
import ./arithmetic {
  Count, digit_at, max_count, plus, same_value, significant_size, top_digits_are_highest, value,
  value_decides_order, value_is_in_range, zeros_multiply,
}
import ./format { top_digit }

// Where a limit's digits are split. The first `width` are high, and a step in the last of those is
// worth `unit`. That's more than any count, so adding one carries at most 1. It's the first power
// of the base that's so large, and so is at most `max_base` times the largest count.
internal type Scale {
  internal readonly limit: Int,
  internal readonly base: Base,
  width: Int,
  unit: Int,
}
  claim min(@limit, 0) <= @width <= @limit and @unit == @base.power(@limit - @width)
  claim 1 <= @unit <= max_count * max_base and (@width <= 0 or @unit > max_count)

internal type SplitValue { high: List<u8>, low: Int }

internal fn Scale.new(limit: Int, base: Base) -> Scale {
  claim result.limit == limit and result.base == base

  var width = limit, unit = 1
  while width > 0 and unit <= max_count {
    decreases width

    width -= 1
    unit *= base
  }

  Scale { limit, base, width, unit }
}

// Returns a key's value plus `count`.
internal fn Scale.value_plus(self, key: [u8], count: Count) -> SplitValue {
  proved require are_digits(key, @base) and key.size <= @limit
  claim never panics
  claim terminates
  claim @is_split(result, value(key, @limit, @base) + count)

  var low = @low_value(key) + count
  var high = copy key.first_items(@width)
  proof same_value(high, key, @width, @base)

  // The highest digits have nowhere to carry to, but no others sort after them either.
  if low >= @unit {
    proof top_digits_are_highest(high, @width, @base)
    if high.any(digit => digit != top_digit(@base)) {
      high = plus(high, 1, @base)
      low -= @unit
    }
  }

  spec with_zeros = high
  high.truncate(significant_size(high))
  proof same_value(high, with_zeros, @width, @base)
  SplitValue { high, low }
}

// Returns the value of a key's digits after the high ones.
fn Scale.low_value(self, key: [u8]) -> Int {
  proved require are_digits(key, @base) and key.size <= @limit
  claim 0 <= result < @unit and (result == 0 or key.size > @width)
  claim value(key, @limit, @base) == value(key, @width, @base) * @unit + result

  if key.size <= @width {
    proof zeros_multiply(key, @width, @limit, @base)
    return 0
  }

  var low = 0
  for at in @width..@limit {
    invariant 0 <= low < @base.power(at - @width)
    invariant value(key, at, @base) == value(key, @width, @base) * @base.power(at - @width) + low

    proof power_grows_with_exponent(@base, at + 1 - @width, @limit - @width)
    low = low * @base + digit_at(key, at)
  }

  low
}

// `splits_sort_by_value` shows that this is the order of their values.
internal fn SplitValue.is_at_most(self, other: SplitValue) -> Bool {
  claim result == (@high < other.high or (@high == other.high and @low <= other.low))

  // A repair spends much of its time here, so this reads the digits once, and not twice.
  same = @high.common_prefix(other.high).size
  if same == @high.size { return same < other.high.size or @low <= other.low }
  same < other.high.size and @high[same] < other.high[same]
}

// The claims are written in terms of this definition.

// Whether this is `full_value`, split as the top of this file describes.
internal spec fn Scale.is_split(self, split: SplitValue, full_value: Int) -> Bool {
  opaque

  high = value(split.high, @width, @base)
  full_value == high * @unit + split.low
    and are_digits(split.high, @base)
    and split.high.size <= @width
    and split.high.last() != 0
    and split.low >= 0
    and (split.low < @unit or high + 1 == @base.power(@width))
}
