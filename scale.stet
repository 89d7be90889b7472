// Numbers the keys that are within a limit, in a form that's quick to compare.
//
// A key's number is its digits, filled out with zeros to the limit. That can be far longer than the
// key, so the zeros are never written or read. The last few places are held as an Int, which has
// room to add to, and the others as digits that stop at the last one that isn't zero. So making or
// comparing a number costs no more than reading its own key, whatever the limit or the other key.

part proofs/scale

import ./alphabet { Base, are_digits, max_base }
import ./arithmetic {
  Count, digit_at, max_count, plus, same_value, significant_size, top_digits_are_highest, value,
  value_decides_order, value_is_in_range, zeros_multiply,
}
import ./format { top_digit }

// Where a limit's places are split. The first `width` are high, and a step in the last of those is
// worth `unit`. That's more than any count, so adding one carries at most 1. It's the first power
// of the base that's so large, and so is at most `max_base` times the largest count.
internal type Scale {
  internal readonly limit: Int,
  internal readonly base: Base,
  width: Int,
  unit: Int,
}
  claim min(@limit, 0) <= @width <= @limit and @unit == @base.power(@limit - @width)
  claim 1 <= @unit <= max_count * max_base and (@width <= 0 or @unit > max_count)

internal type Number { high: List<u8>, low: Int }

internal fn Scale.new(limit: Int, base: Base) -> Scale {
  claim result.limit == limit and result.base == base

  var width = limit, unit = 1
  while width > 0 and unit <= max_count {
    decreases width

    width -= 1
    unit *= base
  }

  Scale { limit, base, width, unit }
}

// Returns the number that's `count` after a key's own.
internal fn Scale.number_after(self, key: [u8], count: Count) -> Number {
  proved require are_digits(key, @base) and key.size <= @limit
  claim never panics
  claim terminates
  claim @is_number(result, value(key, @limit, @base) + count)

  var low = @low_places(key) + count
  var high = copy key.first_items(@width)
  proof same_value(high, key, @width, @base)

  // The highest digits have nowhere to carry to, but no others sort after them either.
  if low >= @unit {
    proof top_digits_are_highest(high, @width, @base)
    if high.any(digit => digit != top_digit(@base)) {
      high = plus(high, 1, @base)
      low -= @unit
    }
  }

  spec with_zeros = high
  high.truncate(significant_size(high))
  proof same_value(high, with_zeros, @width, @base)
  Number { high, low }
}

// Returns what a key's digits come to in the places after the high ones.
fn Scale.low_places(self, key: [u8]) -> Int {
  proved require are_digits(key, @base) and key.size <= @limit
  claim 0 <= result < @unit and (result == 0 or key.size > @width)
  claim value(key, @limit, @base) == value(key, @width, @base) * @unit + result

  if key.size <= @width {
    proof zeros_multiply(key, @width, @limit, @base)
    return 0
  }

  var low = 0
  for at in @width..@limit {
    invariant 0 <= low < @base.power(at - @width)
    invariant value(key, at, @base) == value(key, @width, @base) * @base.power(at - @width) + low

    proof power_grows_with_exponent(@base, at + 1 - @width, @limit - @width)
    low = low * @base + digit_at(key, at)
  }

  low
}

// `numbers_sort_by_amount` shows that this is the order of what they stand for.
internal fn Number.is_at_most(self, other: Number) -> Bool {
  @high < other.high or (@high == other.high and @low <= other.low)
}

// The claims are written in terms of this definition.

// Whether a number is this amount, written as the top of this file describes.
internal spec fn Scale.is_number(self, number: Number, amount: Int) -> Bool {
  opaque

  high = value(number.high, @width, @base)
  amount == high * @unit + number.low
    and are_digits(number.high, @base)
    and number.high.size <= @width
    and number.high.last() != 0
    and number.low >= 0
    and (number.low < @unit or high + 1 == @base.power(@width))
}
