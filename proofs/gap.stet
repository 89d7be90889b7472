// Ties the order of keys to their values as numbers, for the proofs in gap.stet.

part of gap

spec fn digit(digits: [u8], at: Int) -> Int { Int(digits.get(at) else 0) }

// The number that the first `width` digits spell, which is the key's place on that grid, rounded
// down.
spec fn value(digits: [u8], width: Int, base: Int) -> Int {
  if width <= 0 {
    0
  } else {
    value(digits, width - 1, base) * base + digit(digits, width - 1)
  }
}

spec fn rounded_up(digits: [u8], width: Int, base: Int) -> Int {
  value(digits, width, base) + if ends_by(digits, width) { 0 } else { 1 }
}

// Whether there are only zeros after the first `width` digits.
spec fn ends_by(digits: [u8], width: Int) -> Bool {
  every at in 0..digits.size { at < width or digits[at] == 0 }
}

proof fn value_of_nothing(width: Int, base: Int) { claim value([], width, base) == 0 }

proof fn value_is_in_range(digits: [u8], width: Int, base: Base) {
  require are_digits(digits, base), width >= 0
  claim 0 <= value(digits, width, base) < base.power(width)

  if width > 0 { value_is_in_range(digits, width - 1, base) }
}

proof fn same_value(a: [u8], b: [u8], width: Int, base: Base) {
  require are_digits(a, base), are_digits(b, base)
  claim (value(a, width, base) == value(b, width, base))
    == every at in 0..width { digit(a, at) == digit(b, at) }

  if width > 0 { same_value(a, b, width - 1, base) }
}

proof fn digit_decides_order(a: [u8], b: [u8], at: Int) {
  require at >= 0, digit(a, at) < digit(b, at)
  require every earlier in 0..at { digit(a, earlier) <= digit(b, earlier) }
  claim a < b
  decreases at

  if range_list(0, at).find_where(earlier => digit(a, earlier) < digit(b, earlier))
      is some(earlier) {
    digit_decides_order(a, b, earlier)
  }
}

proof fn value_decides_order(a: [u8], b: [u8], width: Int, base: Base) {
  require are_digits(a, base), are_digits(b, base)
  claim if value(a, width, base) < value(b, width, base) { a < b }

  if width > 0 and value(a, width, base) < value(b, width, base) {
    value_decides_order(a, b, width - 1, base)
    if value(a, width - 1, base) == value(b, width - 1, base) {
      same_value(a, b, width - 1, base)
      digit_decides_order(a, b, width - 1)
    }
  }
}

// This is why there's always room: no key is another key with zeros added.
proof fn keys_differ_in_value(lower: [u8], upper: [u8], base: Base) {
  require is_key(lower, base), is_key(upper, base), lower < upper

  spec width = max(lower.size, upper.size)
  claim value(lower, width, base) < value(upper, width, base)

  value_decides_order(upper, lower, width, base)
  same_value(lower, upper, width, base)
  if value(lower, width, base) == value(upper, width, base) {
    // Then upper would be lower with zeros after its whole part, which isn't a key.
    less_past(lower, upper, min(lower.size, upper.size))
  }
}

proof fn one_digit_changed(before: [u8], after: [u8], at: Int, width: Int, base: Base) {
  require before.size == after.size, 0 <= at < width <= before.size
  require are_digits(before, base), are_digits(after, base)
  require every other in 0..before.size { other == at or before[other] == after[other] }
  claim value(after, width, base)
    == value(before, width, base) + (Int(after[at]) - before[at]) * base.power(width - at - 1)

  if width > at + 1 { one_digit_changed(before, after, at, width - 1, base) }
}

// With more steps than keys, each key gets a point of its own, short of the upper bound.
proof fn offsets_rise(steps: Int, count: Int, index: Int, last: Int, next: Int) {
  require 0 <= index < count < steps, last * (count + 1) <= steps * index
  require next * (count + 1) <= steps * (index + 1) < (next + 1) * (count + 1)
  claim last < next < steps
}

proof fn point_is_between(lower: [u8], key: [u8], upper: [u8], width: Int, base: Base) {
  require are_digits(lower, base), are_digits(key, base), are_digits(upper, base)
  require width >= 0, ends_by(key, width)
  require value(lower, width, base) < value(key, width, base) < rounded_up(upper, width, base)
  claim lower < key and key < upper

  value_decides_order(lower, key, width, base)
  value_decides_order(key, upper, width, base)
  if value(key, width, base) == value(upper, width, base) {
    same_value(key, upper, width, base)
    if upper.find_last_where(each_digit => each_digit != 0) is some(at) {
      digit_decides_order(key, upper, at)
    }
  }
}

// Whole parts grow away from the middle, so one between two others is no longer than both.
proof fn point_is_short(lower: [u8], key: [u8], upper: [u8], width: Int, count: Int, base: Base) {
  require is_key(lower, base), is_key(key, base), is_key(upper, base), lower < key, key < upper
  require key.size <= max(width, whole_size_of(key, base))

  spec longest = max(lower.size, upper.size)

  require is_short(width, longest, count, base)

  claim is_short(key.size, longest, count, base)

  less_past(lower, key, 0)
  less_past(key, upper, 0)
  if key[0] == 0 and run_size(lower) < run_size(key) { less_past(lower, key, run_size(lower)) }
  if key[0] == base - 1 and run_size(upper) < run_size(key) {
    less_past(key, upper, run_size(upper))
  }

  prove whole_size_of(key, base) <= longest
  if key.size > longest {
    power_grows_with_exponent(base, key.size - longest - 1, width - longest - 1)
  }
}
