// The lemmas for the proofs in gap.stet.

part of gap

// This is why there's always room: no key is another key with zeros added.
proof fn keys_differ_in_value(lower: [u8], upper: [u8], base: Base) {
  require is_key(lower, base), is_key(upper, base), lower < upper

  spec width = max(lower.size, upper.size)
  claim value(lower, width, base) < value(upper, width, base)

  value_decides_order(upper, lower, width, base)
  same_value(lower, upper, width, base)
  if value(lower, width, base) == value(upper, width, base) {
    // Then upper would be lower with zeros after its whole part, which isn't a key.
    less_past(lower, upper, min(lower.size, upper.size))
  }
}

// Two keys with the same value are the same key.
internal proof fn one_key_has_a_value(a: [u8], b: [u8], width: Int, base: Base) {
  require is_key(a, base), is_key(b, base), width >= 0, ends_by(a, width), ends_by(b, width)
  require value(a, width, base) == value(b, width, base)
  claim a == b

  same_value(a, b, width, base)
  same_value(a, b, max(a.size, b.size), base)
}

// With more steps than keys, each key gets a point of its own, short of the upper bound.
proof fn offsets_rise(steps: Int, count: Int, index: Int, last: Int, next: Int) {
  require 0 <= index < count < steps, last * (count + 1) <= steps * index
  require next * (count + 1) <= steps * (index + 1) < (next + 1) * (count + 1)
  claim last < next < steps
}

proof fn point_is_between(lower: [u8], key: [u8], upper: [u8], width: Int, base: Base) {
  require are_digits(lower, base), are_digits(key, base), are_digits(upper, base)
  require width >= 0, ends_by(key, width)
  require value(lower, width, base) < value(key, width, base) < rounded_up(upper, width, base)
  claim lower < key and key < upper

  value_decides_order(lower, key, width, base)
  value_decides_order(key, upper, width, base)
  if value(key, width, base) == value(upper, width, base) {
    same_value(key, upper, width, base)
    if upper.find_last_where(each_digit => each_digit != 0) is some(at) {
      digit_decides_order(key, upper, at)
    }
  }
}

// Whole parts grow away from the middle, so one between two others is no longer than both.
proof fn whole_is_short(lower: [u8], key: [u8], upper: [u8], base: Base) {
  require is_key(lower, base), is_key(key, base), is_key(upper, base), lower < key, key < upper
  claim whole_size_of(key, base) <= max(lower.size, upper.size)

  less_past(lower, key, 0)
  less_past(key, upper, 0)
  if key[0] == 0 and run_size(lower) < run_size(key) { less_past(lower, key, run_size(lower)) }
  if key[0] == base - 1 and run_size(upper) < run_size(key) {
    less_past(key, upper, run_size(upper))
  }
}

proof fn point_is_short(lower: [u8], key: [u8], upper: [u8], width: Int, count: Int, base: Base) {
  require is_key(lower, base), is_key(key, base), is_key(upper, base), lower < key, key < upper
  require key.size <= max(width, whole_size_of(key, base))

  spec longest = max(lower.size, upper.size)

  require is_short(width, longest, count, base)

  claim is_short(key.size, longest, count, base)

  whole_is_short(lower, key, upper, base)
  if key.size > longest {
    power_grows_with_exponent(base, key.size - longest - 1, width - longest - 1)
  }
}

// Past the end of both bounds, each digit multiplies the room by the base.
proof fn room_grows_past_bounds(lower: [u8], upper: [u8], width: Int, base: Base) {
  require is_key(lower, base), is_key(upper, base), lower < upper

  spec longest = max(lower.size, upper.size)

  require width >= longest

  claim value(upper, width, base) - value(lower, width, base) >= base.power(width - longest)

  decreases width

  if width == longest {
    keys_differ_in_value(lower, upper, base)
  } else {
    room_grows_past_bounds(lower, upper, width - 1, base)
  }
}

// Where the limit's own grid has room for a batch, the batch needs no finer one.
internal proof fn share_is_within(
  key: [u8],
  index: Int,
  count: Int,
  lower: [u8],
  upper: [u8],
  limit: Int,
  base: Base,
) {
  require is_key(lower, base), is_key(key, base), is_key(upper, base), lower < key, key < upper
  require is_at_share(key, index, count, lower, upper, base), max(lower.size, upper.size) <= limit
  require value(upper, limit, base) - value(lower, limit, base) > count
  claim key.size <= limit

  prove steps_between(lower, upper, limit, base) > count
  prove grid_width(lower, upper, count, base) <= limit

  whole_is_short(lower, key, upper, base)
}

// Keys that are within a limit each have their own point on its grid.
internal proof fn order_decides_value(lower: [u8], upper: [u8], limit: Int, base: Base) {
  require is_key(lower, base),
    is_key(upper, base),
    lower < upper,
    max(lower.size, upper.size) <= limit
  claim value(lower, limit, base) < value(upper, limit, base)

  room_grows_past_bounds(lower, upper, limit, base)
}

// If a shorter key that begins a gap's key were in the gap too, a coarser grid would have had room.
internal proof fn no_prefix_fits(lower: [u8], prefix: [u8], key: [u8], upper: [u8], base: Base) {
  require is_key(lower, base), is_key(prefix, base), is_key(key, base), is_key(upper, base)
  require is_at_share(key, 0, 1, lower, upper, base), prefix.is_prefix_of(key), prefix != key
  claim not (lower < prefix and prefix < upper)

  if lower < prefix and prefix < upper {
    key_is_a_point(lower, prefix, upper, base)
    coarser_grids_are_full(lower, upper, prefix.size, base)
  }
}

proof fn coarser_grids_are_full(lower: [u8], upper: [u8], width: Int, base: Base) {
  require 0 <= width < grid_width(lower, upper, 1, base)
  claim steps_between(lower, upper, width, base) <= 1

  prove range_list(0, max(lower.size, upper.size) + 3)[width] == width
}

// A key in a gap is a point between the bounds, on the grid of its own size.
proof fn key_is_a_point(lower: [u8], key: [u8], upper: [u8], base: Base) {
  require is_key(lower, base), is_key(key, base), is_key(upper, base), lower < key, key < upper
  claim steps_between(lower, upper, key.size, base) >= 2

  value_decides_order(key, lower, key.size, base)
  if value(lower, key.size, base) == value(key, key.size, base) {
    same_value(lower, key, key.size, base)
    if lower.size <= key.size {
      one_key_has_a_value(lower, key, key.size, base)
    } else {
      less_past(lower, key, key.size)
    }
  }

  if value(upper, key.size, base) == value(key, key.size, base) and ends_by(upper, key.size) {
    one_key_has_a_value(key, upper, key.size, base)
  }
}
