// Makes keys between two others.
//
// The values that have a given count of digits form a grid, and each digit more makes it finer, as
// with decimal fractions. We find the coarsest grid that has enough points between the bounds, and
// take evenly spaced ones.

part proofs/gap

import ./alphabet { Base, are_digits }
import ./arithmetic {
  Count, digit_at, digit_decides_order, ends_by, max_offset, plus, rounded_up, same_value,
  significant_size, value, value_decides_order, value_is_in_range, value_of_nothing,
}
import ./format { are_rising_keys, completed, is_key, is_valid, run_size, whole_size_of }

// The values that have `width` digits. `steps` is the distance between the bounds, once the lower
// is rounded down to the grid and the upper is rounded up, so `steps - 1` points lie between them.
type Grid { width: Size, steps: Int }

internal fn keys_between(lower: [u8], upper: [u8], count: Count, base: Base) -> List<List<u8>> {
  require is_valid(lower, base) and is_valid(upper, base) and lower < upper
  claim result.size == count and are_rising_keys(result, base)
  claim every key in result { lower < key and key < upper }
  claim every key in result { is_short(key.size, max(lower.size, upper.size), count, base) }
  claim every index in 0..count { is_at_share(result[index], index, count, lower, upper, base) }

  grid = coarsest_grid(lower, upper, count, base)
  start = List.filled_by(grid.width, at => digit_at(lower, at))
  proof same_value(start, lower, grid.width, base)
  proof value_is_in_range(upper, grid.width, base)

  var keys = List<List<u8>>()
  spec var last_offset = 0
  for index in 0..count {
    invariant keys.size == index and are_rising_keys(keys, base)
    invariant every done in 0..index { is_at_share(keys[done], done, count, lower, upper, base) }

    // The last offset was no more than its even share of the steps, so the next one is larger.
    invariant last_offset * (count + 1) <= grid.steps * index
    invariant every key in keys {
      value(key, grid.width, base) <= value(lower, grid.width, base) + last_offset
    }

    offset = grid.steps.mul_div(index + 1, count + 1, :floor) else never
    proof offsets_rise(grid.steps, count, index, last_offset, offset)
    key = key_of_point(plus(start, offset, base), base)
    proof point_is_between(lower, key, upper, grid.width, base)
    proof point_is_short(lower, key, upper, grid.width, count, base)
    prove every earlier in keys { earlier < key } by {
      // This key is at a higher point of the grid than any so far.
      value_decides_order(earlier, key, grid.width, base)
    }

    keys.push(key)
    spec last_offset = offset
  }

  keys
}

fn coarsest_grid(lower: [u8], upper: [u8], count: Count, base: Base) -> Grid {
  require is_valid(lower, base) and is_valid(upper, base) and lower < upper
  claim count < result.steps <= max_offset
  claim result.width == grid_width(lower, upper, count, base)
  claim result.steps == steps_between(lower, upper, result.width, base)
  claim every coarser in 0..result.width { steps_between(lower, upper, coarser, base) <= count }
  claim is_short(result.width, max(lower.size, upper.size), count, base)

  spec longest = max(lower.size, upper.size)
  proof keys_differ_in_value(lower, upper, base)
  upper_size = significant_size(upper)

  // The distance has both bounds rounded down. It stays small, however long they are.
  var width = 0, distance = 0
  loop {
    invariant width >= 0 and distance == value(upper, width, base) - value(lower, width, base)
    invariant every coarser in 0..width { steps_between(lower, upper, coarser, base) <= count }
    invariant width <= longest + count + 1

    // Past the end of both bounds, each digit multiplies the room by the base.
    invariant if width >= longest { distance >= base.power(width - longest) }
    invariant distance < max_offset and width <= longest + max(distance, 0)
    decreases max(longest - width, 0)
      + if width < longest { count + 1 } else { max(count + 1 - distance, 0) }

    proof value_decides_order(upper, lower, width, base)
    steps = if width < upper_size { distance + 1 } else { distance }
    if steps > count { return Grid { width, steps } }
    distance = distance * base + digit_at(upper, width) - digit_at(lower, width)
    width += 1
  }
}

// Returns the key that has the same value as this point.
fn key_of_point(take point: List<u8>, base: Base) -> List<u8> {
  proved require are_digits(point, base) and value(point, point.size, base) > 0
  claim is_key(result, base) and ends_by(result, (old point).size)
  claim value(result, (old point).size, base) == value(old point, (old point).size, base)
  claim result.size <= max((old point).size, whole_size_of(result, base))

  spec whole_point = point
  proof same_value(point, [], point.size, base)
  proof value_of_nothing(point.size, base)
  point.truncate(significant_size(point))
  key = completed(point, 0, base)
  proof same_value(key, whole_point, whole_point.size, base)
  key
}

// The claims are written in terms of these definitions.

internal spec fn steps_between(lower: [u8], upper: [u8], width: Int, base: Int) -> Int {
  rounded_up(upper, width, base) - value(lower, width, base)
}

// The fewest digits with which `count` points lie between the bounds.
internal spec fn grid_width(lower: [u8], upper: [u8], count: Int, base: Int) -> Int {
  more_than_enough = max(lower.size, upper.size) + count + 2
  range_list(0, more_than_enough)
      .find_where(width => steps_between(lower, upper, width, base) > count)
    else 0
}

// Whether the key at this index of a batch lies on the coarsest grid, at its even share of the way
// from one bound to the other, rounded down.
internal spec fn is_at_share(
  key: [u8],
  index: Int,
  count: Int,
  lower: [u8],
  upper: [u8],
  base: Int,
) -> Bool {
  width = grid_width(lower, upper, count, base)
  share = steps_between(lower, upper, width, base) * (index + 1) / max(count + 1, 1)
  ends_by(key, width) and value(key, width, base) == value(lower, width, base) + share
}

// Whether a key of this size is longer than its longest bound by at most the number of digits that
// it takes to write `count`.
internal spec fn is_short(size: Int, longest_bound: Int, count: Int, base: Int) -> Bool {
  size <= longest_bound or base.power(size - longest_bound - 1) <= count
}
