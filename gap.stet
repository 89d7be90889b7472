// Makes keys between two others.
//
// Here a key is read as a number from 0 to 1, with all of its digits after the point. The numbers
// that have a given count of digits form a grid. We find the coarsest grid that has enough points
// between the bounds, and take evenly spaced ones.

import ./alphabet { Base }
import ./format { completed }

// The number of keys in a batch. The limit is the most items that a List can hold.
pub type Count = Int where 0 <= it <= 1 << 48

// The numbers that have `width` digits. `steps` is the distance between the bounds, once the lower
// is rounded down to the grid and the upper is rounded up, so `steps - 1` points lie between them.
type Grid { width: Size, steps: Int }

internal fn keys_between(lower: [u8], upper: [u8], count: Count, base: Base) -> List<List<u8>> {
  grid = coarsest_grid(lower, upper, count, base)
  start = List.filled_by(grid.width, at => digit_at(lower, at))
  var keys = List<List<u8>>()
  for index in 0..count {
    offset = grid.steps.mul_div(index + 1, count + 1, :floor) else never
    keys.push(key_at(plus(start, offset, base), base))
  }

  keys
}

fn coarsest_grid(lower: [u8], upper: [u8], count: Count, base: Base) -> Grid {
  upper_size = significant_size(upper)

  // The distance has both bounds rounded down. It stays small, however long they are.
  var width = 0, distance = 0
  loop {
    steps = if width < upper_size { distance + 1 } else { distance }
    if steps > count { return Grid { width, steps } }
    distance = distance * base + digit_at(upper, width) - digit_at(lower, width)
    width += 1
  }
}

// Returns the point that's `offset` steps above this one on its grid.
fn plus(take point: List<u8>, offset: Int, base: Base) -> List<u8> {
  var carry = offset
  for at in reverse 0..point.size {
    sum = carry + point[at]
    point[at] = u8(sum % base)
    carry = sum / base
  }

  point
}

// Returns the key that has the same value as this point.
fn key_at(take point: List<u8>, base: Base) -> List<u8> {
  point.truncate(significant_size(point))
  completed(point, 0, base)
}

// Returns the number of digits, leaving out any zeros at the end.
fn significant_size(digits: [u8]) -> Size {
  if digits.find_last_where(digit => digit != 0) is some(at) { at + 1 } else { 0 }
}

// A number's digits go on as zeros forever.
fn digit_at(digits: [u8], at: Int) -> u8 { digits.get(at) else 0 }
