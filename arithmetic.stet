// Arithmetic on lists of digits, which needn't be keys. Their value is the integer that they spell,
// once they're cut short or filled out with zeros to a given width.

part proofs/arithmetic

import ./alphabet { Base, are_digits, max_base }

// The most items that a List can hold, and so the most keys in a batch or a repair.
internal const max_count = 1 << 48

// The number of keys in a batch, from 0 to 2^48.
pub type Count = Int where 0 <= it <= max_count

// The most that's added to a value at once, which is far from overflowing an Int. A batch's grid is
// one digit finer than a grid with at most `count` steps, so it has little more than `count * base`
// steps. Doubling that covers what the bounds' own digits add.
internal const max_offset = 2 * max_count * max_base

// Adds `offset` to the value of these digits. The sum has to fit in as many.
internal fn plus(take digits: List<u8>, offset: Int, base: Base) -> List<u8> {
  proved require are_digits(digits, base) and 0 <= offset <= max_offset
  proved require value(digits, digits.size, base) + offset < base.power(digits.size)
  claim are_digits(result, base) and result.size == (old digits).size
  claim value(result, result.size, base) == value(old digits, result.size, base) + offset

  spec width = digits.size
  spec total = value(digits, width, base) + offset
  var carry = offset
  for at in reverse 0..digits.size {
    invariant value(digits, width, base) + carry * base.power(width - at) == total

    spec before = digits
    sum = carry + digits[at]
    digits[at] = u8(sum % base)
    proof one_digit_changed(before, digits, at, width, base)
    carry = sum / base
  }

  proof value_is_in_range(digits, width, base)
  digits
}

// Returns the number of digits, leaving out any zeros at the end.
internal fn significant_size(digits: [u8]) -> Size {
  claim result <= digits.size and ends_by(digits, result)
  claim result == 0 or digits[result - 1] != 0

  if digits.find_last_where(digit => digit != 0) is some(at) { at + 1 } else { 0 }
}

// Past their end, digits go on as zeros forever.
internal fn digit_at(digits: [u8], at: Int) -> u8 { digits.get(at) else 0 }

// The claims are written in terms of these definitions.

internal spec fn digit(digits: [u8], at: Int) -> Int { Int(digits.get(at) else 0) }

// The integer that the first `width` digits spell. Any others are dropped, which rounds it down.
internal spec fn value(digits: [u8], width: Int, base: Int) -> Int {
  if width <= 0 {
    0
  } else {
    value(digits, width - 1, base) * base + digit(digits, width - 1)
  }
}

internal spec fn rounded_up(digits: [u8], width: Int, base: Int) -> Int {
  value(digits, width, base) + if ends_by(digits, width) { 0 } else { 1 }
}

// Whether there are only zeros after the first `width` digits.
internal spec fn ends_by(digits: [u8], width: Int) -> Bool {
  every at in 0..digits.size { at < width or digits[at] == 0 }
}
