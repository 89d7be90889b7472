// Says which lists of digits are keys.
//
// A key is a whole part followed by a fraction, which may be empty. Whole parts are for counting up
// and down without end, and fractions are for fitting between them.
//
// A whole part's first digit gives its size: one digit in the middle of the alphabet, and one more
// for each step away from there. In base 10, the whole parts run
//
//     ... 300 to 399, 40 to 49, 5, 60 to 69, 700 to 799 ...
//
// So that they never run out, the lowest and highest digits add two more for each time that they
// occur at the start: 9 is followed by 6 digits, 99 by 7 and 999 by 8.
//
// A fraction can't end in the lowest digit, since nothing would fit between 5 and 50.

import ./alphabet { Base, are_digits }

// Why a text isn't a key.
pub type Flaw =
  | empty
  // The byte at this offset isn't in the alphabet.
  | foreign_character(Int)
  // It ends before its whole part does.
  | too_short
  // Its fraction ends in the alphabet's first character.
  | trailing_zero

Flaw is Shown {
  fn text(self) -> Text {
    match self {
      :empty => "the key is empty"
      :foreign_character(at) => "the key's character at byte {at} isn't in the alphabet"
      :too_short => "the key is too short for the way that it begins"
      :trailing_zero => "the key's fraction ends in the alphabet's first character"
    }
  }
}

internal fn middle_digit(base: Base) -> u8 { u8(base / 2) }

internal fn top_digit(base: Base) -> u8 { u8(base - 1) }

// Returns the size of the whole part of a key that begins with these digits.
internal fn whole_size(digits: [u8], base: Base) -> Int {
  require not digits.is_empty()
  claim result == whole_size_of(digits, base)

  1 + (Int(digits[0]) - middle_digit(base)).abs() + 2 * outermost_run(digits, base)
}

// Returns how many times the lowest or the highest digit occurs in a row at the start. That's 0 if
// the first digit is any other.
internal fn outermost_run(digits: [u8], base: Base) -> Size {
  require not digits.is_empty()
  claim result == if digits[0] == 0 or digits[0] == base - 1 { run_size(digits) } else { 0 }

  head = digits[0]
  if head != 0 and head != top_digit(base) { return 0 }
  digits.find_where(digit => digit != head) else digits.size
}

internal fn check(digits: [u8], base: Base) fails Flaw {
  claim if are_digits(digits, base) { succeeds == is_key(digits, base) }
  claim if fails flaw { has_flaw(digits, flaw, base) }

  last = digits.last() else fail :empty
  size = whole_size(digits, base)
  if digits.size < size { fail :too_short }
  if digits.size > size and last == 0 { fail :trailing_zero }
}

internal fn is_valid(digits: [u8], base: Base) -> Bool {
  claim result == is_key(digits, base)

  check(digits, base) catch _ { return false }
  digits.all(digit => digit < base)
}

// Makes a key by padding a prefix with `filler` until its whole part is complete.
internal fn completed(take prefix: List<u8>, filler: u8, base: Base) -> List<u8> {
  proved require are_digits(prefix, base) and filler < base

  // Otherwise the padding could lengthen the run at the start, and so the whole part.
  proved require prefix.size > 0 and prefix[prefix.size - 1] != filler
  proved require filler == 0 or prefix.size <= whole_size_of(prefix, base)
  claim is_key(result, base)
  claim result.size == max((old prefix).size, whole_size_of(old prefix, base))
  claim whole_size_of(result, base) == whole_size_of(old prefix, base)
  claim result[..(old prefix).size] == old prefix
  claim every at in (old prefix).size..result.size { result[at] == filler }

  prefix.grow_to(whole_size(prefix, base), filler)
  prefix
}

// The claims are written in terms of these definitions.

internal spec fn is_key(digits: [u8], base: Int) -> Bool {
  size = whole_size_of(digits, base)
  are_digits(digits, base)
    and digits.size >= size
    and (digits.size == size or digits[digits.size - 1] != 0)
}

internal spec fn has_flaw(digits: [u8], flaw: Flaw, base: Int) -> Bool {
  match flaw {
    :empty => digits.is_empty()
    :foreign_character(_) => false
    :too_short => 0 < digits.size < whole_size_of(digits, base)
    :trailing_zero => digits.size > whole_size_of(digits, base) and digits[digits.size - 1] == 0
  }
}

internal spec fn whole_size_of(digits: [u8], base: Int) -> Int {
  claim result >= 1

  if digits.is_empty() { return 1 }
  head = Int(digits[0])
  distance = max(head - base / 2, base / 2 - head)
  if head == 0 or head == base - 1 { 1 + distance + 2 * run_size(digits) } else { 1 + distance }
}

// How many digits at the start are the same.
internal spec fn run_size(digits: [u8]) -> Int {
  claim 0 <= result <= digits.size
  claim every at in 0..result { digits[at] == digits[0] }
  claim result == digits.size or digits[result] != digits[0]

  head = digits.first() else return 0
  digits.find_where(digit => digit != head) else digits.size
}

internal spec fn are_rising_keys(keys: [List<u8>], base: Int) -> Bool {
  every j in 0..keys.size {
    is_key(keys[j], base) and every i in 0..j { keys[i] < keys[j] }
  }
}
