// Says which lists of digits are keys.
//
// A key is a whole part followed by a fraction, which may be empty. Whole parts are for counting up
// and down without end, and fractions are for fitting between them.
//
// A whole part's first digit gives its size: one digit in the middle of the alphabet, and one more
// for each step away from there. In base 10, the whole parts run
//
//     ... 300 to 399, 40 to 49, 5, 60 to 69, 700 to 799 ...
//
// So that they never run out, the lowest and highest digits add two more for each time that they
// occur at the start: 9 is followed by 6 digits, 99 by 7 and 999 by 8.
//
// A fraction can't end in the lowest digit, since nothing would fit between 5 and 50.

import ./alphabet { Base }

// Why a text isn't a key.
pub type Flaw =
  | empty
  // The byte at this offset isn't in the alphabet.
  | foreign_character(Int)
  // It ends before its whole part does.
  | too_short
  // Its fraction ends in the alphabet's first character.
  | trailing_zero

Flaw is Shown {
  fn text(self) -> Text {
    match self {
      :empty => "the key is empty"
      :foreign_character(at) => "the key's character at byte {at} isn't in the alphabet"
      :too_short => "the key is too short for the way that it begins"
      :trailing_zero => "the key's fraction ends in the alphabet's first character"
    }
  }
}

internal fn middle_digit(base: Base) -> u8 { u8(base / 2) }

internal fn top_digit(base: Base) -> u8 { u8(base - 1) }

// Returns the size of the whole part of a key that begins with these digits.
internal fn whole_size(digits: [u8], base: Base) -> Int {
  require not digits.is_empty()

  head = digits[0]
  size = 1 + (Int(head) - middle_digit(base)).abs()
  if head != 0 and head != top_digit(base) { return size }
  repeats = digits.find_where(digit => digit != head) else digits.size
  size + 2 * repeats
}

internal fn check(digits: [u8], base: Base) fails Flaw {
  last = digits.last() else fail :empty
  size = whole_size(digits, base)
  if digits.size < size { fail :too_short }
  if digits.size > size and last == 0 { fail :trailing_zero }
}

// Makes a key by padding a prefix with `filler` until its whole part is complete.
internal fn completed(take prefix: List<u8>, filler: u8, base: Base) -> List<u8> {
  prefix.grow_to(whole_size(prefix, base), filler)
  prefix
}
