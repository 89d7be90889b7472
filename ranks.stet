// A whole part's rank is how far it is from the middle one, counting whole parts in order. Only
// claims and proofs use this.
//
// The whole parts that have the same first digit and the same size form a tier. In base 10,
//
//     tier          -1          0      1           2             4
//     whole parts   40 to 49    5      60 to 69    700 to 799    9000000 to 9899999
//     ranks         -10 to -1   0      1 to 10     11 to 110     1111 to 901110

part proofs/ranks

import ./alphabet { Base, are_digits }
import ./arithmetic {
  carry_adds_one, digit, first_digits_bound_value, same_value, top_digits_fall_one_short, value,
  value_decides_order, zeros_multiply,
}
import ./format { is_key, run_size, whole_size_of }

// The rank of a key's whole part.
internal spec fn rank(key: [u8], base: Int) -> Int {
  tier_start(tier_of(key, base), base) + rank_in_tier(key, base)
}

internal spec fn is_whole(digits: [u8], base: Int) -> Bool {
  is_key(digits, base) and digits.size == whole_size_of(digits, base)
}

// The longest that a key gets within `count` ranks of a bound of this size. With no bound, the
// size is 0 and ranks count from the middle. Whole parts grow by one digit at a time until they
// reach the ends of the alphabet, then once by three, and from there on by two.
internal spec fn size_limit(bound_size: Int, count: Int, base: Int) -> Int {
  digits = digit_count(count, base)
  longer = max(bound_size, digits)
  if longer < (base - 1) / 2 { longer + 1 } else { max(bound_size, 2 * digits) + 3 }
}

// The number of digits that it takes to write a number.
internal spec fn digit_count(number: Int, base: Int) -> Int {
  claim result >= 0
  claim if base >= 2 { number < base.power(result) }
  decreases number

  if number <= 0 or base < 2 { 0 } else { 1 + digit_count(number / base, base) }
}

internal spec fn tier_of(key: [u8], base: Int) -> Int {
  head = digit(key, 0)
  repeats = lead_size(key, base) - 1
  if head == 0 { head - base / 2 - repeats } else { head - base / 2 + repeats }
}

// How many digits at the start of a key give its tier. The rest of its whole part count within it.
internal spec fn lead_size(key: [u8], base: Int) -> Int {
  if digit(key, 0) == 0 or digit(key, 0) == base - 1 { run_size(key) } else { min(1, key.size) }
}

internal spec fn rank_in_tier(key: [u8], base: Int) -> Int {
  lead = lead_size(key, base)
  width = whole_size_of(key, base) - lead

  // The digit after a run of zeros starts at 1.
  value(key[lead..], width, base) - if digit(key, 0) == 0 { base.power(width - 1) } else { 0 }
}

// How many whole parts a tier has. After a run of outermost digits, the next has one choice fewer.
internal spec fn tier_count(tier: Int, base: Int) -> Int {
  if -(base / 2) < tier < (base - 1) / 2 {
    base.power(max(tier, -tier))
  } else {
    (base - 1) * base.power(max(tier, -tier) + 1)
  }
}

internal spec fn tier_start(tier: Int, base: Int) -> Int {
  decreases max(tier, -tier)

  if tier > 0 {
    tier_start(tier - 1, base) + tier_count(tier - 1, base)
  } else if tier < 0 {
    tier_start(tier + 1, base) - tier_count(tier, base)
  } else {
    0
  }
}

// How many digits the whole parts of a tier have.
internal spec fn tier_size(tier: Int, base: Int) -> Int {
  edge = if tier < 0 { base / 2 } else { (base - 1) / 2 }
  distance = max(tier, -tier)
  if distance < edge { 1 + distance } else { 3 + edge + 2 * (distance - edge) }
}
