// Says whether the keys that ends.stet would count from a bound keep within a limit on their size,
// without making them.
//
// The whole parts within a limit are those of the tiers around the middle (see positions.stet). So
// the room beside a key is the rest of its own tier, and then each tier out to the last of those.

import ./alphabet { Base }
import ./format { middle_digit, top_digit, whole_size }
import ./gap { Count }

// Whole parts can be too many for an Int, so they're only counted up to the largest batch.
const plenty = 1 << 48

// Whether `keys_before` would keep within a limit that the bound is within.
internal fn fits_before(upper: [u8], count: Count, limit: Int, base: Base) -> Bool {
  lowest = -reach(limit, base / 2)
  var tier = key_tier(upper, base), room = places_before(upper, base)
  while room < count and tier > lowest {
    tier -= 1
    room += places_in(tier, base)
  }

  room >= count
}

// Whether `keys_after` would keep within a limit that the bound is within.
internal fn fits_after(lower: [u8], count: Count, limit: Int, base: Base) -> Bool {
  highest = reach(limit, (base - 1) / 2)
  var tier = key_tier(lower, base), room = places_after(lower, base)
  while room < count and tier < highest {
    tier += 1
    room += places_in(tier, base)
  }

  room >= count
}

// Returns how many tiers on one side of the middle are within a limit. The outermost digit on that
// side is `edge` from the middle. Tiers grow by one digit until there, then by three, then by two.
fn reach(limit: Int, edge: Int) -> Int {
  if limit < edge + 3 { min(limit, edge) - 1 } else { edge + (limit - edge - 3) / 2 }
}

fn key_tier(key: [u8], base: Base) -> Int {
  repeats = lead_digits(key, base) - 1
  Int(key[0]) - middle_digit(base) + if key[0] == 0 { -repeats } else { repeats }
}

// Returns how many digits at the start of a key give its tier.
fn lead_digits(key: [u8], base: Base) -> Size {
  if key[0] != 0 and key[0] != top_digit(base) { return 1 }
  key.find_where(digit => digit != key[0]) else key.size
}

fn places_in(tier: Int, base: Base) -> Count {
  is_inner = -(base / 2) < tier < (base - 1) / 2
  var places: Count = if is_inner { 1 } else { (base - 1) * base }
  for _ in 0..tier.abs() { places = min(places * base, plenty) }

  places
}

// Returns how many whole parts of a key's tier come before its own.
fn places_before(key: [u8], base: Base) -> Count {
  lead = lead_digits(key, base)
  var places: Count = 0
  for at in lead..whole_size(key, base) {
    least = if at == lead and key[0] == 0 { 1 } else { 0 }
    places = min(places * base + key[at] - least, plenty)
  }

  places
}

// Returns how many whole parts of a key's tier come after its own.
fn places_after(key: [u8], base: Base) -> Count {
  lead = lead_digits(key, base)
  var places: Count = 0
  for at in lead..whole_size(key, base) {
    most = if at == lead and key[0] == top_digit(base) { base - 2 } else { base - 1 }
    places = min(places * base + most - key[at], plenty)
  }

  places
}
