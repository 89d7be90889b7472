// Says whether the keys that ends.stet would count from a bound keep within a limit on their size,
// without making them.
//
// The whole parts within a limit are those of the tiers around the middle (see ranks.stet). So
// the room beside a key is the rest of its own tier, and then each tier out to the last of those.
// They can be too many for an Int, so they're only counted up to `max_count`, the largest batch.

import ./alphabet { Base }
import ./arithmetic { Count, max_count, value }
import ./format {
  is_key, is_valid, middle_digit, outermost_run, top_digit, whole_size, whole_size_of,
}
import ./ranks {
  lead_size, rank, rank_in_tier, rank_is_in_tier, tier_count, tier_of, tier_size, tier_start,
  tiers_start_in_order,
}

// Whether `keys_before` would keep within a limit that the bound is within.
internal fn fits_before(upper: [u8], count: Count, limit: Int, base: Base) -> Bool {
  require is_valid(upper, base) and upper.size <= limit
  claim never panics
  claim terminates
  claim result == (rank(upper, base) - count >= first_within(limit, base))

  lowest = -reach(limit, base / 2)
  var tier = key_tier(upper, base), room = wholes_before(upper, base)
  while room < count and tier > lowest {
    invariant min(room, max_count) == min(rank(upper, base) - tier_start(tier, base), max_count)
    decreases tier - lowest

    tier -= 1
    room += wholes_in(tier, base)
  }

  proof tiers_start_in_order(lowest, tier, base)
  room >= count
}

// Whether `keys_after` would keep within a limit that the bound is within.
internal fn fits_after(lower: [u8], count: Count, limit: Int, base: Base) -> Bool {
  require is_valid(lower, base) and lower.size <= limit
  claim never panics
  claim terminates
  claim result == (rank(lower, base) + count <= last_within(limit, base))

  highest = reach(limit, (base - 1) / 2)
  var tier = key_tier(lower, base), room = wholes_after(lower, base)
  while room < count and tier < highest {
    invariant min(room, max_count)
      == min(tier_start(tier + 1, base) - 1 - rank(lower, base), max_count)
    decreases highest - tier

    tier += 1
    room += wholes_in(tier, base)
  }

  proof tiers_start_in_order(tier + 1, highest + 1, base)
  room >= count
}

// Returns how many tiers on one side of the middle are within a limit. The outermost digit on that
// side is `edge` from the middle. Tiers grow by one digit until there, then by three, then by two.
fn reach(limit: Int, edge: Int) -> Int {
  proved require limit >= 0 and 0 <= edge <= 64
  claim result == reach_of(limit, edge)

  if limit < edge + 3 { min(limit, edge) - 1 } else { edge + (limit - edge - 3) / 2 }
}

fn key_tier(key: [u8], base: Base) -> Int {
  proved require is_key(key, base)
  claim result == tier_of(key, base)

  repeats = lead_digits(key, base) - 1
  Int(key[0]) - middle_digit(base) + if key[0] == 0 { -repeats } else { repeats }
}

// Returns how many digits at the start of a key give its tier.
fn lead_digits(key: [u8], base: Base) -> Size {
  proved require is_key(key, base)
  claim result == lead_size(key, base)

  max(outermost_run(key, base), 1)
}

// Returns how many whole parts a tier has.
fn wholes_in(tier: Int, base: Base) -> Count {
  proved require tier > Int.min_value()
  claim result == min(tier_count(tier, base), max_count)

  is_inner = -(base / 2) < tier < (base - 1) / 2
  var wholes: Count = if is_inner { 1 } else { (base - 1) * base }
  for done in 0..tier.abs() {
    invariant wholes
      == min(if is_inner { base.power(done) } else { (base - 1) * base.power(done + 1) }, max_count)

    wholes = min(wholes * base, max_count)
  }

  wholes
}

// Returns how many whole parts of a key's tier come before its own.
fn wholes_before(key: [u8], base: Base) -> Count {
  proved require is_key(key, base)
  claim result == min(rank_in_tier(key, base), max_count)

  lead = lead_digits(key, base)
  var wholes: Count = 0
  spec var exact = 0
  for at in lead..whole_size(key, base) {
    invariant wholes == min(exact, max_count) and exact >= 0
    invariant exact
      == value(key[lead..], at - lead, base)
        - if at > lead and key[0] == 0 { base.power(at - lead - 1) } else { 0 }

    least = if at == lead and key[0] == 0 { 1 } else { 0 }
    wholes = min(wholes * base + key[at] - least, max_count)
    spec exact = exact * base + key[at] - least
  }

  wholes
}

// Returns how many whole parts of a key's tier come after its own.
fn wholes_after(key: [u8], base: Base) -> Count {
  proved require is_key(key, base)
  claim result == min(tier_count(tier_of(key, base), base) - 1 - rank_in_tier(key, base), max_count)

  lead = lead_digits(key, base)
  var wholes: Count = 0
  spec var exact = 0
  for at in lead..whole_size(key, base) {
    invariant wholes == min(exact, max_count) and exact >= 0
    invariant exact
      == base.power(at - lead)
        - 1
        - value(key[lead..], at - lead, base)
        - if at > lead and key[0] == base - 1 { base.power(at - lead - 1) } else { 0 }

    most = if at == lead and key[0] == top_digit(base) { base - 2 } else { base - 1 }
    wholes = min(wholes * base + most - key[at], max_count)
    spec exact = exact * base + most - key[at]
  }

  wholes
}

// The claims are written in terms of these definitions.

// The ranks of the first and the last whole parts that are within a limit.
internal spec fn first_within(limit: Int, base: Int) -> Int {
  tier_start(-reach_of(limit, base / 2), base)
}

internal spec fn last_within(limit: Int, base: Int) -> Int {
  tier_start(reach_of(limit, (base - 1) / 2) + 1, base) - 1
}

spec fn reach_of(limit: Int, edge: Int) -> Int {
  if limit < edge + 3 { min(limit, edge) - 1 } else { edge + (limit - edge - 3) / 2 }
}

// This shows that those two definitions are right.
internal proof fn size_decides_rank(key: [u8], limit: Int, base: Base) {
  require is_key(key, base)

  spec fits = whole_size_of(key, base) <= limit
  spec tier = tier_of(key, base)
  spec lowest = -reach_of(limit, base / 2)
  spec highest = reach_of(limit, (base - 1) / 2)

  claim fits == (lowest <= tier <= highest)
  claim fits == (first_within(limit, base) <= rank(key, base) <= last_within(limit, base))

  // A whole part's size depends only on its tier, and the tiers lie in order.
  prove whole_size_of(key, base) == tier_size(tier, base)
  rank_is_in_tier(key, base)
  if lowest <= tier {
    tiers_start_in_order(lowest, tier, base)
  } else {
    tiers_start_in_order(tier + 1, lowest, base)
  }

  if tier <= highest {
    tiers_start_in_order(tier + 1, highest + 1, base)
  } else {
    tiers_start_in_order(highest + 1, tier, base)
  }
}
