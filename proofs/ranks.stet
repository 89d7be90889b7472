// The lemmas about ranks.

part of ranks

// Whether one whole part is another plus one, where the carry stops at this digit.
internal spec fn is_carried(from: [u8], to: [u8], at: Int, base: Int) -> Bool {
  0 <= at < min(whole_size_of(from, base), whole_size_of(to, base))
    and digit(to, at) == digit(from, at) + 1
    and (every i in 0..at { digit(from, i) == digit(to, i) })
    and (every i in at + 1..whole_size_of(from, base) { digit(from, i) == base - 1 })
    and (every i in at + 1..whole_size_of(to, base) { digit(to, i) == 0 })
}

proof fn is_last_of_tier(key: [u8], base: Base) {
  require is_key(key, base)

  spec lead = lead_size(key, base)
  spec width = whole_size_of(key, base) - lead

  require width == 0 or digit(key, lead) == if key[0] == base - 1 { base - 2 } else { base - 1 }
  require every i in lead + 1..lead + width { digit(key, i) == base - 1 }

  claim rank_in_tier(key, base) == tier_count(tier_of(key, base), base) - 1

  if width > 0 { top_digits_fall_one_short(key[lead..], 1, width, base) }
}

proof fn is_first_of_tier(key: [u8], base: Base) {
  require is_key(key, base)

  spec lead = lead_size(key, base)
  spec width = whole_size_of(key, base) - lead

  require width == 0 or digit(key, lead) == if key[0] == 0 { 1 } else { 0 }
  require every i in lead + 1..lead + width { digit(key, i) == 0 }

  claim rank_in_tier(key, base) == 0

  if width > 0 { zeros_multiply(key[lead..], 1, width, base) }
}

internal proof fn carry_moves_one_rank(from: [u8], to: [u8], at: Int, base: Base) {
  require is_key(from, base), is_key(to, base), is_carried(from, to, at, base)
  claim rank(to, base) == rank(from, base) + 1

  spec lead = lead_size(from, base)
  if at >= lead and at >= lead_size(to, base) {
    prove lead_size(to, base) == lead and from[0] == to[0]
    carry_adds_one(from[lead..], to[lead..], at - lead, whole_size_of(from, base) - lead, base)
  } else {
    prove lead == max(at + (if from[0] == base - 1 { 0 } else { 1 }), 1)
    prove lead_size(to, base) == max(at + (if to[0] == 0 { 0 } else { 1 }), 1)

    // The carry reached the digits that give the tier, so it goes from the end of one to the start
    // of the next.
    prove tier_of(to, base) == tier_of(from, base) + 1
    is_last_of_tier(from, base)
    is_first_of_tier(to, base)
  }
}

internal proof fn middle_is_at_zero(key: [u8], base: Base) {
  require is_key(key, base), key[0] == base / 2, every at in 1..key.size { key[at] == 0 }
  claim rank(key, base) == 0

  prove lead_size(key, base) == 1
}

internal proof fn rank_is_in_tier(key: [u8], base: Base) {
  require is_key(key, base)

  spec tier = tier_of(key, base)

  claim tier_start(tier, base) <= rank(key, base) < tier_start(tier + 1, base)

  spec lead = lead_size(key, base)
  spec width = whole_size_of(key, base) - lead
  if width > 0 {
    prove value(key[lead..], 1, base) == digit(key, lead)
    first_digits_bound_value(key[lead..], 1, width, base)
  }

  prove 0 <= rank_in_tier(key, base) < tier_count(tier, base)
}

internal proof fn tiers_start_in_order(low: Int, high: Int, base: Base) {
  require low <= high
  claim tier_start(low, base) <= tier_start(high, base)
  decreases high - low

  if low < high { tiers_start_in_order(low, high - 1, base) }
}

// This is why keys stay short: it takes exponentially many steps to get across a tier.
proof fn crossing_takes_many_steps(tier: Int, count: Int, base: Base) {
  require tier_start(tier + 1, base) - tier_start(tier, base) <= count
  claim max(tier, -tier) < digit_count(count, base)

  // A tier's count is exponential in its distance from the middle.
  prove base.power(max(tier, -tier)) <= tier_count(tier, base)
}

internal proof fn is_short_near_bound(key: [u8], bound: [u8], count: Int, base: Base) {
  require is_whole(key, base), is_key(bound, base)
  require -count <= rank(key, base) - rank(bound, base) <= count
  claim key.size <= size_limit(bound.size, count, base)

  spec tier = tier_of(key, base)
  spec start = tier_of(bound, base)

  // Unless the key is in the tier next to the bound's, the count has crossed all of the one before.
  rank_is_in_tier(key, base)
  rank_is_in_tier(bound, base)
  if tier > 0 and start < tier - 1 {
    tiers_start_in_order(start + 1, tier - 1, base)
    crossing_takes_many_steps(tier - 1, count, base)
  }

  if tier < 0 and start > tier + 1 {
    tiers_start_in_order(tier + 2, start, base)
    crossing_takes_many_steps(tier + 1, count, base)
  }
}

internal proof fn is_short_near_middle(key: [u8], count: Int, base: Base) {
  require is_whole(key, base), -count <= rank(key, base) <= count
  claim key.size <= size_limit(0, count, base)

  spec tier = tier_of(key, base)
  rank_is_in_tier(key, base)
  if tier > 0 {
    tiers_start_in_order(0, tier - 1, base)
    crossing_takes_many_steps(tier - 1, count, base)
  }

  if tier < -1 {
    tiers_start_in_order(tier + 2, 0, base)
    crossing_takes_many_steps(tier + 1, count, base)
  }
}

proof fn tiers_follow_order(a: [u8], b: [u8], base: Base) {
  require is_key(a, base), is_key(b, base), a < b
  claim tier_of(a, base) <= tier_of(b, base)

  less_past(a, b, 0)
  if a[0] == b[0] and run_size(a) != run_size(b) { less_past(a, b, min(run_size(a), run_size(b))) }
}

internal proof fn ranks_follow_order(a: [u8], b: [u8], base: Base) {
  require is_whole(a, base), is_whole(b, base), a < b
  claim rank(a, base) < rank(b, base)

  tiers_follow_order(a, b, base)
  if tier_of(a, base) < tier_of(b, base) {
    // Tiers don't overlap.
    rank_is_in_tier(a, base)
    rank_is_in_tier(b, base)
    tiers_start_in_order(tier_of(a, base) + 1, tier_of(b, base), base)
  } else {
    spec lead = lead_size(a, base)
    prove a[0] == b[0] and lead_size(b, base) == lead and a.size == b.size
    less_past(a, b, lead)
    value_decides_order(b[lead..], a[lead..], a.size - lead, base)
    same_value(a[lead..], b[lead..], a.size - lead, base)
  }
}

internal proof fn prefix_has_same_rank(key: [u8], longer: [u8], base: Base) {
  require is_key(key, base), is_key(longer, base), key.is_prefix_of(longer)
  claim rank(key, base) == rank(longer, base)

  spec lead = lead_size(key, base)
  same_value(key[lead..], longer[lead..], whole_size_of(key, base) - lead, base)
}
