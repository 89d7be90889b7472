// The definitions and lemmas for the proofs in choice.stet.

part of choice

// Whether each item from this one on has a real chain, and one that no other chain beats.
spec fn Items.are_longest(self, chains: [Chain], from: Int) -> Bool {
  every at in max(from, 0)..chains.size { @is_linked(chains, at) and @is_unbeaten(chains, at) }
}

spec fn Items.is_linked(self, chains: [Chain], at: Int) -> Bool {
  if not (0 <= at < chains.size) { return false }
  size = chains[at].size
  (size == 0 or @has_key(at))
    and if chains[at].next is some(next) {
      at < next < chains.size
        and size == chains[next].size + 1 > 1
        and @slack(at) <= @slack(next)
        and every between in at + 1..next { chains[between].size != size - 1 }
    } else {
      size == 0 or (size == 1 and @has_room_after(at))
    }
}

spec fn Items.is_unbeaten(self, chains: [Chain], at: Int) -> Bool {
  if not (0 <= at < chains.size and @has_key(at)) { return true }
  (if @has_room_after(at) { chains[at].size > 0 }) and every later in at + 1..chains.size {
    if chains[later].size > 0 and @slack(at) <= @slack(later) {
      chains[at].size > chains[later].size
    }
  }
}

// Whether `heads` is as `longest_chains` describes it, for the items from this one on.
spec fn Items.are_heads(self, heads: [Head], chains: [Chain], from: Int) -> Bool {
  (every n in 0..heads.size {
    from <= heads[n].at < chains.size
      and @has_key(heads[n].at)
      and chains[heads[n].at].size == n + 1
  })
    and (every n in 0..heads.size {
      every shorter in 0..n { @slack(heads[n].at) <= @slack(heads[shorter].at) }
    })
    and every at in max(from, 0)..chains.size {
      size = chains[at].size
      size == 0
        or (size <= heads.size
          and heads[size - 1].at <= at
          and @slack(at) <= @slack(heads[size - 1].at))
    }
}

// Whether these are the first items that the links lead through, from a chain of this size.
spec fn is_walk(kept: [Size], chains: [Chain], size: Int) -> Bool {
  (every n in 0..kept.size { kept[n] < chains.size and chains[kept[n]].size == size - n })
    and every n in 1..kept.size { chains[kept[n - 1]].next == kept[n] }
}

proof fn walk_is_allowed(items: Items, chains: [Chain], kept: [Size]) {
  require chains.size == items.keys.size, items.are_longest(chains, 0)
  require is_walk(kept, chains, kept.size), kept.is_empty() or items.has_room_before(kept[0])
  claim items.is_allowed(kept)
}

// Along any allowed chain, each item's longest chain is shorter than the one before's.
proof fn sizes_fall(items: Items, chains: [Chain], other: [Size], n: Int) {
  require chains.size == items.keys.size, items.are_longest(chains, 0)
  require items.is_allowed(other), 0 <= n < other.size
  claim chains[other[n]].size >= other.size - n
  claim n + 1 == other.size or chains[other[n]].size > chains[other[n + 1]].size
  decreases other.size - n

  if n + 1 < other.size { sizes_fall(items, chains, other, n + 1) }
}

// A walk takes the earliest item that it can at each step, so a chain that ties is never ahead.
proof fn walk_stays_ahead(items: Items, chains: [Chain], kept: [Size], other: [Size], n: Int) {
  require chains.size == items.keys.size, items.are_longest(chains, 0)
  require is_walk(kept, chains, kept.size),
    items.is_allowed(other),
    0 <= n < other.size == kept.size
  require kept[0] <= other[0], chains[other[0]].size == other.size
  claim kept[n] <= other[n] and chains[other[n]].size == other.size - n
  decreases n

  if n > 0 {
    walk_stays_ahead(items, chains, kept, other, n - 1)
    sizes_fall(items, chains, other, n)
  }
}

proof fn walk_is_best(items: Items, chains: [Chain], kept: [Size], other: [Size]) {
  require chains.size == items.keys.size, items.are_longest(chains, 0)
  require is_walk(kept, chains, kept.size), items.is_allowed(other)
  require every at in 0..chains.size {
    if chains[at].size > 0 and items.has_room_before(at) {
      chains[at].size < kept.size or (chains[at].size == kept.size and kept[0] <= at)
    }
  }

  claim is_no_worse(kept, other)

  if other.size > 0 {
    sizes_fall(items, chains, other, 0)
    if other.size == kept.size {
      prove every n in 0..kept.size { kept[n] <= other[n] } by {
        walk_stays_ahead(items, chains, kept, other, n)
      }
    }
  }
}
