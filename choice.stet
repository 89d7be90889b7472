// Chooses which of a list's keys a repair keeps.
//
// The kept keys form a chain, in which each can follow the one before. Finding the longest is the
// longest increasing subsequence problem, which takes one binary search for each item.
//
// A limit doesn't spoil that. Take each key's value, with as many digits as the limit allows. Then
// one item can follow another if the keys' values are at least as far apart as the items'
// positions. So along a chain, an item's slack never falls. That's its key's value, plus the count
// of items from it to the end of the list.

part proofs/choice

import ./alphabet { Base }
import ./arithmetic { value }
import ./format { is_key }
import ./ranks { rank }
import ./room
import ./scale { Scale, SplitValue, splits_sort_by_value }

// A list under repair. A key is none if it's missing, malformed or over the limit.
internal type Items {
  internal readonly keys: List<List<u8>?>,
  internal readonly limit: Int,
  internal readonly base: Base,
}
  claim every key in @keys {
    if key is some(digits) { is_key(digits, @base) and digits.size <= @limit }
  }

internal fn Items.new(take keys: List<List<u8>?>, limit: Int, base: Base) -> Items {
  proved require every key in keys {
    if key is some(digits) { is_key(digits, base) and digits.size <= limit }
  }

  Items { keys, limit, base }
}

// The longest chain from an item to the end of the list. Its size is 0 if there's no such chain.
// `next` is its second item, and is the earliest that could be.
data Chain { size: Size = 0, next: Size? = none }

// The first item of a chain. One long key may be compared with every item, so its slack is worked
// out once and kept here.
data Head { at: Size, slack: SplitValue }

// Returns the positions of the most keys that can be kept, and the earliest ones in a tie. There
// are none if no chain is allowed.
internal fn Items.kept_positions(self) -> List<Size> {
  claim never panics
  claim terminates
  claim @is_allowed(result)
  claim every other: List<Size> {
    if @is_allowed(other) { is_no_worse(result, other) }
  }

  chains = @longest_chains()
  first = @best_start(chains)
  spec most = if first is some(at) { chains[at].size } else { 0 }
  var kept = List<Size>(), next = first
  while next is some(at) {
    invariant is_walk(kept, chains, most) and kept.size <= most
    invariant next == if kept.is_empty() { first } else { chains[kept[kept.size - 1]].next }
    invariant if next is some(ahead) {
      ahead < chains.size and chains[ahead].size == most - kept.size > 0
    } else {
      kept.size == most
    }

    invariant kept.is_empty() or first == kept[0]
    decreases most - kept.size

    kept.push(at)
    next = chains[at].next
  }

  proof walk_is_allowed(self, chains, kept)
  prove every other: List<Size> {
    if @is_allowed(other) { is_no_worse(kept, other) }
  } by {
    walk_is_best(self, chains, kept, other)
  }

  kept
}

fn Items.longest_chains(self) -> List<Chain> {
  claim result.size == @keys.size and @are_longest(result, 0)

  var chains = List.filled(@keys.size, Chain {})

  // `heads[n]` is the earliest item so far that starts a chain of n + 1. It's the easiest of those
  // to precede, and an item that can precede one head can precede the heads of all shorter chains.
  var heads = List<Head>()
  scale = Scale.new(@limit, @base)
  for at in reverse 0..@keys.size {
    invariant @are_longest(chains, at) and @are_heads(heads, chains, at)
    invariant every n in 0..heads.size { scale.is_split(heads[n].slack, @slack(heads[n].at)) }

    if @keys[at] is none { continue }
    slack = scale.value_plus(@key(at), @keys.size - at)
    rest = heads.partition_point(other => slack.is_at_most(other.slack))
    prove scale.is_split(slack, @slack(at))
    prove every n in 0..heads.size {
      slack.is_at_most(heads[n].slack) == (@slack(at) <= @slack(heads[n].at))
    } by {
      splits_sort_by_value(scale, slack, @slack(at), heads[n].slack, @slack(heads[n].at))
    }

    // The search only tried the heads on each side of `rest`, but their order settles the others.
    prove (rest == 0 or @slack(at) <= @slack(heads[rest - 1].at))
      and (rest == heads.size or @slack(at) > @slack(heads[rest].at))

    // So the item can precede exactly the first `rest` heads.
    prove every n in 0..heads.size { (n < rest) == (@slack(at) <= @slack(heads[n].at)) }
    if rest == 0 and not @can_end(at) { continue }
    chains[at] = Chain { size: rest + 1, next: heads.get(rest - 1)?.at }
    head = Head { at, slack }
    if rest == heads.size { heads.push(head) } else { heads[rest] = head }
  }

  chains
}

// Returns the earliest item that starts a longest chain.
fn Items.best_start(self, chains: [Chain]) -> Size? {
  proved require chains.size == @keys.size and @are_longest(chains, 0)
  claim if result is some(best) {
    best < chains.size and chains[best].size > 0 and @has_room_before(best)
  }

  claim every at in 0..chains.size {
    if chains[at].size > 0 and @has_room_before(at) {
      result is some(best)
        and (chains[at].size < chains[best].size
          or (chains[at].size == chains[best].size and best <= at))
    }
  }

  var best: Size? = none, most = 0
  for at, chain in chains {
    invariant if best is some(found) {
      found < at and chains[found].size == most > 0 and @has_room_before(found)
    } else {
      most == 0
    }

    if chain.size > most and @can_start(at) {
      best = at
      most = chain.size
    }
  }

  best
}

// Whether an item can be kept, with new keys for all of those before it.
fn Items.can_start(self, at: Size) -> Bool {
  proved require @has_key(at)
  claim result == @has_room_before(at)

  room.fits_before(@key(at), at, @limit, @base)
}

// Whether an item can be kept, with new keys for all of those after it.
fn Items.can_end(self, at: Size) -> Bool {
  proved require @has_key(at)
  claim result == @has_room_after(at)

  room.fits_after(@key(at), @keys.size - 1 - at, @limit, @base)
}

fn Items.key(self, at: Size) -> [u8] { @keys[at] else panic("only a key that can stay is chained") }

// The claims are written in terms of these definitions.

internal spec fn Items.has_key(self, at: Int) -> Bool {
  0 <= at < @keys.size and @keys[at] is not none
}

internal spec fn Items.digits(self, at: Int) -> [u8] {
  if 0 <= at < @keys.size and @keys[at] is some(key) { key } else { [] }
}

// A key's value, plus the count of items from its own to the end of the list.
internal spec fn Items.slack(self, at: Int) -> Int {
  opaque

  value(@digits(at), @limit, @base) + (@keys.size - at)
}

internal spec fn Items.has_room_before(self, at: Int) -> Bool {
  opaque

  rank(@digits(at), @base) - at >= room.first_within(@limit, @base)
}

internal spec fn Items.has_room_after(self, at: Int) -> Bool {
  opaque

  rank(@digits(at), @base) + (@keys.size - 1 - at) <= room.last_within(@limit, @base)
}

// Whether these items form a chain that leaves room for all of the others. No items always do.
internal spec fn Items.is_allowed(self, kept: [Size]) -> Bool {
  (every at in kept { @has_key(at) })
    and (every n in 1..kept.size {
      kept[n - 1] < kept[n] and @slack(kept[n - 1]) <= @slack(kept[n])
    })
    and (kept.is_empty() or (@has_room_before(kept[0]) and @has_room_after(kept[kept.size - 1])))
}

// Whether one choice keeps more items than another, or as many with none of them later.
internal spec fn is_no_worse(kept: [Int], other: [Int]) -> Bool {
  kept.size > other.size
    or (kept.size == other.size and every n in 0..kept.size { kept[n] <= other[n] })
}
