// Chooses which of a list's keys a repair keeps.
//
// The kept keys form a chain, in which each can follow the one before. Finding the longest is the
// longest increasing subsequence problem, which takes one binary search for each item.
//
// A limit doesn't spoil that. Number all of the keys that are within it, in order. Then one item
// can follow another if the keys' numbers are at least as far apart as the items' positions. So
// along a chain, the number minus the position never falls.

import ./alphabet { Base }
import ./format { is_key }
import ./gap
import ./room

// A list under repair. A key is none if it's missing, malformed or over the limit.
internal type Items {
  internal readonly keys: List<List<u8>?>,
  internal readonly limit: Int,
  internal readonly base: Base,
}
  claim every key in @keys {
    if key is some(digits) { is_key(digits, @base) and digits.size <= @limit }
  }

internal fn Items.new(take keys: List<List<u8>?>, limit: Int, base: Base) -> Items {
  proved require every key in keys {
    if key is some(digits) { is_key(digits, base) and digits.size <= limit }
  }

  Items { keys, limit, base }
}

// The longest chain from an item to the end of the list. Its size is 0 if there's no such chain.
// `next` is its second item, and is the earliest that could be.
data Chain { size: Size = 0, next: Size? = none }

// Returns the positions of the most keys that can be kept, and the earliest ones in a tie. There
// are none if no chain is allowed.
internal fn Items.kept_positions(self) -> List<Size> {
  chains = @longest_chains()
  var kept = List<Size>(), next = @best_start(chains)
  while next is some(at) {
    kept.push(at)
    next = chains[at].next
  }

  kept
}

fn Items.longest_chains(self) -> List<Chain> {
  var chains = List.filled(@keys.size, Chain {})

  // `heads[n]` is the earliest item so far that starts a chain of n + 1. It's the easiest of those
  // to precede, and an item that can precede one head can precede the heads of all shorter chains.
  var heads = List<Size>()
  for at in reverse 0..@keys.size {
    if @keys[at] is none { continue }
    rest = heads.partition_point(head => @can_precede(at, head))
    if rest == 0 and not @can_end(at) { continue }
    chains[at] = Chain { size: rest + 1, next: heads.get(rest - 1) }
    if rest == heads.size { heads.push(at) } else { heads[rest] = at }
  }

  chains
}

// Returns the earliest item that starts a longest chain.
fn Items.best_start(self, chains: [Chain]) -> Size? {
  var best: Size? = none, most = 0
  for at, chain in chains {
    if chain.size > most and @can_start(at) {
      best = at
      most = chain.size
    }
  }

  best
}

// Whether two items can both be kept, with new keys for all of those between them.
fn Items.can_precede(self, from: Size, to: Size) -> Bool {
  @key(from) < @key(to) and gap.fits_between(@key(from), @key(to), to - from - 1, @limit, @base)
}

// Whether an item can be kept, with new keys for all of those before it.
fn Items.can_start(self, at: Size) -> Bool { room.fits_before(@key(at), at, @limit, @base) }

// Whether an item can be kept, with new keys for all of those after it.
fn Items.can_end(self, at: Size) -> Bool {
  room.fits_after(@key(at), @keys.size - 1 - at, @limit, @base)
}

fn Items.key(self, at: Size) -> [u8] { @keys[at] else panic("only a key that can stay is chained") }
